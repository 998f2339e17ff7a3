# Notes

## Rules that must always hold
They hold whether blocks are packed or padded, unless they name `--align`. The only known
exceptions are under Limits in README.md.

1. Every overlay that's accepted puts my two elements at exactly the same byte.
2. An overlay is only refused if it can't hold, and the statements that I'm shown really conflict.
3. A proposed division never cuts through any routine's variable. In a block that's free of
   contradictions no safe place is left out, except in padding where no variable starts.
4. Wherever an integer and a float share a byte, it's flagged, whichever routines are chosen.
5. The map shows every variable that a chosen routine has in a block or joined to another, and no
   other. Each is on the same bytes whichever routines are chosen.
6. The contradictions, the summary and the exit code are those of the whole input, whichever
   routines are chosen. So are the size, the warning, the divisions and the caution of a block
   that's shown. Choosing every routine gives exactly the report that choosing none does.
7. No declaration is ever passed over, and a statement that isn't understood stops the run. So apart
   from the places cited, a source gives the same report as its declarations alone, with the
   includes pasted in.
8. Every place that's cited is the true file and line of that statement.
9. An included file is never taken from a later folder when an earlier one has anything of that
   name.
10. With `--align`, every COMMON member is aligned, with the least padding that does it.
11. A report that's printed with no warning and without `--align` is the same with it, whichever
    routines are chosen.
12. With `--align`, dividing a block at a proposed place that has no caution moves no variable
    within its part.

## Other rules that a user would notice
### Overlays and the map
- Arrays are stored column by column.
- COMMON is always believed. Overlays are taken in the order written, so the later one is refused.
- In `EQUIVALENCE (A, B, C)`, B and C are each pinned onto A, and accepted or refused separately.
  So a group whose first element is out of bounds pins nothing.
- An overlay may lengthen a block past its last member, and routines may give it different lengths.
- Each subscript has to be within its own bounds, even if the byte that it names is in the array.
  The wrong number of subscripts stops the run.
- REAL and COMPLEX are floats, and INTEGER and BYTE are integers. LOGICAL and CHARACTER are neither.
- The summary counts the full map's flagged rows.
- A block has a contradiction if a refused overlay names any variable that's in it.
- With `--routine`, the column of bytes is as wide as in the full map.
- All routines' variables together must take under 2^63 bytes. With `--align` each routine's
  padding counts too, even where another variable lies on it.

### Routines and statements
- Routines need different names, across all files. An unnamed BLOCK DATA is called BLOCKDATA.
- Outside a routine, even END or ENTRY starts MAIN, but an INCLUDE doesn't. A routine may begin or
  end in an included file, but can't go on into the next FILE.
- Arguments can't share storage, and nor can an ENTRY's name. That name needn't differ from those of
  other routines, and an END can't give it.
- A comma may follow a CHARACTER's length only in a type statement, and not in IMPLICIT or before
  FUNCTION. `CHARACTER, C` and `REAL*8, X` stop the run.
- An argument's bounds and the value of a PARAMETER that isn't an integer are passed over.
- A statement that would be passed over stops the run if it has an INCLUDE in it, or a Hollerith
  constant that doesn't end. So does a declaration after `IF (...)`.
- A Hollerith constant is counted in bytes, and in fixed form a short line counts as if it had
  spaces up to column 72. It's known in IF too, which may govern a CALL.
- An expression nests at most 1,000 deep.

### Lines and files
- Lines end with LF or CR LF. A CR or a NEL inside a line stops the run, unless it's in a string or
  a Hollerith constant. So does a comment line of over 240 bytes, since that's how a deck with no
  line ends looks.
- In free form, a label has one to five digits, and then a space.
- Spaces separate words, even in fixed form.
- In fixed form, letters and digits in columns 73 to 80 are a sequence number, and are dropped. If
  they come within a space of the code, they have to end with a digit in column 80. A tab after
  column 6 takes one column. A label on a line that continues a statement stops the run.
- An `--include` may be a link to a folder.
- A device or a pipe can't be included. An absolute name isn't searched for.

### Which mistake is reported
- A continued statement is reported by its first line.
- A routine's declarations are read at its END. So a mistake in its layout, in an INCLUDE, in an
  ENTRY or in a statement that's passed over is reported before an earlier one in a declaration. The
  END itself is checked after the declarations.
- Of several `--include`s that aren't folders, the first is reported.
- A mistake in the input is reported before a `--routine` that names no routine. All such names are
  given, as they were typed, in sorted order.
