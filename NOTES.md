# Notes

## Open questions about the spec
- Should `INCLUDE 'sub/pk.inc'` stop the run if an earlier folder's `sub` is a broken link? That
  folder has nothing called sub/pk.inc, so the search goes on, as it does if `sub` is missing. But a
  later folder's file is then mapped with no message.

## Rules that must always hold
Rules 1 to 6 hold whether blocks are packed or padded.

1. Every overlay that's accepted puts my two elements at exactly the same byte.
2. An overlay is only refused if it can't hold, and the statements that I'm shown really conflict.
3. A proposed division never cuts through any routine's variable. In a block that's free of
   contradictions no safe place is left out, except in padding where no variable starts.
4. Wherever an integer and a float share a byte, it's flagged, whichever routines are chosen.
5. The map shows every variable of a chosen routine that's on a shared byte, and none that isn't.
   Without `--routine`, every routine is chosen.
6. A statement that isn't understood stops the run. It's never skipped to give a wrong map.
7. With `--align`, every COMMON member is aligned, with the least padding that does it.
8. A report that's printed with no warning and without `--align` is the same with it, whichever
   routines are chosen.
9. No declaration is ever passed over. Apart from the places cited, a source gives the same report
   as its declarations alone, with the includes pasted in, packed or padded.
10. Every place that's cited is the true file and line of that statement.
11. Any input that gave a report before whole source files were read gives the same one, apart from
    its cautions. The exception is an END that gives a kind or a name that isn't its routine's, or
    gives a kind and is continued past a card that has only a label or a 0. That stops the run.
12. Every variable that the full map shows for a chosen routine is still shown, on the same bytes.
13. Choosing every routine gives exactly the report that choosing none does.
14. The contradictions, the summary and the exit code are those of the whole input, whichever
    routines are chosen. So are the size, the warning, the divisions and the caution of a block
    that's shown.
15. With `--align`, dividing a block at a proposed place that has no caution moves no variable
    within its part.
16. An included file is never taken from a later folder when an earlier one has anything of that
    name.

## Other rules that a user would notice
- The declarations are Fortran 77's: COMMON for the blocks and EQUIVALENCE for the pins, with arrays
  stored column by column.
- COMMON is always believed. Overlays are taken in the order written, so the later one is refused.
- In `EQUIVALENCE (A, B, C)`, B and C are each pinned onto A, and accepted or refused separately.
  So a group whose first element is out of bounds pins nothing.
- An overlay may lengthen a block past its last member, and routines may give it different lengths.
- Each subscript has to be within its own bounds, even if the byte that it names is in the array.
  The wrong number of subscripts, or a substring, stops the run.
- REAL and COMPLEX are floats, and INTEGER and BYTE are integers. LOGICAL and CHARACTER are neither.
- A flagged overlap doesn't change the exit code. The summary counts the full map's flagged rows.
- Two variables with the same name are shown as aliases if their types, bounds or places differ.
- A block with a contradiction gets no divisions. It has one if a refused overlay names any variable
  that's in it.
- Without `--routine` the map is printed in full, however many layouts a block has.
- With `--routine`, a row of aliases is flagged only if it names an integer and a float itself. The
  column of bytes is as wide as in the full map.
- A mistake in the input is reported before a `--routine` that names no routine. All such names are
  given, as they were typed, in sorted order.
- Routines need different names, across all files. An unnamed BLOCK DATA is called BLOCKDATA.
- Outside a routine, any understood statement but a header or an INCLUDE starts MAIN, even END or
  ENTRY. A routine may begin or end in an included file, but can't go on into the next FILE.
- An ENTRY's name and arguments are its routine's arguments throughout, so they can't share storage.
  Its name needn't differ from those of other routines.
- A comma may follow the length in a CHARACTER type statement, but not in IMPLICIT or before
  FUNCTION. `CHARACTER, C` and `REAL*8, X` stop the run.
- An argument's bounds and the value of a PARAMETER that isn't an integer are passed over.
- A statement that's passed over stops the run if it could hide a declaration: if it has a `;` or an
  INCLUDE in it, or a string or a Hollerith constant that doesn't end. So does a declaration after
  `IF (...)`.
- A Hollerith constant is counted in bytes, and in fixed form a short line counts as if it had
  spaces up to column 72. It's known in IF too, which may govern a CALL.
- A routine's declarations are read at its END. So a mistake in its layout, in an INCLUDE, in an
  ENTRY or in a statement that's passed over is reported before an earlier one in a declaration. An
  END's kind and name are checked after the declarations. An ENTRY's name won't do there.
- An `--include` may be a link to a folder. Of several that aren't folders, the first is reported.
- A device or a pipe can't be included. An absolute name isn't searched for. A file includes itself
  whatever name or link leads back to it.
- Lines end with LF or CR LF. A CR or a NEL inside a line stops the run, unless it's in a string or
  a Hollerith constant. So does a comment line of over 240 bytes, since that's how a deck with no
  line ends looks.
- In free form, a label has one to five digits, and then a space.
- A continued statement is reported by its first line. Spaces separate words, even in fixed form.
- Fixed form has 72 columns. Letters and digits in columns 73 to 80 are a sequence number, and are
  dropped. If they come within a space of the code, they have to end with a digit in column 80. Any
  other code past column 72 stops the run, and so does a label on a line that continues a statement.
  A tab after column 6 takes one column.
- A card that has only a label, or a 0 in column 6, is skipped. If the next card would then continue
  a statement that's passed over, or an END that gives a kind, even the right one, the run stops,
  since a compiler starts a new statement there.
- All routines' variables together must take under 2^63 bytes. With `--align` each routine's
  padding counts too, even where another variable lies on it.
- An expression nests at most 1,000 deep.
