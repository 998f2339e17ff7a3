# Notes

## Open questions about the spec
None.

## Rules that must always hold
Rules 1 to 6 hold whether blocks are packed or padded.

1. Every overlay that's accepted puts my two elements at exactly the same byte.
2. An overlay is only refused if it can't hold, and the statements that I'm shown really conflict.
3. A proposed division never cuts through any routine's variable. In a block that's free of
   contradictions no safe place is left out, except in padding where no variable starts.
4. Wherever an integer and a float share a byte, it's flagged.
5. The map shows every variable that's on a shared byte, and none that isn't.
6. A statement that isn't understood stops the run. It's never skipped to give a wrong map.
7. With `--align`, every COMMON member is aligned, with the least padding that does it.
8. A map that's printed with no warning anywhere and without `--align` is the same with it.

## Other rules that a user would notice
- The declarations are Fortran 77's: COMMON for the blocks and EQUIVALENCE for the pins, with arrays
  stored column by column.
- COMMON is always believed. Overlays are taken in the order written, so the later one is refused.
- In `EQUIVALENCE (A, B, C)`, B and C are each pinned onto A, and accepted or refused separately.
  So a group whose first element is out of bounds pins nothing.
- An overlay may lengthen a block past its last member, and routines may give it different lengths.
- Each subscript has to be within its own bounds, even if the byte that it names is in the array.
  The wrong number of subscripts, or a substring, stops the run.
- REAL and COMPLEX are floats, and INTEGER and BYTE are integers. LOGICAL and CHARACTER are neither.
- A flagged overlap doesn't change the exit code. The summary counts flagged rows.
- Two variables with the same name are shown as aliases if their types, bounds or places differ.
- A block with a contradiction gets no divisions. It has one if a refused overlay names any variable
  that's in it.
- The map is printed in full, however many layouts a block has.
- Routines need different names, across all files. An unnamed BLOCK DATA is called BLOCKDATA.
- A comma may follow the length in a CHARACTER type statement, but not in IMPLICIT or before
  FUNCTION. `CHARACTER, C` and `REAL*8, X` stop the run.
- An argument's bounds and the value of a PARAMETER that isn't an integer are passed over.
- Lines end with LF or CR LF. A CR or a NEL inside a line stops the run, and so does a comment line
  of over 240 bytes, since that's how a deck with no line ends looks.
- A continued statement is reported by its first line. Spaces separate words, even in fixed form.
- Fixed form has 72 columns. Letters and digits in columns 73 to 80 are a sequence number, and are
  dropped. If they come within a space of the code, they have to end with a digit in column 80. Any
  other code past column 72 stops the run, and so does a tab in columns 1 to 5, or a label on a line
  that continues a statement.
- All routines' variables together must take under 2^63 bytes. With `--align` each routine's
  padding counts too, even where another variable lies on it.
- An expression nests at most 1,000 deep.
