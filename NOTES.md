# Notes

## Open questions about the spec
- **What do the declarations look like?** The spec doesn't say. They're taken to be Fortran 77's:
  COMMON for the blocks and EQUIVALENCE for the pins, with arrays stored column by column.
- **Does the group's compiler pad its blocks?** Members are packed with no padding, as the standard
  says. A compiler that aligns them, as gfortran does by default, puts a REAL*8 that follows one
  INTEGER at byte 8, and not at byte 4. For such a build, list the padding as a variable.
- **Can a block with a contradiction be divided?** No division is proposed for it. Where its
  variables lie depends on which statement is mended, so no place is known to be safe.

## Rules that must always hold
1. Every overlay that's accepted puts my two elements at exactly the same byte.
2. An overlay is only refused if it can't hold, and the statements that I'm shown really conflict.
3. A proposed division never cuts through any routine's variable, and no safe place is left out
   in a block that's free of contradictions.
4. Wherever an integer and a float share a byte, it's flagged.
5. The map shows every variable that's on a shared byte, and none that isn't.
6. A statement that isn't understood stops the run. It's never skipped to give a wrong map.
