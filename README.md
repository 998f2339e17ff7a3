# overlay
Resolves the COMMON and EQUIVALENCE declarations of old Fortran routines. It shows which variables
share bytes, which statements contradict each other, and where each block can safely be divided.

Build it with `stet build -o tmp/overlay`, put that on your PATH, and run

    overlay [--fixed-form] [FILE...]

With no file it reads standard input. It exits with 0 if there's no contradiction, 1 if there is
one, 2 for input that can't be read or understood, and 3 if output was lost.

## The map
examples/kinetics.f is
```fortran
! Two routines that describe one block differently.
subroutine absorb
  parameter (ncomp = 3)
  real*8 conc(0:ncomp), ka, ke
  common /pk/ conc, ka, ke, nstep
end

subroutine elim
  implicit double precision (a-h, o-z)
  dimension tissue(3), rates(2), iwork(2)
  common /pk/ depot, tissue, rates, nstep
  equivalence (iwork(1), rates(2))
end
```
```
$ overlay examples/kinetics.f
COMMON /PK/, 52 bytes
  Variables
     0-31  REAL*8 CONC(0:3) in ABSORB
     0-7   REAL*8 DEPOT in ELIM
     8-31  REAL*8 TISSUE(3) in ELIM
    32-39  REAL*8 KA in ABSORB
    32-47  REAL*8 RATES(2) in ELIM
    40-47  REAL*8 KE in ABSORB
    40-47  INTEGER*4 IWORK(2) in ELIM
    48-51  INTEGER*4 NSTEP in ABSORB, ELIM
  Aliases
     0-7   ABSORB.CONC(0) = ELIM.DEPOT
     8-31  ABSORB.CONC(1)..CONC(3) = ELIM.TISSUE(1)..TISSUE(3)
    32-39  ABSORB.KA = ELIM.RATES(1)
    40-47  ELIM.RATES(2) = ABSORB.KE = ELIM.IWORK(1)..IWORK(2)  ** INTEGER OVER FLOAT
  Can be divided before bytes 32, 48

1 block, 1 accepted overlay, 0 contradictions, 1 integer/float overlap, 2 safe divisions
```
Bytes count from 0, and a range includes both ends. Routines that declare a variable alike share a
row, and the aliases call it by the first of them. `X(2)[4-7]` is bytes 4 to 7 of that element.
Local variables that EQUIVALENCE joins outside any block get a map too.

## Contradictions
An overlay is refused if it would put a variable in two places, join two blocks, start a variable
before its block, or use a subscript that's out of bounds. The rest are still solved.
```
$ overlay examples/conflict.f
examples/conflict.f:5: contradiction in DOSE: TIMES would start 8 bytes before itself
  line 3: COMMON /PLAN/ starts TIMES at byte 32
  line 3: COMMON /PLAN/ starts AMOUNT at byte 0
  line 4: EQUIVALENCE (WORK(1), AMOUNT(1)) starts WORK at the same byte as AMOUNT
  line 5: EQUIVALENCE (WORK(4), TIMES(1)) starts TIMES 24 bytes after WORK  (refused)

COMMON /PLAN/, 64 bytes
  Variables
     0-31  REAL*8 AMOUNT(4) in DOSE
     0-63  REAL*8 WORK(8) in DOSE
    32-63  REAL*8 TIMES(4) in DOSE
  Aliases
     0-31  DOSE.AMOUNT(1)..AMOUNT(4) = DOSE.WORK(1)..WORK(4)
    32-63  DOSE.WORK(5)..WORK(8) = DOSE.TIMES(1)..TIMES(4)
  No division is proposed until its contradictions are mended

1 block, 1 accepted overlay, 1 contradiction, 0 integer/float overlaps, 0 safe divisions
```

## What to list
List each routine's declarations, and leave out its other statements, which stop the run.

| Statement | Example |
|-|-|
| A routine | `SUBROUTINE`, `FUNCTION`, `PROGRAM` or `BLOCK DATA`, up to `END` |
| A type | `REAL*8 A(0:9, N)`, or `INTEGER`, `DOUBLE PRECISION`, `COMPLEX`, `DOUBLE COMPLEX`, `LOGICAL`, `CHARACTER*8` or `BYTE` |
| `DIMENSION` | `DIMENSION A(3), B(-1:1, 2)` |
| `IMPLICIT` | `IMPLICIT REAL*8 (A-H, O-Z)` or `IMPLICIT NONE`. Otherwise I to N are INTEGER, and the rest REAL |
| `PARAMETER` | `PARAMETER (N = 2**4 + 1)`. Integers may use `+ - * / **` and brackets |
| `COMMON` | `COMMON /PK/ A, B(3) // C` |
| `EQUIVALENCE` | `EQUIVALENCE (A(2), B, C(1, 3))`, where a bare array is its first element |

INTEGER, REAL and LOGICAL take 4 bytes unless a size is given, and **blocks are packed with no
padding**. Case is ignored, `!` starts a comment, and `&` continues a line. `--fixed-form` reads the
punched-card layout instead.

A million COMMON members take about half a second and 250 MB. Each row of aliases names all that's
on its bytes, so if many routines lay a block out differently, the map grows with the square of
their number: 1,000 unlike layouts of 50 arrays print 37 MB.

## What's proved, and what's only tested
Proved, for runs that finish:
- Every accepted overlay puts its two elements at exactly the same byte, given the types and bounds
  that were read. No block is moved into another, and nothing lies before the start of its block.
- An element gets an offset exactly when its subscripts are in bounds, and it's inside its array.
- Given the bytes that a block's variables take up, no division cuts through one, and there's a
  division wherever one starts inside the block and no other is cut.
- Given the same, every byte that a variable takes up is in a stretch, each stretch lists exactly the
  variables that are on it, and it's flagged exactly when it has both an integer and a float.

Checked on every call: before a chain is printed, its distances are added up, and the program stops
if they don't conflict. It's proved that no layout satisfies every link of a chain that passes.

Only tested: reading the declarations, packing COMMON's members, gathering each block's variables
from all the routines, withholding divisions, the printed text, and that nothing overflows or
panics. The places, aliases, flags, divisions and refusals in the printed report are compared with a
slow model's, on generated programs.
