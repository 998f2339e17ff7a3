# overlay
`overlay` is a command that reads old Fortran 77 source and prints a map of its shared storage.

In such code, each routine describes a global COMMON block in its own way, and EQUIVALENCE
statements pin one variable onto another. So two variables with different names or types can be the
same bytes, and a change to one routine can silently break another. Before you rename a variable,
change its type or break up a block, the map shows you which variables share bytes, which statements
contradict each other, and where the block can be cut safely.

## Mapping a program
Build the command from the top of this project.

    stet build -o tmp/overlay

Then give it your source files, whole and as they are. Add `--fixed-form` if they're laid out for
punched cards. For example, examples/kinetics.f has two routines that share the block /PK/.
```fortran
! Two routines that describe one block differently.
subroutine absorb
  parameter (ncomp = 3)
  real*8 conc(0:ncomp), ka, ke
  common /pk/ conc, ka, ke, nstep
end

subroutine elim
  implicit double precision (a-h, o-z)
  dimension tissue(3), rates(2), iwork(2)
  common /pk/ depot, tissue, rates, nstep
  equivalence (iwork(1), rates(2))
end
```
```
$ tmp/overlay examples/kinetics.f
COMMON /PK/, 52 bytes
  Variables
     0-31  REAL*8 CONC(0:3) in ABSORB
     0-7   REAL*8 DEPOT in ELIM
     8-31  REAL*8 TISSUE(3) in ELIM
    32-39  REAL*8 KA in ABSORB
    32-47  REAL*8 RATES(2) in ELIM
    40-47  REAL*8 KE in ABSORB
    40-47  INTEGER*4 IWORK(2) in ELIM
    48-51  INTEGER*4 NSTEP in ABSORB, ELIM
  Aliases
     0-7   ABSORB.CONC(0) = ELIM.DEPOT
     8-31  ABSORB.CONC(1)..CONC(3) = ELIM.TISSUE(1)..TISSUE(3)
    32-39  ABSORB.KA = ELIM.RATES(1)
    40-47  ELIM.RATES(2) = ABSORB.KE = ELIM.IWORK(1)..IWORK(2)  ** INTEGER OVER FLOAT
  Can be divided before bytes 32, 48

1 block, 1 accepted overlay, 0 contradictions, 1 integer/float overlap, 2 safe divisions
```
- **Variables** says which bytes each variable takes. Bytes count from 0, and a range includes both
  ends. Routines that declare a variable with the same name, place, type and bounds share a row.
- **Aliases** says which differing variables are the same bytes, such as ABSORB's KA and ELIM's
  RATES(1). It calls a shared row by its first routine. `X(2)[4-7]` is bytes 4 to 7 of that element.
- A row is **flagged** with `** INTEGER OVER FLOAT` if it has both an integer and a float, since
  writing either one garbles the other.
- A **division** is a place where the block can be split into two blocks without cutting through any
  routine's variable. Here there's none before KE, since it would cut ELIM's RATES.
- The last line is the summary. An **overlay** is a pair of elements that an EQUIVALENCE puts at the
  same byte, such as IWORK(1) and RATES(2).

Local variables that overlays join outside any block get a map too.

## Contradictions
An overlay is refused if it would put a variable in two places, join two blocks, start a variable
before its block, or use a subscript that's out of bounds. Each refusal is a **contradiction**, and
is printed with its **chain**, which is a list of statements that can't all hold. The other overlays
are still solved, but a block that has a contradiction gets no divisions.
```
$ tmp/overlay examples/conflict.f
examples/conflict.f:5: contradiction in DOSE: TIMES would start 8 bytes before itself
  line 3: COMMON /PLAN/ starts TIMES at byte 32
  line 3: COMMON /PLAN/ starts AMOUNT at byte 0
  line 4: EQUIVALENCE (WORK(1), AMOUNT(1)) starts WORK at the same byte as AMOUNT
  line 5: EQUIVALENCE (WORK(4), TIMES(1)) starts TIMES 24 bytes after WORK  (refused)

COMMON /PLAN/, 64 bytes
  Variables
     0-31  REAL*8 AMOUNT(4) in DOSE
     0-63  REAL*8 WORK(8) in DOSE
    32-63  REAL*8 TIMES(4) in DOSE
  Aliases
     0-31  DOSE.AMOUNT(1)..AMOUNT(4) = DOSE.WORK(1)..WORK(4)
    32-63  DOSE.WORK(5)..WORK(8) = DOSE.TIMES(1)..TIMES(4)
  No division is proposed until its contradictions are mended

1 block, 1 accepted overlay, 1 contradiction, 0 integer/float overlaps, 0 safe divisions
```

## Options and exit codes
    overlay [--fixed-form] [--align] [--include DIR]... [--routine NAME]... [FILE...]

With no file, the command reads standard input.

| Option | What it does |
|-|-|
| `--fixed-form` | It reads the punched-card layout, with comments in column 1 and continuation marks in column 6. |
| `--align` | It pads each block, as many compilers do. See [Padding](#padding). |
| `--include DIR` | It looks for included files in DIR too. See [Includes](#includes). |
| `--routine NAME` | It narrows the map to that routine. See [Choosing routines](#choosing-routines). |

| Exit code | What it means |
|-|-|
| 0 | There's no contradiction, though there may be flags or warnings. |
| 1 | There's a contradiction. |
| 2 | The input can't be read or understood, or an option is wrong. |
| 3 | Some of the output was lost. |

## Choosing routines
`--routine NAME` narrows the map to a routine. Repeat it to compare several, in any order and any
case. MAIN and BLOCKDATA are names like any other. A name that no routine has, such as an ENTRY's,
stops the run with exit code 2.
```
$ tmp/overlay --routine absorb examples/kinetics.f
COMMON /PK/, 52 bytes
  Variables
     0-31  REAL*8 CONC(0:3) in ABSORB
    32-39  REAL*8 KA in ABSORB
    40-47  REAL*8 KE in ABSORB
    48-51  INTEGER*4 NSTEP in ABSORB
  Can be divided before bytes 32, 48

Flagged in the full map, but not above
  COMMON /PK/, bytes 40-47  ** INTEGER OVER FLOAT

1 block, 1 accepted overlay, 0 contradictions, 1 integer/float overlap, 2 safe divisions
```
- Only the blocks that a chosen routine declares are shown, and only the chosen routines' local
  storage. So a routine may have no map at all.
- Variables and Aliases list the chosen routines' variables alone, and the aliases call a shared row
  by the first chosen routine in the input. A row is flagged only if it names an integer and a float
  itself.
- A block's size and divisions still go by every routine, and so do the warning and the caution that
  [Padding](#padding) describes. Above, there's still no division before KE.
- The contradictions, the summary and the exit code are those of the whole input.
- **Narrowing never hides an integer over a float.** If either belongs to a routine that isn't
  chosen, and no row flags those bytes, they're listed before the summary. There's a line for each
  block or local storage that has any, even one that isn't shown. The full map names the variables.
- **Nor does it hide that padding matters.** If any block that isn't shown has a warning in the full
  map, one line names them all, in the full map's order. It comes last before the summary, with or
  without `--align`, as in `Warning in the full map, but not above: /PK/, //`.

## Padding
**Blocks are packed by default,** with no gaps, but many compilers pad theirs to align each member.
A variable's **alignment** is its element's size, or half of that for COMPLEX, or 1 for CHARACTER.
Your compiler's own rule may differ, so check it.

If any variable in a block starts off a multiple of its alignment, the block gets one **warning**,
just before its divisions. It names the first such row, and changes no division, count or exit code.
Local storage never gets one.

      Warning: S.D at byte 4 isn't aligned, so a compiler that pads may change this map

With `--align`, each COMMON member starts at the first multiple of its alignment that's clear of
those that its routine listed earlier in that block, and the whole report goes by those places.
- EQUIVALENCE never moves a member, so an overlay can still cause the warning. Local storage isn't
  padded.
- Padding has no row, and none follows the last member. An overlay, or another routine's variable,
  may lie on it. A division is only proposed where a variable starts.
- A report that has no warning without `--align` is the same with it, whichever routines are chosen.

**Dividing a padded block can change its padding,** as each part starts again at byte 0. So a
**caution** straight after the divisions lists each one where some variable, of any routine, starts
at or after it and is aligned, but wouldn't be if counted from there.

      Caution: if padded, dividing before bytes 2, 4 may move later variables

The rule is the same packed, padded or narrowed. A caution isn't a warning, and changes no division,
count or exit code. With `--align`, dividing where there's no caution moves no variable within its
part. If you divide where there is one, map the parts again.

## What's read
A declaration may stand anywhere in its routine, even after executable statements, except that a
PARAMETER needs its type before its value, and its value before its use. Outside a routine, a
statement that isn't a header starts a main program called MAIN, which needs its END.

| Statement | Example |
|-|-|
| A routine | `SUBROUTINE`, `FUNCTION`, `PROGRAM` or `BLOCK DATA`, up to `END` |
| `END` | `END`, `END SUBROUTINE` or `END SUBROUTINE DOSE`. A main program with no header is a PROGRAM called MAIN |
| `ENTRY` | `ENTRY RESET(P, M)`. Its name and arguments are its routine's arguments, even above it |
| `INCLUDE` | `INCLUDE 'pk.inc'`, with either kind of quote |
| A type | `REAL*8 A(0:9, N)`, or `INTEGER`, `DOUBLE PRECISION`, `COMPLEX`, `DOUBLE COMPLEX`, `LOGICAL`, `CHARACTER*8` or `BYTE` |
| `DIMENSION` | `DIMENSION A(3), B(-1:1, 2)` |
| `IMPLICIT` | `IMPLICIT REAL*8 (A-H, O-Z)` or `IMPLICIT NONE`. Otherwise I to N are INTEGER, and the rest REAL |
| `PARAMETER` | `PARAMETER (N = 2**4 + 1)`. Integers may use `+ - * / **` and brackets |
| `COMMON` | `COMMON /PK/ A, B(3) // C` |
| `EQUIVALENCE` | `EQUIVALENCE (A(2), B, C(1, 3))`, where a bare array is its first element |

INTEGER, REAL and LOGICAL take 4 bytes unless a size is given. `CHARACTER*8, C` means
`CHARACTER*8 C`. Case is ignored, a statement may have a label, `!` starts a comment, and `&`
continues a line. `--fixed-form` reads the punched-card layout instead. There a tab in columns 1 to
6 moves to column 7, or to column 6 if a digit from 1 to 9 follows it.

### What's passed over
These add no variable or block, and are checked no further than it takes to tell what they are:
- Assignments and statement functions. No word is reserved, so `COMMON = 1` and `END = 0` are two.
- ASSIGN, GO TO, every form of IF, ELSE IF, ELSE, END IF, CONTINUE, STOP, PAUSE, CALL and RETURN.
- DO with or without a label, DO WHILE, END DO, EXIT and CYCLE.
- READ, WRITE, PRINT, OPEN, CLOSE, INQUIRE, BACKSPACE, END FILE and REWIND.
- FORMAT, DATA, SAVE, EXTERNAL, INTRINSIC and NAMELIST.

Their two-word keywords may lack the space, and so may a label after DO or GO TO: `ENDIF`, `GOTO10`,
`DO10I=1,N`. A string may hold any characters. So may a Hollerith constant, such as `5HDON'T`, in
FORMAT, DATA or CALL.

### What stops the run
Anything else stops the run with exit code 2, and a message that gives its file and line. That
includes POINTER, STRUCTURE, USE, `INTEGER N = 5`, a header inside a routine, statements joined by
`;`, a string that isn't closed, and fixed-form code past column 72. So does an included file that's
missing, can't be read, or includes itself by any route.

So does an END that gives a kind or a name that isn't its routine's, as `END      BLOCK DATA INIT`
does when files are joined and the first has no last line end.

In fixed form, a **bare card** is one that has only a label, or a 0 in column 6. It's skipped, but a
compiler would start a new statement there. So the run stops if the next card continues a statement
that's passed over, or an END that gives a kind, even the right one.

### Includes
An included file is read in place of its line, in the same form, inside a routine or outside.
Includes may nest, but a statement can't continue into or out of one. The name keeps its case.

A relative name is looked for in the folder of the file that has the line, which is the current
folder for standard input, and then in each `--include DIR`, in order. The first found is used, and
messages call it by that folder and the name, as in `lib/pk.inc`. A contradiction's heading gives
the file of the refused overlay, and its chain cites any other as in `line 2 of lib/pk.inc`.
Links are followed. The search ends at the first thing of that name, so if that's a broken link, or
can't be read, the run stops and cites the INCLUDE.

An `--include` that isn't a folder stops the run with exit code 2, before any input is read, and
even if nothing is included. An empty name means the current folder.

An INCLUDE may name any file that you can read, and an error may quote from that file.

## Limits
Each of these can give a wrong map with no message:
- In fixed form, a name that runs past column 72 and ends with a digit in column 80 is cut, since
  its end looks like a sequence number.
- In fixed form, COMMON in column 1 is a comment, like any line that starts with C.
- In fixed form, an included deck of up to three cards with no line ends is dropped if it starts
  with a comment.
- In fixed form, an unnamed BLOCK DATA, a bare card and a continuation card with SAVE give a routine
  called SAVE.
- Without `--fixed-form`, a continuation line that's marked by `!` is a comment.
- A line that continues a passed-over statement by mistake, after a stray `&` or by starting in
  column 6, is passed over with it.
- If a BLOCK DATA's END has no line end, and an unnamed BLOCK DATA is joined to it, they read as
  `END BLOCK DATA`. The second one's variables are then shown as MAIN's.
- A PARAMETER needs its type before its value, or it takes the type that its first letter implies.
  It also needs its value before its use, or the run stops.
- For `INCLUDE 'sub/pk.inc'`, the search goes on past a folder whose `sub` is a broken link, so a
  later folder's file may be read.

A chain can't tell apart two files whose names differ only in bytes that aren't UTF-8, so it cites
their lines as if they were in one file.

Some valid Fortran 77 stops the run, so you have to edit it first:
- An integer PARAMETER that's worked out from reals, as in `PARAMETER (NSTEP = TMAX/DT)`.
- A word that's split at column 72.
- A space in a number, as in `A(10 000)`.
- A substring in EQUIVALENCE, as in `EQUIVALENCE (C(1:4), D)`.

A million COMMON members take under a second and about 280 MB. Each row of aliases names all that's
on its bytes, so if many routines lay a block out differently, the map grows with the square of
their number: 1,000 layouts of 50 arrays with random sizes print 600 MB in 4 seconds. With
`--routine` the summary still has to count those rows, so the time can grow in the same way: 20,000
layouts of 50 arrays, of up to 1,000 elements each, take 5 seconds.

## What's proved, and what's only tested
`stet prove` checks the proofs, and `stet test --scripts` runs the tests. The proofs are about runs
that finish, with blocks that are packed or padded. They start from the declarations as they were
read, and end where a row or a chain is turned into text. A **chosen** variable belongs to a routine
that `--routine` names, or to any routine without that option.

These are proved:
- **Members.** A variable's size is that of all its elements. Each COMMON member follows those that
  its routine listed earlier, with no gap if packed, or the least gap that aligns it if padded.
- **Overlays.** Every accepted overlay puts its two elements at exactly the same byte, and variables
  are joined only as COMMON and those overlays force them to be. An overlay is refused only if a
  subscript is out of bounds, or no layout could keep it with COMMON and those accepted before it.
- **Chains.** The distance that goes with each statement is the one that the statement gives.
- **Maps.** A block gets a map exactly when it has a chosen variable, and the map has just its
  chosen variables, at their solved places. The same goes for local variables that are joined.
- **Aliases.** Every byte that two chosen variables share is in a row, unless they have the same
  name, place, type and bounds. A row has just the chosen variables that are on its bytes.
- **Flags.** A row is flagged exactly when it has an integer and a float. "Flagged in the full map,
  but not above" lists exactly the bytes that have both, and that no row flags.
- **Divisions.** No division cuts through any routine's variable, and a block with a contradiction
  gets none. Any other block that's shown has one wherever a variable starts inside it and none is
  cut.
- **Warnings and cautions.** A block gets a warning, or is named as having one if it isn't shown,
  exactly when some variable in it isn't aligned. A division gets a caution exactly when
  [Padding](#padding) says that it does.

Two things are checked on every call, so the program stops if either is ever false. One is that a
chain's distances add up to a conflict, in which case it's proved that no layout keeps all its
statements. The other is that the solver accepts every COMMON member.

These are only tested:
- **Reading.** That covers each name's type and bounds, each type's alignment, which statements are
  passed over or stop the run, which file an INCLUDE finds, and the file and line that are cited.
- **Printing.** That covers the text, its order and its counts, and that every contradiction and
  every row of variables is printed.
- **Chains.** One is always found, has the refused overlay, and blames no other that was refused or
  comes later.
- **Divisions.** None is proposed at either end of a block, or where no variable starts. A packed
  block has no unused bytes to divide at. With `--align`, dividing where there's no caution
  moves no variable within its part.
- **Options.** Each has the effect that's described above. In particular, a report with no warning
  is the same with `--align`, and `--routine` leaves the contradictions and the summary alone.
- **Exits.** The exit codes are right, and nothing overflows or panics.

The tests compare the reports for generated programs with a slow model's, packed and padded, in full
and narrowed. They also respell those programs in both forms, mix in other statements and scatter
them among included files. Nothing is compared with a Fortran compiler.
