# Reviews

## 2027-01-07, at f775e43
I found three small bugs. None misplaces a variable that was read, and nothing panicked.

### What I tried
- 10,000 random programs against a byte-by-byte model of my own, in both forms, packed and padded,
  in full and narrowed. Every place, row of aliases, flag, warning, division and count agreed.
- Bounds and sizes at the 64-bit limits, keywords as names, Hollerith constants, odd statements to
  pass over, and odd options.
- Links, pipes, a file given twice, files joined by `cat`, the program's own output, and a full disk.
- 200,000 blocks or contradictions, a chain of 300,000 overlays and a DATA of 300,000 lines. Each
  took under 2 seconds.

### Bugs, worst first
**1. An END that names another routine is accepted, so a routine is silently renamed MAIN.** This
happens when files are joined and one lacks its last line end.

    printf '      SUBROUTINE A\n      COMMON /P/ X\n      END' > a.f
    printf '      BLOCK DATA INIT\n      COMMON /P/ I\n      END\n' > b.f
    cat a.f b.f | overlay

- Right: exit code 2 at line 3. `END      BLOCK DATA INIT` can't end SUBROUTINE A, and a statement
  that isn't understood is never to give a wrong map (rule 6 in NOTES.md).
- Seen: exit code 0, with `INTEGER*4 I in MAIN` and `A.X = MAIN.I`, though there's no main program.
  With `--routine init` it says that there's no such routine. `overlay a.f b.f` is right.

**2. With `--routine`, a report that has no warning can change with `--align`.**

    SUBROUTINE A
    COMMON /OK/ X, Y
    END
    SUBROUTINE B
    REAL*8 D
    COMMON /PK/ N, D
    END
    SUBROUTINE C
    COMMON /PK/ N, P, Q, M
    END

- Right: a warning, or the same report both ways. Rule 8, and README.md under Padding, say that a
  map with no warning anywhere is the same with `--align`, and make no exception for `--routine`.
- Seen: `--routine A` prints no warning and `0 integer/float overlaps`. With `--align` too, it lists
  `COMMON /PK/, bytes 12-15  ** INTEGER OVER FLOAT`, and counts it.
- The exit code can change as well. Drop C, and give B `DIMENSION W(2)` and
  `EQUIVALENCE (D, W(2)), (N, W(1))`. It's 0 with no warning, and 1 with `--align`.
- A's own rows don't change in either case. If that's all that rule 8 should promise of a narrowed
  map, it's the rule's words that need mending.

**3. The search for an included file goes on past a broken link, and silently reads another file.**

    mkdir lib; echo 'COMMON /OLD/ X' > lib/pk.inc; ln -s gone.inc pk.inc
    printf "SUBROUTINE S\nINCLUDE 'pk.inc'\nEND\n" > s.f
    overlay --include lib s.f

- Right: exit code 2. NOTES.md says that the search "ends at the first thing of that name, even if
  it can't be read". A link that leads to itself does end it.
- Seen: exit code 0, and a map of /OLD/.

### For the owner to decide
README.md or NOTES.md names each of these gaps but the last. I tried them, and each could hurt a user.

- **With `--align`, a "safe" division can put an integer over a float.** S has `REAL*8 D` and
  `COMMON /B/ N, M, D`, and T has `COMMON /B/ N, M, X, Y, K`. There's no flag, and a division is
  proposed before byte 4. Divide it there, and K lies on D. Only README.md warns of this, and the
  report doesn't. Should such a division be left out, or marked?
- **Four kinds of line give a wrong map, with exit code 0 and no message:**
  - In fixed form, `common /pk/ n, k` in column 1 is a comment. If it's an included file's only
    line, the routine is missing from /PK/, and so are its flags. This is the likeliest of the four.
  - In fixed form, `EQUIVALENCE (X, I)` that starts in column 6 after `SAVE` is lost, with its flag.
    So is a declaration after `CALL X &` in free form.
  - In fixed form, the member `TISSUECONC1` in columns 70 to 80 becomes `TIS`, and loses its REAL*8.
  - Without `--fixed-form`, `     !, B` after `COMMON /PK/ A` is a comment, so B is lost.
- **Two overlaps aren't flagged.** One is a LOGICAL over a REAL. The other is X and I in
  `EQUIVALENCE (A(3), X, I)` when A(3) is out of bounds, though that contradiction is shown.
- **An INCLUDE can quote any file that the user can read.** A file that holds `real secret words
  here` gave `unexpected text: WORDS HERE`. That matters only for sources that aren't trusted.
- **`--routine` can take a minute for a short report.** 20,000 layouts of 50 arrays took 68 seconds
  with up to a million elements each, and 3 seconds with up to 1,000. 2,000 layouts took 1 second.
- **Order matters for a PARAMETER,** though README.md says that a declaration counts wherever it
  stands. `PARAMETER (KA=7)`, `REAL KA`, `PARAMETER (M=KA/2*2)`, `COMMON A(M)` maps `A(6)`, as if KA
  were an integer. With `REAL KA` first, the run stops. So does a bound that's above its PARAMETER.
  Fortran 77 allows neither late declaration, so I don't count this as a bug.

## 2027-01-07, a second review, at 3dd4ac3
I looked where the review above didn't, and found one more small bug, in the places that a chain
cites. Nothing panicked. The code is as it was, so the three bugs above are still open.

### What I tried
- The chains of 20,000 random programs, with 67,000 contradictions, against a model of my own. They
  were in both forms, packed and padded, with continued lines, CR LF, and includes nested among
  three folders. 8,000 were drawn with arrays of up to nearly 2^63 bytes. Every refusal, file, line,
  distance and heading agreed, and every chain really conflicted.
- 200,000 small sources, most of them damaged by stray quotes, marks, line ends or bytes. Each gave
  a report, or exit code 2 with one line of message and no report.
- Rule 11, against a build of b23b77c, from before whole files were read. It gave a report for
  11,310 of those sources, and today's program gave the same for all of them.
- A file cut short at every byte, an include that's replaced during the run, paths with `..` and
  linked folders, odd file names, and closed standard streams.
- 2,000 files that share an include of 2,000 arrays took 6 seconds, and 200,000 ENTRYs under one. A
  statement of 200,000 lines with a CR in a string on each took 37 seconds, but no user has one.

### The bug
**A chain cites the wrong file when two files' names differ only in bytes that aren't UTF-8.** Here
they're pkä.inc and pkö.inc in Latin-1. The map and the exit code are right.

    a=$(printf 'pk\344.inc') b=$(printf 'pk\366.inc')
    echo 'COMMON /PK/ X, Y' > "$a"; echo 'EQUIVALENCE (X, Y)' > "$b"
    printf "INCLUDE '%s'\n" "$a" "$b" > s.f; echo END >> s.f
    overlay s.f

- Right: the COMMON is cited as `line 1 of` its own file, since it isn't in the heading's file
  (README.md under Includes, and rule 10). With the same names in UTF-8, it is. Such names are
  meant to work, as test/includes.sh shows.
- Seen: `line 1: COMMON /PK/ starts Y at byte 4` and `line 1: EQUIVALENCE (X, Y) ...`, as if both
  were on one line of one file. The heading has U+FFFD for the odd byte, so it could be either file.

**Bug 1 above has a second route,** with no files joined. With `--fixed-form`, this deck gives exit
code 0 and `A.X = MAIN.I`. It should give BLOCKDATA.I, or stop the run, since a card with a 0 in
column 6 starts a new statement.

```
      SUBROUTINE A
      COMMON /P/ X
      END
     0
     1BLOCK DATA
      COMMON /P/ I
      END
```

### For the owner to decide
- **A short included deck with no line ends is dropped, with exit code 0 and no message.** Make
  deck.inc by `printf '%-80s%-80s' 'C     THE PK BLOCK' '      COMMON /PK/ N'`, and include it in a
  routine in fixed form. That routine is missing from /PK/, and so is the flag for N over another
  routine's X. The limit of 240 bytes on a comment catches a whole routine, but an include needs
  only two cards. README.md doesn't list this under Limits.
- **A mistyped `--include` folder isn't reported.** `--include v22 --include v1`, for v2, maps the
  file in v1 with exit code 0. The report names no included file unless there's a contradiction.
- **Some valid Fortran 77 stops the run,** so a user has to edit the source first. No map is wrong.
  - In fixed form, a word that's split at column 72, even in a statement that's passed over, as with
    `TH` and `EN`. So does a space in a number, as in `A(10 000)`.
  - `PARAMETER (TMAX=24.0, DT=0.5, NSTEP=TMAX/DT)`, even if no declaration uses NSTEP.
  - A substring, as in `EQUIVALENCE (C(1:4), D)`. The message is only ``expected `)` ``.
