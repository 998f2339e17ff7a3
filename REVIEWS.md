# Reviews

## 2027-01-07, at f775e43
I found three small bugs. None misplaces a variable that was read, and nothing panicked.

### What I tried
- 10,000 random programs against a byte-by-byte model of my own, in both forms, packed and padded,
  in full and narrowed. Every place, row of aliases, flag, warning, division and count agreed.
- Bounds and sizes at the 64-bit limits, keywords as names, Hollerith constants, odd statements to
  pass over, and odd options.
- Links, pipes, a file given twice, files joined by `cat`, the program's own output, and a full disk.
- 200,000 blocks or contradictions, a chain of 300,000 overlays and a DATA of 300,000 lines. Each
  took under 2 seconds.

### Bugs, worst first
**1. An END that names another routine is accepted, so a routine is silently renamed MAIN.** This
happens when files are joined and one lacks its last line end.

    printf '      SUBROUTINE A\n      COMMON /P/ X\n      END' > a.f
    printf '      BLOCK DATA INIT\n      COMMON /P/ I\n      END\n' > b.f
    cat a.f b.f | overlay

- Right: exit code 2 at line 3. `END      BLOCK DATA INIT` can't end SUBROUTINE A, and a statement
  that isn't understood is never to give a wrong map (rule 6 in NOTES.md).
- Seen: exit code 0, with `INTEGER*4 I in MAIN` and `A.X = MAIN.I`, though there's no main program.
  With `--routine init` it says that there's no such routine. `overlay a.f b.f` is right.

**2. With `--routine`, a report that has no warning can change with `--align`.**

    SUBROUTINE A
    COMMON /OK/ X, Y
    END
    SUBROUTINE B
    REAL*8 D
    COMMON /PK/ N, D
    END
    SUBROUTINE C
    COMMON /PK/ N, P, Q, M
    END

- Right: a warning, or the same report both ways. Rule 8, and README.md under Padding, say that a
  map with no warning anywhere is the same with `--align`, and make no exception for `--routine`.
- Seen: `--routine A` prints no warning and `0 integer/float overlaps`. With `--align` too, it lists
  `COMMON /PK/, bytes 12-15  ** INTEGER OVER FLOAT`, and counts it.
- The exit code can change as well. Drop C, and give B `DIMENSION W(2)` and
  `EQUIVALENCE (D, W(2)), (N, W(1))`. It's 0 with no warning, and 1 with `--align`.
- A's own rows don't change in either case. If that's all that rule 8 should promise of a narrowed
  map, it's the rule's words that need mending.

**3. The search for an included file goes on past a broken link, and silently reads another file.**

    mkdir lib; echo 'COMMON /OLD/ X' > lib/pk.inc; ln -s gone.inc pk.inc
    printf "SUBROUTINE S\nINCLUDE 'pk.inc'\nEND\n" > s.f
    overlay --include lib s.f

- Right: exit code 2. NOTES.md says that the search "ends at the first thing of that name, even if
  it can't be read". A link that leads to itself does end it.
- Seen: exit code 0, and a map of /OLD/.

### For the owner to decide
README.md or NOTES.md names each of these gaps but the last. I tried them, and each could hurt a user.

- **With `--align`, a "safe" division can put an integer over a float.** S has `REAL*8 D` and
  `COMMON /B/ N, M, D`, and T has `COMMON /B/ N, M, X, Y, K`. There's no flag, and a division is
  proposed before byte 4. Divide it there, and K lies on D. Only README.md warns of this, and the
  report doesn't. Should such a division be left out, or marked?
- **Four kinds of line give a wrong map, with exit code 0 and no message:**
  - In fixed form, `common /pk/ n, k` in column 1 is a comment. If it's an included file's only
    line, the routine is missing from /PK/, and so are its flags. This is the likeliest of the four.
  - In fixed form, `EQUIVALENCE (X, I)` that starts in column 6 after `SAVE` is lost, with its flag.
    So is a declaration after `CALL X &` in free form.
  - In fixed form, the member `TISSUECONC1` in columns 70 to 80 becomes `TIS`, and loses its REAL*8.
  - Without `--fixed-form`, `     !, B` after `COMMON /PK/ A` is a comment, so B is lost.
- **Two overlaps aren't flagged.** One is a LOGICAL over a REAL. The other is X and I in
  `EQUIVALENCE (A(3), X, I)` when A(3) is out of bounds, though that contradiction is shown.
- **An INCLUDE can quote any file that the user can read.** A file that holds `real secret words
  here` gave `unexpected text: WORDS HERE`. That matters only for sources that aren't trusted.
- **`--routine` can take a minute for a short report.** 20,000 layouts of 50 arrays took 68 seconds
  with up to a million elements each, and 3 seconds with up to 1,000. 2,000 layouts took 1 second.
- **Order matters for a PARAMETER,** though README.md says that a declaration counts wherever it
  stands. `PARAMETER (KA=7)`, `REAL KA`, `PARAMETER (M=KA/2*2)`, `COMMON A(M)` maps `A(6)`, as if KA
  were an integer. With `REAL KA` first, the run stops. So does a bound that's above its PARAMETER.
  Fortran 77 allows neither late declaration, so I don't count this as a bug.
