import ./reader { Reader }
import ./samples { read, report_of }

fn shown(lines: Str, routines: [Text] = []) -> Text { report_of(read(lines), routines).trim() }

test "aliases name the elements, and the bytes of those that are only partly shared" {
  lines = """
    subroutine a; real*8 d(0:1, 2); common /b/ d, t; end
    subroutine b; common /b/ n, x(4), y(3), t; end
    subroutine c; real*8 d(0:1, 2); common /b/ d; end
    """
  expect shown(lines) == """
    COMMON /B/, 36 bytes
      Variables
         0-31  REAL*8 D(0:1,2) in A, C
         0-3   INTEGER*4 N in B
         4-19  REAL*4 X(4) in B
        20-31  REAL*4 Y(3) in B
        32-35  REAL*4 T in A, B
      Aliases
         0-3   A.D(0,1)[0-3] = B.N  ** INTEGER OVER FLOAT
         4-19  A.D(0,1)[4-7]..D(0,2)[0-3] = B.X(1)..X(4)
        20-31  A.D(0,2)[4-7]..D(1,2) = B.Y(1)..Y(3)
      Can be divided before byte 32

    1 block, 0 accepted overlays, 0 contradictions, 1 integer/float overlap, 1 safe division
    """
}

test "an integer over a float is flagged in local storage too" {
  expect shown("program p; complex z; equivalence (z, i); end") == """
    Local storage in P, 8 bytes
      Variables
        0-7  COMPLEX*8 Z in P
        0-3  INTEGER*4 I in P
      Aliases
        0-3  P.Z[0-3] = P.I  ** INTEGER OVER FLOAT

    0 blocks, 1 accepted overlay, 0 contradictions, 1 integer/float overlap, 0 safe divisions
    """
}

test "an integer over a float is flagged even if they have the same name" {
  expect shown("program p; common x; end; subroutine s; integer x; common x; end")
    .contains("0-3  P.X = S.X  ** INTEGER OVER FLOAT\n  Can't be divided\n")
}

test "only the block that has a contradiction goes without divisions" {
  text = shown("program p; real w(3); common /b/ x, y /c/ p, q, r; equivalence (w(2), x); end")
  expect text.contains("REAL*4 Y in P\n  No division is proposed")
  expect text.contains("REAL*4 R in P\n  Can be divided before bytes 4, 8\n")
}

test "the warning goes by the order of the rows, and a contradiction doesn't hide it" {
  lines = """
    subroutine a; real*8 d; common /b/ x(3), d; equivalence (x, d); end
    subroutine b; byte u; common /b/ u, n; end
    """
  expect shown(lines).contains(
    "\n  Warning: B.N at byte 1 isn't aligned, so a compiler that pads may change this map\n"
      + "  No division is proposed"
  )
}

test "a narrowed block has the size, the warning and the divisions that every routine gives it" {
  lines = """
    subroutine a; common /b/ x, y, z; end
    subroutine b; real*8 d; common /b/ w, d, rest(50); end
    """
  expect shown(lines, ["a"]) == """
    COMMON /B/, 212 bytes
      Variables
          0-3    REAL*4 X in A
          4-7    REAL*4 Y in A
          8-11   REAL*4 Z in A
      Warning: B.D at byte 4 isn't aligned, so a compiler that pads may change this map
      Can be divided before bytes 4, 12

    1 block, 0 accepted overlays, 0 contradictions, 0 integer/float overlaps, 2 safe divisions
    """
}

test "a contradiction in a routine that isn't chosen still stops a block from being divided" {
  lines = "subroutine a; common x, y; end; subroutine b; common p, q; equivalence (p, q); end"
  expect shown(lines, ["a"]).contains("REAL*4 Y in A\n  No division is proposed")
}

test "blocks keep the input's order, but rows and aliases go by the chosen routines alone" {
  lines = """
    subroutine a; common /b/ y /c/ z; end
    subroutine b; common /c/ z /b/ x; end
    subroutine c; common /b/ y; end
    subroutine d; common /b/ y; end
    """
  expect shown(lines, ["d", "c", "b"]).starts_with("""
    COMMON /B/, 4 bytes
      Variables
        0-3  REAL*4 X in B
        0-3  REAL*4 Y in C, D
      Aliases
        0-3  B.X = C.Y
      Can't be divided

    COMMON /C/, 4 bytes
    """)
}

test "narrowing hides no integer over a float, even in storage that isn't shown" {
  lines = """
    subroutine a; common /b/ x(5); equivalence (x(3), k); end
    subroutine b; common /b/ i, j, m, y, n /c/ p; equivalence (t, l); end
    subroutine c; common /c/ i /d/ z; end
    """
  expect shown(lines, ["a"]) == """
    COMMON /B/, 20 bytes
      Variables
         0-19  REAL*4 X(5) in A
         8-11  INTEGER*4 K in A
      Aliases
         8-11  A.X(3) = A.K  ** INTEGER OVER FLOAT
      Can't be divided

    Flagged in the full map, but not above
      COMMON /B/, bytes 0-7, 16-19  ** INTEGER OVER FLOAT
      COMMON /C/, bytes 0-3  ** INTEGER OVER FLOAT
      Local storage in B, bytes 0-3  ** INTEGER OVER FLOAT

    3 blocks, 2 accepted overlays, 0 contradictions, 6 integer/float overlaps, 0 safe divisions
    """
}

test "a flag that the chosen routines' rows have isn't repeated" {
  lines = """
    subroutine a; common x(2); end; subroutine b; common x(2); end
    subroutine c; common n(2); end; subroutine d; common i, j; end
    """
  expect shown(lines, ["b", "c"]).ends_with(
    "0-7  B.X(1)..X(2) = C.N(1)..N(2)  ** INTEGER OVER FLOAT\n  Can't be divided\n\n"
      + "1 block, 0 accepted overlays, 0 contradictions, 2 integer/float overlaps, 0 safe divisions"
  )
}

// A block written after ODEPACK's solver and its save routine. DSRCOM copies 218 reals and 37
// integers, so the answer is known from outside this program.
test "ODEPACK's /DLS001/ divides only between its reals and its integers" {
  source = """
    *DECK DSTODE
          SUBROUTINE DSTODE (NEQ, Y, YH, NYH, YH1, EWT, SAVF, ACOR,
         1   WM, IWM, F, JAC, PJAC, SLVS)
    C***BEGIN PROLOGUE  DSTODE
          INTEGER NEQ, NYH, IWM
          DOUBLE PRECISION Y, YH, YH1, EWT, SAVF, ACOR, WM
          DIMENSION NEQ(*), Y(*), YH(NYH,*), YH1(*), EWT(*), SAVF(*),
         1   ACOR(*), WM(*), IWM(*)
          DOUBLE PRECISION CONIT, CRATE, EL, ELCO, HOLD, RMAX, TESCO,
         2   CCMAX, EL0, H, HMIN, HMXI, HU, RC, TN, UROUND
          COMMON /DLS001/ CONIT, CRATE, EL(13), ELCO(13,12),
         1   HOLD, RMAX, TESCO(3,12),
         2   CCMAX, EL0, H, HMIN, HMXI, HU, RC, TN, UROUND,
         3   IOWND(6), IALTH, IPUP, LMAX, MEO, NQNYH, NSLP,
         3   ICF, IERPJ, IERSL, JCUR, JSTART, KFLAG, L,
         4   LYH, LEWT, LACOR, LSAVF, LWM, LIWM, METH, MITER,
         5   MAXORD, MAXCOR, MSBP, MXNCF, N, NQ, NST, NFE, NJE, NQU
    C----------------------- END OF SUBROUTINE DSTODE ----------------------
          END
    *DECK DSRCOM
          SUBROUTINE DSRCOM (RSAV, ISAV, JOB)
          INTEGER ISAV, JOB
          INTEGER ILS
          DOUBLE PRECISION RSAV,   RLS
          DIMENSION RSAV(*), ISAV(*)
          COMMON /DLS001/ RLS(218), ILS(37)
          END
    """
  var reader = Reader()
  reader.add_file("f", source, :fixed)
  text = report_of(reader.finish())
  expect text.starts_with("COMMON /DLS001/, {218 * 8 + 37 * 4} bytes\n")
  expect text.contains("DSRCOM.RLS(16)..RLS(171) = DSTODE.ELCO(1,1)..ELCO(13,12)\n")
  expect text.contains("DSRCOM.ILS(37) = DSTODE.NQU\n  Can be divided before byte {218 * 8}\n")
  expect text.ends_with("0 integer/float overlaps, 1 safe division\n")
}
