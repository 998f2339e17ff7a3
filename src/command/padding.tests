// Runs the command for --align, warnings and cautions.
import server/scenarios
import /src/main { expect_map }

test "--align pads a block, in fixed form too" with scenarios {
  input = """
          SUBROUTINE S
          REAL*8 D
          COMMON /B/ N, D, M
          END
    """
  map = """
    COMMON /B/, 20 bytes
      Variables
         0-3   INTEGER*4 N in S
         8-15  REAL*8 D in S
        16-19  INTEGER*4 M in S
      Can be divided before bytes 8, 16

    1 block, 0 accepted overlays, 0 contradictions, 0 integer/float overlaps, 2 safe divisions
    """
  expect_map("--align --fixed-form", input, map)
}

test "each type has its alignment, and no padding follows the last member" with scenarios {
  input = """
    subroutine s
    logical*1 f
    character*8 tag
    integer*2 h
    complex z
    double complex w
    real*16 q
    byte u(3)
    common /b/ f, tag, h, z
    common /b/ w, q, u
    end
    """
  map = """
    COMMON /B/, 67 bytes
      Variables
         0-0   LOGICAL*1 F in S
         1-8   CHARACTER*8 TAG in S
        10-11  INTEGER*2 H in S
        12-19  COMPLEX*8 Z in S
        24-39  COMPLEX*16 W in S
        48-63  REAL*16 Q in S
        64-66  INTEGER*1 U(3) in S
      Can be divided before bytes 1, 10, 12, 24, 48, 64
      Caution: if padded, dividing before bytes 1, 10, 12, 24 may move later variables

    1 block, 0 accepted overlays, 0 contradictions, 0 integer/float overlaps, 6 safe divisions
    """
  expect_map("--align", input, map)
}

test "another routine's variable may lie on padding, and flags go by the padded places"
    with scenarios {
  input = """
    subroutine s
    real*8 d
    common /b/ n, d
    end
    subroutine t
    common /b/ n, x, y, k
    end
    """
  map = """
    COMMON /B/, 16 bytes
      Variables
         0-3   INTEGER*4 N in S, T
         4-7   REAL*4 X in T
         8-15  REAL*8 D in S
         8-11  REAL*4 Y in T
        12-15  INTEGER*4 K in T
      Aliases
         8-11  S.D[0-3] = T.Y
        12-15  S.D[4-7] = T.K  ** INTEGER OVER FLOAT
      Can be divided before bytes 4, 8
      Caution: if padded, dividing before byte 4 may move later variables

    1 block, 0 accepted overlays, 0 contradictions, 1 integer/float overlap, 2 safe divisions
    """
  expect_map("--align", input, map)
}

test "a chain goes by the padded places" with scenarios {
  input = """
    subroutine s
    real*8 d
    dimension iw(2)
    common /b/ n, d
    equivalence (iw(1), n)
    equivalence (iw(2), d)
    end
    """
  map = """
    stdin:6: contradiction in S: D would start 4 bytes before itself
      line 4: COMMON /B/ starts D at byte 8
      line 4: COMMON /B/ starts N at byte 0
      line 5: EQUIVALENCE (IW(1), N) starts IW at the same byte as N
      line 6: EQUIVALENCE (IW(2), D) starts D 4 bytes after IW  (refused)

    COMMON /B/, 16 bytes
      Variables
         0-3   INTEGER*4 N in S
         0-7   INTEGER*4 IW(2) in S
         8-15  REAL*8 D in S
      Aliases
         0-3   S.N = S.IW(1)
      No division is proposed until its contradictions are mended

    1 block, 1 accepted overlay, 1 contradiction, 0 integer/float overlaps, 0 safe divisions
    """
  expect_map("--align", input, map, exit_code: 1)
}

test "a block that isn't aligned gets one warning, for its first such row" with scenarios {
  input = """
    subroutine s
    real*8 d, e
    common /b/ n, d, e
    end
    subroutine t
    real*8 d, e
    common /b/ n, d /c/ e, m
    end
    """
  map = """
    COMMON /B/, 20 bytes
      Variables
         0-3   INTEGER*4 N in S, T
         4-11  REAL*8 D in S, T
        12-19  REAL*8 E in S
      Warning: S.D at byte 4 isn't aligned, so a compiler that pads may change this map
      Can be divided before bytes 4, 12

    COMMON /C/, 12 bytes
      Variables
         0-7   REAL*8 E in T
         8-11  INTEGER*4 M in T
      Can be divided before byte 8

    2 blocks, 0 accepted overlays, 0 contradictions, 0 integer/float overlaps, 3 safe divisions
    """
  expect_map("", input, map)
}

test "with --align an overlay can cause a warning, but not in local storage" with scenarios {
  input = """
    subroutine s
    real*8 d, e
    dimension r(3)
    common /b/ x, y
    equivalence (d, y), (r(2), e)
    end
    """
  map = """
    COMMON /B/, 12 bytes
      Variables
         0-3   REAL*4 X in S
         4-7   REAL*4 Y in S
         4-11  REAL*8 D in S
      Aliases
         4-7   S.Y = S.D[0-3]
      Warning: S.D at byte 4 isn't aligned, so a compiler that pads may change this map
      Can be divided before byte 4

    Local storage in S, 12 bytes
      Variables
         0-11  REAL*4 R(3) in S
         4-11  REAL*8 E in S
      Aliases
         4-11  S.R(2)..R(3) = S.E

    1 block, 2 accepted overlays, 0 contradictions, 0 integer/float overlaps, 1 safe division
    """
  expect_map("--align", input, map)
}

test "a division that may move later variables gets a caution, packed or padded" with scenarios {
  input = """
    SUBROUTINE S
    REAL*8 D
    COMMON /B/ N, M, D
    END
    SUBROUTINE T
    COMMON /B/ N, M, X, Y, K
    END
    """
  map = """
    COMMON /B/, 20 bytes
      Variables
         0-3   INTEGER*4 N in S, T
         4-7   INTEGER*4 M in S, T
         8-15  REAL*8 D in S
         8-11  REAL*4 X in T
        12-15  REAL*4 Y in T
        16-19  INTEGER*4 K in T
      Aliases
         8-11  S.D[0-3] = T.X
        12-15  S.D[4-7] = T.Y
      Can be divided before bytes 4, 8, 16
      Caution: if padded, dividing before byte 4 may move later variables

    1 block, 0 accepted overlays, 0 contradictions, 0 integer/float overlaps, 3 safe divisions
    """
  expect_map(each("--align", ""), input, map)
}

test "several cautions share a line, and a variable that isn't aligned causes none" with scenarios {
  input = """
    subroutine s
    integer*2 h, g
    real*8 d, e
    common /b/ h, g, x, d, n, e
    END SUBROUTINE S
    real function f(x)
    end function
    block data init
    end block data Init
    call s
    end program main
    """
  map = """
    COMMON /B/, 28 bytes
      Variables
         0-1   INTEGER*2 H in S
         2-3   INTEGER*2 G in S
         4-7   REAL*4 X in S
         8-15  REAL*8 D in S
        16-19  INTEGER*4 N in S
        20-27  REAL*8 E in S
      Warning: S.E at byte 20 isn't aligned, so a compiler that pads may change this map
      Can be divided before bytes 2, 4, 8, 16, 20
      Caution: if padded, dividing before bytes 2, 4 may move later variables

    1 block, 0 accepted overlays, 0 contradictions, 0 integer/float overlaps, 5 safe divisions
    """
  expect_map("", input, map)
}
