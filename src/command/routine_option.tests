// Runs the command with --routine.
import server/scenarios { CommandResult, run_command }
import /src/main { expect_map, expect_refusal, with_files }

const four_routines = """
  SUBROUTINE ABSORB
  REAL*8 CL, V
  COMMON /PK/ CL, V, NSTEP
  COMMON /IO/ LUN, LOG
  END
  SUBROUTINE ELIM
  REAL*8 CL, V
  COMMON /PK/ CL, V, NSTEP
  END
  SUBROUTINE FIT
  REAL*8 P1, P2
  COMMON /PK/ P1, P2, N
  END
  SUBROUTINE HALVE(X)
  ENTRY RESET(X)
  X = X/2
  END
  """

test "--routine shows only that routine's blocks and variables" with scenarios {
  map = """
    COMMON /PK/, 20 bytes
      Variables
         0-7   REAL*8 CL in ELIM
         8-15  REAL*8 V in ELIM
        16-19  INTEGER*4 NSTEP in ELIM
      Can be divided before bytes 8, 16

    2 blocks, 0 accepted overlays, 0 contradictions, 0 integer/float overlaps, 3 safe divisions
    """
  with_files([("sim.f", four_routines)], () => {
    expect run_command("--routine elim sim.f") == CommandResult { stdout: "{map}\n" }
  })
}

test "--routine may be repeated, to compare routines" with scenarios {
  map = """
    COMMON /PK/, 20 bytes
      Variables
         0-7   REAL*8 CL in ELIM
         0-7   REAL*8 P1 in FIT
         8-15  REAL*8 V in ELIM
         8-15  REAL*8 P2 in FIT
        16-19  INTEGER*4 NSTEP in ELIM
        16-19  INTEGER*4 N in FIT
      Aliases
         0-7   ELIM.CL = FIT.P1
         8-15  ELIM.V = FIT.P2
        16-19  ELIM.NSTEP = FIT.N
      Can be divided before bytes 8, 16

    2 blocks, 0 accepted overlays, 0 contradictions, 0 integer/float overlaps, 3 safe divisions
    """
  with_files([("sim.f", four_routines)], () => {
    expect run_command("--routine FIT --routine ELIM --routine fit sim.f")
      == CommandResult { stdout: "{map}\n" }
  })
}

test "a chosen routine may have no map" with scenarios {
  map = """
    2 blocks, 0 accepted overlays, 0 contradictions, 0 integer/float overlaps, 3 safe divisions
    """
  with_files([("sim.f", four_routines)], () => {
    expect run_command("--routine HALVE sim.f") == CommandResult { stdout: "{map}\n" }
  })
}

test "a row of aliases isn't broken by a routine that isn't chosen" with scenarios {
  input = """
    SUBROUTINE FIT
    COMMON /C/ A, B(5)
    END
    SUBROUTINE ABSORB
    COMMON /C/ CONC(4)
    END
    SUBROUTINE ELIM
    COMMON /C/ T(4)
    END
    """
  map = """
    COMMON /C/, 24 bytes
      Variables
         0-15  REAL*4 CONC(4) in ABSORB
         0-15  REAL*4 T(4) in ELIM
      Aliases
         0-15  ABSORB.CONC(1)..CONC(4) = ELIM.T(1)..T(4)
      Can't be divided

    1 block, 0 accepted overlays, 0 contradictions, 0 integer/float overlaps, 0 safe divisions
    """
  expect_map("--routine ABSORB --routine ELIM", input, map)
}

test "only the chosen routines' local storage is shown" with scenarios {
  input = """
    EQUIVALENCE (X, I)
    CALL STEP
    END
    SUBROUTINE STEP
    EQUIVALENCE (A, B)
    END
    """
  map = """
    Local storage in MAIN, 4 bytes
      Variables
        0-3  REAL*4 X in MAIN
        0-3  INTEGER*4 I in MAIN
      Aliases
        0-3  MAIN.X = MAIN.I  ** INTEGER OVER FLOAT

    0 blocks, 2 accepted overlays, 0 contradictions, 1 integer/float overlap, 0 safe divisions
    """
  expect_map("--routine main", input, map)
}

test "the contradictions and the exit code are those of the whole input" with scenarios {
  input = """
    SUBROUTINE DOSE
    COMMON /PLAN/ A, B
    EQUIVALENCE (A, B)
    END
    SUBROUTINE ELIM
    COMMON /PK/ CL, V
    END
    """
  map = """
    stdin:3: contradiction in DOSE: B would start 4 bytes before itself
      line 2: COMMON /PLAN/ starts B at byte 4
      line 2: COMMON /PLAN/ starts A at byte 0
      line 3: EQUIVALENCE (A, B) starts B at the same byte as A  (refused)

    COMMON /PK/, 8 bytes
      Variables
        0-3  REAL*4 CL in ELIM
        4-7  REAL*4 V in ELIM
      Can be divided before byte 4

    2 blocks, 0 accepted overlays, 1 contradiction, 0 integer/float overlaps, 1 safe division
    """
  expect_map("--routine ELIM", input, map, exit_code: 1)
}

test "--routine works with the other options" with scenarios {
  simulation = """
          SUBROUTINE ABSORB
          INCLUDE 'pk.inc'
          END
          SUBROUTINE ELIM
          INCLUDE 'pk.inc'
          END
          BLOCK DATA
          INCLUDE 'pk.inc'
          DATA N /0/
          END
    """
  shared = """
          REAL*8 CL
          COMMON /PK/ N, CL
    """
  map = """
    COMMON /PK/, 16 bytes
      Variables
         0-3   INTEGER*4 N in ELIM, BLOCKDATA
         8-15  REAL*8 CL in ELIM, BLOCKDATA
      Can be divided before byte 8

    1 block, 0 accepted overlays, 0 contradictions, 0 integer/float overlaps, 1 safe division
    """
  with_files([("sim.f", simulation), ("lib/pk.inc", shared)], () => {
    expect run_command(
      "--fixed-form --align --include lib --routine BLOCKDATA --routine ELIM sim.f"
    ) == CommandResult { stdout: "{map}\n" }
  })
}

test "a name that no routine has stops the run" with scenarios {
  with_files([("sim.f", four_routines)], () => {
    expect_refusal("--routine ELIM --routine RESET sim.f", `there's no routine called "RESET"`)
    expect_refusal("--routine pk --routine cl sim.f", `there's no routine called "cl" or "pk"`)
  })
}

test "a mistake in a routine that isn't chosen still stops the run" with scenarios {
  name = each("elim", "reset")
  with_files([("sim.f", four_routines), ("b.f", "subroutine b\n")], () => {
    expect_refusal("--routine {name} sim.f b.f", "b.f:1: B has no END")
  })
}

test "a declaration's mistake is reported before a wrong END or --routine" with scenarios {
  input = "SUBROUTINE S\nREAL*3 X\nEND FUNCTION\n"
  with_files([], () => expect_refusal("--routine NONE", "stdin:2: there's no type REAL*3", input))
}

test "--routine doesn't hide an integer over a float" with scenarios {
  input = """
    SUBROUTINE FIT
    COMMON /B/ X(5)
    EQUIVALENCE (X(3), K)
    END
    SUBROUTINE TALLY
    COMMON /B/ I, J, M, Y, N
    EQUIVALENCE (T, L)
    END
    """
  map = """
    COMMON /B/, 20 bytes
      Variables
         0-19  REAL*4 X(5) in FIT
         8-11  INTEGER*4 K in FIT
      Aliases
         8-11  FIT.X(3) = FIT.K  ** INTEGER OVER FLOAT
      Can't be divided

    Flagged in the full map, but not above
      COMMON /B/, bytes 0-7, 16-19  ** INTEGER OVER FLOAT
      Local storage in TALLY, bytes 0-3  ** INTEGER OVER FLOAT

    1 block, 2 accepted overlays, 0 contradictions, 5 integer/float overlaps, 0 safe divisions
    """
  expect_map("--routine FIT", input, map)
}

test "--routine doesn't hide that padding matters" with scenarios {
  input = """
    SUBROUTINE A
    COMMON /OK/ X, Y
    END
    SUBROUTINE B
    REAL*8 D
    COMMON /PK/ N, D
    END
    SUBROUTINE C
    COMMON /PK/ N, P, Q, M
    END
    """
  map = """
    COMMON /OK/, 8 bytes
      Variables
        0-3  REAL*4 X in A
        4-7  REAL*4 Y in A
      Can be divided before byte 4

    Warning in the full map, but not above: /PK/

    2 blocks, 0 accepted overlays, 0 contradictions, 0 integer/float overlaps, 3 safe divisions
    """
  expect_map("--routine A", input, map)
}

test "the hidden blocks that have warnings are named in order, just before the summary"
    with scenarios {
  input = """
    SUBROUTINE S
    REAL*8 D, E, F
    COMMON /PK/ L, E /B/ N, M, D // J, F /OK/ P, Q
    END
    SUBROUTINE T
    COMMON /B/ N, M, X, Y, K
    END
    SUBROUTINE U
    COMMON /PK/ Z
    END
    """
  map = """
    COMMON /B/, 20 bytes
      Variables
         0-3   INTEGER*4 N in T
         4-7   INTEGER*4 M in T
         8-11  REAL*4 X in T
        12-15  REAL*4 Y in T
        16-19  INTEGER*4 K in T
      Can be divided before bytes 4, 8, 16
      Caution: if padded, dividing before byte 4 may move later variables

    Flagged in the full map, but not above
      COMMON /PK/, bytes 0-3  ** INTEGER OVER FLOAT

    Warning in the full map, but not above: /PK/, //

    4 blocks, 0 accepted overlays, 0 contradictions, 1 integer/float overlap, 6 safe divisions
    """
  expect_map("--routine T", input, map)
}

test "with --align a hidden block is named if an overlay causes its warning" with scenarios {
  input = """
    SUBROUTINE S
    REAL*8 D, E, F
    COMMON /B/ X, Y /C/ N, E
    DIMENSION R(3)
    EQUIVALENCE (D, Y), (R(2), F)
    END
    SUBROUTINE T
    END
    """
  map = """
    Warning in the full map, but not above: /B/

    2 blocks, 2 accepted overlays, 0 contradictions, 0 integer/float overlaps, 2 safe divisions
    """
  expect_map("--align --routine T", input, map)
}
