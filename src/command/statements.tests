// Runs the command on the statements that it reads, passes over or refuses, in both forms.
import server/scenarios { CommandResult, run_command }
import /src/main { expect_map, expect_refusal, with_files }

test "a whole simulation is read as it is" with scenarios {
  simulation = """
    C     ONE-COMPARTMENT MODEL, ORAL DOSE
          IMPLICIT REAL*8 (A-H,O-Z)
          INCLUDE 'pk.inc'
          EXTERNAL DERIV
          DIMENSION Y(2)
          DATA Y /100D0, 0D0/
          READ (5,*) CL, V, KA
          DO 10 I = 1, 24
             CALL STEP(DERIV, Y, 2)
             WRITE (6,900) I, Y(2)/V
       10 CONTINUE
      900 FORMAT (7H HOUR =, I3, 12H PATIENT'S C, F9.3)
          STOP
          END
          SUBROUTINE DERIV(Y, DY)
          IMPLICIT REAL*8 (A-H,O-Z)
          DIMENSION Y(*), DY(*)
          COMMON /PK/ THETA(3), DOSES(3), N
          SAVE
          RATE(X) = THETA(1)/THETA(2)*X
          DY(1) = -THETA(3)*Y(1)
          DY(2) = THETA(3)*Y(1) - RATE(Y(2))
          RETURN
          END
          SUBROUTINE STEP(F, Y, N)
          REAL*8 Y(N), W(10), P(M), Q
          COMMON /PK/ Q(7)
          EXTERNAL F
          CALL F(Y, W)
          DO I = 1, N
    \tY(I) = Y(I) + W(I)
          END DO
          RETURN
          ENTRY RESET(P, M)
          IF (M .GT. 0) P(1) = 0
          END
    """
  shared = """
          INTEGER MAXC
          PARAMETER (MAXC = 3)
          DOUBLE PRECISION CL, V, KA, AMT
          COMMON /PK/ CL, V, KA, AMT(MAXC), NDOSE
          SAVE /PK/
    """
  map = """
    COMMON /PK/, 56 bytes
      Variables
         0-7   REAL*8 CL in MAIN
         0-23  REAL*8 THETA(3) in DERIV
         0-55  REAL*8 Q(7) in STEP
         8-15  REAL*8 V in MAIN
        16-23  REAL*8 KA in MAIN
        24-47  REAL*8 AMT(3) in MAIN
        24-47  REAL*8 DOSES(3) in DERIV
        48-51  INTEGER*4 NDOSE in MAIN
        48-51  INTEGER*4 N in DERIV
      Aliases
         0-7   MAIN.CL = DERIV.THETA(1) = STEP.Q(1)
         8-15  DERIV.THETA(2) = STEP.Q(2) = MAIN.V
        16-23  DERIV.THETA(3) = STEP.Q(3) = MAIN.KA
        24-47  STEP.Q(4)..Q(6) = MAIN.AMT(1)..AMT(3) = DERIV.DOSES(1)..DOSES(3)
        48-51  STEP.Q(7)[0-3] = MAIN.NDOSE = DERIV.N  ** INTEGER OVER FLOAT
      Can't be divided

    1 block, 0 accepted overlays, 0 contradictions, 1 integer/float overlap, 0 safe divisions
    """
  with_files([("sim.f", simulation), ("pk.inc", shared)], () => {
    expect run_command("--fixed-form sim.f") == CommandResult { stdout: "{map}\n" }
  })
}

test "a whole routine is read, and no word in it is reserved" with scenarios {
  input = """
    subroutine s
    dimension real(2)
    common /b/ x
    save /other/
    common = 1
    real(2) = x
    end = 0
    if (x .gt. 0) then
      print *, 'end; common /b/ z ! it''s text'
    elseif (x .lt. 0) then
      goto10
    endif
    do10i=1,2
      call note(5hdon't, 3ha;b) ! a comment &
    10 continue
    end file 7
    20 common /b/ n, y
    end
    """
  map = """
    COMMON /B/, 12 bytes
      Variables
         0-3   REAL*4 X in S
         4-7   INTEGER*4 N in S
         8-11  REAL*4 Y in S
      Can be divided before bytes 4, 8

    1 block, 0 accepted overlays, 0 contradictions, 0 integer/float overlaps, 2 safe divisions
    """
  expect_map("", input, map)
}

test "statements that are joined by ; stop the run" with scenarios {
  input = "subroutine s\ncommon /b/ x\nx = 1\nx = 2; common /b/ y\nend\n"
  with_files([], () => expect_refusal("", "stdin:4: statements can't be joined by ;", input))
}

test "a comma may follow the length of a CHARACTER statement" with scenarios {
  input = """
    subroutine s(arg)
    parameter (l = 2)
    character*(*), arg
    character*8, c, e*2
    character*(l), g
    common /b/ c, e, g, n
    end
    """
  map = """
    COMMON /B/, 16 bytes
      Variables
         0-7   CHARACTER*8 C in S
         8-9   CHARACTER*2 E in S
        10-11  CHARACTER*2 G in S
        12-15  INTEGER*4 N in S
      Can be divided before bytes 8, 10, 12
      Caution: if padded, dividing before byte 10 may move later variables

    1 block, 0 accepted overlays, 0 contradictions, 0 integer/float overlaps, 3 safe divisions
    """
  expect_map("", input, map)
}

test "a comma can't follow REAL*8" with scenarios {
  input = "subroutine s\nreal*8, x\ncommon /b/ x\nend\n"
  with_files([], () => expect_refusal("", "stdin:2: expected a name", input))
}

test "tabs, an ENTRY and a Hollerith constant are read in fixed form" with scenarios {
  input = """
    \tFUNCTION F(X)
    \tREAL W(0:K)
    \tCOMMON /T/ A,
    \t1 J(2)
    \tF = A
    10\tRETURN
    \tENTRY G(X, W, K)
    \tG = W(K)
    \tEND
    \tBLOCK DATA
    \tCOMMON /T/ B(2), L
    \tDATA B /4HA'!;, 0.0/
    \tEND
    """
  map = """
    COMMON /T/, 12 bytes
      Variables
         0-3   REAL*4 A in F
         0-7   REAL*4 B(2) in BLOCKDATA
         4-11  INTEGER*4 J(2) in F
         8-11  INTEGER*4 L in BLOCKDATA
      Aliases
         0-3   F.A = BLOCKDATA.B(1)
         4-7   BLOCKDATA.B(2) = F.J(1)  ** INTEGER OVER FLOAT
         8-11  F.J(2) = BLOCKDATA.L
      Can't be divided

    1 block, 0 accepted overlays, 0 contradictions, 1 integer/float overlap, 0 safe divisions
    """
  expect_map("--fixed-form", input, map)
}

test "a declaration may be continued past a bare card, in a numbered deck" with scenarios {
  cards: List<Text> = [
    "      SUBROUTINE S".pad_end(72) + "PK000010",
    "      COMMON /P/ X,".pad_end(72) + "PK000020",
    "   10",
    "     1 N".pad_end(72) + "PK000040",
    "      END".pad_end(72) + "PK000050",
  ]
  map = """
    COMMON /P/, 8 bytes
      Variables
        0-3  REAL*4 X in S
        4-7  INTEGER*4 N in S
      Can be divided before byte 4

    1 block, 0 accepted overlays, 0 contradictions, 0 integer/float overlaps, 1 safe division
    """
  expect_map("--fixed-form", cards.join("\r\n") + "\r", map)
}

test "a SAVE that's continued past a bare card is reported before an earlier declaration"
    with scenarios {
  input = """
          SUBROUTINE S
          REAL*3 X
          SAVE
       10
         1COMMON /P/ Y
          END
    """
  message = "stdin:3: this statement is continued past a card with a label or a 0 and no code"
  with_files([], () => expect_refusal("--fixed-form", message, input))
}
