// These tests run the real main on a simulated machine. They cover its inputs, its exit codes and a
// plain report. Those in command/ each cover one feature, and use the helpers here.
import tasks
import server/scenarios { CommandResult, run_command, start_command }
import ./samples
import ./scope { Spacing }

pub fn with_files(files: [(Text, Text)], scene: fn()) {
  scenarios.run(main, autostart: false, files: files.map(x => (x.0[..], x.1.bytes)), scene)
}

// Runs the tool on standard input, with no files.
pub fn expect_map(args: Str, input: Str, map: Str, exit_code: u8 = 0) {
  with_files([], () => {
    expect run_command(args, input: "{input}\n") == CommandResult { exit_code, stdout: "{map}\n" }
  })
}

// Call this inside `with_files`.
pub fn expect_refusal(args: Str, message: Str, input: Str = "") {
  expect run_command(args, input) == CommandResult { exit_code: 2, stderr: "overlay: {message}\n" }
}

fn with_sample_files(scene: fn()) {
  cards = ["C dose", "      SUBROUTINE D", "      REAL*8 W", "      COMMON W", "      END"]
  files: List<(Text, Text)> = [
    ("a.f", "subroutine a\ncommon /b/ x, y\nend\n"),
    ("b.f", "subroutine b\ncommon /b/ p, q\nequivalence (p, q)\nend\n"),
    ("c.f", "subroutine c\ncommon /b/ i, j\nequivalence (i, j)\nend\n"),
    ("deck.f", cards.map(card => card.pad_end(80)).join("")),
    ("cards.f", "C old\n      PROGRAM P\n      COMMON X,\n     1 Y\n      END\n"),
  ]
  with_files(files, scene)
}

test "files are read together, and a contradiction exits with 1" with scenarios {
  with_sample_files(() => {
    expect run_command("a.f").exit_code == 0
    both = run_command("a.f b.f")
    expect both.exit_code == 1 and both.stderr == ""
    expect both.stdout.starts_with("b.f:3: contradiction in B:")
    expect both.stdout.contains("0-3  A.X = B.P\n")
  })
}

test "every file is read, and each contradiction names its own" with scenarios {
  with_sample_files(() => {
    all_three = run_command("a.f b.f c.f")
    expect all_three.exit_code == 1
    expect all_three.stdout.lines()
        .filter(line => line.contains(": contradiction"))
        .map(line => line.cut(' ').0)
      == ["b.f:3:", "c.f:3:"]
    expect all_three.stdout.contains("4-7  A.Y = B.Q = C.J  ** INTEGER OVER FLOAT\n")
  })
}

test "standard input is read if there's no file" with scenarios {
  with_sample_files(() => {
    expect run_command("", input: "subroutine a\ncommon /b/ x, y\nend") == run_command("a.f")
    expect run_command("", input: "") == CommandResult {
      stdout: "0 blocks, 0 accepted overlays, 0 contradictions, 0 integer/float overlaps, 0 safe divisions\n",
    }
  })
}

test "fixed form has to be asked for" with scenarios {
  with_sample_files(() => {
    expect run_command("--fixed-form cards.f").stdout.contains("Can be divided before byte 4\n")
    expect run_command("cards.f").exit_code == 2
  })
}

test "a deck with no line ends isn't taken for one long comment" with scenarios {
  with_sample_files(() => {
    message = "deck.f:1: this comment is over 240 bytes long, so check the line ends"
    expect_refusal("--fixed-form deck.f cards.f", message)
  })
}

test "bad input exits with 2, and prints no map" with scenarios {
  with_sample_files(() => {
    expect_refusal("a.f x", `"x": no such file or folder`)
    expect_refusal("a.f a.f", "a.f:1: there's already a routine called A")
    expect run_command("--wrong").exit_code == 2
  })
}

test "a reader that goes away ends the tool with 141" with scenarios {
  with_sample_files(() => {
    process = start_command("a.f")
    process.close_output()
    expect process.wait_for_exit(1m) == 141
  })
}

test "an overlay can't join two blocks or start before one, and other blocks are still divided"
    with scenarios {
  input = """
    SUBROUTINE S
    REAL W(3)
    COMMON /B/ X, Y /C/ P, Q /D/ R, T
    EQUIVALENCE (X, P)
    EQUIVALENCE (W(3), Y)
    END
    """
  map = """
    stdin:4: contradiction in S: /B/ and /C/ would share storage
      line 3: COMMON /B/ starts X at byte 0
      line 4: EQUIVALENCE (X, P) starts P at the same byte as X  (refused)
      line 3: COMMON /C/ starts P at byte 0

    stdin:5: contradiction in S: W would start 4 bytes before /B/
      line 3: COMMON /B/ starts Y at byte 4
      line 5: EQUIVALENCE (W(3), Y) starts W 8 bytes before Y  (refused)

    COMMON /B/, 8 bytes
      Variables
        0-3  REAL*4 X in S
        4-7  REAL*4 Y in S
      No division is proposed until its contradictions are mended

    COMMON /C/, 8 bytes
      Variables
        0-3  REAL*4 P in S
        4-7  REAL*4 Q in S
      No division is proposed until its contradictions are mended

    COMMON /D/, 8 bytes
      Variables
        0-3  REAL*4 R in S
        4-7  REAL*4 T in S
      Can be divided before byte 4

    3 blocks, 0 accepted overlays, 2 contradictions, 0 integer/float overlaps, 1 safe division
    """
  expect_map("", input, map, exit_code: 1)
}

test "a group pins arrays of different types and bounds, and may lengthen a block" with scenarios {
  input = """
    SUBROUTINE S
    PARAMETER (N = 2**2 - 1)
    REAL*8 D(0:1, N)
    INTEGER*2 H(-1:2)
    DIMENSION W(4)
    COMMON /G/ D
    EQUIVALENCE (D(1, 3), W(2), H(0))
    END
    """
  map = """
    COMMON /G/, 52 bytes
      Variables
         0-47  REAL*8 D(0:1,3) in S
        36-51  REAL*4 W(4) in S
        38-45  INTEGER*2 H(-1:2) in S
      Aliases
        36-37  S.D(0,3)[4-5] = S.W(1)[0-1]
        38-45  S.D(0,3)[6-7]..D(1,3)[0-5] = S.W(1)[2-3]..W(3)[0-1] = S.H(-1)..H(2)  ** INTEGER OVER FLOAT
        46-47  S.D(1,3)[6-7] = S.W(3)[2-3]
      Can't be divided

    1 block, 2 accepted overlays, 0 contradictions, 1 integer/float overlap, 0 safe divisions
    """
  expect_map("", input, map)
}

test "all routines' variables together have to take under 2**63 bytes" with scenarios {
  input = """
    SUBROUTINE S
    BYTE A(2**62)
    COMMON A
    END
    SUBROUTINE T
    BYTE B(2**62)
    COMMON B
    END
    """
  message = "stdin:7: with B, the variables take 2**63 bytes or more"
  with_files([], () => expect_refusal("", message, input))
}

const every_statement = """
        real*8 function f(v, *) ! note
        implicit integer*2 (a-c, z), real (d)
        parameter (n = 2**2 - (6/3)*1, s = 'x)')
        character*(n) t(2)*3, v(*)*(*)
        dimension d(-1:n, 2)
        common /b/ a, d // t, z
        equivalence (d(0, 2), w, k), (t(2), u), (w, z)
        if (s(1) .eq. ';') goto 10
        entry e(v, q)
        do10i=1,2
     10 call g(2h'!, 1h;)
        end function f
  """

test "damaged input never causes a panic or a hang" (
  changes: List<(u16, u8?)>,
  form: Form,
  spacing: Spacing,
) {
  var input = copy every_statement.bytes
  for (position, replacement) in changes.first_items(3) {
    at = Int(position) % input.size
    if replacement is some(byte) { input[at] = byte } else { _ = input.remove(at) }
  }

  tasks.isolated(limits: tasks.Limits { cpu: :total(1s), memory: 1 << 28 }, () => {
    var reader = Reader(spacing)
    reader.add_file("f", input, form) catch e {
      expect not changes.is_empty() and e.line >= 1
      return
    }

    _ = samples.report_of(reader.finish())
  })
}
