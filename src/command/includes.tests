// Runs the command on sources that have INCLUDE lines, and with --include.
import file_details
import io
import server/scenarios { CommandResult, run_command }
import /src/main { expect_refusal, with_files }

test "the first file that's found is included, starting beside the one that names it"
    with scenarios {
  files: List<(Text, Text)> = [
    ("src/a.f", "subroutine a\ninclude 'size.inc'\ninclude \"Pk.inc\"\nn = 0\nend\n"),
    ("b.f", "subroutine b\ninclude 'size.inc'\ninclude 'Pk.inc'\nreturn\nend\n"),
    ("src/size.inc", "parameter (m = 2)\n"),
    ("old/size.inc", "parameter (m = 3)\n"),
    ("lib/Pk.inc", "include 'types.inc'\ncommon /pk/ n, c(m)\n"),
    ("old/Pk.inc", "common /wrong/ z\n"),
    ("lib/types.inc", "real*8 c\n"),
    ("src/types.inc", "integer c\n"),
  ]
  map = """
    COMMON /PK/, 32 bytes
      Variables
         0-3   INTEGER*4 N in A, B
         8-23  REAL*8 C(2) in A
         8-31  REAL*8 C(3) in B
      Aliases
         8-23  A.C(1)..C(2) = B.C(1)..C(2)
      Can be divided before byte 8

    1 block, 0 accepted overlays, 0 contradictions, 0 integer/float overlaps, 1 safe division
    """
  with_files(files, () => {
    expect run_command("--align --include lib --include old src/a.f b.f")
      == CommandResult { stdout: "{map}\n" }
  })
}

test "an empty --include is the current folder" with scenarios {
  files: List<(Text, Text)> = [
    ("src/s.f", "SUBROUTINE S\nINCLUDE 'pk.inc'\nEND\n"),
    ("pk.inc", "COMMON /PK/ CL, V\n"),
    ("lib/pk.inc", "COMMON /OLD/ X\n"),
  ]
  map = """
    COMMON /PK/, 8 bytes
      Variables
        0-3  REAL*4 CL in S
        4-7  REAL*4 V in S
      Can be divided before byte 4

    1 block, 0 accepted overlays, 0 contradictions, 0 integer/float overlaps, 1 safe division
    """
  with_files(files, () => {
    expect run_command("--include '' --include lib src/s.f") == CommandResult { stdout: "{map}\n" }
  })
}

test "the search ends at a file that can't be read" with scenarios {
  files: List<(Text, Text)> = [
    ("s.f", "include 'b.inc'\nend\n"),
    ("lib/b.inc/inside", ""),
    ("old/b.inc", "common x\n"),
  ]
  with_files(files, () => {
    expect_refusal(
      "--include lib --include old s.f",
      "s.f:1: can't include lib/b.inc: it's a folder",
    )
  })
}

fn make_link(at: Path, target: Path) { file_details.make_symlink(target, at) }

test "a broken link ends the search for an included file" with scenarios {
  files: List<(Text, Text)> = [
    ("s.f", "SUBROUTINE S\nINCLUDE 'pk.inc'\nEND\n"),
    ("lib/pk.inc", "COMMON /OLD/ X\n"),
  ]
  with_files(files, () => {
    make_link("pk.inc", "gone.inc")
    expect_refusal("--include lib s.f", "s.f:2: can't include pk.inc: it's a broken link")
  })
}

// What a folder may have under the name that's included.
table Thing           | is_readable: Bool {
  file                | true
  link_to_file        | true
  folder              | false
  forbidden_file      | false
  link_to_folder      | false
  link_to_device      | false
  link_to_nothing     | false
  link_to_broken_link | false
  link_through_file   | false
  link_to_itself      | false
}

// If it can be read, it declares a block that's named after its folder.
fn put_thing(thing: Thing, folder: Path) {
  at: Path = "{folder}/pk.inc"
  text = "common /{folder}/ x"
  io.save("{folder}/real.inc", text)
  match thing {
    :file => io.save(at, text)
    :link_to_file => make_link(at, "real.inc")
    :folder => io.make_folders(at)
    :forbidden_file => {
      io.save(at, text)
      file_details.chmod(at, 0)
    }
    :link_to_folder => make_link(at, "/here")
    :link_to_device => make_link(at, "/dev/null")
    :link_to_nothing => make_link(at, "gone.inc")
    :link_to_broken_link => {
      make_link("{folder}/broken.inc", "gone.inc")
      make_link(at, "broken.inc")
    }
    :link_through_file => make_link(at, "real.inc/inside")
    :link_to_itself => make_link(at, "pk.inc")
  }
}

test "a file is never taken from a later folder when an earlier one has anything of its name"
    with scenarios {
  folders: List<Path> = ["SRC", "LIB", "OLD"]
  (first, thing) = (each(0..3), each(Thing.all))
  files: List<(Text, Text)> = [("SRC/s.f", "! Top.\ninclude 'pk.inc'\nend\n")]
  with_files(files, () => {
    for folder in folders { io.make_folders(folder) }
    put_thing(thing, folders[first])
    for later in folders[first + 1..] { put_thing(:file, later) }
    found = run_command("--include LIB --include OLD SRC/s.f")
    if thing.is_readable {
      expect found.exit_code == 0 and found.stdout.starts_with("COMMON /{folders[first]}/,")
    } else {
      expect found.exit_code == 2 and found.stdout == ""
      expect found.stderr.starts_with("overlay: SRC/s.f:2: can't include {folders[first]}/pk.inc")
    }
  })
}

test "a missing file is blamed on its INCLUDE" with scenarios {
  files: List<(Text, Text)> = [
    ("s.f", "subroutine s\ninclude 'a.inc'\nend\n"),
    ("a.inc", "common /b/ x\ninclude 'gone.inc'\n"),
  ]
  with_files(files, () => expect_refusal("s.f", "a.inc:2: can't find gone.inc to include"))
}

test "a mistyped folder stops the run, though a later one has the file" with scenarios {
  files: List<(Text, Text)> = [
    ("s.f", "SUBROUTINE S\nINCLUDE 'pk.inc'\nEND\n"),
    ("v1/pk.inc", "COMMON /PK/ CL\n"),
    ("v2/pk.inc", "COMMON /PK/ CL, V\n"),
  ]
  with_files(files, () => {
    expect_refusal("--include v22 --include v1 s.f", `--include "v22" isn't a folder`)
  })
}

test "a file given for a folder is reported before a mistake in the input" with scenarios {
  with_files([("lib/pk.inc", "COMMON /PK/ CL\n")], () => {
    input = "SUBROUTINE S\nPOINTER (P, X)\nEND\n"
    expect_refusal("--include lib/pk.inc", `--include "lib/pk.inc" isn't a folder`, input)
  })
}

// Each is as a user might type it, with whether it's a folder.
const typed_folders: List<(Text, Bool)> = [
  ("lib", true),
  ("./lib//", true),
  ("/here/lib/.", true),
  ("lib/..", true),
  ("to_lib", true),
  ("", true),
  ("Lib", false),
  ("lib ", false),
  ("./gone//", false),
  ("gone/..", false),
  ("lib/pk.inc", false),
  ("lib/pk.inc/", false),
  ("lib/pk.inc/.", false),
  ("/dev/null", false),
  ("to_file", false),
  ("to_gone", false),
  ("to_itself", false),
]

test "every --include has to be a folder, wherever it's given and whatever the input"
    with scenarios {
  files: List<(Text, Text)> = [
    ("lib/pk.inc", "common x\n"),
    ("includes.f", "include 'pk.inc'\nend\n"),
    ("plain.f", "end\n"),
    ("wrong.f", "pointer (p, x)\n"),
  ]
  rest = each("includes.f", "plain.f", "wrong.f", "gone.f", "--routine none plain.f")
  with_files(files, () => {
    make_link("to_lib", "lib")
    make_link("to_file", "lib/pk.inc")
    make_link("to_gone", "gone")
    make_link("to_itself", "to_itself")
    usual = run_command("--include lib {rest}")
    for (typed, is_folder) in typed_folders {
      for folders in ["--include '{typed}' --include lib", "--include lib --include '{typed}'"] {
        found = run_command("{folders} {rest}")
        if is_folder {
          expect found == usual
        } else {
          expect found.exit_code == 2 and found.stdout == ""
          expect found.stderr.starts_with("overlay: --include \"{typed}\" ")
        }
      }
    }
  })
}

test "a file can't include itself through another" with scenarios {
  files: List<(Text, Text)> = [
    ("s.f", "subroutine s\ninclude 'a.inc'\nend\n"),
    ("a.inc", "include 'b.inc'\n"),
    ("b.inc", "! Back again.\ninclude 'a.inc'\n"),
  ]
  with_files(files, () => expect_refusal("s.f", "b.inc:2: a.inc includes itself"))
}

test "a file can't include itself under another name" with scenarios {
  name = each("s.f", "./s.f", "lib/../s.f", "/here/s.f")
  files: List<(Text, Text)> = [("s.f", "! Again.\ninclude '{name}'\n"), ("lib/b.inc", "")]
  with_files(files, () => expect_refusal("s.f", "s.f:2: {name} includes itself"))
}

test "a file may be included twice in a row, and hold whole routines or nothing" with scenarios {
  files: List<(Text, Text)> = [
    ("it's.f", "subroutine a\ninclude 'b.inc'\ninclude 'b.inc'\ncommon /b/ x, y\nend"),
    ("b.inc", "include 'empty'"),
    ("empty", ""),
    ("a.f", "subroutine a\ncommon /b/ x, y\nend\n"),
  ]
  with_files(files, () => {
    expect run_command("", input: "10 include 'it''s.f' ! all of it") == run_command("a.f")
  })
}

test "a statement can't continue into or out of an included file" with scenarios {
  (form, outer, inner, message) = each(
    ("", "call f(&\ninclude 'b'\n", "x)", "s.f:1: an INCLUDE can't be part of a statement"),
    ("", "common x, &\ninclude 'b'\n", "y", "s.f:1: unexpected text: 'b'"),
    ("", "include 'b'\ny\n", "\ncommon x, &", "b:2: the file ends after an &"),
    ("--fixed-form", "\tinclude 'b'\n\t1, y\n", "\tcommon x", "s.f:1: unexpected text: , Y"),
    (
      "--fixed-form",
      "\tcommon x\n\tinclude 'b'\n",
      "\t1, y",
      "b:1: there's no statement for this line to continue",
    ),
  )
  with_files(
    [("s.f", outer + "      end"), ("b", inner)],
    () => expect_refusal("{form} s.f", message),
  )
}

test "a routine with no END is blamed on the file that starts it" with scenarios {
  files: List<(Text, Text)> = [("s.f", "include 'b'"), ("b", "\nsubroutine s"), ("t.f", "end")]
  with_files(files, () => expect_refusal("s.f t.f", "b:2: S has no END"))
}

test "a chain cites the included files" with scenarios {
  files: List<(Text, Text)> = [
    (
      "s.f",
      "! Pins from two files.\nsubroutine s\ninclude 'b.inc'\ncommon /b/ y\ninclude 'pin.inc'\nequivalence (w(5), x)\nx = 0\nend\n",
    ),
    ("lib/b.inc", "dimension w(4)\ncommon /b/ x\nequivalence (w(1), x)\n"),
    ("lib/pin.inc", "equivalence (w(3), y)\n"),
  ]
  map = """
    lib/pin.inc:1: contradiction in S: Y would start 4 bytes after itself
      line 4 of s.f: COMMON /B/, carrying on from line 2 of lib/b.inc, starts Y at byte 4
      line 2 of lib/b.inc: COMMON /B/ starts X at byte 0
      line 3 of lib/b.inc: EQUIVALENCE (W(1), X) starts W at the same byte as X
      line 1: EQUIVALENCE (W(3), Y) starts Y 8 bytes after W  (refused)

    s.f:6: contradiction in S: W(5) is out of bounds
      line 1 of lib/b.inc: the array is REAL*4 W(4)
      line 6: EQUIVALENCE (W(5), X)  (refused)

    COMMON /B/, 16 bytes
      Variables
         0-3   REAL*4 X in S
         0-15  REAL*4 W(4) in S
         4-7   REAL*4 Y in S
      Aliases
         0-3   S.X = S.W(1)
         4-7   S.W(2) = S.Y
      No division is proposed until its contradictions are mended

    1 block, 1 accepted overlay, 2 contradictions, 0 integer/float overlaps, 0 safe divisions
    """
  with_files(files, () => {
    expect run_command("--include lib/ s.f") == CommandResult { exit_code: 1, stdout: "{map}\n" }
  })
}
