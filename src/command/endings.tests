// Tries each way to end a routine, and each way that an END could swallow the next one's header.
import server/scenarios
import /src/main { expect_refusal, with_files }
import /src/source { Form, Mistake }
import /src/spelling { maps_for }

test "an END can't name another routine" with scenarios {
  input = "SUBROUTINE A\nCOMMON /P/ X\nX = 0\nEND SUBROUTINE B\nCOMMON /P/ I\nEND\n"
  with_files(
    [],
    () => expect_refusal("", "stdin:4: END SUBROUTINE B can't end SUBROUTINE A", input),
  )
}

test "an END doesn't swallow the header of a file that's joined to it" with scenarios {
  input = """
          SUBROUTINE A
          COMMON /P/ X
          END      BLOCK DATA INIT
          COMMON /P/ I
          END
    """
  message = "stdin:3: END BLOCK DATA INIT can't end SUBROUTINE A"
  with_files([], () => expect_refusal(each("", "--fixed-form"), message, input))
}

test "an END doesn't swallow a header that starts on a bare card" with scenarios {
  input = """
          {each("SUBROUTINE A", "BLOCK DATA A")}
          COMMON /P/ X
          END
         0
         1BLOCK DATA
          COMMON /P/ I
          END
    """
  message = "stdin:3: this statement is continued past a card with a label or a 0 and no code"
  with_files([], () => expect_refusal("--fixed-form", message, input))
}

test "an END that's continued past a bare card is reported after the declarations" with scenarios {
  input = """
          SUBROUTINE S
          REAL*3 X
          END
       10
         1SUBROUTINE
    """
  with_files([], () => expect_refusal("--fixed-form", "stdin:2: there's no type REAL*3", input))
}

// Each way to start a routine, with the kind and the name that the routine then has.
const starts: List<(Text, Text, Text)> = [
  ("subroutine a", "subroutine", "a"),
  ("SUBROUTINE A(Z)", "subroutine", "a"),
  ("function a", "function", "a"),
  ("real*8 function a()", "function", "a"),
  ("program a", "program", "a"),
  ("save", "program", "main"),
  ("block data a", "block data", "a"),
  ("blockdata", "block data", "blockdata"),
]

test "an END may give its routine's kind and name, and no other" {
  form = each(Form.all)
  for (start, own_kind, own_name) in starts {
    body = "\t{start}\n\tcommon /p/ x\n\tentry e\n"
    for kind in ["subroutine", "FUNCTION", "Program", "block data"] {
      for name in ["", "a", "A", "ab", "e", "x", "Main", "blockdata"] {
        text = "{body}\tend {kind} {name}"
        if kind.lower_ascii() == own_kind and (name == "" or name.lower_ascii() == own_name) {
          expect maps_for([text], form) == maps_for(["{body}\tend"], form)
        } else {
          expect maps_for([text], form) fails Mistake { line: 4, .. }
        }
      }
    }
  }
}

test "a routine whose start is run into the END above it stops the run there" {
  (form, joint) = each(
    (Form.free, "      "),
    (Form.fixed, "      "),
    (Form.fixed, "\n     0\n     1"),
    (Form.fixed, "\n   10\nc\n\t1"),
  )
  for (first, kind, _) in starts {
    for (start, _, _) in starts {
      second = start.replace(" a", " b").replace(" A", " B")

      // On one line, this is just how a BLOCK DATA may end.
      if kind == "block data" and second == "blockdata" and joint == "      " { continue }
      text = "\t{first}\n\tcommon /p/ x\n\tend{joint}{second}\n\tcommon /p/ i\n\tend"
      expect maps_for([text], form) fails Mistake { line: 3, .. }
    }
  }
}
