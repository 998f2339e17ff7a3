import ./samples { hiding, passed_over, unknown }
import ./source

test "each statement that says nothing about storage is passed over" {
  for statement in passed_over {
    source.each_statement(0, statement, :free, found => { expect is_passed_over(found.text) })
  }
}

test "no word is reserved" {
  word = each("COMMON", "REAL", "END", "ENDIF", "IF", "ELSE", "DO", "ENTRY", "INCLUDE", "PROGRAM")
  expect is_passed_over("{each("", "IF (L) ")}{word}{each("", "(2)", " (1, F(2)) (3:4)")} = X")
}

test "a declaration is never passed over, even behind an IF" {
  declaration = each(
    "COMMON /B/ X",
    "REAL X(2)",
    "DOUBLE PRECISION X",
    "DOUBLECOMPLEX DO",
    "PARAMETER (N = 1)",
    "EQUIVALENCE (A, B)",
    "INTEGER SAVE",
    "ENTRY E(X)",
    "END",
    "END SUBROUTINE",
  )
  expect not is_passed_over("{each("", "IF (L) ", "IF (L) THEN ", "ELSE ", "DO ")}{declaration}")
}

test "nor is a statement that isn't known" {
  for statement in unknown { expect not is_passed_over(statement.upper_ascii()) }
}

test "a statement that could hide a declaration is refused" {
  for statement in hiding {
    expect is_passed_over(statement.upper_ascii()) fails scan.ParseError { .. }
  }
}
