fn value(text: Str) -> Int {
  var input = scan.new(text)
  found = integer(edit input, Map.of_pairs([("N", 7)]))
  input.expect_end()
  found
}

fn type_of(text: Str) -> Type? {
  var input = scan.new(text)
  eat_type(edit input, Map.of_pairs([("N", 7)]))
}

test "expressions follow Fortran's precedence, and division rounds toward zero" {
  expect value("1 + 2 * N - 3") == 12
  expect value("10 - 3 - 2") == 5 and value("N / 2 * 2") == 6 and value("(-N) / 2") == -3
  expect value("-2**2") == -4 and value("2**3**2") == 512 and value("+3 * 2**2") == 12
  expect value("1**9223372036854775807") == 1
}

test "an expression with no value is refused" {
  text = each("M", "1/0", "2**63", "2**(-1)", "9223372036854775808", "2**62*2", "1.5", "(1", "")
  expect value(text) fails scan.ParseError { .. }
}

test "an expression that nests without end is refused" {
  expect value("(".repeat(100_000)) fails TooDeep {}
}

test "each type has its size" {
  expect type_of("INTEGER I") == Type { kind: :integer, size: 4 }
  expect type_of("REAL * 16 X") == Type { kind: :real, size: 16 }
  expect type_of(each("DOUBLE PRECISION", "DOUBLEPRECISION")) == Type { kind: :real, size: 8 }
  expect type_of("COMPLEX") == Type { kind: :complex, size: 8 }
  expect type_of("COMPLEX*32") == Type { kind: :complex, size: 32 }
  expect type_of("DOUBLE COMPLEX") == Type { kind: :complex, size: 16 }
  expect type_of("LOGICAL") == Type { kind: :logical, size: 4 }
  expect type_of("BYTE") == Type { kind: :integer, size: 1 }
  expect type_of("CHARACTER") == Type { kind: :character, size: 1 }
  expect type_of("CHARACTER*(N+1)") == Type { kind: :character, size: 8 }
  expect type_of("CHARACTER*(*)") == Type { kind: :character, size: none }
  expect type_of("REALLY") is none
}

test "a size that the type doesn't have is refused" {
  expect type_of(
    each("REAL*10", "INTEGER*3", "COMPLEX*4", "CHARACTER*0", "REAL*(*)")
  ) fails scan.ParseError { .. }
}

test "a skipped expression may hold brackets and strings" {
  var input = scan.new("F(1, (2.0)) // 'it''s ),', NEXT")
  skip_expression(edit input)
  expect input.rest == ", NEXT"
}
