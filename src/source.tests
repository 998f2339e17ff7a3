fn statements(source: [u8], form: Form) -> List<Text> {
  var found = List<Text>()
  each_statement(
    0,
    source,
    form,
    statement => found.push("{statement.origin.line}: {statement.text.words().list().join(" ")}"),
  )
  found
}

test "free form has comments after ! and continues after &" {
  source = "\u{feff}! top\r\nreal a, & ! first\r\n\r\n  ! between\n  & b, &\n c\nend"
  expect statements(source, :free) == ["2: REAL A, B, C", "7: END"]
  expect statements("x = 'a!b' ! it's\n", :free) == ["1: X = 'a!b'"]
  expect statements(concat(["end !", [u8(0xe9)]]), :free) == ["1: END"]
  expect statements("", :free).is_empty()
  expect statements("end\nreal a, &\n", :free) fails Mistake { line: 2, .. }
}

test "fixed form has comments in column 1 and continues by column 6" {
  source =
    "C top\n      real a,\n* more\n  ! more\n       ! more\n     !b, ! why\n     2c\n   990end\n"
  expect statements(source, :fixed) == ["2: REAL A, B, C", "8: END"]
  expect statements("     1real a", :fixed) fails Mistake { line: 1, .. }
  expect statements("\nreal a", :fixed) fails Mistake { line: 2, .. }
}

test "a statement may have a label in free form, but a line that continues one has none" {
  expect statements("10 real a(&\n20 )\n  99999\tend", :free) == ["1: REAL A( 20 )", "3: END"]
  expect statements("10end\n123456 end\n10", :free) == ["1: 10END", "2: 123456 END", "3: 10"]
}

test "a tab moves to column 7, or to column 6 before a digit from 1 to 9" {
  source = "\treal a,\n\t1b,\n\t! why\n     \t9 c\n10\tend\n12345\tend\n\t0end"
  expect statements(source, :fixed) == ["1: REAL A, B, C", "5: END", "6: END", "7: 0END"]
  expect statements("\treal a,\n10\t1b", :fixed) fails Mistake { line: 2, .. }
  expect statements("x\treal a", :fixed) fails Mistake { line: 1, .. }
}

// Whether each statement is refused for a bare card, should that be checked.
fn bare_card_refusals(source: [u8]) -> List<Bool> {
  var found = List<Bool>()
  each_statement(0, source, :fixed, statement => {
    statement.check_no_bare_card() catch _ { return found.push(true) }
    found.push(false)
  })

  found
}

test "a bare card counts only against a statement that's continued past it" {
  bare = each("   10", "     0", "10\t", "   10 ! why")
  cards = "{bare}\n\ta\n\t1b\n{bare}\n\tc\n{bare}\n\t1d\n\t1e\n{bare}\n\tf\n\t1g\n{bare}"
  expect bare_card_refusals(cards) == [false, true, false]
}

test "a comment or a blank line isn't a bare card" {
  other = each("", "C 10", "  ! 10", "\t! 10", "PK000010".pad_start(80))
  expect bare_card_refusals("\ta\n{other}\n\t1b") == [false]
}

test "columns count on from a tab" {
  start = each("\t", "10\t", "     \t", "\tend\n\t1")
  full = start + "A".pad_start(66)
  expect statements(full + "PK000010", :fixed)[0].ends_with(" A")
  expect statements(full + "B", :fixed) fails Mistake { .. }
}

test "a string may go on to the next line, where a comment may follow it" {
  expect statements("s = 'in &\n&mg' ! dose\n", :free) == ["1: S = 'in mg'"]
  expect statements("      s = 'too\n     1much!'\n", :fixed) == ["1: S = 'toomuch!'"]
}

test "a Hollerith constant may hold any characters" {
  form = each(Form.all)
  for (written, kept) in [
    ("format (5hdon't, 1x3h!;(/2h\"&1h )", "FORMAT (5H, 1X3H/2H1H)"),
    ("data z /2*4ha'!;, 2 hÅ/", "DATA Z /2*4H, 2 H/"),
    ("if (l) call note(5hdon't, '1h', 3ha;b)", "IF (L) CALL NOTE(5H, '1h', 3H)"),
  ] {
    expect statements("   10 {written} ! it's &\n      end", form) == ["1: {kept}", "2: END"]
  }
}

test "digits before an H aren't always a count" {
  code = each("REAL*8H", "CHARACTER*2 HI", "DO 10 H = 1, 2", "CALL F2H(A1X2H)", "FORMAT(K2H) = 1")
  expect statements("   10 {code} ! it's", each(Form.all)) == ["1: {code}"]
}

test "a Hollerith constant, or its count, may go on to the next line" {
  expect statements("call f(4h'&&\n  &!;) ! it's", :free) == ["1: CALL F(4H)"]
  expect statements("call f(1& ! why\n&0h'!'!'!'!'!)", :free) == ["1: CALL F(1 0H)"]
  expect statements("      call f(1\n     10h'!'!'!'!'!)", :fixed) == ["1: CALL F(1 0H)"]

  // The first card holds 56 of these, however short it is.
  card = each("      call f(58h'", "\tcall f(58h'", "      call f(58h'".pad_end(72) + "PK000010")
  expect statements("{card}\n     1'!)", :fixed) == ["1: CALL F(58H)"]
}

test "a Hollerith constant that's shorter than its count is refused" {
  source = "      end\n      call f({each("70", "9".repeat(30))}hab)\n      end"
  expect statements(source, each(Form.all)) fails Mistake { line: 2, .. }
}

test "fixed form drops a card's sequence number, but not the end of a long statement" {
  card = "      REAL A".pad_end(71) + "B"
  expect statements(card + "PK 00010", :fixed) == ["1: REAL A B"]
  expect statements(card + " ! a comment may go on, and on", :fixed) == ["1: REAL A B"]
  expect statements(card + ", C", :fixed) fails Mistake { line: 1, .. }
  expect statements(card + "PK 000100", :fixed) fails Mistake { line: 1, .. }
}

test "a name or a number that crosses column 72 isn't cut short" {
  for card in [
    "      COMMON /PK/ N, M,".pad_end(70) + "CONC",
    "      CHARACTER".pad_end(66) + "NAME*16",
    "      COMMON /PK/".pad_end(70) + "N, M",
  ] {
    expect statements(card, :fixed) fails Mistake { line: 1, .. }
  }
}

test "a continuation mark in column 5 doesn't make a mark of a name's first letter" {
  expect statements("      COMMON /PK/ X,\n    1DOSE, Y\n", :fixed) fails Mistake { line: 2, .. }
}

test "lines that end at CR alone or at NEL aren't taken for one long comment" {
  source = "! top|      end|".replace("|", each("\r", "\u{85}"))
  expect statements(source, each(Form.all)) fails Mistake { line: 1, .. }
}

test "only a string or a Hollerith constant may hold a CR or a NEL" {
  (form, end) = (each(Form.all), each("\r", "\u{85}"))
  code = "      call f('a{end}b', {end.size}h{end})"
  expect statements("{code} ! it's", form).size == 1
  for line in ["{code}{end}end", "{code} ! it's{end}end", "     {end}{code}"] {
    expect statements("      end\n{line}", form) fails Mistake { line: 2, .. }
  }

  expect statements("s = 'a&\n&{end}b'", :free).size == 1
}

test "a file may be all comments, but none may be long enough to hide a routine's cards" {
  form = each(Form.all)
  expect statements("! Å\n{"!".repeat(240)}\n", form).is_empty()
  expect statements("      end\n{"!".repeat(241)}\n", form) fails Mistake { line: 2, .. }
}
