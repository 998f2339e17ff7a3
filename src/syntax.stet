// The pieces that statements are made of: names, integer expressions, bounds and types.
import scan { Scanner }
import ./shape { Bounds, ByteCount, Kind }

// The integer PARAMETERs of a routine.
pub type Constants = Map<Text, Int>

// A type as it's declared. The size is none for CHARACTER*(*).
pub data Type { kind: Kind, size: ByteCount? }

pub const digits = ascii_set("0123456789")
const name_bytes = ascii_set("ABCDEFGHIJKLMNOPQRSTUVWXYZ0123456789_$")

pub fn eat_keyword(edit input: Scanner, keyword: Str) -> Bool {
  input.eat_keyword(keyword, name_bytes)
}

// Eats a keyword such as BLOCK DATA, whose space is optional.
pub fn eat_keywords(edit input: Scanner, first: Str, second: Str) -> Bool {
  var ahead = copy input
  is_found = ahead.eat_token(first) and eat_keyword(edit ahead, second)
  if is_found { input = ahead }
  is_found
}

pub fn expect_end(edit input: Scanner) {
  if input.skip_to_token() is not none { fail input.error("unexpected text: {input.rest.trim()}") }
}

pub fn is_at_name(edit input: Scanner) -> Bool {
  input.skip_to_token() is some(byte) and byte.is_letter()
}

pub fn eat_name(edit input: Scanner) -> Str? {
  if is_at_name(edit input) { input.eat_word(name_bytes) } else { none }
}

pub fn name(edit input: Scanner) -> Text {
  eat_name(edit input) else fail input.error("expected a name")
}

// Returns what a string holds, or none if there isn't one or it isn't closed.
pub fn eat_string(edit input: Scanner) -> Text? {
  quote = if input.skip_to_token() == '"' { "\"" } else { "'" }
  if not input.eat(quote) { return none }
  var contents = ""
  loop {
    contents.add(input.eat_until_text(quote))
    if not input.eat(quote) { return none }
    if not input.eat(quote) { return contents }
    contents.add(quote)  // A quote that's doubled stands for itself.
  }
}

// Passes over an expression whose value doesn't matter, up to the comma or bracket that ends it.
pub fn skip_expression(edit input: Scanner) {
  var depth = 0
  while input.peek() is some(next) {
    if depth == 0 and next is ',' | ')' { return }
    _ = input.next()
    match next {
      '(' => depth += 1
      ')' => depth -= 1
      '\'' | '"' => {
        _ = input.eat_chars_while(inside => inside != next)
        _ = input.next()
      }
      else => {}
    }
  }
}

pub fn integer(edit input: Scanner, constants: Constants) -> Int {
  is_negative = input.eat_token("-")
  if not is_negative { _ = input.eat_token("+") }
  var sum = product(edit input, constants)
  if is_negative { sum = fitting(input, sum.checked_mul(-1)) }
  loop {
    if input.eat_token("+") {
      term = product(edit input, constants)
      sum = fitting(input, sum.checked_add(term))
    } else if input.eat_token("-") {
      term = product(edit input, constants)
      sum = fitting(input, sum.checked_sub(term))
    } else {
      return sum
    }
  }
}

fn product(edit input: Scanner, constants: Constants) -> Int {
  var value = power(edit input, constants)
  loop {
    if input.eat_token("*") {
      factor = power(edit input, constants)
      value = fitting(input, value.checked_mul(factor))
    } else if input.eat_token("/") {
      divisor = power(edit input, constants)
      if divisor == 0 { fail input.error("division by zero") }
      value = fitting(input, value.checked_div(divisor))
    } else {
      return value
    }
  }
}

fn power(edit input: Scanner, constants: Constants) -> Int {
  max_depth 1000  // This only keeps the stack from overflowing.

  base = operand(edit input, constants)
  if not input.eat_token("**") { return base }
  exponent = power(edit input, constants)
  if exponent < 0 { fail input.error("an exponent can't be negative") }
  fitting(input, base.checked_pow(exponent))
}

fn operand(edit input: Scanner, constants: Constants) -> Int {
  if input.eat_token("(") {
    value = integer(edit input, constants)
    input.expect_token(")")
    return value
  }

  if is_at_name(edit input) {
    constant = name(edit input)
    return constants.get(constant) else fail input.error("{constant} isn't an integer PARAMETER")
  }

  number = input.eat_word(digits)
  if number.is_empty() { fail input.error("expected an integer") }
  fitting(input, number.to_int())
}

fn fitting(input: Scanner, value: Int?) -> Int {
  value else fail input.error("a number doesn't fit in 64 bits")
}

// Reads `HIGH` or `LOW:HIGH`.
pub fn bounds(edit input: Scanner, constants: Constants) -> Bounds {
  first = integer(edit input, constants)
  (low, high) = if input.eat_token(":") {
    (first, integer(edit input, constants))
  } else {
    (1, first)
  }

  if low > high { fail input.error("the bounds {low}:{high} have no elements") }
  Bounds { low, high }
}

// Reads a type such as REAL*8, or returns none if there isn't one.
pub fn eat_type(edit input: Scanner, constants: Constants) -> Type? {
  if eat_keywords(edit input, "DOUBLE", "PRECISION") { return Type { kind: :real, size: 8 } }
  if eat_keywords(edit input, "DOUBLE", "COMPLEX") { return Type { kind: :complex, size: 16 } }
  if eat_keyword(edit input, "BYTE") { return Type { kind: :integer, size: 1 } }
  for kind in Kind.all {
    if eat_keyword(edit input, kind.keyword) {
      return with_size(edit input, Type { kind, size: default_size(kind) }, constants)
    }
  }

  none
}

// Reads the type that begins a type statement. Only there may a comma follow a CHARACTER's length.
pub fn eat_statement_type(edit input: Scanner, constants: Constants) -> Type? {
  var start = copy input
  declared = try eat_type(edit input, constants)
  if eat_keyword(edit start, "CHARACTER") and start.eat_token("*") { _ = input.eat_token(",") }
  declared
}

// Applies a size such as `*8`, `*(N)` or `*(*)`, if one comes next.
pub fn with_size(edit input: Scanner, base: Type, constants: Constants) -> Type {
  if not input.eat_token("*") { return base }
  var ahead = copy input
  if base.kind is :character and ahead.eat_token("(") and ahead.eat_token("*") {
    input = ahead
    input.expect_token(")")
    return Type { kind: :character, size: none }
  }

  size = operand(edit input, constants)
  if not has_size(base.kind, size) {
    fail input.error("there's no type {base.kind.keyword}*{size}")
  }

  Type { kind: base.kind, size: ByteCount(size) }
}

table default_size(kind: Kind) -> ByteCount {
  :integer or :real or :logical => 4
  :complex                      => 8
  :character                    => 1
}

fn has_size(kind: Kind, size: Int) -> Bool {
  match kind {
    :integer | :logical => size is 1 | 2 | 4 | 8 | 16
    :real => size is 4 | 8 | 16
    :complex => size is 8 | 16 | 32
    :character => size >= 1
  }
}
