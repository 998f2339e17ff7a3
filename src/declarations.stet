// Reads a routine's declarations.
import scan { Scanner }
import ./listing { Element, Origin, Overlay }
import ./scope { Scope }
import ./shape
import ./syntax { eat_keyword }

// Numbers the blocks in the order that they first appear.
pub type BlockNumbers = Map<Text, Size>

pub fn read_declaration(
  edit input: Scanner,
  origin: Origin,
  edit scope: Scope,
  edit blocks: BlockNumbers,
) {
  if eat_keyword(edit input, "COMMON") {
    read_common(edit input, origin, edit scope, edit blocks)
  } else if eat_keyword(edit input, "EQUIVALENCE") {
    each_item(edit input, (edit item) => read_group(edit item, origin, edit scope))
  } else if syntax.eat_statement_type(edit input, scope.constants) is some(declared) {
    each_item(edit input, (edit item) => {
      name = syntax.name(edit item)
      _ = eat_bounds(edit item, name, origin, edit scope)
      scope.set_type(name, syntax.with_size(edit item, declared, scope.constants), origin)
    })
  } else if eat_keyword(edit input, "DIMENSION") {
    each_item(edit input, (edit item) => {
      name = syntax.name(edit item)
      if not eat_bounds(edit item, name, origin, edit scope) {
        fail item.error("{name} needs bounds")
      }
    })
  } else if eat_keyword(edit input, "PARAMETER") {
    each_in_brackets(edit input, (edit item) => read_constant(edit item, origin, edit scope))
  } else if syntax.eat_keywords(edit input, "IMPLICIT", "NONE") {
    scope.set_implicit_none()
  } else if eat_keyword(edit input, "IMPLICIT") {
    each_item(edit input, (edit item) => read_implicit(edit item, origin, edit scope))
  } else {
    fail input.error("expected a declaration, a statement that can be passed over, or END")
  }
}

fn each_item<E>(edit input: Scanner, read_item: fn(edit Scanner) fails E) {
  read_item(edit input)
  while input.eat_token(",") { read_item(edit input) }
}

pub fn each_in_brackets<E>(edit input: Scanner, read_item: fn(edit Scanner) fails E) {
  input.expect_token("(")
  each_item(edit input, read_item)
  input.expect_token(")")
}

// An argument's bounds are passed over. They needn't be constant, and it can't share storage.
fn eat_bounds(edit input: Scanner, name: Str, origin: Origin, edit scope: Scope) -> Bool {
  if input.skip_to_token() != '(' { return false }
  if scope.is_argument(name) {
    each_in_brackets(edit input, (edit item) => syntax.skip_expression(edit item))
    return true
  }

  var dimensions = List<shape.Bounds>()
  each_in_brackets(
    edit input,
    (edit item) => dimensions.push(syntax.bounds(edit item, scope.constants)),
  )
  scope.set_bounds(name, dimensions, origin)
  true
}

// Reads a list such as `A, B(3) /NAME/ C, // D`, where A, B and D are in blank COMMON.
fn read_common(edit input: Scanner, origin: Origin, edit scope: Scope, edit blocks: BlockNumbers) {
  loop {
    var block_name = ""
    if input.eat_token("/") {
      if syntax.is_at_name(edit input) { block_name = syntax.name(edit input) }
      input.expect_token("/")
    }

    next_number = blocks.size
    block = blocks.get_or_insert(block_name, next_number)
    loop {
      name = syntax.name(edit input)
      _ = eat_bounds(edit input, name, origin, edit scope)
      scope.add_member(block, name, origin)
      has_comma = input.eat_token(",")
      if input.skip_to_token() == '/' { break }
      if not has_comma { return }
    }
  }
}

// Reads a group such as `(A(1), B, C(2,3))`, which pins each later element onto the first.
fn read_group(edit input: Scanner, origin: Origin, edit scope: Scope) {
  input.expect_token("(")
  first = read_element(edit input, origin, edit scope)
  input.expect_token(",")
  each_item(edit input, (edit item) => {
    second = read_element(edit item, origin, edit scope)
    scope.add_overlay(Overlay { first, second, origin })
  })

  input.expect_token(")")
}

fn read_element(edit input: Scanner, origin: Origin, edit scope: Scope) -> Element {
  variable = scope.store(syntax.name(edit input), origin)
  var subscripts = List<Int>()
  if input.skip_to_token() == '(' {
    each_in_brackets(
      edit input,
      (edit item) => subscripts.push(syntax.integer(edit item, scope.constants)),
    )
  }

  Element { variable, subscripts }
}

// Only an integer can be used in a bound or a subscript, so other values are passed over.
fn read_constant(edit input: Scanner, origin: Origin, edit scope: Scope) {
  name = syntax.name(edit input)
  input.expect_token("=")
  scope.set_role(name, :constant, origin)
  if scope.type_of(name, origin).kind is :integer {
    value = syntax.integer(edit input, scope.constants)
    scope.set_value(name, value)
  } else {
    syntax.skip_expression(edit input)
  }
}

// Reads a rule such as `REAL*8 (A-H, Z)`.
fn read_implicit(edit input: Scanner, origin: Origin, edit scope: Scope) {
  implied = syntax.eat_type(edit input, scope.constants) else fail input.error("expected a type")
  each_in_brackets(edit input, (edit item) => {
    first = read_letter(edit item)
    last = if item.eat_token("-") { read_letter(edit item) } else { first }
    if first > last {
      fail item.error("the letters {Char(first)}-{Char(last)} are out of order")
    }

    for letter in first..=last { scope.set_implicit(letter, implied, origin) }
  })
}

fn read_letter(edit input: Scanner) -> u8 {
  name = syntax.name(edit input)
  if name.size > 1 { fail input.error("expected a letter") }
  name[0]
}
