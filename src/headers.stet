// The grammar of the statements that mark out a routine: its header, an ENTRY and its END.
import scan { Scanner }
import ./declarations
import ./syntax { eat_keyword, eat_keywords }

pub table RoutineKind | keyword: Str {
  subroutine          | "SUBROUTINE"
  function            | "FUNCTION"
  program             | "PROGRAM"
  block_data          | "BLOCK DATA"
}

pub data Header { kind: RoutineKind, name: Text }

// What an END says of the routine that it ends.
pub data Ending { kind: RoutineKind?, name: Text? }

// Eats a header as far as its name. Returns none, and eats nothing, for any other statement.
pub fn eat_header(edit input: Scanner) -> Header? {
  var ahead = copy input
  has_type = syntax.eat_type(edit ahead, Map()) is not none
  kind = try eat_kind(edit ahead)

  // A type may begin a declaration of a variable that's called FUNCTION, or PROGRAM.
  if kind is :function and not syntax.is_at_name(edit ahead) { return none }
  if kind is not :function and has_type { return none }
  input = ahead

  is_unnamed = kind is :block_data and not syntax.is_at_name(edit input)
  Header { kind, name: if is_unnamed { "BLOCKDATA" } else { syntax.name(edit input) } }
}

// Eats the arguments that follow a header's name. A function's result counts as its first.
pub fn Header.each_argument<E>(self, edit input: Scanner, handle: fn(Str) fails E) {
  if @kind is :function { handle(@name) }
  if @kind is not :block_data { each_listed_name(edit input, handle) }
}

// Returns an ENTRY's name and arguments, or none for any other statement.
pub fn eat_entry(edit input: Scanner) -> List<Text>? {
  if not eat_keyword(edit input, "ENTRY") { return none }
  var names: List<Text> = [syntax.name(edit input)]
  each_listed_name(edit input, argument => names.push(argument))
  syntax.expect_end(edit input)
  names
}

// Reads END, or a longer form such as END SUBROUTINE DOSE. Returns none for any other statement,
// even END SELECT.
pub fn ending_of(start: Scanner) -> Ending? {
  var input = copy start
  if not eat_keyword(edit input, "END") { return none }
  kind = eat_kind(edit input)
  name = if kind is none { none } else { syntax.eat_name(edit input) }
  if input.skip_to_token() is none { Ending { kind, name } } else { none }
}

fn eat_kind(edit input: Scanner) -> RoutineKind? {
  for kind in RoutineKind.all {
    is_found = match kind.keyword.cut(' ') {
      (first, some(second)) => eat_keywords(edit input, first, second)
      (only, none) => eat_keyword(edit input, only)
    }

    if is_found { return kind }
  }

  none
}

fn each_listed_name<E>(edit input: Scanner, handle: fn(Str) fails E) {
  if input.skip_to_token() != '(' { return }
  declarations.each_in_brackets(edit input, (edit item) => {
    // A * is an alternate return, and a function may have no arguments.
    if item.eat_token("*") or item.skip_to_token() == ')' { return }
    handle(syntax.name(edit item))
  })
}
