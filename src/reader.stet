// Reads files of routines into one listing.
import scan { Scanner }
import ./declarations { BlockNumbers }
import ./listing { Listing, Origin, Routine }
import ./scope { Scope, Spacing }
import ./source { Form, Mistake, mistake }
import ./statements
import ./syntax { eat_keyword, eat_keywords }

// The name of a main program that has no header.
const main_name = "MAIN"

pub type Reader {
  spacing: Spacing,
  listing: Listing = Listing {},
  files: Map<Text, Size> = Map(),
  blocks: BlockNumbers = Map(),
  routine_names: Set<Text> = Set(),
  total_bytes: Int = 0,
}

pub fn Reader.new(spacing: Spacing = :packed) -> Reader { Reader { spacing } }

pub fn Reader.add_file(edit self, file: Str, contents: [u8], form: Form) fails Mistake {
  var open: Scope? = none
  source.each_statement(@number_of(file), contents, form, (origin, text) => {
    @add_statement(edit open, origin, text) catch e {
      match e {
        Mistake(known) => fail known
        scan.ParseError(error) => fail mistake(origin, error.message)
        TooDeep(_) => fail mistake(origin, "an expression is nested too deeply")
      }
    }
  })

  if open is some(unfinished) {
    fail mistake(unfinished.origin, "{unfinished.routine.name} has no END")
  }
}

pub fn Reader.finish(take self) -> Listing {
  Listing { ..@listing, files: @files.keys(), blocks: @blocks.keys() }
}

// Words a mistake that `add_file` failed with.
pub fn Reader.message_for(self, found: Mistake) -> Text {
  "{@files.keys()[found.file]}:{found.line}: {found.message}"
}

fn Reader.number_of(edit self, file: Str) -> Size {
  next_number = @files.size
  @files.get_or_insert(file, next_number)
}

fn Reader.add_statement(edit self, edit open: Scope?, origin: Origin, text: Str) {
  var input = scan.new(text)
  is_passed_over = statements.is_passed_over(text)
  if open is none {
    header = if is_passed_over { none } else { eat_header(edit input, origin, @listing) }
    if header is some(started) {
      name = started.routine.name
      if @routine_names.has(name) { fail input.error("there's already a routine called {name}") }
      @routine_names.add(name)
      open = started
      return expect_end(edit input)
    }

    if @routine_names.has(main_name) {
      fail input.error(
        "expected SUBROUTINE, FUNCTION, PROGRAM or BLOCK DATA, as there's already a routine called {main_name}"
      )
    }

    @routine_names.add(main_name)
    open = Scope(Routine { name: main_name }, origin, @listing)
  }

  if is_passed_over { return }
  edit current = open else panic("a routine has been started")
  if eat_end(edit input) {
    expect_end(edit input)  // END SELECT mustn't finish a routine whose declarations go on.
    current.finish(@spacing, edit @listing, edit @total_bytes)
    open = none
  } else {
    declarations.read_declaration(edit input, origin, edit current, edit @blocks)
    expect_end(edit input)
  }
}

fn expect_end(edit input: Scanner) {
  if input.skip_to_token() is not none { fail input.error("unexpected text: {input.rest.trim()}") }
}

// Returns none, and eats nothing, if the statement isn't a header.
fn eat_header(edit input: Scanner, origin: Origin, so_far: Listing) -> Scope? {
  if eat_keywords(edit input, "BLOCK", "DATA") {
    name = if syntax.is_at_name(edit input) { syntax.name(edit input) } else { "BLOCKDATA" }
    return Scope(Routine { name }, origin, so_far)
  }

  is_function = not eat_keyword(edit input, "SUBROUTINE") and not eat_keyword(edit input, "PROGRAM")
  if is_function {
    var ahead = copy input
    _ = syntax.eat_type(edit ahead, Map())

    // With no name after it, FUNCTION is a variable of that type.
    if not (eat_keyword(edit ahead, "FUNCTION") and syntax.is_at_name(edit ahead)) { return none }
    input = ahead
  }

  name = syntax.name(edit input)
  var started = Scope(Routine { name }, origin, so_far)
  if is_function { started.set_role(name, :argument, origin) }
  if input.skip_to_token() == '(' {
    declarations.each_in_brackets(edit input, (edit item) => {
      // A * is an alternate return, and a function may have no arguments.
      if item.eat_token("*") or item.skip_to_token() == ')' { return }
      started.set_role(syntax.name(edit item), :argument, origin)
    })
  }

  started
}

// Eats END, or a longer form such as END SUBROUTINE DOSE.
fn eat_end(edit input: Scanner) -> Bool {
  if not eat_keyword(edit input, "END") { return false }
  has_kind = eat_keyword(edit input, "SUBROUTINE")
    or eat_keyword(edit input, "FUNCTION")
    or eat_keyword(edit input, "PROGRAM")
    or eat_keywords(edit input, "BLOCK", "DATA")
  if has_kind and syntax.is_at_name(edit input) { _ = syntax.name(edit input) }
  true
}
