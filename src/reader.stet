// Reads files of routines into one listing.
import printf
import scan { Scanner }
import ./declarations { BlockNumbers }
import ./includes { Identity, Nest }
import ./listing { Listing, Origin }
import ./scope { Scope, Spacing }
import ./source { Form, Mistake, Statement, mistake }
import ./statements
import ./syntax { eat_keyword, eat_keywords }

pub type Reader {
  spacing: Spacing,
  folders: List<Text>,  // where else to look for an included file
  listing: Listing = Listing {},
  files: Map<Text, Size> = Map(),
  blocks: BlockNumbers = Map(),
  routine_names: Set<Text> = Set(),
  total_bytes: Int = 0,
}

table RoutineKind | keyword: Str {
  subroutine      | "SUBROUTINE"
  function        | "FUNCTION"
  program         | "PROGRAM"
  block_data      | "BLOCK DATA"
}

// What an END says of the routine that it ends.
data Ending { kind: RoutineKind?, name: Text? }

// A routine that hasn't ended. Its declarations wait for its END, since an ENTRY below them may
// make arguments of their names.
type Unfinished { kind: RoutineKind, scope: Scope, waiting: List<Statement> = [] }

pub fn Reader.new(spacing: Spacing = :packed, take folders: List<Text> = []) -> Reader {
  Reader { spacing, folders }
}

pub fn Reader.add_file(edit self, file: Str, contents: [u8], form: Form, identity: Identity? = none)
    fails Mistake {
  var open: Unfinished? = none, nest = Nest(file, identity)
  source.each_statement(@number_of(file), contents, form, (take outer) => {
    var next: Statement? = outer
    while next is some(statement) {
      blame(statement.origin, () => {
        if included_name(statement.text) is some(name) {
          @include(edit nest, name, statement.origin, form)
        } else {
          @add_statement(edit open, statement)
        }
      })

      next = nest.next()
    }
  })

  if edit open is some(current) {
    current.read_declarations(edit @blocks)
    fail mistake(current.scope.origin, "{current.scope.routine} has no END")
  }
}

// Gives a statement's origin to whatever goes wrong in reading it.
fn blame(origin: Origin, read: fn() fails Mistake | scan.ParseError | TooDeep) fails Mistake {
  read() catch e {
    match e {
      Mistake(known) => fail known
      scan.ParseError(error) => fail mistake(origin, error.message)
      TooDeep(_) => fail mistake(origin, "an expression is nested too deeply")
    }
  }
}

pub fn Reader.finish(take self) -> Listing {
  Listing { ..@listing, files: @files.keys(), blocks: @blocks.keys() }
}

// Words a mistake that `add_file` failed with.
pub fn Reader.message_for(self, found: Mistake) -> Text {
  "{@files.keys()[found.file]}:{found.line}: {found.message}"
}

fn Reader.number_of(edit self, file: Str) -> Size {
  next_number = @files.size
  @files.get_or_insert(printf.replace_control_chars(file), next_number)
}

// Returns none if the statement isn't an INCLUDE.
fn included_name(text: Str) -> Text? {
  var input = scan.new(text)
  if not eat_keyword(edit input, "INCLUDE") { return none }
  name = try syntax.eat_string(edit input)
  expect_end(edit input)
  name
}

// The file is split by itself, so no statement can continue into or out of it.
fn Reader.include(edit self, edit nest: Nest, name: Str, origin: Origin, form: Form) {
  file = nest.find(name, @folders, origin)
  var inside = List<Statement>()
  source.each_statement(
    @number_of(file.name),
    file.contents,
    form,
    (take statement) => inside.push(statement),
  )
  nest.enter(file, inside)
}

fn Reader.add_statement(edit self, edit open: Unfinished?, statement: Statement) {
  is_passed_over = statements.is_passed_over(statement.text)
  if is_passed_over and statement.has_gap { fail continued_past_gap(statement) }

  var input = scan.new(statement.text)
  if open is none {
    if not is_passed_over and eat_header(edit input, statement.origin, @listing) is some(started) {
      open = @start(started)
      return expect_end(edit input)
    }

    open = @start_main(statement.origin)
  }

  if is_passed_over { return }
  edit current = open else panic("a routine has been started")
  if ending_of(input) is some(ending) {
    current.read_declarations(edit @blocks)
    current.scope.finish(@spacing, edit @listing, edit @total_bytes)
    current.check_ending(ending, statement)
    open = none
  } else if eat_keyword(edit input, "ENTRY") {
    read_entry(edit input, statement.origin, edit current.scope)
  } else {
    current.waiting.push(statement)
  }
}

fn Reader.start(edit self, take started: Unfinished) -> Unfinished {
  name = started.scope.routine
  if @routine_names.has(name) {
    fail mistake(started.scope.origin, "there's already a routine called {name}")
  }

  @routine_names.add(name)
  started
}

// The statement may be one that isn't understood, so the message says what else would do.
fn Reader.start_main(edit self, origin: Origin) -> Unfinished {
  scope = Scope("MAIN", origin, @listing)
  @start(Unfinished { kind: :program, scope }) catch e {
    fail mistake(origin, "expected SUBROUTINE, FUNCTION, PROGRAM or BLOCK DATA, as {e.message}")
  }
}

// Fails at the first statement that isn't a sound declaration.
fn Unfinished.read_declarations(edit self, edit blocks: BlockNumbers) fails Mistake {
  for Statement { origin, text, .. } in @waiting {
    blame(origin, () => {
      var input = scan.new(text)
      declarations.read_declaration(edit input, origin, edit @scope, edit blocks)
      expect_end(edit input)
    })
  }
}

fn expect_end(edit input: Scanner) {
  if input.skip_to_token() is not none { fail input.error("unexpected text: {input.rest.trim()}") }
}

fn eat_kind(edit input: Scanner) -> RoutineKind? {
  if eat_keyword(edit input, "SUBROUTINE") { return :subroutine }
  if eat_keyword(edit input, "FUNCTION") { return :function }
  if eat_keyword(edit input, "PROGRAM") { return :program }
  if eat_keywords(edit input, "BLOCK", "DATA") { :block_data } else { none }
}

// Returns none, and eats nothing, if the statement isn't a header.
fn eat_header(edit input: Scanner, origin: Origin, so_far: Listing) -> Unfinished? {
  var ahead = copy input
  has_type = syntax.eat_type(edit ahead, Map()) is not none
  kind = try eat_kind(edit ahead)

  // A type may begin a declaration of a variable that's called FUNCTION, or PROGRAM.
  if kind is :function and not syntax.is_at_name(edit ahead) { return none }
  if kind is not :function and has_type { return none }
  input = ahead

  if kind is :block_data {
    name = if syntax.is_at_name(edit input) { syntax.name(edit input) } else { "BLOCKDATA" }
    return Unfinished { kind, scope: Scope(name, origin, so_far) }
  }

  name = syntax.name(edit input)
  var scope = Scope(name, origin, so_far)
  if kind is :function { scope.set_role(name, :argument, origin) }
  each_argument(edit input, argument => scope.set_role(argument, :argument, origin))
  Unfinished { kind, scope }
}

// An ENTRY may repeat the arguments of its routine, or of another ENTRY.
fn read_entry(edit input: Scanner, origin: Origin, edit scope: Scope) {
  var names: List<Text> = [syntax.name(edit input)]
  each_argument(edit input, argument => names.push(argument))
  expect_end(edit input)
  for name in names {
    if not scope.is_argument(name) { scope.set_role(name, :argument, origin) }
  }
}

fn each_argument<E>(edit input: Scanner, handle: fn(Str) fails E) {
  if input.skip_to_token() != '(' { return }
  declarations.each_in_brackets(edit input, (edit item) => {
    // A * is an alternate return, and a function may have no arguments.
    if item.eat_token("*") or item.skip_to_token() == ')' { return }
    handle(syntax.name(edit item))
  })
}

// Reads END, or a longer form such as END SUBROUTINE DOSE. Returns none for any other statement,
// even END SELECT.
fn ending_of(start: Scanner) -> Ending? {
  var input = copy start
  if not eat_keyword(edit input, "END") { return none }
  kind = eat_kind(edit input)
  name = if kind is none { none } else { syntax.eat_name(edit input) }
  if input.skip_to_token() is none { Ending { kind, name } } else { none }
}

// What follows an END may really be the next routine's header, run into it by mistake.
fn Unfinished.check_ending(self, ending: Ending, statement: Statement) fails Mistake {
  kind = ending.kind else return
  if statement.has_gap { fail continued_past_gap(statement) }
  own_name = @scope.routine
  if kind != @kind or (ending.name is some(name) and name != own_name) {
    written = statement.text.words().list().join(" ")
    fail mistake(statement.origin, "{written} can't end {@kind.keyword} {own_name}")
  }
}

fn continued_past_gap(statement: Statement) -> Mistake {
  mistake(
    statement.origin,
    "this statement is continued past a card with a label or a 0 and no code",
  )
}
