// Keeps track of the routine that's open, and adds each one to the listing at its END.
import scan { Scanner }
import ./declarations { BlockNumbers }
import ./headers { Ending, Header, RoutineKind }
import ./listing { Listing, Origin }
import ./scope { Scope, Spacing }
import ./source { Mistake, Statement, blame, mistake }
import ./statements
import ./syntax { expect_end }

pub type Routines {
  spacing: Spacing,
  open: Unfinished? = none,
  names: Set<Text> = Set(),
  listing: Listing = Listing {},
  blocks: BlockNumbers = Map(),
  total_bytes: Int = 0,
}

// A routine that hasn't ended. Its declarations wait for its END, since an ENTRY below them may
// make arguments of their names.
type Unfinished { kind: RoutineKind, scope: Scope, waiting: List<Statement> = [] }

pub fn Routines.new(spacing: Spacing) -> Routines { Routines { spacing } }

pub fn Routines.add(edit self, statement: Statement) {
  var input = scan.new(statement.text)
  if statements.is_passed_over(statement.text) {
    statement.check_no_bare_card()
    if @open is none { @open = @start_main(statement.origin) }
  } else if edit @open is some(routine) {
    ending = headers.ending_of(input) else return routine.add(statement, edit input)
    routine.read_declarations(edit @blocks)
    routine.scope.finish(@spacing, edit @listing, edit @total_bytes)
    routine.check_ending(ending, statement)
    @open = none
  } else if headers.eat_header(edit input) is some(header) {
    @open = @start(header, edit input, statement.origin)
  } else {
    @open = @start_main(statement.origin)
    @add(statement)  // It's the first of MAIN's own.
  }
}

// A routine can't go on into the next input.
pub fn Routines.end_input(edit self) fails Mistake {
  edit routine = @open else return
  routine.read_declarations(edit @blocks)
  fail mistake(routine.scope.origin, "{routine.scope.routine} has no END")
}

pub fn Routines.finish(take self, take files: List<Text>) -> Listing {
  Listing { ..@listing, files, blocks: @blocks.keys() }
}

// `input` is at the header's arguments.
fn Routines.start(edit self, header: Header, edit input: Scanner, origin: Origin) -> Unfinished {
  var scope = Scope(header.name, origin, @listing)
  header.each_argument(edit input, name => scope.set_role(name, :argument, origin))
  @reserve_name(header.name, origin)
  expect_end(edit input)
  Unfinished { kind: header.kind, scope }
}

// The statement may be one that isn't understood, so the message says what else would do.
fn Routines.start_main(edit self, origin: Origin) -> Unfinished {
  @reserve_name("MAIN", origin) catch e {
    fail mistake(origin, "expected SUBROUTINE, FUNCTION, PROGRAM or BLOCK DATA, as {e.message}")
  }

  Unfinished { kind: :program, scope: Scope("MAIN", origin, @listing) }
}

fn Routines.reserve_name(edit self, name: Str, origin: Origin) fails Mistake {
  if @names.has(name) {
    fail mistake(origin, "there's already a routine called {name}")
  }

  @names.add(name)
}

// Takes an ENTRY or a declaration. An ENTRY may repeat the arguments of its routine, or of another.
fn Unfinished.add(edit self, statement: Statement, edit input: Scanner) {
  names = headers.eat_entry(edit input) else return @waiting.push(statement)
  for name in names {
    if not @scope.is_argument(name) { @scope.set_role(name, :argument, statement.origin) }
  }
}

// Fails at the first statement that isn't a sound declaration.
fn Unfinished.read_declarations(edit self, edit blocks: BlockNumbers) fails Mistake {
  for Statement { origin, text, .. } in @waiting {
    blame(origin, () => {
      var input = scan.new(text)
      declarations.read_declaration(edit input, origin, edit @scope, edit blocks)
      expect_end(edit input)
    })
  }
}

// What follows an END may really be the next routine's header, run into it by mistake.
fn Unfinished.check_ending(self, ending: Ending, statement: Statement) fails Mistake {
  kind = ending.kind else return
  statement.check_no_bare_card()
  own_name = @scope.routine
  if kind != @kind or (ending.name is some(name) and name != own_name) {
    written = statement.text.words().list().join(" ")
    fail mistake(statement.origin, "{written} can't end {@kind.keyword} {own_name}")
  }
}
