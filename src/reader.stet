// Reads files of routines into one listing.
import scan
import ./declarations { BlockNumbers }
import ./headers { Ending, RoutineKind }
import ./includes { Identity, Sources }
import ./listing { Listing, Origin }
import ./scope { Scope, Spacing }
import ./source { Form, Mistake, Statement, blame, mistake }
import ./statements
import ./syntax { expect_end }

pub type Reader { sources: Sources, routines: Routines }

type Routines {
  spacing: Spacing,
  listing: Listing = Listing {},
  blocks: BlockNumbers = Map(),
  routine_names: Set<Text> = Set(),
  total_bytes: Int = 0,
}

// A routine that hasn't ended. Its declarations wait for its END, since an ENTRY below them may
// make arguments of their names.
type Unfinished { kind: RoutineKind, scope: Scope, waiting: List<Statement> = [] }

pub fn Reader.new(spacing: Spacing = :packed, take folders: List<Text> = []) -> Reader {
  Reader { sources: Sources(folders), routines: Routines { spacing } }
}

pub fn Reader.add_file(edit self, file: Str, contents: [u8], form: Form, identity: Identity? = none)
    fails Mistake {
  var open: Unfinished? = none
  @sources.each_statement(file, contents, form, identity, statement => {
    @routines.add_statement(edit open, statement)
  })

  if edit open is some(current) {
    current.read_declarations(edit @routines.blocks)
    fail mistake(current.scope.origin, "{current.scope.routine} has no END")
  }
}

pub fn Reader.finish(take self) -> Listing {
  Listing { ..@routines.listing, files: @sources.names(), blocks: @routines.blocks.keys() }
}

// Words a mistake that `add_file` failed with.
pub fn Reader.message_for(self, found: Mistake) -> Text {
  "{@sources.names()[found.file]}:{found.line}: {found.message}"
}

fn Routines.add_statement(edit self, edit open: Unfinished?, statement: Statement) {
  is_passed_over = statements.is_passed_over(statement.text)
  if is_passed_over and statement.has_gap { fail continued_past_gap(statement) }

  var input = scan.new(statement.text)
  if open is none {
    if not is_passed_over and headers.eat_header(edit input) is some(header) {
      var scope = Scope(header.name, statement.origin, @listing)
      header.each_argument(edit input, name => scope.set_role(name, :argument, statement.origin))
      open = @start(Unfinished { kind: header.kind, scope })
      return expect_end(edit input)
    }

    open = @start_main(statement.origin)
  }

  if is_passed_over { return }
  edit current = open else panic("a routine has been started")
  if headers.ending_of(input) is some(ending) {
    current.read_declarations(edit @blocks)
    current.scope.finish(@spacing, edit @listing, edit @total_bytes)
    current.check_ending(ending, statement)
    open = none
  } else if headers.eat_entry(edit input) is some(names) {
    current.add_entry(names, statement.origin)
  } else {
    current.waiting.push(statement)
  }
}

fn Routines.start(edit self, take started: Unfinished) -> Unfinished {
  name = started.scope.routine
  if @routine_names.has(name) {
    fail mistake(started.scope.origin, "there's already a routine called {name}")
  }

  @routine_names.add(name)
  started
}

// The statement may be one that isn't understood, so the message says what else would do.
fn Routines.start_main(edit self, origin: Origin) -> Unfinished {
  scope = Scope("MAIN", origin, @listing)
  @start(Unfinished { kind: :program, scope }) catch e {
    fail mistake(origin, "expected SUBROUTINE, FUNCTION, PROGRAM or BLOCK DATA, as {e.message}")
  }
}

// Fails at the first statement that isn't a sound declaration.
fn Unfinished.read_declarations(edit self, edit blocks: BlockNumbers) fails Mistake {
  for Statement { origin, text, .. } in @waiting {
    blame(origin, () => {
      var input = scan.new(text)
      declarations.read_declaration(edit input, origin, edit @scope, edit blocks)
      expect_end(edit input)
    })
  }
}

// An ENTRY may repeat the arguments of its routine, or of another ENTRY.
fn Unfinished.add_entry(edit self, names: [Text], origin: Origin) {
  for name in names {
    if not @scope.is_argument(name) { @scope.set_role(name, :argument, origin) }
  }
}

// What follows an END may really be the next routine's header, run into it by mistake.
fn Unfinished.check_ending(self, ending: Ending, statement: Statement) fails Mistake {
  kind = ending.kind else return
  if statement.has_gap { fail continued_past_gap(statement) }
  own_name = @scope.routine
  if kind != @kind or (ending.name is some(name) and name != own_name) {
    written = statement.text.words().list().join(" ")
    fail mistake(statement.origin, "{written} can't end {@kind.keyword} {own_name}")
  }
}

fn continued_past_gap(statement: Statement) -> Mistake {
  mistake(
    statement.origin,
    "this statement is continued past a card with a label or a 0 and no code",
  )
}
