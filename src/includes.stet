// Follows INCLUDE lines, so that an input's statements come with the included ones in their places.
import io
import printf
import scan
import system
import ./listing { Origin }
import ./source { Form, Mistake, Statement, blame, mistake }
import ./syntax

// This is the same for a file whatever name or link leads to it.
pub data Identity { device: Int, inode: Int }

pub fn Identity.of(stat: io.Stat) -> Identity {
  Identity { device: stat.device, inode: stat.inode }
}

// The files that are read. Each has a number, which is how an Origin names it.
pub type Sources {
  folders: List<Text>,  // where else to look for an included file
  numbers: Map<Text, Size> = Map(),
}

pub fn Sources.new(take folders: List<Text>) -> Sources { Sources { folders } }

// Returns what messages call the files, in the order of their numbers.
pub fn Sources.names(self) -> List<Text> { @numbers.keys() }

// Whatever `handle` fails with is blamed on the statement that it was given.
pub fn Sources.each_statement(
  edit self,
  file: Str,
  contents: [u8],
  form: Form,
  identity: Identity?,
  handle: fn(Statement) fails Mistake | scan.ParseError | TooDeep,
) fails Mistake {
  var nest = Nest(file, identity)
  source.each_statement(@number_of(file), contents, form, (take outer) => {
    var next: Statement? = outer
    while next is some(statement) {
      blame(statement.origin, () => {
        if included_name(statement.text) is some(name) {
          @include(edit nest, name, statement.origin, form)
        } else {
          handle(statement)
        }
      })

      next = nest.next()
    }
  })
}

fn Sources.number_of(edit self, file: Str) -> Size {
  next_number = @numbers.size
  @numbers.get_or_insert(printf.replace_control_chars(file), next_number)
}

// Returns none if the statement isn't an INCLUDE.
fn included_name(text: Str) -> Text? {
  var input = scan.new(text)
  if not syntax.eat_keyword(edit input, "INCLUDE") { return none }
  name = try syntax.eat_string(edit input)
  syntax.expect_end(edit input)
  name
}

// The file is split by itself, so no statement can continue into or out of it.
fn Sources.include(edit self, edit nest: Nest, name: Str, origin: Origin, form: Form) {
  file = nest.find(name, @folders, origin)
  var inside = List<Statement>()
  source.each_statement(
    @number_of(file.name),
    file.contents,
    form,
    (take statement) => inside.push(statement),
  )
  nest.enter(file, inside)
}

data Found { name: Text, identity: Identity, contents: List<u8> }

// `unread` has the next statement last.
type Level { name: Text, identity: Identity, unread: List<Statement> }

// One input, and the included files that are open inside it. They're kept in a list, and not on the
// stack, so that there's no limit to how deep they nest.
type Nest { outermost: Text, levels: List<Level> = [], open: Set<Identity> = Set() }

// Standard input has no identity, and no folder in its name.
fn Nest.new(name: Str, identity: Identity?) -> Nest {
  var nest = Nest { outermost: name }
  if identity is some(known) { nest.open.add(known) }
  nest
}

// Reads the file that's named by an INCLUDE in the innermost open file.
fn Nest.find(self, name: Str, folders: [Text], origin: Origin) -> Found fails Mistake {
  for candidate in candidates(name, @levels.last()?.name else @outermost, folders) {
    found = load(candidate, origin) catch io.Error(e) {
      fail mistake(origin, "can't include {e.unquoted()}")
    }

    file = found else continue
    if @open.has(file.identity) { fail mistake(origin, "{file.name} includes itself") }
    return file
  }

  fail mistake(origin, "can't find {name} to include")
}

// A file stays open until `next` is called after its last statement, which may be an INCLUDE.
fn Nest.enter(edit self, file: Found, take statements: List<Statement>) {
  statements.reverse()
  @open.add(file.identity)
  @levels.push(Level { name: file.name, identity: file.identity, unread: statements })
}

// Returns none once every included file has been read.
fn Nest.next(edit self) -> Statement? {
  loop {
    edit level = try @levels.last()
    if level.unread.pop() is some(statement) { return statement }
    _ = @open.swap_remove(level.identity)
    _ = @levels.pop()
  }
}

// An empty name is the current folder.
pub fn is_folder(name: Str) -> Bool fails io.Error {
  name.is_empty() or io.stat(system.any_path(name))?.kind == :folder
}

// Returns the paths to try, in order. Messages call the file by the one that's found.
fn candidates(name: Str, including: Str, folders: [Text]) -> List<Text> {
  if name.starts_with("/") { return [name] }
  own_folder = if including.find_last('/') is some(slash) { including[..slash + 1] } else { "" }
  [joined(own_folder, name)] + folders.map(folder => joined(folder, name))
}

fn joined(folder: Str, name: Str) -> Text {
  if folder.is_empty() or folder.ends_with("/") { folder + name } else { "{folder}/{name}" }
}

// Returns none only if nothing has this name, not even a link. As for a compiler, a source may name
// any file, such as ../lib/pk.inc.
fn load(name: Str, origin: Origin) -> Found? fails io.Error | Mistake {
  path = system.any_path(name)
  if not io.exists(path) { return none }
  stat = io.stat(path) else fail mistake(origin, "can't include {name}: it's a broken link")

  // A device such as /dev/zero would fill the memory, and a pipe might never end.
  if stat.kind is not :file | :folder { fail io.error(path, :not_file) }
  Found { name, identity: Identity.of(stat), contents: io.read(path) }
}
