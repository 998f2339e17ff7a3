// Builds a statement's text from its lines. Only here is it known what's inside a string or a
// Hollerith constant, and so where a comment starts.
import system

type Context =
  | between
  | name
  | number(start: Size)  // where its first digit is in the text
  | string(quote: u8)
  | hollerith(left: Int)

pub type Draft { text: List<u8> = [], context: Context = :between }

pub fn Draft.new() -> Draft { Draft {} }

// Whether a string or a Hollerith constant is open.
pub fn Draft.is_quoting(self) -> Bool { @context is :string(_) | :hollerith(_) }

pub fn Draft.is_in_hollerith(self) -> Bool { @context is :hollerith(_) }

// Adds a line's code, and returns how many bytes of it came before any comment. Only a string keeps
// its case. What a Hollerith constant holds is dropped, so that nothing later has to count it.
pub fn Draft.add(edit self, code: [u8]) -> Size {
  if @add_plain(code) { return code.size }
  for at, byte in code {
    match @context {
      :hollerith(_) => @add_spaces(1)
      :string(quote) => {
        @text.push(byte)
        if byte == quote { @context = :between }
      }
      _ if byte == '!' => return at
      else => {
        @context = @context_after(byte)
        @text.push(byte.upper_ascii())
      }
    }
  }

  code.size
}

const quotes_and_comment = ascii_set("'\"!")

// Most lines can't start a string, a Hollerith constant or a comment, and this is quicker for them.
// It adds nothing if it returns false.
fn Draft.add_plain(edit self, code: [u8]) -> Bool {
  if @is_quoting() or code.find_in(quotes_and_comment) is not none { return false }
  start = @text.size
  @text.extend(code)
  for edit byte in @text[start..] { byte = byte.upper_ascii() }
  if not may_have_hollerith(@text) { return true }
  @text.truncate(start)
  false
}

// Counts the spaces that fill out a short card, which a Hollerith constant may hold.
pub fn Draft.add_spaces(edit self, count: Size) {
  if @context is :hollerith(left) {
    @context = if left > count { :hollerith(left - count) } else { :between }
  }
}

// Returns whether the line that was added ends with an & that isn't quoted, and drops it if so.
pub fn Draft.drop_ampersand(edit self) -> Bool {
  code = @text.trim_end().strip_suffix("&") else return false
  @text.truncate(code.size)
  true
}

// The space keeps two words from being run together, so a word that's split is an error.
pub fn Draft.end_line(edit self) {
  if not @is_quoting() { @text.push(' ') }
}

// Returns the statement, and starts another.
pub fn Draft.finish(edit self) -> Text {
  text = system.decode_file_name(@text)  // An INCLUDE's name needn't be UTF-8.
  @text.clear()
  @context = :between
  text
}

fn Draft.context_after(self, byte: u8) -> Context {
  match (@context, byte) {
    (_, '\'' | '"') => :string(byte)
    (:number(start), 'H' | 'h') if may_have_hollerith(@text) => hollerith_for(@text[start..])
    (:number(_), '0'..='9' | ' ' | '\t' | '&') => @context  // A count may be split between lines.
    (:number(_), _) => :between  // So the 5 in 1X5HHELLO is a count, and the one in X5H isn't.
    (:between, '0'..='9') => :number(@text.size)
    (:name, '0'..='9' | '_' | '$') => :name
    else => if byte.is_letter() { :name } else { :between }
  }
}

// Elsewhere digits may come right before a name, as in REAL*8H or DO 10 H = 1, N. An IF may govern
// a CALL.
fn may_have_hollerith(statement: [u8]) -> Bool {
  code = statement.trim_start()
  code.starts_with("FORMAT")
    or code.starts_with("DATA")
    or code.starts_with("CALL")
    or code.starts_with("IF")
}

// A count that doesn't fit in an Int outlasts any statement, just as the largest that fits does.
fn hollerith_for(count: [u8]) -> Context {
  size = count.filter(byte => byte.is_digit()).to_int() else Int.max_value()
  if size > 0 { :hollerith(size) } else { :between }
}
