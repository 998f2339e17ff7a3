// Splits a file into statements: drops comments and labels, joins continued lines and folds case.
import ./draft { Draft }

pub type Form = free | fixed

pub data Mistake { line: Int, message: Text }

// In fixed form, these are the indexes of columns 6, 73 and 81.
const continuation_mark = 5
const sequence_start = 72
const sequence_end = 80
const code_width = sequence_start - continuation_mark - 1

const longest_label = 5
const digits = ascii_set("0123456789")

// A deck with no line ends is one line. To hide a routine, it needs more than three cards: the
// comment, a header, a declaration and END.
const longest_comment = 3 * sequence_end

// Calls `handle` with each statement's first line number and its text.
pub fn each_statement<E>(source: [u8], form: Form, handle: fn(Int, Str) fails E) {
  var draft = Draft(), first_line = 0, number = 0, expects_more = false
  for ended in (source.strip_prefix("\u{feff}") else source).split('\n') {
    number += 1
    text = ended.trim_end()

    // If lines end at CR alone or at NEL, one comment would hide the rest of the file.
    if text.has('\r') or text.contains("\u{85}") {
      fail Mistake { line: number, message: "lines have to end with LF or CR LF" }
    }

    found = match form {
      :free => free_line(text, expects_more)
      :fixed => fixed_line(text, number)
    }

    line = found else {
      if text.size <= longest_comment { continue }
      message = "this comment is over {longest_comment} bytes long, so check the line ends"
      fail Mistake { line: number, message }
    }

    if not line.continues {
      if first_line > 0 { handle(first_line, finished(edit draft, first_line)) }
      first_line = number
    } else if first_line == 0 {
      fail Mistake { line: number, message: "there's no statement for this line to continue" }
    }

    match form {
      :free => expects_more = add_free(edit draft, line.body)
      :fixed => add_fixed(edit draft, line.body, number)
    }

    draft.end_line()
  }

  if expects_more {
    fail Mistake { line: first_line, message: "the file ends after an &" }
  }

  if first_line > 0 { handle(first_line, finished(edit draft, first_line)) }
}

fn finished(edit draft: Draft, line: Int) -> Text {
  if draft.is_in_hollerith() {
    fail Mistake { line, message: "a Hollerith constant is shorter than its count" }
  }

  draft.finish()
}

// The body follows any label or continuation mark, and may end with a comment.
data Line { body: [u8], continues: Bool }

// Returns none for a comment or a blank line.
fn free_line(text: [u8], continues: Bool) -> Line? {
  whole = text.trim_start()
  if has_no_code(whole) { return none }
  body = if continues { whole.strip_prefix("&") else text } else { without_label(whole) }
  Line { body, continues }
}

// Returns whether the next line continues this one.
fn add_free(edit draft: Draft, body: [u8]) -> Bool {
  // No statement ends with a Hollerith constant, so a last & is never part of one.
  code = body.strip_suffix("&") else body
  has_comment = draft.add(code) < code.size
  if has_comment { draft.drop_ampersand() } else { code.size < body.size }
}

fn without_label(code: [u8]) -> [u8] {
  size = code.skip(0, digits)
  has_label = size <= longest_label and code.get(size) is some(' ' | '\t')
  if has_label { code[size..] } else { code }
}

// Returns none for a comment or a blank line.
fn fixed_line(text: [u8], number: Int) -> Line? {
  if text.is_empty() or text[0] is 'C' | 'c' | '*' { return none }
  if text.first_items(continuation_mark).trim_start().starts_with("!") { return none }
  Card { label, mark, body } = card_of(text)
  if not label.all(byte => byte == ' ' or byte.is_digit()) {
    fail Mistake { line: number, message: "columns 1 to 5 may hold only spaces and a label" }
  }

  continues = mark is not ' ' | '0'
  if continues and not label.trim().is_empty() {
    fail Mistake { line: number, message: "a line that's marked in column 6 can't have a label" }
  }

  if continues or not has_no_code(body.first_items(code_width)) { return Line { body, continues } }

  // This card adds nothing, but its code might be all past column 72.
  var unused = Draft()
  add_fixed(edit unused, body, number)
  none
}

fn add_fixed(edit draft: Draft, body: [u8], number: Int) {
  code = body.first_items(code_width)
  has_comment = draft.add(code) < code.size
  if has_comment { return }
  draft.add_spaces(code_width - code.size)

  // Some compilers read longer lines. Dropping part of a list would give a wrong map.
  rest = body[code.size..]
  field = if draft.is_quoting() { rest } else { rest.cut('!').0.trim_end() }
  if not field.is_empty() and not is_sequence_number(field, code) {
    fail Mistake { line: number, message: "the statement runs past column 72" }
  }
}

fn has_no_code(text: [u8]) -> Bool { text.trim_start().first() is none | some('!') }

// What a line has in columns 1 to 5, in column 6, and from column 7 on.
data Card { label: [u8], mark: u8, body: [u8] }

fn card_of(text: [u8]) -> Card {
  if text.first_items(continuation_mark + 1).find('\t') is some(tab) {
    (label, rest) = (text[..tab], text[tab + 1..])
    if rest.first() is some('1'..='9') { return Card { label, mark: rest[0], body: rest[1..] } }
    return Card { label, mark: ' ', body: rest }
  }

  mark = text.get(continuation_mark) else return Card { label: text, mark: ' ', body: [] }
  Card { label: text[..continuation_mark], mark, body: text[continuation_mark + 1..] }
}

// Whether a card's text from column 73 on is a sequence number, and not the end of its code. Within
// a space of the code, it has to be numbered right up to column 80 to be taken for one.
fn is_sequence_number(field: [u8], code: [u8]) -> Bool {
  width = sequence_end - sequence_start
  gap = (code.size - code.trim_end().size) + (field.size - field.trim_start().size)
  field.size <= width
    and field.all(byte => byte == ' ' or byte.is_digit() or byte.is_letter())
    and (gap > 1 or (field.size == width and field[width - 1].is_digit()))
}
