// Splits a file into statements: drops comments and labels, joins continued lines and folds case.
import scan
import ./draft { Draft }
import ./listing { Origin }
import ./syntax { digits }

pub type Form = free | fixed

// `has_gap` says that it was continued past a card with only a label, or a 0 in column 6. That's
// where a compiler would start another statement.
pub data Statement { origin: Origin, text: Text, has_gap: Bool }

pub data Mistake { file: Size, line: Int, message: Text }

pub fn mistake(origin: Origin, take message: Text) -> Mistake {
  Mistake { file: origin.file, line: origin.line, message }
}

// Gives a statement's origin to whatever goes wrong in reading it.
pub fn blame(origin: Origin, read: fn() fails Mistake | scan.ParseError | TooDeep) fails Mistake {
  read() catch e {
    match e {
      Mistake(known) => fail known
      scan.ParseError(error) => fail mistake(origin, error.message)
      TooDeep(_) => fail mistake(origin, "an expression is nested too deeply")
    }
  }
}

// In fixed form, these are the indexes of columns 6, 73 and 81.
const continuation_mark = 5
const sequence_start = 72
const sequence_end = 80
const code_width = sequence_start - continuation_mark - 1

const longest_label = 5

// A deck with no line ends is one line. To hide a routine, it needs more than three cards: the
// comment, a header, a declaration and END.
const longest_comment = 3 * sequence_end

pub fn each_statement<E>(file: Size, source: [u8], form: Form, handle: fn(take Statement) fails E) {
  var draft = Draft(), number = 0, expects_more = false
  var first: Origin? = none, has_gap = false, follows_bare_card = false
  for ended in (source.strip_prefix("\u{feff}") else source).split('\n') {
    number += 1
    here = Origin { file, line: number }
    text = ended.trim_end()
    found = match form {
      :free => free_line(text, expects_more)
      :fixed => fixed_line(text, here)
    }

    // If lines end at CR alone or at NEL, one comment would hide the rest of the file.
    if has_line_end(text) and not (found is some(code) and quotes_line_ends(text, code, draft)) {
      fail mistake(here, "lines have to end with LF or CR LF")
    }

    line = found else {
      if form is :fixed and is_numbered(text) { follows_bare_card = true }
      if text.size <= longest_comment { continue }
      fail mistake(
        here,
        "this comment is over {longest_comment} bytes long, so check the line ends",
      )
    }

    if not line.continues {
      if first is some(origin) { handle(finished(edit draft, origin, has_gap)) }
      first = here
      follows_bare_card = false
    } else if first is none {
      fail mistake(here, "there's no statement for this line to continue")
    }

    has_gap = follows_bare_card
    match form {
      :free => expects_more = add_free(edit draft, line.body)
      :fixed => add_fixed(edit draft, line.body, here)
    }

    draft.end_line()
  }

  origin = first else return
  if expects_more { fail mistake(origin, "the file ends after an &") }
  handle(finished(edit draft, origin, has_gap))
}

fn finished(edit draft: Draft, origin: Origin, has_gap: Bool) -> Statement {
  if draft.is_in_hollerith() {
    fail mistake(origin, "a Hollerith constant is shorter than its count")
  }

  Statement { origin, text: draft.finish(), has_gap }
}

fn has_line_end(text: [u8]) -> Bool { text.has('\r') or text.contains("\u{85}") }

// Whether a line's every CR and NEL is inside a string or a Hollerith constant.
fn quotes_line_ends(text: [u8], line: Line, draft: Draft) -> Bool {
  if has_line_end(text[..text.size - line.body.size]) { return false }
  var trial = if line.continues { copy draft } else { Draft() }
  for at in 0..line.body.size {
    rest = line.body[at..]
    if (rest.starts_with("\r") or rest.starts_with("\u{85}")) and not trial.is_quoting() {
      return false
    }

    is_comment = trial.add(rest[..1]) == 0
    if is_comment { return not has_line_end(rest) }
  }

  true
}

// The body follows any label or continuation mark, and may end with a comment.
data Line { body: [u8], continues: Bool }

// Returns none for a comment or a blank line.
fn free_line(text: [u8], continues: Bool) -> Line? {
  whole = text.trim_start()
  if has_no_code(whole) { return none }
  body = if continues { whole.strip_prefix("&") else text } else { without_label(whole) }
  Line { body, continues }
}

// Returns whether the next line continues this one.
fn add_free(edit draft: Draft, body: [u8]) -> Bool {
  // No statement ends with a Hollerith constant, so a last & is never part of one.
  code = body.strip_suffix("&") else body
  has_comment = draft.add(code) < code.size
  if has_comment { draft.drop_ampersand() } else { code.size < body.size }
}

fn without_label(code: [u8]) -> [u8] {
  size = code.skip(0, digits)
  has_label = size <= longest_label and code.get(size) is some(' ' | '\t')
  if has_label { code[size..] } else { code }
}

// Returns none for a comment or a blank line.
fn fixed_line(text: [u8], here: Origin) -> Line? {
  if text.is_empty() or text[0] is 'C' | 'c' | '*' { return none }
  if text.first_items(continuation_mark).trim_start().starts_with("!") { return none }
  Card { label, mark, body } = card_of(text)
  if not label.all(byte => byte == ' ' or byte.is_digit()) {
    fail mistake(here, "columns 1 to 5 may hold only spaces and a label")
  }

  continues = mark is not ' ' | '0'
  if continues and not label.trim().is_empty() {
    fail mistake(here, "a line that's marked in column 6 can't have a label")
  }

  if continues or not has_no_code(body.first_items(code_width)) { return Line { body, continues } }

  // This card adds nothing, but its code might be all past column 72.
  var unused = Draft()
  add_fixed(edit unused, body, here)
  none
}

fn add_fixed(edit draft: Draft, body: [u8], here: Origin) {
  code = body.first_items(code_width)
  has_comment = draft.add(code) < code.size
  if has_comment { return }
  draft.add_spaces(code_width - code.size)

  // Some compilers read longer lines. Dropping part of a list would give a wrong map.
  rest = body[code.size..]
  field = if draft.is_quoting() { rest } else { rest.cut('!').0.trim_end() }
  if not field.is_empty() and not is_sequence_number(field, code) {
    fail mistake(here, "the statement runs past column 72")
  }
}

fn is_numbered(card: [u8]) -> Bool {
  card.first_items(continuation_mark + 1).trim_start().first() is some('0'..='9')
}

fn has_no_code(text: [u8]) -> Bool { text.trim_start().first() is none | some('!') }

// What a line has in columns 1 to 5, in column 6, and from column 7 on.
data Card { label: [u8], mark: u8, body: [u8] }

fn card_of(text: [u8]) -> Card {
  if text.first_items(continuation_mark + 1).find('\t') is some(tab) {
    (label, rest) = (text[..tab], text[tab + 1..])
    if rest.first() is some('1'..='9') { return Card { label, mark: rest[0], body: rest[1..] } }
    return Card { label, mark: ' ', body: rest }
  }

  mark = text.get(continuation_mark) else return Card { label: text, mark: ' ', body: [] }
  Card { label: text[..continuation_mark], mark, body: text[continuation_mark + 1..] }
}

// Whether a card's text from column 73 on is a sequence number, and not the end of its code. Within
// a space of the code, it has to be numbered right up to column 80 to be taken for one.
fn is_sequence_number(field: [u8], code: [u8]) -> Bool {
  width = sequence_end - sequence_start
  gap = (code.size - code.trim_end().size) + (field.size - field.trim_start().size)
  field.size <= width
    and field.all(byte => byte == ' ' or byte.is_digit() or byte.is_letter())
    and (gap > 1 or (field.size == width and field[width - 1].is_digit()))
}
