// Splits a file into statements: drops comments and labels, joins continued lines and folds case.
import scan
import ./draft { Draft }
import ./listing { Origin }
import ./syntax { digits }

pub type Form = free | fixed

// A bare card has only a label, or a 0 in column 6. This is where a statement's first one is.
type BareCard = absent | after | inside

pub type Statement { pub origin: Origin, pub text: Text, bare_card: BareCard }

// A compiler starts another statement at a bare card. So call this wherever the rest of a statement
// could hide one: if it's passed over, or if it's an END whose kind might really be a header.
pub fn Statement.check_no_bare_card(self) fails Mistake {
  if @bare_card is :inside {
    fail mistake(@origin, "this statement is continued past a card with a label or a 0 and no code")
  }
}

pub data Mistake { file: Size, line: Int, message: Text }

pub fn mistake(origin: Origin, take message: Text) -> Mistake {
  Mistake { file: origin.file, line: origin.line, message }
}

// Gives a statement's origin to whatever goes wrong in reading it.
pub fn blame(origin: Origin, read: fn() fails Mistake | scan.ParseError | TooDeep) fails Mistake {
  read() catch e {
    match e {
      Mistake(known) => fail known
      scan.ParseError(error) => fail mistake(origin, error.message)
      TooDeep(_) => fail mistake(origin, "an expression is nested too deeply")
    }
  }
}

// In fixed form, these are the indexes of columns 6, 73 and 81.
const continuation_mark = 5
const sequence_start = 72
const sequence_end = 80
const code_width = sequence_start - continuation_mark - 1

const longest_label = 5

// A deck with no line ends is one line. To hide a routine, it needs more than three cards: the
// comment, a header, a declaration and END.
const longest_comment = 3 * sequence_end

// The body follows any label or continuation mark, and may end with a comment.
data Code { body: [u8], continues: Bool }

// A blank line counts as a comment.
type Line = comment | bare_card | code(Code)

pub fn each_statement<E>(file: Size, source: [u8], form: Form, handle: fn(take Statement) fails E) {
  var joiner = Joiner { form }, number = 0
  for ended in (source.strip_prefix("\u{feff}") else source).split('\n') {
    number += 1
    here = Origin { file, line: number }
    text = ended.trim_end()
    line = match form {
      :free => free_line(text, joiner.expects_more)
      :fixed => fixed_line(text, here)
    }

    check_line_ends(text, line, joiner.draft, here)
    joiner.add(line, here, handle)
  }

  joiner.finish(handle)
}

// Joins lines into statements.
type Joiner {
  form: Form,
  origin: Origin? = none,  // where the statement so far starts, if there is one
  draft: Draft = Draft(),
  bare_card: BareCard = :absent,
  expects_more: Bool = false,  // whether its last line ended with an &
}

// A statement is only known to be whole when the next one starts, so that's when it's handled.
fn Joiner.add<E>(edit self, line: Line, here: Origin, handle: fn(take Statement) fails E) {
  match line {
    :comment => {}
    :bare_card => if @bare_card is :absent { @bare_card = :after }
    :code(Code { body, continues }) => {
      if not continues {
        @finish(handle)
        @origin = here
        @bare_card = :absent
      } else if @origin is none {
        fail mistake(here, "there's no statement for this line to continue")
      } else if @bare_card is :after {
        @bare_card = :inside
      }

      match @form {
        :free => @expects_more = add_free(edit @draft, body)
        :fixed => add_fixed(edit @draft, body, here)
      }

      @draft.end_line()
    }
  }
}

// Handles the statement so far, if there is one.
fn Joiner.finish<E>(edit self, handle: fn(take Statement) fails E) {
  origin = @origin.take() else return
  if @expects_more { fail mistake(origin, "the file ends after an &") }
  if @draft.is_in_hollerith() {
    fail mistake(origin, "a Hollerith constant is shorter than its count")
  }

  handle(Statement { origin, text: @draft.finish(), bare_card: @bare_card })
}

// If lines end at CR alone, at NEL or not at all, one comment would hide the rest of the file.
fn check_line_ends(text: [u8], line: Line, draft: Draft, here: Origin) fails Mistake {
  if has_line_end(text) and not (line is :code(code) and quotes_line_ends(text, code, draft)) {
    fail mistake(here, "lines have to end with LF or CR LF")
  }

  if line is not :code(_) and text.size > longest_comment {
    fail mistake(here, "this comment is over {longest_comment} bytes long, so check the line ends")
  }
}

// Every line is searched, and looking for NEL's last byte first is much quicker.
fn has_line_end(text: [u8]) -> Bool {
  text.has('\r') or (text.has(0x85) and text.contains("\u{85}"))
}

// Whether a line's every CR and NEL is inside a string or a Hollerith constant.
fn quotes_line_ends(text: [u8], code: Code, draft: Draft) -> Bool {
  if has_line_end(text[..text.size - code.body.size]) { return false }
  var trial = if code.continues { copy draft } else { Draft() }
  for at in 0..code.body.size {
    rest = code.body[at..]
    if (rest.starts_with("\r") or rest.starts_with("\u{85}")) and not trial.is_quoting() {
      return false
    }

    is_comment = trial.add(rest[..1]) == 0
    if is_comment { return not has_line_end(rest) }
  }

  true
}

fn free_line(text: [u8], continues: Bool) -> Line {
  whole = text.trim_start()
  if has_no_code(whole) { return :comment }
  body = if continues { whole.strip_prefix("&") else text } else { without_label(whole) }
  :code(Code { body, continues })
}

// Returns whether the next line continues this one.
fn add_free(edit draft: Draft, body: [u8]) -> Bool {
  // No statement ends with a Hollerith constant, so a last & is never part of one.
  code = body.strip_suffix("&") else body
  has_comment = draft.add(code) < code.size
  if has_comment { draft.drop_ampersand() } else { code.size < body.size }
}

fn without_label(code: [u8]) -> [u8] {
  size = code.skip(0, digits)
  has_label = size <= longest_label and code.get(size) is some(' ' | '\t')
  if has_label { code[size..] } else { code }
}

fn fixed_line(text: [u8], here: Origin) -> Line {
  if text.is_empty() or text[0] is 'C' | 'c' | '*' { return :comment }
  if text.first_items(continuation_mark).trim_start().starts_with("!") { return :comment }
  Card { label, mark, body } = card_of(text)
  if not label.all(byte => byte == ' ' or byte.is_digit()) {
    fail mistake(here, "columns 1 to 5 may hold only spaces and a label")
  }

  continues = mark is not ' ' | '0'
  if continues and not label.trim().is_empty() {
    fail mistake(here, "a line that's marked in column 6 can't have a label")
  }

  if continues or not has_no_code(body.first_items(code_width)) {
    return :code(Code { body, continues })
  }

  // This card adds nothing, but its code might be all past column 72.
  var unused = Draft()
  add_fixed(edit unused, body, here)
  if mark == '0' or not label.trim().is_empty() { :bare_card } else { :comment }
}

fn add_fixed(edit draft: Draft, body: [u8], here: Origin) {
  code = body.first_items(code_width)
  has_comment = draft.add(code) < code.size
  if has_comment { return }
  draft.add_spaces(code_width - code.size)

  // Some compilers read longer lines. Dropping part of a list would give a wrong map.
  rest = body[code.size..]
  field = if draft.is_quoting() { rest } else { rest.cut('!').0.trim_end() }
  if not field.is_empty() and not is_sequence_number(field, code) {
    fail mistake(here, "the statement runs past column 72")
  }
}

fn has_no_code(text: [u8]) -> Bool { text.trim_start().first() is none | some('!') }

// What a line has in columns 1 to 5, in column 6, and from column 7 on.
data Card { label: [u8], mark: u8, body: [u8] }

fn card_of(text: [u8]) -> Card {
  if text.first_items(continuation_mark + 1).find('\t') is some(tab) {
    (label, rest) = (text[..tab], text[tab + 1..])
    if rest.first() is some('1'..='9') { return Card { label, mark: rest[0], body: rest[1..] } }
    return Card { label, mark: ' ', body: rest }
  }

  mark = text.get(continuation_mark) else return Card { label: text, mark: ' ', body: [] }
  Card { label: text[..continuation_mark], mark, body: text[continuation_mark + 1..] }
}

// Whether a card's text from column 73 on is a sequence number, and not the end of its code. Within
// a space of the code, it has to be numbered right up to column 80 to be taken for one.
fn is_sequence_number(field: [u8], code: [u8]) -> Bool {
  width = sequence_end - sequence_start
  gap = (code.size - code.trim_end().size) + (field.size - field.trim_start().size)
  field.size <= width
    and field.all(byte => byte == ' ' or byte.is_digit() or byte.is_letter())
    and (gap > 1 or (field.size == width and field[width - 1].is_digit()))
}
