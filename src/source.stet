// Splits a file into statements: drops comments and labels, joins continued lines and folds case.

pub type Form = free | fixed

pub data Mistake { line: Int, message: Text }

// In fixed form, these are the indexes of columns 6, 73 and 81.
const continuation_mark = 5
const sequence_start = 72
const sequence_end = 80

const longest_label = 5
const digits = ascii_set("0123456789")

// A deck with no line ends is one line. To hide a routine, it needs more than three cards: the
// comment, a header, a declaration and END.
const longest_comment = 3 * sequence_end

// Calls `handle` with each statement's first line number and its text, in capitals.
pub fn each_statement<E>(source: [u8], form: Form, handle: fn(Int, Str) fails E) {
  var statement = "", first_line = 0, number = 0, expects_more = false
  var quote: u8? = none  // the one that opened a string which the statement hasn't closed yet
  for ended in (source.strip_prefix("\u{feff}") else source).split('\n') {
    number += 1
    text = ended.trim_end()

    // If lines end at CR alone or at NEL, one comment would hide the rest of the file.
    if text.has('\r') or text.contains("\u{85}") {
      fail Mistake { line: number, message: "lines have to end with LF or CR LF" }
    }

    found = match form {
      :free => free_line(text, expects_more, quote)
      :fixed => fixed_line(text, number, quote)
    }

    line = found else {
      if text.size <= longest_comment { continue }
      message = "this comment is over {longest_comment} bytes long, so check the line ends"
      fail Mistake { line: number, message }
    }

    if not line.continues {
      if first_line > 0 { handle(first_line, statement) }
      statement.clear()
      first_line = number
      quote = none
    } else if first_line == 0 {
      fail Mistake { line: number, message: "there's no statement for this line to continue" }
    }

    // The space keeps two words from being run together, so a word that's split is an error.
    statement.add(line.code.utf8_lossy().upper_ascii())
    statement.push(' ')
    expects_more = line.expects_more
    for byte in line.code { quote = quote_after(quote, byte) }
  }

  if expects_more {
    fail Mistake { line: first_line, message: "the file ends after an &" }
  }

  if first_line > 0 { handle(first_line, statement) }
}

data Line { code: [u8], continues: Bool, expects_more: Bool = false }

// Returns none for a comment or a blank line.
fn free_line(text: [u8], continues: Bool, quote: u8?) -> Line? {
  if text.trim_start().starts_with("!") { return none }
  whole = without_comment(text, if continues { quote } else { none }).trim()
  if whole.is_empty() { return none }
  code = if continues { whole.strip_prefix("&") else whole } else { without_label(whole) }
  Line { code: code.strip_suffix("&") else code, continues, expects_more: code.ends_with("&") }
}

fn without_label(code: [u8]) -> [u8] {
  size = code.skip(0, digits)
  has_label = size <= longest_label and code.get(size) is some(' ' | '\t')
  if has_label { code[size..] } else { code }
}

// Returns none for a comment or a blank line.
fn fixed_line(text: [u8], number: Int, quote: u8?) -> Line? {
  if text.is_empty() or text[0] is 'C' | 'c' | '*' { return none }
  if text.first_items(continuation_mark).trim_start().starts_with("!") { return none }
  Card { label, mark, body } = card_of(text)
  if not label.all(byte => byte == ' ' or byte.is_digit()) {
    fail Mistake { line: number, message: "columns 1 to 5 may hold only spaces and a label" }
  }

  continues = mark is not ' ' | '0'
  if continues and not label.trim().is_empty() {
    fail Mistake { line: number, message: "a line that's marked in column 6 can't have a label" }
  }

  rest = without_comment(body, if continues { quote } else { none }).trim_end()
  code = rest.first_items(sequence_start - continuation_mark - 1)

  // Some compilers read longer lines. Dropping part of a list would give a wrong map.
  if rest.size > code.size and not is_sequence_number(rest[code.size..], code) {
    fail Mistake { line: number, message: "the statement runs past column 72" }
  }

  if not continues and code.trim().is_empty() { return none }
  Line { code, continues }
}

// What a line has in columns 1 to 5, in column 6, and from column 7 on.
data Card { label: [u8], mark: u8, body: [u8] }

fn card_of(text: [u8]) -> Card {
  if text.first_items(continuation_mark + 1).find('\t') is some(tab) {
    (label, rest) = (text[..tab], text[tab + 1..])
    if rest.first() is some('1'..='9') { return Card { label, mark: rest[0], body: rest[1..] } }
    return Card { label, mark: ' ', body: rest }
  }

  mark = text.get(continuation_mark) else return Card { label: text, mark: ' ', body: [] }
  Card { label: text[..continuation_mark], mark, body: text[continuation_mark + 1..] }
}

// Whether a card's text from column 73 on is a sequence number, and not the end of its code. Within
// a space of the code, it has to be numbered right up to column 80 to be taken for one.
fn is_sequence_number(field: [u8], code: [u8]) -> Bool {
  width = sequence_end - sequence_start
  gap = (code.size - code.trim_end().size) + (field.size - field.trim_start().size)
  field.size <= width
    and field.all(byte => byte == ' ' or byte.is_digit() or byte.is_letter())
    and (gap > 1 or (field.size == width and field[width - 1].is_digit()))
}

// `opened` is the quote of a string that carries on from the line before.
fn without_comment(text: [u8], opened: u8?) -> [u8] {
  if not text.has('!') { return text }
  var quote = opened
  for at, byte in text {
    if byte == '!' and quote is none { return text[..at] }
    quote = quote_after(quote, byte)
  }

  text
}

// Returns the quote that's open once a byte has been read.
fn quote_after(quote: u8?, byte: u8) -> u8? {
  if quote is none and byte is '\'' | '"' { return byte }
  if quote == byte { none } else { quote }
}
