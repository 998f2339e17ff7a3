// Changes how a generated program is written. What's only spelling mustn't change its map, and what
// isn't understood has to stop the run.
import random { Rng }
import ./programs
import ./reader { Reader }
import ./samples
import ./source { Form, Mistake }

// Leaves out the contradictions, whose file names and line numbers do depend on the spelling.
pub fn maps_for(files: [Text], form: Form) -> List<Text> {
  var reader = Reader()
  for file in files { reader.add_file("f", file, form) }
  text = samples.report_of(reader.finish())
  text.split_text("\n\n").filter(part => not part.starts_with("f:")).map(part => "{part}")
}

// Breaks a statement between its words, into pieces that fit on a card.
fn pieces_of(statement: Str, edit rng: Rng) -> List<Text> {
  var pieces = List<Text>()
  for word in statement.words() {
    if pieces.is_empty() or pieces[pieces.size - 1].size > 40 or rng.below(3) == 0 {
      pieces.push("")
    }

    pieces[pieces.size - 1].add(" {if rng.below(2) == 0 { word.upper_ascii() } else { word }}")
  }

  pieces
}

// Every comment here would change the map if it were read as code. Only a statement that's read may
// be continued past a card that has just a label.
pub fn respelled(statement: Str, form: Form, edit rng: Rng) -> Text {
  pieces = pieces_of(statement, edit rng)
  is_passed_over = samples.passed_over.has(statement)
  var text = ""
  for at, piece in pieces {
    is_last = at == pieces.size - 1
    match form {
      :free => {
        if at == 0 and rng.below(4) == 0 { text.add("20") }
        text.add("{if at > 0 and rng.below(2) == 0 { " &" } else { "" }}{piece}")
        if not is_last { text.add(" &") }
        text.add(["\n", "\r\n", "! , z &\n", "\n\n! common z\n"][rng.below(4)])
      }
      :fixed => {
        margins: List<Str> = if at == 0 {
          ["      ", "  10 0", "\t", "10\t"]
        } else {
          ["     1", "     !", "\t2"]
        }

        text.add(margins[rng.below(margins.size)] + piece.pad_end(66))
        bare = if is_last or not is_passed_over { "   12" } else { "" }
        text.add(["\n", "PK000010\r\n", "! , z\n", "\n{bare}\nc     common z\n"][rng.below(4)])
      }
    }
  }

  text
}

test "form, case, comments, labels, continuations and files don't change a map" (
  seed: u64,
  form: Form,
) {
  lines = programs.generate(seed).lines
  var rng = random.new(seed), files: List<Text> = [""]
  for line in lines {
    files[files.size - 1].add(respelled(line, form, edit rng))
    if line == "end" and rng.below(2) == 0 { files.push("") }
  }

  expect maps_for(files, form) == maps_for([lines.join("\n")], :free)
}

// Fortran 77's declarations have two: after a CHARACTER statement's length, and before a block's
// name.
test "a comma that's optional changes no map" (seed: u64, form: Form) {
  lines = programs.generate(seed).lines
  lengths: List<Text> = ["*3,", " * 3 , ", "*(3), ", "*(3 + shift - shift) ,"]
  var rng = random.new(seed), text = ""
  for line in lines {
    var changed = if rng.below(2) == 0 { line.replace(", /", " /") } else { line }
    if line.strip_prefix("character*3 ") is some(rest) {
      changed = "character{lengths[rng.below(lengths.size)]}{rest}"
    }

    if line == "end" { text.add(respelled("character*(*), s", form, edit rng)) }
    text.add(respelled(changed, form, edit rng))
  }

  expect maps_for([text], form) == maps_for([lines.join("\n")], :free)
}

test "any other comma before a statement's first bracket stops the run" (seed: u64) {
  lines = programs.generate(seed).lines + ["character*8 function f()", "character c", "end"]
  for at, statement in lines {
    for gap, byte in statement.cut('(').0.bytes {
      if byte != ' ' or statement[..gap] == "character*3" { continue }
      var changed = copy lines
      changed[at].insert(gap, ",")
      expect maps_for([changed.join("\n")], :free) fails Mistake { line, .. } and line == at + 1
    }
  }
}

// Its pieces look like comments, quotes and the end of a list. It may be broken after any of them,
// with a comment line in the gap.
fn any_string(form: Form, edit rng: Rng) -> Text {
  (own, other) = [("'", "\""), ("\"", "'")][rng.below(2)]
  pieces: List<Text> = ["mg", "!", "{own}{own}", other, "),", "(", ";"]
  var text = "{own}"
  for _ in 0..rng.below(8) {
    text.add(pieces[rng.below(pieces.size)])
    if rng.below(2) == 0 { continue }
    comment = ["", "! it's\n"][rng.below(2)]
    text.add(if form is :free { "&\n{comment}&" } else { "\n{comment}     1" })
  }

  text + own
}

test "no string changes a map, wherever it's broken" (seed: u64, form: Form) {
  lines = programs.generate(seed).lines
  var rng = random.new(seed), text = ""
  for line in lines {
    if line.strip_prefix("parameter (") is some(rest) {
      text.add("      character*20 s\n")
      text.add("      parameter (s = {any_string(form, edit rng)}, {rest} ! it's\n")
    } else {
      text.add(respelled(line, form, edit rng))
    }
  }

  expect maps_for([text], form) == maps_for([lines.join("\n")], :free)
}

// Its characters look like comments, quotes, continuations and other statements. It starts after
// `column`, and may be broken before any of them. It then holds the spaces that fill out a card.
fn any_hollerith(column: Int, form: Form, edit rng: Rng) -> Text {
  pieces: List<Text> = ["'", "\"", "!", ";", "&", ")", "/", "2h", " ", "Å"]
  var text = "", count = 0, used = column + "000h".size
  for _ in 0..1 + rng.below(8) {
    if rng.below(3) == 0 {
      text.add(if form is :free { "&\n! it's\n  &" } else { "\n! it's\n     1" })
      if form is :fixed { count += 72 - used }
      used = 6
    }

    piece = pieces[rng.below(pieces.size)]
    text.add(piece)
    count += piece.size
    used += piece.size
  }

  "{count.zero_pad(3)}h{text}"
}

test "no Hollerith constant changes a map, or hides what follows it" (seed: u64, form: Form) {
  lines = programs.generate(seed).lines
  holders = [("   10 format (1x", ")"), ("      data z /2*", "/"), ("      if (l) call f(", ")")]
  var rng = random.new(seed), text = ""
  for line in lines {
    text.add(respelled(line, form, edit rng))
    if line == "end" { continue }
    (opening, closing) = holders[rng.below(holders.size)]
    statement = "{opening}{any_hollerith(opening.size, form, edit rng)}{closing}"
    joined = "      program p\n{statement}; common z\n      end"
    expect maps_for([joined], form) fails Mistake { line: 2, .. }
    text.add("{statement} ! it's &\n")
  }

  expect maps_for([text], form) == maps_for([lines.join("\n")], :free)
}

// Writes a program on cards. One statement's last two words have a card of their own, and end at
// `column`, or else start at column 72. `field` follows them, from column 73 on.
fn cards_with(lines: [Text], at: Size, column: Int, field: Str, edit rng: Rng) -> Text {
  words = lines[at].words().list()
  split = max(words.size - 2, 0)
  (head, tail) = (words[..split].join(" "), words[split..].join(" "))
  mark = if head.is_empty() { "      " } else { "     1" }
  card = mark.pad_end(min(column - tail.size, 71)) + tail

  var text = ""
  for line in lines[..at] + [head] { text.add(respelled(line, :fixed, edit rng)) }
  text.add("{card.pad_end(72)}{field}\n")
  for line in lines[at + 1..] { text.add(respelled(line, :fixed, edit rng)) }
  text
}

test "a statement that crosses column 72 is never read in part" (seed: u64, place: Size) {
  lines = programs.generate(seed).lines
  var rng = random.new(seed)
  for column in 73..=82 {
    cards = cards_with(lines, place % lines.size, column, "", edit rng)
    expect maps_for([cards], :fixed) fails Mistake { .. }
  }
}

test "a sequence number changes no map, even on a full card" (seed: u64, place: Size) {
  lines = programs.generate(seed).lines
  var rng = random.new(seed)
  expected = maps_for([lines.join("\n")], :free)
  for (column, field) in [(72, ""), (72, "PK000010"), (72, "MAIN   7"), (70, "A  10"), (70, "PK")] {
    cards = cards_with(lines, place % lines.size, column, field, edit rng)
    expect maps_for([cards], :fixed) == expected
  }
}

type Indent = Int where 0 <= it <= 7

// Each word has a card of its own here, and starts right after the mark.
test "a card that's typed in the wrong columns is never misread" (seed: u64, indent: Indent) {
  lines = programs.generate(seed).lines
  expected = maps_for([lines.join("\n")], :free)
  var cards = List<Text>()
  for line in lines {
    for at, word in line.words().list() { cards.push("     {min(at, 9)}{word}") }
  }

  expect maps_for([cards.join("\n")], :fixed) == expected

  for at in 0..cards.size {
    var moved = copy cards
    moved[at] = " ".repeat(indent) + cards[at].trim()
    found = maps_for([moved.join("\n")], :fixed) catch _ { continue }
    expect found == expected
  }
}

// A deck is mapped in full if its lines end with LF or CR LF. With anything else between its cards
// it's refused, even if it's joined to a sound file.
test "a file's line ends never hide its routines" (seed: u64, form: Form, other_end: Text) {
  lines = programs.generate(seed).lines
  var rng = random.new(seed), cards: List<Text> = ["! top".pad_end(80)]
  for line in lines {
    for card in respelled(line, form, edit rng).lines() { cards.push(card.pad_end(80)) }
  }

  // Text that has an LF could make real comments of the cards.
  wrong_ends: List<Text> = [
    "",
    "\r",
    "\u{85}",
    "\u{2028}",
    "\u{c}",
    other_end.replace("\n", "\u{0}"),
  ]
  for before in ["", "      program p\n      end\n"] {
    expected = maps_for([before + lines.join("\n")], :free)
    for line_end in ["\n", "\r\n"] {
      expect maps_for([before + cards.join(line_end)], form) == expected
    }

    for line_end in wrong_ends {
      expect maps_for([before + cards.join(line_end)], form) fails Mistake { .. }
    }
  }
}

test "a statement that's passed over changes no map, wherever it is in a routine" (
  seed: u64,
  form: Form,
) {
  lines = programs.generate(seed).lines
  var rng = random.new(seed), text = ""
  for line in lines {
    text.add(respelled(line, form, edit rng))
    while line != "end" and rng.below(2) == 0 {
      text.add(respelled(samples.passed_over[rng.below(samples.passed_over.size)], form, edit rng))
    }
  }

  expect maps_for([text], form) == maps_for([lines.join("\n")], :free)
}

test "a declaration that starts on a bare card isn't passed over with the statement above" {
  bare = each("   10", "     0", "10\t", "   10 ! why")
  cards = "      program p\n      z = 1\n{bare}\nc\n     1common /b/ y\n      end"
  expect maps_for([cards], :fixed) fails Mistake { line: 2, .. }
}

// Most of these could change where a variable lies.
const unsupported: List<Text> = [
  "include 'b.inc",
  "include 'b.inc' z",
  "include 'b.inc'; common z",
  "#include \"b.inc\"",
  "use state",
  "entry (a)",
  "pointer (p, z)",
  "record /pair/ z",
  "real(8) z",
  "real :: z",
  "real(kind=8) z",
  "character(len=4) z",
  "real, dimension(2) :: z",
  "real z(2) /1, 2/",
  "real*3 z",
  "character*8,",
  "character*8,, z",
  "character*8, dimension(2) :: z",
  "double z",
  "common /z/",
  "common /b/ z; common /b/ y",
  "equivalence (y(1:2), z)",
  "implicit undefined (a-z)",
  "dimension z(*)",
]

test "a statement that isn't understood stops the run, wherever it is" (seed: u64, place: Size) {
  lines = programs.generate(seed).lines
  at = place % (lines.size + 1)
  for statement in unsupported + samples.unknown + samples.hiding {
    var changed = copy lines
    changed.insert(at, statement)
    expect maps_for([changed.join("\n")], :free) fails Mistake { line, .. } and line == at + 1
  }
}

test "no statement's end is passed over" (seed: u64) {
  lines = programs.generate(seed).lines
  for at in 0..lines.size {
    var changed = copy lines
    changed[at].add(" z")
    expect maps_for([changed.join("\n")], :free) fails Mistake { line, .. } and line == at + 1
  }
}
