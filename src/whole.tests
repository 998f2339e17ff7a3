// Turns a generated program into whole source files, with other statements and includes, and
// compares the report with the one for its declarations alone. model.tests checks that one.
import random { Rng }
import system { FakeDisk }
import ./programs
import ./reader { Reader }
import ./samples
import ./scope { Spacing }
import ./source { Form }
import ./spelling { respelled }

with Fs, Disk, FileInfo, FileControl = FakeDisk.new()

data Place { file: Text, line: Int }

// `places` says where each of the program's lines went. `open` has the innermost file last.
type Tree {
  form: Form,
  files: Map<Text, Text> = Map.of_pairs([("src/top.f", "")]),
  open: List<Text> = ["src/top.f"],
  places: List<Place> = [],
}

fn Tree.write(edit self, statement: Str, edit rng: Rng) -> Place {
  file = @open[@open.size - 1]
  edit text = @files.get_or_insert(file, "")
  place = Place { file, line: text.count("\n") + 1 }
  text.add(respelled(statement, @form, edit rng))
  place
}

// The new file is beside the one that includes it, or in either of the folders that are searched.
fn Tree.open_include(edit self, edit rng: Rng) {
  name = "PK{@files.size}.INC"  // `respelled` may put it in capitals anyway.
  folders: List<Text> = [@open[@open.size - 1].cut('/').0, "lib", "old"]
  quote = ["'", "\""][rng.below(2)]
  _ = @write("include {quote}{name}{quote}", edit rng)
  path = "{folders[rng.below(3)]}/{name}"
  @files[path] = ""
  @open.push(path)
}

// Includes begin and end anywhere, so a routine may start in one file and end in another.
fn tree_for(lines: [Text], form: Form, edit rng: Rng) -> Tree {
  var tree = Tree { form }
  for line in lines {
    while rng.below(4) == 0 { tree.open_include(edit rng) }
    if line == "end" { _ = tree.write("entry other(p, m)", edit rng) }
    has_no_header = line == "program main"
    tree.places.push(tree.write(if has_no_header { "continue" } else { line }, edit rng))
    if line.starts_with("subroutine") { _ = tree.write("real p(m)", edit rng) }
    while line != "end" and rng.below(2) == 0 {
      _ = tree.write(samples.passed_over[rng.below(samples.passed_over.size)], edit rng)
    }

    while tree.open.size > 1 and rng.below(3) == 0 { _ = tree.open.pop() }
  }

  tree
}

fn report_for(file: Str, text: Str, form: Form, spacing: Spacing) -> Text {
  var reader = Reader(spacing, ["lib", "old/"])
  reader.add_file(file, text, form) catch e { return reader.message_for(e) }
  samples.report_of(reader.finish())
}

fn Tree.report(self, spacing: Spacing) -> Text {
  Fs.files.clear()  // An earlier tree's file might be found first.
  for path, text in @files { Fs.files[path] = copy text.bytes }
  report_for("src/top.f", @files["src/top.f"], @form, spacing)
}

// Rewrites what's printed for the file f, so that it cites the places that f's lines went to.
fn Tree.moved(self, printed: Str) -> Text {
  var rows = List<Text>(), home = ""
  for row in printed.split('\n') {
    if row.strip_prefix("f:") is some(heading) {
      (place, rest) = @place_in(heading)
      home = place.file
      rows.push("{place.file}:{place.line}{rest}")
      continue
    }

    pieces = row.split_text("line ")
    rows.push(pieces[0])
    for piece in pieces[1..] {
      (place, rest) = @place_in(piece)
      file = if place.file == home { "" } else { " of {place.file}" }
      rows[rows.size - 1].add("line {place.line}{file}{rest}")
    }
  }

  rows.join("\n")
}

// Returns the place of the line whose number begins the text, and the rest of the text.
fn Tree.place_in(self, text: Str) -> (Place, Text) {
  size = text.skip(0, ascii_set("0123456789"))
  number = text[..size].to_int() else panic("a line has a number")
  (@places[number - 1], text[size..])
}

// Returns the report.
fn compare(lines: [Text], form: Form, spacing: Spacing, edit rng: Rng) -> Text {
  tree = tree_for(lines, form, edit rng)
  whole = tree.report(spacing)
  expect whole == tree.moved(report_for("f", lines.join("\n"), :free, spacing))
  whole
}

fn lines_for(seed: u64) -> List<Text> {
  programs.generate(seed).lines.map(line => line.replace("subroutine r1", "program main"))
}

test "a source gives the report of its declarations, and cites their true places" (
  seed: u64,
  form: Form,
  spacing: Spacing,
) {
  var rng = random.new(seed)
  expect compare(lines_for(seed), form, spacing, edit rng).contains(" safe division")
}

test "an error cites the true place of its statement" (seed: u64, form: Form, place: Size) {
  var lines = lines_for(seed), rng = random.new(seed)
  ends = List.filled_by(lines.size, at => at).filter(at => lines[at] == "end")
  wrong = each("pointer (z, y)", "z = 1; y = 2", "real z(l)", "common y, y", "include '0'")
  lines.insert(ends[place % ends.size], wrong)
  expect not compare(lines, form, :packed, edit rng).contains(" safe division")
}

test "these sources reach every kind of place that's cited" {
  var rng = random.new(1)
  reports = List.filled_by(200, seed => compare(lines_for(u64(seed)), :free, :packed, edit rng))
  rows = reports.flat_map(text => text.lines().map(row => row.upper_ascii()))
  for finding in [
    ".INC: THE ARRAY IS",
    ".INC, STARTS",
    ".INC: COMMON",
    ".INC: EQUIVALENCE",
    "OF SRC/TOP.F",
    "OF LIB/",
    "OF OLD/",
    "CONTRADICTION IN MAIN",
  ] {
    expect rows.count(row => row.contains(finding)) >= 3
  }
}
