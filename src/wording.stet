// Words the lines of a report, apart from its contradictions. report.stet decides which lines there
// are, and its claims are about the arguments that it passes to these functions.
import ./areas { Area }
import ./listing { Listing, Variable, add_with_list, counted }
import ./overlaps { Run }
import ./resolution { Resolution }
import ./spans { Span }
import ./sweep { Sweep }

// Bytes of an area that the full map flags, and the narrowed one doesn't.
pub data HiddenFlags { root: Size, title: Text, runs: List<Run> }

pub fn write_heading<E>(listing: Listing, area: Area, add: fn([u8]) fails E) {
  add("{title(listing, area)}, {counted(area.size, "byte")}\n")
}

pub fn title(listing: Listing, area: Area) -> Text {
  if area.block is some(block) { return "COMMON {listing.block_text(block)}" }
  "Local storage in {listing.routines[area.views[0].routines[0]]}"
}

// Starts a row with a range of bytes, in a column that's wide enough for any in the area.
fn row_start(area: Area, start: Int, end: Int) -> Text {
  width = digit_count(area.size - 1)
  (before, after) = (width - digit_count(start), width - digit_count(end - 1))
  "    {" ".repeat(before)}{start}-{end - 1}{" ".repeat(after)}  "
}

fn digit_count(byte: Int) -> Int {
  if byte == 0 { 1 } else { byte.ilog10() + 1 }
}

pub fn write_variables<E>(listing: Listing, area: Area, add: fn([u8]) fails E) {
  add("  Variables\n")
  for span in area.spans.items {
    view = area.views[span.owner]
    var row = row_start(area, span.start, span.end)
    row.add(listing.variables[view.variable].declaration())
    for at, routine in view.routines {
      row.add("{if at == 0 { " in" } else { "," }} {listing.routines[routine]}")
    }

    add(row + "\n")
  }
}

pub fn write_aliases_heading<E>(add: fn([u8]) fails E) { add("  Aliases\n") }

pub fn write_alias_row<E>(
  listing: Listing,
  area: Area,
  stretch: Sweep,
  is_flagged: Bool,
  add: fn([u8]) fails E,
) {
  var row = row_start(area, stretch.start, stretch.end)
  for at, span in stretch.covering {
    variable = area.variable_of(listing, span)
    if at > 0 { row.add(" = ") }
    row.add("{listing.routines[variable.routine]}.")
    add_part(edit row, variable, stretch.start - span.start, stretch.end - span.start)
  }

  if is_flagged { row.add("  ** INTEGER OVER FLOAT") }
  add(row + "\n")
}

// Names some of a variable's bytes, as X, X(2) or X(2)..X(5). An element that's only partly
// included is followed by which of its bytes are, as in X(2)[4-7].
fn add_part(edit row: Text, variable: Variable, start: Int, end: Int) {
  size = variable.shape.scalar.size
  (first_byte, last_byte) = (start % size, (end - 1) % size)
  if start / size == (end - 1) / size {
    add_element(edit row, variable, start, first_byte, last_byte)
  } else {
    add_element(edit row, variable, start, first_byte, size - 1)
    row.add("..")
    add_element(edit row, variable, end - 1, 0, last_byte)
  }
}

fn add_element(edit row: Text, variable: Variable, offset: Int, first_byte: Int, last_byte: Int) {
  add_with_list(edit row, variable.name, variable.shape.subscripts_at(offset))
  if last_byte - first_byte + 1 < variable.shape.scalar.size {
    row.add("[{first_byte}-{last_byte}]")
  }
}

pub fn write_warning<E>(listing: Listing, area: Area, span: Span, add: fn([u8]) fails E) {
  variable = area.variable_of(listing, span)
  add(
    "  Warning: {listing.routines[variable.routine]}.{variable.name} at byte {span.start} "
      + "isn't aligned, so a compiler that pads may change this map\n"
  )
}

pub fn write_disputed<E>(add: fn([u8]) fails E) {
  add("  No division is proposed until its contradictions are mended\n")
}

// The area is passed so that `report.write` can claim what the rows are about.
pub fn write_division_rows<E>(_area: Area, bytes: [Int], cautioned: [Int], add: fn([u8]) fails E) {
  if bytes.is_empty() {
    add("  Can't be divided\n")
  } else {
    add("  Can be divided before {bytes_text(bytes)}\n")
  }

  if not cautioned.is_empty() {
    add("  Caution: if padded, dividing before {bytes_text(cautioned)} may move later variables\n")
  }
}

fn bytes_text(bytes: [Int]) -> Text {
  "{if bytes.size == 1 { "byte" } else { "bytes" }} {bytes.map(byte => "{byte}").join(", ")}"
}

// An integer over a float is always flagged, so narrowing the map mustn't hide one.
pub fn write_hidden_flags<E>(hidden: [HiddenFlags], add: fn([u8]) fails E) {
  if hidden.is_empty() { return }
  add("Flagged in the full map, but not above\n")
  for area in hidden {
    ranges = area.runs.map(run => "{run.start}-{run.end - 1}")
    add("  {area.title}, bytes {ranges.join(", ")}  ** INTEGER OVER FLOAT\n")
  }

  add("\n")
}

// Padding a block that isn't shown could still change the flags, the contradictions or the summary.
pub fn write_hidden_warnings<E>(listing: Listing, blocks: [Size], add: fn([u8]) fails E) {
  if blocks.is_empty() { return }
  names = blocks.map(block => listing.block_text(block))
  add("Warning in the full map, but not above: {names.join(", ")}\n\n")
}

pub fn write_summary<E>(
  listing: Listing,
  resolved: Resolution,
  flag_count: Int,
  division_count: Int,
  add: fn([u8]) fails E,
) {
  refused = resolved.refused_count()
  counts = [
    counted(listing.blocks.size, "block"),
    counted(resolved.outcomes.size - refused, "accepted overlay"),
    counted(refused, "contradiction"),
    counted(flag_count, "integer/float overlap"),
    counted(division_count, "safe division"),
  ]
  add("{counts.join(", ")}\n")
}
