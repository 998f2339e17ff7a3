// Writes the whole report: the contradictions, a map of each area, and a summary.
import ./areas { Area }
import ./contradictions
import ./listing { Listing, Variable, counted, with_list }
import ./resolution { Resolution, are_pins_for }
import ./sweep { Sweep }

// Passes on a line at a time, since the aliases can be far longer than the input.
pub fn write<E>(listing: Listing, resolved: Resolution, add: fn([u8]) fails E) {
  proved require are_pins_for(listing, resolved.pins, resolved.overlay_numbers)
  proved require resolved.solution.places.size == listing.blocks.size + listing.variables.size

  contradictions.write(listing, resolved, add)

  var flagged = 0, divisions = 0
  for group in areas.groups(listing, resolved) {
    area = Area(listing, resolved, group)
    add("{title(listing, area)}, {counted(area.size, "byte")}\n")
    write_variables(listing, area, add)
    flagged += write_aliases(listing, area, add)
    if area.block is not none { divisions += write_divisions(area, add) }
    add("\n")
  }

  refused = resolved.refused_count()
  counts = [
    counted(listing.blocks.size, "block"),
    counted(resolved.outcomes.size - refused, "accepted overlay"),
    counted(refused, "contradiction"),
    counted(flagged, "integer/float overlap"),
    counted(divisions, "safe division"),
  ]
  add("{counts.join(", ")}\n")
}

fn title(listing: Listing, area: Area) -> Text {
  if area.block is some(block) { return "COMMON {listing.block_text(block)}" }
  "Local storage in {listing.routines[area.views[0].routines[0]].name}"
}

// Starts a row with a range of bytes, in a column that's wide enough for any in the area.
fn row_start(area: Area, start: Int, end: Int) -> Text {
  width = "{area.size - 1}".size
  "    {"{start}".pad_start(width)}-{"{end - 1}".pad_end(width)}  "
}

fn write_variables<E>(listing: Listing, area: Area, add: fn([u8]) fails E) {
  add("  Variables\n")
  for span in area.spans.items {
    view = area.views[span.owner]
    var row = row_start(area, span.start, span.end)
    row.add(listing.variables[view.variable].declaration())
    for at, routine in view.routines {
      row.add("{if at == 0 { " in" } else { "," }} {listing.routines[routine].name}")
    }

    add(row + "\n")
  }
}

// Returns how many rows were flagged.
fn write_aliases<E>(listing: Listing, area: Area, add: fn([u8]) fails E) -> Int {
  var stretch = Sweep(area.spans), has_heading = false, flagged = 0
  while stretch.advance() {
    if stretch.covering.size < 2 { continue }
    if not replace(edit has_heading, true) { add("  Aliases\n") }

    var row = row_start(area, stretch.start, stretch.end)
    for at, span in stretch.covering {
      variable = listing.variables[area.views[span.owner].variable]
      if at > 0 { row.add(" = ") }
      row.add("{listing.routines[variable.routine].name}.")
      add_part(edit row, variable, stretch.start - span.start, stretch.end - span.start)
    }

    if stretch.has_integer_over_float() {
      row.add("  ** INTEGER OVER FLOAT")
      flagged += 1
    }

    add(row + "\n")
  }

  flagged
}

// Names some of a variable's bytes, as X, X(2) or X(2)..X(5). An element that's only partly
// included is followed by which of its bytes are, as in X(2)[4-7].
fn add_part(edit row: Text, variable: Variable, start: Int, end: Int) {
  size = variable.shape.scalar.size
  (first_byte, last_byte) = (start % size, (end - 1) % size)
  if start / size == (end - 1) / size {
    add_element(edit row, variable, start, first_byte, last_byte)
  } else {
    add_element(edit row, variable, start, first_byte, size - 1)
    row.add("..")
    add_element(edit row, variable, end - 1, 0, last_byte)
  }
}

fn add_element(edit row: Text, variable: Variable, offset: Int, first_byte: Int, last_byte: Int) {
  row.add(with_list(variable.name, variable.shape.subscripts_at(offset)))
  if last_byte - first_byte + 1 < variable.shape.scalar.size {
    row.add("[{first_byte}-{last_byte}]")
  }
}

// Returns how many divisions were proposed.
fn write_divisions<E>(area: Area, add: fn([u8]) fails E) -> Int {
  if area.is_disputed {
    add("  No division is proposed until its contradictions are mended\n")
    return 0
  }

  bytes = area.spans.divisions()
  if bytes.is_empty() {
    add("  Can't be divided\n")
  } else {
    noun = if bytes.size == 1 { "byte" } else { "bytes" }
    add("  Can be divided before {noun} {bytes.map(byte => "{byte}").join(", ")}\n")
  }

  bytes.size
}
