// Writes the whole report: the contradictions, a map of each area that a chosen routine has
// variables in, any flags and warnings that those maps leave out, and a summary.
part proofs/report

import ./areas {
  Area, is_area_of, is_chosen, is_disputed, is_real, is_shared, names_only_chosen, root_of, shows,
  shows_chosen, start_of,
}
import ./choice { Choice }
import ./contradictions
import ./listing { Listing, Variable, counted, is_aligned, with_list }
import ./overlaps { Overlaps, Run, includes, is_mixed }
import ./padding
import ./resolution { Resolution, are_pins_for }
import ./spans { Span }
import ./sweep { Sweep }

// Bytes of an area that the full map flags, and the narrowed one doesn't.
data LeftOut { root: Size, title: Text, runs: List<Run> }

// Passes on a line at a time, since the aliases can be far longer than the input.
pub fn write<E>(listing: Listing, resolved: Resolution, choice: Choice, add: fn([u8]) fails E) {
  proved require are_pins_for(listing, resolved.pins, resolved.overlay_numbers)
  proved require resolved.solution.places.size == listing.blocks.size + listing.variables.size

  // A map has every variable that the chosen routines have in its area, at its solved place and
  // full size, and no other. It has at least one.
  claim before write_variables(_, area, _) {
    shows_chosen(listing, resolved, choice, area) and is_shown(listing, resolved, choice, area.root)
  }

  // Wherever a chosen routine has a variable in a block, or joined to another, there's a map.
  claim if succeeds {
    every number in 0..listing.variables.size {
      if is_shared(listing, resolved, number) and is_chosen(listing, choice, number) {
        wrote_variables(root_of(listing, resolved, number))
      }
    }
  }

  // Only a block with no contradiction is divided, and never through any routine's variable.
  claim before write_division_rows(area, bytes, _, _) {
    area.root < listing.blocks.size
      and not is_disputed(listing, resolved, area.root, listing.overlays.size)
      and every byte in bytes { not cuts(listing, resolved, area.root, byte) }
  }

  // In a block that's shown, there's a division wherever any routine's variable starts inside it
  // and no other is cut.
  claim if succeeds {
    every number in 0..listing.variables.size {
      if is_boundary(listing, resolved, number)
          and is_shown(listing, resolved, choice, root_of(listing, resolved, number)) {
        wrote_division(root_of(listing, resolved, number), start_of(listing, resolved, number))
      }
    }
  }

  // A division gets a caution exactly when it would leave some routine's variable out of alignment.
  claim before write_division_rows(area, bytes, cautioned, _) {
    every byte: Int {
      cautioned.has(byte) == (bytes.has(byte) and misaligns(listing, resolved, area.root, byte))
    }
  }

  // A row of aliases has every chosen variable that's on its bytes, and no other. It's flagged
  // exactly when an integer and a float are among them.
  claim before write_alias_row(_, area, stretch, is_flagged, _) {
    every byte in stretch.start..stretch.end {
      lists_all_on(listing, resolved, choice, area, stretch.covering, byte)
        and is_flagged == has_integer_and_float(listing, resolved, choice, area.root, byte)
    }
  }

  // Every byte that two unlike chosen variables share is in a row.
  claim if succeeds {
    every root: Size {
      every byte: Int {
        if is_aliased(listing, resolved, choice, root, byte) { wrote_alias(root, byte) }
      }
    }
  }

  // No integer over a float is missed, whichever routines are chosen.
  claim if succeeds {
    every root: Size {
      every byte: Int {
        if has_integer_and_float(listing, resolved, Choice {}, root, byte) {
          if has_integer_and_float(listing, resolved, choice, root, byte) {
            wrote_alias(root, byte)
          } else {
            wrote_left_out(root, byte)
          }
        }
      }
    }
  }

  // The bytes that are listed apart have an integer and a float, but not of the chosen routines.
  claim before write_left_out(listed, _) {
    every root: Size {
      every byte: Int {
        if lists(listed, root, byte) { is_left_out(listing, resolved, choice, root, byte) }
      }
    }
  }

  // A block that's shown gets a warning if any routine's variable in it isn't aligned.
  claim if succeeds {
    every number in 0..listing.variables.size {
      if needs_warning(listing, resolved, number)
          and is_shown(listing, resolved, choice, root_of(listing, resolved, number)) {
        wrote_warning(root_of(listing, resolved, number))
      }
    }
  }

  // No such variable goes without a warning, whichever routines are chosen.
  claim if succeeds {
    every number in 0..listing.variables.size {
      if needs_warning(listing, resolved, number) {
        wrote_warning(root_of(listing, resolved, number))
          or wrote_hidden_warning(root_of(listing, resolved, number))
      }
    }
  }

  // The blocks that are named apart are those that have such a variable, and aren't shown.
  claim before write_hidden_warnings(_, blocks, _) {
    every root: Size {
      blocks.has(root) == is_warning_hidden(listing, resolved, choice, root)
    }
  }

  // A warning is about such a variable of its own block, so local storage gets none.
  claim before write_warning(_, area, span, _) {
    area.views.get(span.owner) is some(view)
      and needs_warning(listing, resolved, view.variable)
      and root_of(listing, resolved, view.variable) == area.root
      and start_of(listing, resolved, view.variable) == span.start
  }

  contradictions.write(listing, resolved, add)

  var flagged = 0, divisions = 0, left_out = List<LeftOut>(), hidden_warnings = List<Size>()
  groups = areas.groups(listing, resolved)
  for at, group in groups {
    invariant every done in 0..at {
      every number in 0..listing.variables.size {
        if is_boundary(listing, resolved, number)
            and root_of(listing, resolved, number) == groups[done].root
            and is_shown(listing, resolved, choice, groups[done].root) {
          wrote_division(groups[done].root, start_of(listing, resolved, number))
        }
      }
    }

    invariant every done in 0..at {
      every byte: Int {
        if is_aliased(listing, resolved, choice, groups[done].root, byte) {
          wrote_alias(groups[done].root, byte)
        }
      }
    }

    invariant every done in 0..at {
      every number in 0..listing.variables.size {
        if needs_warning(listing, resolved, number)
            and root_of(listing, resolved, number) == groups[done].root
            and is_shown(listing, resolved, choice, groups[done].root) {
          wrote_warning(groups[done].root)
        }
      }
    }

    invariant every done in 0..at {
      if is_shown(listing, resolved, choice, groups[done].root) {
        wrote_variables(groups[done].root)
      }
    }

    invariant every root: Size {
      every byte: Int {
        lists(left_out, root, byte)
          == (is_left_out(listing, resolved, choice, root, byte)
            and any done in 0..at { groups[done].root == root })
      }
    }

    invariant every root: Size {
      hidden_warnings.has(root)
        == (is_warning_hidden(listing, resolved, choice, root)
          and any done in 0..at { groups[done].root == root })
    }

    area = Area(listing, resolved, group)
    prove every number in 0..listing.variables.size {
      if is_boundary(listing, resolved, number)
          and root_of(listing, resolved, number) == area.root {
        is_clear_start(area, start_of(listing, resolved, number))
      }
    }

    proof misaligned_spans_are_real(listing, resolved, area)
    if area.block is not none and not area.is_disputed { divisions += area.spans.divisions().size }
    if choice.has_all() {
      proof aliases_have_two_spans(listing, resolved, choice, area)
      flagged += write_map(listing, area, area, add)
      continue
    }

    narrowed = area.narrowed(listing, resolved, group, choice)
    proof aliases_have_two_spans(listing, resolved, choice, narrowed)
    _ = write_map(listing, area, narrowed, add)  // The summary counts the full map's flagged rows.
    proof mixed_bytes_are_real(listing, resolved, choice, area)
    proof mixed_bytes_are_real(listing, resolved, Choice {}, area)
    found = Overlaps(area, choice)
    flagged += found.row_count
    if not found.left_out.is_empty() {
      left_out.push(LeftOut { root: area.root, title: title(listing, area), runs: found.left_out })
    }

    if narrowed.spans.items.is_empty() and padding.first_misaligned(listing, area) is not none {
      hidden_warnings.push(area.root)
    }
  }

  write_left_out(left_out, add)
  write_hidden_warnings(listing, hidden_warnings, add)
  refused = resolved.refused_count()
  counts = [
    counted(listing.blocks.size, "block"),
    counted(resolved.outcomes.size - refused, "accepted overlay"),
    counted(refused, "contradiction"),
    counted(flagged, "integer/float overlap"),
    counted(divisions, "safe division"),
  ]
  add("{counts.join(", ")}\n")
}

// The rows come from `chosen`. All else is about the whole area, whoever has variables in it.
// Returns how many rows were flagged.
fn write_map<E>(listing: Listing, whole: Area, chosen: Area, add: fn([u8]) fails E) -> Int {
  if chosen.spans.items.is_empty() { return 0 }
  add("{title(listing, whole)}, {counted(whole.size, "byte")}\n")
  write_variables(listing, chosen, add)
  flagged = write_aliases(listing, chosen, add)
  if padding.first_misaligned(listing, whole) is some(span) {
    write_warning(listing, whole, span, add)
  }

  if whole.block is not none { write_divisions(listing, whole, add) }
  add("\n")
  flagged
}

// An integer over a float is always flagged, so narrowing the map mustn't hide one.
fn write_left_out<E>(left_out: [LeftOut], add: fn([u8]) fails E) {
  if left_out.is_empty() { return }
  add("Flagged in the full map, but not above\n")
  for area in left_out {
    ranges = area.runs.map(run => "{run.start}-{run.end - 1}")
    add("  {area.title}, bytes {ranges.join(", ")}  ** INTEGER OVER FLOAT\n")
  }

  add("\n")
}

// Padding a block that isn't shown could still change the flags, the contradictions or the summary.
fn write_hidden_warnings<E>(listing: Listing, blocks: [Size], add: fn([u8]) fails E) {
  if blocks.is_empty() { return }
  names = blocks.map(block => listing.block_text(block))
  add("Warning in the full map, but not above: {names.join(", ")}\n\n")
}

fn title(listing: Listing, area: Area) -> Text {
  if area.block is some(block) { return "COMMON {listing.block_text(block)}" }
  "Local storage in {listing.routines[area.views[0].routines[0]].name}"
}

// Starts a row with a range of bytes, in a column that's wide enough for any in the area.
fn row_start(area: Area, start: Int, end: Int) -> Text {
  width = "{area.size - 1}".size
  "    {"{start}".pad_start(width)}-{"{end - 1}".pad_end(width)}  "
}

fn write_variables<E>(listing: Listing, area: Area, add: fn([u8]) fails E) {
  add("  Variables\n")
  for span in area.spans.items {
    view = area.views[span.owner]
    var row = row_start(area, span.start, span.end)
    row.add(listing.variables[view.variable].declaration())
    for at, routine in view.routines {
      row.add("{if at == 0 { " in" } else { "," }} {listing.routines[routine].name}")
    }

    add(row + "\n")
  }
}

// Returns how many rows were flagged.
fn write_aliases<E>(listing: Listing, area: Area, add: fn([u8]) fails E) -> Int {
  claim if succeeds {
    every byte: Int {
      if has_two_spans(area, byte) { wrote_alias(area.root, byte) }
    }
  }

  var stretch = Sweep(area.spans), has_heading = false, flagged = 0
  while stretch.advance() {
    invariant every byte: Int {
      if byte < stretch.end and has_two_spans(area, byte) { wrote_alias(area.root, byte) }
    }

    if stretch.covering.size < 2 { continue }
    if not replace(edit has_heading, true) { add("  Aliases\n") }
    is_flagged = stretch.has_integer_over_float()
    prove every byte in stretch.start..stretch.end {
      is_row_for(area, stretch.covering, is_flagged, byte)
    }

    write_alias_row(listing, area, stretch, is_flagged, add)
    if is_flagged { flagged += 1 }
  }

  flagged
}

fn write_alias_row<E>(
  listing: Listing,
  area: Area,
  stretch: Sweep,
  is_flagged: Bool,
  add: fn([u8]) fails E,
) {
  var row = row_start(area, stretch.start, stretch.end)
  for at, span in stretch.covering {
    variable = area.variable_of(listing, span)
    if at > 0 { row.add(" = ") }
    row.add("{listing.routines[variable.routine].name}.")
    add_part(edit row, variable, stretch.start - span.start, stretch.end - span.start)
  }

  if is_flagged { row.add("  ** INTEGER OVER FLOAT") }
  add(row + "\n")
}

// Names some of a variable's bytes, as X, X(2) or X(2)..X(5). An element that's only partly
// included is followed by which of its bytes are, as in X(2)[4-7].
fn add_part(edit row: Text, variable: Variable, start: Int, end: Int) {
  size = variable.shape.scalar.size
  (first_byte, last_byte) = (start % size, (end - 1) % size)
  if start / size == (end - 1) / size {
    add_element(edit row, variable, start, first_byte, last_byte)
  } else {
    add_element(edit row, variable, start, first_byte, size - 1)
    row.add("..")
    add_element(edit row, variable, end - 1, 0, last_byte)
  }
}

fn add_element(edit row: Text, variable: Variable, offset: Int, first_byte: Int, last_byte: Int) {
  row.add(with_list(variable.name, variable.shape.subscripts_at(offset)))
  if last_byte - first_byte + 1 < variable.shape.scalar.size {
    row.add("[{first_byte}-{last_byte}]")
  }
}

fn write_warning<E>(listing: Listing, area: Area, span: Span, add: fn([u8]) fails E) {
  variable = area.variable_of(listing, span)
  add(
    "  Warning: {listing.routines[variable.routine].name}.{variable.name} at byte {span.start} "
      + "isn't aligned, so a compiler that pads may change this map\n"
  )
}

fn write_divisions<E>(listing: Listing, area: Area, add: fn([u8]) fails E) {
  claim if succeeds and not area.is_disputed {
    every byte: Int {
      if is_clear_start(area, byte) { wrote_division(area.root, byte) }
    }
  }

  if area.is_disputed {
    add("  No division is proposed until its contradictions are mended\n")
  } else {
    bytes = area.spans.divisions()
    write_division_rows(area, bytes, padding.needing_caution(listing, area, bytes), add)
  }
}

// The area is passed so that `write` can claim what the rows are about.
fn write_division_rows<E>(_area: Area, bytes: [Int], cautioned: [Int], add: fn([u8]) fails E) {
  if bytes.is_empty() {
    add("  Can't be divided\n")
  } else {
    add("  Can be divided before {bytes_text(bytes)}\n")
  }

  if not cautioned.is_empty() {
    add("  Caution: if padded, dividing before {bytes_text(cautioned)} may move later variables\n")
  }
}

fn bytes_text(bytes: [Int]) -> Text {
  "{if bytes.size == 1 { "byte" } else { "bytes" }} {bytes.map(byte => "{byte}").join(", ")}"
}

spec fn wrote_variables(root: Int) -> Bool {
  any write_variables(_, area, _) returned _ { area.root == root }
}

spec fn wrote_division(root: Int, byte: Int) -> Bool {
  any write_division_rows(area, bytes, _, _) returned _ {
    area.root == root and any each in bytes { each == byte }
  }
}

spec fn wrote_alias(root: Int, byte: Int) -> Bool {
  any write_alias_row(_, area, stretch, _, _) returned _ {
    area.root == root and stretch.start <= byte < stretch.end
  }
}

spec fn wrote_left_out(root: Int, byte: Int) -> Bool {
  any write_left_out(left_out, _) returned _ { lists(left_out, root, byte) }
}

spec fn lists(left_out: [LeftOut], root: Int, byte: Int) -> Bool {
  any area in left_out { area.root == root and includes(area.runs, byte) }
}

spec fn wrote_warning(root: Int) -> Bool {
  any write_warning(_, area, _, _) returned _ { area.root == root }
}

spec fn wrote_hidden_warning(root: Int) -> Bool {
  any write_hidden_warnings(_, blocks, _) returned _ {
    any block in blocks { block == root }
  }
}

// Whether a chosen routine has a variable in the area that has this root.
spec fn is_shown(listing: Listing, resolved: Resolution, choice: Choice, root: Int) -> Bool {
  any number in 0..listing.variables.size {
    root_of(listing, resolved, number) == root and is_chosen(listing, choice, number)
  }
}

// Whether a variable is in a block, and starts off a multiple of its alignment.
spec fn needs_warning(listing: Listing, resolved: Resolution, number: Int) -> Bool {
  variable = listing.variables.get(number) else return false
  root_of(listing, resolved, number) < listing.blocks.size
    and not is_aligned(variable, start_of(listing, resolved, number))
}

// Whether the block that has this root isn't shown, and has a variable that isn't aligned.
spec fn is_warning_hidden(
  listing: Listing,
  resolved: Resolution,
  choice: Choice,
  root: Int,
) -> Bool {
  not is_shown(listing, resolved, choice, root) and any number in 0..listing.variables.size {
    root_of(listing, resolved, number) == root and needs_warning(listing, resolved, number)
  }
}

// Whether a variable takes up a byte of the area that has this root.
spec fn is_on(listing: Listing, resolved: Resolution, number: Int, root: Int, byte: Int) -> Bool {
  variable = listing.variables.get(number) else return false
  start = start_of(listing, resolved, number)
  root_of(listing, resolved, number) == root and start <= byte < start + variable.size
}

// Whether a division before this byte would leave part of a variable on each side.
spec fn cuts(listing: Listing, resolved: Resolution, root: Int, byte: Int) -> Bool {
  any number in 0..listing.variables.size {
    is_on(listing, resolved, number, root, byte - 1)
      and is_on(listing, resolved, number, root, byte)
  }
}

// Whether a variable from this byte on is aligned, but wouldn't be if counted from the byte.
spec fn misaligns(listing: Listing, resolved: Resolution, root: Int, byte: Int) -> Bool {
  any number, variable in listing.variables {
    start = start_of(listing, resolved, number)
    root_of(listing, resolved, number) == root
      and start >= byte
      and is_aligned(variable, start)
      and not is_aligned(variable, start - byte)
  }
}

// Whether a variable starts inside a block that has no contradiction, and no other is cut there.
spec fn is_boundary(listing: Listing, resolved: Resolution, number: Int) -> Bool {
  root = root_of(listing, resolved, number)
  start = start_of(listing, resolved, number)
  root < listing.blocks.size
    and not is_disputed(listing, resolved, root, listing.overlays.size)
    and start > 0
    and not cuts(listing, resolved, root, start)
}

// Whether two chosen variables that differ in name, place, type or bounds share a byte.
spec fn is_aliased(
  listing: Listing,
  resolved: Resolution,
  choice: Choice,
  root: Int,
  byte: Int,
) -> Bool {
  any first, one in listing.variables {
    any second, other in listing.variables {
      is_on(listing, resolved, first, root, byte)
        and is_on(listing, resolved, second, root, byte)
        and choice.has(one.routine)
        and choice.has(other.routine)
        and (one.name != other.name
          or one.shape != other.shape
          or start_of(listing, resolved, first) != start_of(listing, resolved, second))
    }
  }
}

spec fn has_integer_and_float(
  listing: Listing,
  resolved: Resolution,
  choice: Choice,
  root: Int,
  byte: Int,
) -> Bool {
  (any number, variable in listing.variables {
    variable.shape.scalar.kind is :integer
      and choice.has(variable.routine)
      and is_on(listing, resolved, number, root, byte)
  })
    and any number, variable in listing.variables {
      variable.shape.scalar.kind is :real | :complex
        and choice.has(variable.routine)
        and is_on(listing, resolved, number, root, byte)
    }
}

// Whether a byte has an integer and a float, but the chosen routines alone don't put both there.
spec fn is_left_out(
  listing: Listing,
  resolved: Resolution,
  choice: Choice,
  root: Int,
  byte: Int,
) -> Bool {
  has_integer_and_float(listing, resolved, Choice {}, root, byte)
    and not has_integer_and_float(listing, resolved, choice, root, byte)
}

// Whether a stretch's spans show every chosen variable that's on a byte, and no other.
spec fn lists_all_on(
  listing: Listing,
  resolved: Resolution,
  choice: Choice,
  area: Area,
  covering: [Span],
  byte: Int,
) -> Bool {
  (every number in 0..listing.variables.size {
    if is_on(listing, resolved, number, area.root, byte) and is_chosen(listing, choice, number) {
      any span in covering { shows(listing, resolved, area.views, span, number) }
    }
  })
    and every span in covering {
      span.start <= byte < span.end
        and is_real(listing, resolved, area.views, span, area.root)
        and area.views.get(span.owner) is some(view)
        and names_only_chosen(listing, choice, view)
    }
}
