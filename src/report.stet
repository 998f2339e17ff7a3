// Writes the whole report: the contradictions, a map of each area that a chosen routine has
// variables in, any flags and warnings that the choice hides, and a summary.
part proofs/report

import ./areas {
  Area, Divisions, Group, is_area_of, is_disputed, is_group_of, is_shared, root_of, shows_chosen,
  start_of,
}
import ./choice { Choice }
import ./contradictions
import ./listing { Listing }
import ./overlaps { Overlaps, is_mixed }
import ./padding
import ./promises {
  cuts, has_chosen_variable, has_integer_and_float, is_aliased, is_boundary, is_flag_hidden,
  is_warning_hidden, lists, lists_all_on, misaligns, needs_warning, wrote_alias, wrote_division,
  wrote_every_alias, wrote_every_division, wrote_every_flag, wrote_every_map, wrote_every_warning,
  wrote_variables, wrote_warning,
}
import ./resolution { Resolution, are_pins_for }
import ./spans { Span }
import ./sweep { Sweep }
import ./wording { HiddenFlags }

// What the end of the report says about the areas. The counts are those of the full map.
data Tally {
  flag_count: Int = 0,
  division_count: Int = 0,
  hidden_flags: List<HiddenFlags> = [],
  hidden_warnings: List<Size> = [],  // the blocks that aren't shown, and would have a warning
}

// Passes on a line at a time, since the aliases can be far longer than the input.
pub fn write<E>(listing: Listing, resolved: Resolution, choice: Choice, add: fn([u8]) fails E) {
  proved require are_pins_for(listing, resolved.pins, resolved.overlay_numbers)
  proved require resolved.solution.places.size == listing.blocks.size + listing.variables.size

  // A map has every variable that the chosen routines have in its area, at its solved place and
  // full size, and no other. It has at least one.
  claim before wording.write_variables(_, area, _) {
    shows_chosen(listing, resolved, choice, area)
      and has_chosen_variable(listing, resolved, choice, area.root)
  }

  // Wherever a chosen routine has a variable in a block, or joined to another, there's a map.
  claim if succeeds { wrote_every_map(listing, resolved, choice) }

  // Only a block with no contradiction is divided, and never through any routine's variable.
  claim before wording.write_division_rows(area, bytes, _, _) {
    area.root < listing.blocks.size
      and not is_disputed(listing, resolved, area.root, listing.overlays.size)
      and every byte in bytes { not cuts(listing, resolved, area.root, byte) }
  }

  // In a block that's shown, there's a division wherever any routine's variable starts inside it
  // and no other is cut.
  claim if succeeds { wrote_every_division(listing, resolved, choice) }

  // A division gets a caution exactly when it would leave some routine's variable out of alignment.
  claim before wording.write_division_rows(area, bytes, cautioned, _) {
    every byte: Int {
      cautioned.has(byte) == (bytes.has(byte) and misaligns(listing, resolved, area.root, byte))
    }
  }

  // A row of aliases has every chosen variable that's on its bytes, and no other. It's flagged
  // exactly when an integer and a float are among them.
  claim before wording.write_alias_row(_, area, stretch, is_flagged, _) {
    every byte in stretch.start..stretch.end {
      lists_all_on(listing, resolved, choice, area, stretch.covering, byte)
        and is_flagged == has_integer_and_float(listing, resolved, choice, area.root, byte)
    }
  }

  // Every byte that two unlike chosen variables share is in a row.
  claim if succeeds { wrote_every_alias(listing, resolved, choice) }

  // No integer over a float is missed, whichever routines are chosen.
  claim if succeeds { wrote_every_flag(listing, resolved, choice) }

  // The bytes that are listed apart have an integer and a float, but not of the chosen routines.
  claim before wording.write_hidden_flags(listed, _) {
    every root: Size {
      every byte: Int {
        if lists(listed, root, byte) { is_flag_hidden(listing, resolved, choice, root, byte) }
      }
    }
  }

  // No variable in a block is out of alignment without a warning, whichever routines are chosen.
  claim if succeeds { wrote_every_warning(listing, resolved) }

  // The blocks that are named apart are those that have such a variable, and aren't shown.
  claim before wording.write_hidden_warnings(_, blocks, _) {
    every root: Size {
      blocks.has(root) == is_warning_hidden(listing, resolved, choice, root)
    }
  }

  // A warning is about such a variable of its own block, so local storage gets none.
  claim before wording.write_warning(_, area, span, _) {
    area.views.get(span.owner) is some(view)
      and needs_warning(listing, resolved, view.variable)
      and root_of(listing, resolved, view.variable) == area.root
      and start_of(listing, resolved, view.variable) == span.start
  }

  contradictions.write(listing, resolved, add)
  tally = write_areas(listing, resolved, choice, add)
  wording.write_hidden_flags(tally.hidden_flags, add)
  wording.write_hidden_warnings(listing, tally.hidden_warnings, add)
  wording.write_summary(listing, resolved, tally.flag_count, tally.division_count, add)
}

fn write_areas<E>(
  listing: Listing,
  resolved: Resolution,
  choice: Choice,
  add: fn([u8]) fails E,
) -> Tally {
  proved require resolved.solution.places.size == listing.blocks.size + listing.variables.size
  claim if succeeds {
    every number in 0..listing.variables.size {
      if is_shared(listing, resolved, number) {
        is_mapped_if_chosen(listing, resolved, choice, root_of(listing, resolved, number))
      }
    }
  }

  claim if succeeds {
    every root: Size { is_tallied_if(true, listing, resolved, choice, result, root) }
  }

  groups = areas.groups(listing, resolved)
  var tally = Tally {}
  for at, group in groups {
    invariant every done in 0..at {
      is_mapped_if_chosen(listing, resolved, choice, groups[done].root)
    }

    invariant every root: Size {
      is_done = any done in 0..at { groups[done].root == root }
      is_tallied_if(is_done, listing, resolved, choice, tally, root)
    }

    write_area(listing, resolved, choice, group, edit tally, add)
  }

  proof hidden_areas_have_groups(listing, resolved, choice, groups)
  tally
}

// Writes an area's map if a chosen routine has variables in it, and tallies the area in any case.
fn write_area<E>(
  listing: Listing,
  resolved: Resolution,
  choice: Choice,
  group: Group,
  edit tally: Tally,
  add: fn([u8]) fails E,
) {
  proved require is_group_of(listing, resolved, group)
  claim if succeeds { is_mapped_if_chosen(listing, resolved, choice, group.root) }
  claim if succeeds {
    gains_what_is_hidden(listing, resolved, choice, old tally, tally, group.root)
  }

  whole = Area(listing, resolved, group)
  narrowed = whole.narrowed(listing, resolved, group, choice)
  shown = narrowed else whole
  proof chosen_variables_have_spans(listing, resolved, choice, shown)
  proof aliases_have_two_spans(listing, resolved, choice, shown)
  proof boundaries_are_clear_starts(listing, resolved, whole)
  proof spans_misalign_as_variables_do(listing, resolved, whole)
  proof spans_mix_as_variables_do(listing, resolved, choice, whole)
  proof spans_mix_as_variables_do(listing, resolved, Choice {}, whole)

  divisions = whole.divisions()
  is_hidden = shown.spans.items.is_empty()
  if not is_hidden { write_map(listing, whole, shown, divisions, add) }
  tally.add(listing, whole, Overlaps(whole, choice), divisions, is_hidden)
}

fn Tally.add(
  edit self,
  listing: Listing,
  area: Area,
  take overlaps: Overlaps,
  divisions: Divisions,
  is_hidden: Bool,
) {
  @flag_count += overlaps.row_count
  if divisions is :proposed(bytes) { @division_count += bytes.size }
  if not overlaps.hidden.is_empty() {
    title = wording.title(listing, area)
    @hidden_flags.push(HiddenFlags { root: area.root, title, runs: overlaps.hidden })
  }

  if is_hidden and padding.first_misaligned(listing, area) is not none {
    @hidden_warnings.push(area.root)
  }
}

// The rows come from `shown`. All else is about the whole area, whoever has variables in it.
fn write_map<E>(
  listing: Listing,
  whole: Area,
  shown: Area,
  divisions: Divisions,
  add: fn([u8]) fails E,
) {
  wording.write_heading(listing, whole, add)
  wording.write_variables(listing, shown, add)
  write_aliases(listing, shown, add)
  if padding.first_misaligned(listing, whole) is some(span) {
    wording.write_warning(listing, whole, span, add)
  }

  match divisions {
    :not_a_block => {}
    :disputed => wording.write_disputed(add)
    :proposed(bytes) =>
      wording.write_division_rows(whole, bytes, padding.needing_caution(listing, whole, bytes), add)
  }

  add("\n")
}

fn write_aliases<E>(listing: Listing, area: Area, add: fn([u8]) fails E) {
  claim if succeeds {
    every byte: Int {
      if has_two_spans(area, byte) { wrote_alias(area.root, byte) }
    }
  }

  var stretch = Sweep(area.spans), has_heading = false
  while stretch.advance() {
    invariant every byte: Int {
      if byte < stretch.end and has_two_spans(area, byte) { wrote_alias(area.root, byte) }
    }

    if stretch.covering.size < 2 { continue }
    if not replace(edit has_heading, true) { wording.write_aliases_heading(add) }
    is_flagged = stretch.has_integer_over_float()
    prove every byte in stretch.start..stretch.end {
      is_row_for(area, stretch.covering, is_flagged, byte)
    }

    wording.write_alias_row(listing, area, stretch, is_flagged, add)
  }
}
