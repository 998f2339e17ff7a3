// The report's rules in terms of one area's spans, which is how its loops keep them.
part of report

import ../padding

// Whether the area that has this root, if it's shown, has had all that its map should have.
spec fn is_mapped_if_chosen(
  listing: Listing,
  resolved: Resolution,
  choice: Choice,
  root: Int,
) -> Bool {
  if has_chosen_variable(listing, resolved, choice, root) {
    wrote_variables(root)
      and (every byte: Int {
        if is_aliased(listing, resolved, choice, root, byte) { wrote_alias(root, byte) }
      })
      and every number in 0..listing.variables.size {
        if root_of(listing, resolved, number) == root {
          (if needs_warning(listing, resolved, number) { wrote_warning(root) })
            and if is_boundary(listing, resolved, number) {
              wrote_division(root, start_of(listing, resolved, number))
            }
        }
      }
  }
}

// Whether a tally has just what's hidden of the area that has this root, or nothing if it isn't
// done.
spec fn is_tallied_if(
  is_done: Bool,
  listing: Listing,
  resolved: Resolution,
  choice: Choice,
  tally: Tally,
  root: Size,
) -> Bool {
  tally.hidden_warnings.has(root)
      == (is_done and is_warning_hidden(listing, resolved, choice, root))
    and every byte: Int {
      lists(tally.hidden_flags, root, byte)
        == (is_done and is_flag_hidden(listing, resolved, choice, root, byte))
    }
}

// Whether a tally gains what's hidden of the area that has the root `added`, and nothing else.
spec fn gains_what_is_hidden(
  listing: Listing,
  resolved: Resolution,
  choice: Choice,
  earlier: Tally,
  later: Tally,
  added: Size,
) -> Bool {
  every root: Size {
    later.hidden_warnings.has(root)
        == (earlier.hidden_warnings.has(root)
          or (root == added and is_warning_hidden(listing, resolved, choice, root)))
      and every byte: Int {
        lists(later.hidden_flags, root, byte)
          == (lists(earlier.hidden_flags, root, byte)
            or (root == added and is_flag_hidden(listing, resolved, choice, root, byte)))
      }
  }
}

spec fn is_clear_start(area: Area, byte: Int) -> Bool {
  byte > 0
    and (any span in area.spans.items { span.start == byte })
    and every span in area.spans.items { span.end <= byte or byte <= span.start }
}

spec fn has_two_spans(area: Area, byte: Int) -> Bool {
  any one in area.spans.items {
    any other in area.spans.items {
      one != other and one.start <= byte < one.end and other.start <= byte < other.end
    }
  }
}

spec fn is_row_for(area: Area, covering: [Span], is_flagged: Bool, byte: Int) -> Bool {
  (every span in area.spans.items {
    if span.start <= byte < span.end { covering.has(span) }
  })
    and (every span in covering { area.spans.items.has(span) and span.start <= byte < span.end })
    and is_flagged
      == ((any span in covering { span.kind is :integer })
        and (any span in covering { span.kind is :real | :complex }))
}

proof fn row_is_right(
  listing: Listing,
  resolved: Resolution,
  choice: Choice,
  area: Area,
  covering: [Span],
  is_flagged: Bool,
  byte: Int,
) {
  about shows_chosen(listing, resolved, choice, area), is_row_for(area, covering, is_flagged, byte)

  require shows_chosen(listing, resolved, choice, area)
    and is_row_for(area, covering, is_flagged, byte)

  claim lists_all_on(listing, resolved, choice, area, covering, byte)
  claim is_flagged == has_integer_and_float(listing, resolved, choice, area.root, byte)
}

proof fn aliases_have_two_spans(
  listing: Listing,
  resolved: Resolution,
  choice: Choice,
  area: Area,
) {
  require shows_chosen(listing, resolved, choice, area)

  claim every byte: Int {
    if is_aliased(listing, resolved, choice, area.root, byte) { has_two_spans(area, byte) }
  }
}

proof fn chosen_variables_have_spans(
  listing: Listing,
  resolved: Resolution,
  choice: Choice,
  area: Area,
) {
  require shows_chosen(listing, resolved, choice, area)

  claim has_chosen_variable(listing, resolved, choice, area.root) == (area.spans.items.size > 0)
}

proof fn hidden_areas_have_groups(
  listing: Listing,
  resolved: Resolution,
  choice: Choice,
  groups: [Group],
) {
  require every number in 0..listing.variables.size {
    if is_shared(listing, resolved, number) {
      any group in groups { group.root == root_of(listing, resolved, number) }
    }
  }

  claim every root: Size {
    if is_warning_hidden(listing, resolved, choice, root)
        or any byte: Int { is_flag_hidden(listing, resolved, choice, root, byte) } {
      any group in groups { group.root == root }
    }
  }
}

proof fn boundaries_are_clear_starts(listing: Listing, resolved: Resolution, area: Area) {
  require is_area_of(listing, resolved, area)

  claim every number in 0..listing.variables.size {
    if is_boundary(listing, resolved, number) and root_of(listing, resolved, number) == area.root {
      is_clear_start(area, start_of(listing, resolved, number))
    }
  }
}

proof fn spans_misalign_as_variables_do(listing: Listing, resolved: Resolution, area: Area) {
  require is_area_of(listing, resolved, area)

  claim every byte: Int {
    misaligns(listing, resolved, area.root, byte)
      == any span in area.spans.items { padding.misaligns_span(listing, area, span, byte) }
  }
}

proof fn spans_mix_as_variables_do(
  listing: Listing,
  resolved: Resolution,
  choice: Choice,
  area: Area,
) {
  require is_area_of(listing, resolved, area)

  claim every byte: Int {
    is_mixed(area, choice, byte)
      == has_integer_and_float(listing, resolved, choice, area.root, byte)
  }
}
