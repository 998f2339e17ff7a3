// The report's rules in terms of one area's spans, which is how its loops keep them.
part of report

import ../padding

spec fn is_clear_start(area: Area, byte: Int) -> Bool {
  byte > 0
    and (any span in area.spans.items { span.start == byte })
    and every span in area.spans.items { span.end <= byte or byte <= span.start }
}

spec fn has_two_spans(area: Area, byte: Int) -> Bool {
  any one in area.spans.items {
    any other in area.spans.items {
      one != other and one.start <= byte < one.end and other.start <= byte < other.end
    }
  }
}

spec fn is_row_for(area: Area, covering: [Span], is_flagged: Bool, byte: Int) -> Bool {
  (every span in area.spans.items {
    if span.start <= byte < span.end { covering.has(span) }
  })
    and (every span in covering { area.spans.items.has(span) and span.start <= byte < span.end })
    and is_flagged
      == ((any span in covering { span.kind is :integer })
        and (any span in covering { span.kind is :real | :complex }))
}

proof fn row_is_right(
  listing: Listing,
  resolved: Resolution,
  choice: Choice,
  area: Area,
  covering: [Span],
  is_flagged: Bool,
  byte: Int,
) {
  about shows_chosen(listing, resolved, choice, area), is_row_for(area, covering, is_flagged, byte)

  require shows_chosen(listing, resolved, choice, area)
    and is_row_for(area, covering, is_flagged, byte)

  claim lists_all_on(listing, resolved, choice, area, covering, byte)
  claim is_flagged == has_integer_and_float(listing, resolved, choice, area.root, byte)
}

proof fn aliases_have_two_spans(
  listing: Listing,
  resolved: Resolution,
  choice: Choice,
  area: Area,
) {
  require shows_chosen(listing, resolved, choice, area)

  claim every byte: Int {
    if is_aliased(listing, resolved, choice, area.root, byte) { has_two_spans(area, byte) }
  }
}

proof fn chosen_variables_have_spans(
  listing: Listing,
  resolved: Resolution,
  choice: Choice,
  area: Area,
) {
  require shows_chosen(listing, resolved, choice, area)

  claim has_chosen_variable(listing, resolved, choice, area.root) == (area.spans.items.size > 0)
}

proof fn spans_misalign_as_variables_do(listing: Listing, resolved: Resolution, area: Area) {
  require is_area_of(listing, resolved, area)

  claim every byte: Int {
    misaligns(listing, resolved, area.root, byte)
      == any span in area.spans.items { padding.misaligns_span(listing, area, span, byte) }
  }
}

proof fn spans_mix_as_variables_do(
  listing: Listing,
  resolved: Resolution,
  choice: Choice,
  area: Area,
) {
  require is_area_of(listing, resolved, area)

  claim every byte: Int {
    is_mixed(area, choice, byte)
      == has_integer_and_float(listing, resolved, choice, area.root, byte)
  }
}
