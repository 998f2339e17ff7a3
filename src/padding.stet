// The rules behind a block's warning and its cautions, which are both about compilers that pad.
import ./areas { Area }
import ./listing { Listing }
import ./shape { ByteCount }
import ./spans { Span }

// Returns the row that an area's warning is about. Local storage isn't padded, so it has none.
pub fn first_misaligned(listing: Listing, area: Area) -> Span? {
  if area.block is none { return none }
  area.spans.items.first_where(span => {
    span.start % area.variable_of(listing, span).shape.scalar.alignment() != 0
  })
}

// The part after a division starts again at byte 0, so a variable that was aligned may not be. It's
// enough to try the last variable of each alignment, since a division affects all those alike.
pub fn needing_caution(listing: Listing, area: Area, divisions: [Int]) -> List<Int> {
  claim every byte: Int {
    result.has(byte)
      == (divisions.has(byte)
        and any span in area.spans.items { misaligns_span(listing, area, span, byte) })
  }

  var last_starts = Map<ByteCount, Int>()
  for at, span in area.spans.items {
    invariant every alignment, start in last_starts {
      start % alignment == 0 and any done in 0..at {
        area.spans.items[done].start == start
          and alignment_of(listing, area, area.spans.items[done]) == alignment
      }
    }

    invariant every done in area.spans.items[..at] {
      if done.start % alignment_of(listing, area, done) == 0 {
        last_starts.get(alignment_of(listing, area, done)) is some(start) and done.start <= start
      }
    }

    alignment = area.variable_of(listing, span).shape.scalar.alignment()
    if span.start % alignment == 0 { last_starts[alignment] = span.start }
  }

  divisions.filter(byte => {
    last_starts.any((alignment, start) => start >= byte and byte % alignment != 0)
  })
}

spec fn alignment_of(listing: Listing, area: Area, span: Span) -> ByteCount {
  view = area.views.get(span.owner) else return 1
  variable = listing.variables.get(view.variable) else return 1
  variable.shape.scalar.alignment()
}

pub spec fn misaligns_span(listing: Listing, area: Area, span: Span, byte: Int) -> Bool {
  alignment = alignment_of(listing, area, span)
  span.start >= byte and span.start % alignment == 0 and byte % alignment != 0
}
