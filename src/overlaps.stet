// Finds where an integer lies over a float in an area, whichever routines have them.
import ./areas { Area }
import ./choice { Choice }
import ./spans { Span }
import ./sweep { Sweep }

// The bytes from `start` up to, but not including, `end`.
pub data Run { start: Int, end: Int } where start < end

pub data Overlaps {
  row_count: Int = 0,      // how many rows the full map flags
  hidden: List<Run> = [],  // the bytes of those that the chosen routines' own rows don't flag
}

pub fn Overlaps.new(area: Area, choice: Choice) -> Overlaps {
  proved require every span in area.spans.items {
    area.views.get(span.owner) is some(view) and view.routines.size > 0
  }

  claim every byte: Int {
    covers(result.hidden, byte)
      == (is_mixed(area, Choice {}, byte) and not is_mixed(area, choice, byte))
  }

  prove every span in area.spans.items {
    area.views.get(span.owner) is some(view) and Choice {}.has(view.routines[0])
  }

  is_chosen = area.views.map(view => view.routines.any(routine => choice.has(routine)))
  var stretch = Sweep(area.spans), found = Overlaps {}
  while stretch.advance() {
    invariant every byte: Int {
      covers(found.hidden, byte)
        == (byte < stretch.end
          and is_mixed(area, Choice {}, byte)
          and not is_mixed(area, choice, byte))
    }

    is_flagged = stretch.has_integer_over_float()
    prove every byte in stretch.start..stretch.end { is_flagged == is_mixed(area, Choice {}, byte) }
    if not is_flagged { continue }
    found.row_count += 1
    is_still_flagged = stretch.covering.any(span => span.kind is :integer and is_chosen[span.owner])
      and stretch.covering.any(span => span.kind.is_float and is_chosen[span.owner])
    prove every byte in stretch.start..stretch.end {
      is_still_flagged == is_mixed(area, choice, byte)
    }

    if not is_still_flagged { add_run(edit found.hidden, stretch.start, stretch.end) }
  }

  found
}

// A run that carries on from the last one is joined to it.
fn add_run(edit runs: List<Run>, start: Int, end: Int) {
  require start < end
  claim every byte: Int {
    covers(runs, byte) == (covers(old runs, byte) or start <= byte < end)
  }

  if runs.last()?.end == start {
    runs[runs.size - 1].end = end
  } else {
    runs.push(Run { start, end })
  }
}

pub spec fn covers(runs: [Run], byte: Int) -> Bool {
  any run in runs { run.start <= byte < run.end }
}

// Whether the chosen routines have both an integer and a float on a byte.
pub spec fn is_mixed(area: Area, choice: Choice, byte: Int) -> Bool {
  (any span in area.spans.items {
    span.kind is :integer and is_chosen_on(area, choice, span, byte)
  })
    and any span in area.spans.items {
      span.kind is :real | :complex and is_chosen_on(area, choice, span, byte)
    }
}

spec fn is_chosen_on(area: Area, choice: Choice, span: Span, byte: Int) -> Bool {
  view = area.views.get(span.owner) else return false
  span.start <= byte < span.end and any routine in view.routines { choice.has(routine) }
}
