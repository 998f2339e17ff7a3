// Finds where an integer lies over a float in an area, whichever routines have them.
import ./areas { Area }
import ./choice { Choice }
import ./sweep { Sweep }

// The bytes from `start` up to, but not including, `end`.
pub data Run { start: Int, end: Int }

pub data Overlaps {
  row_count: Int = 0,        // how many rows the full map flags
  left_out: List<Run> = [],  // the bytes of those that the chosen routines' own rows don't flag
}

pub fn Overlaps.new(area: Area, choice: Choice) -> Overlaps {
  is_chosen = area.views.map(view => view.routines.any(routine => choice.has(routine)))
  var stretch = Sweep(area.spans), found = Overlaps {}
  while stretch.advance() {
    if not stretch.has_integer_over_float() { continue }
    found.row_count += 1
    is_shown = stretch.covering.any(span => span.kind is :integer and is_chosen[span.owner])
      and stretch.covering.any(span => span.kind.is_float and is_chosen[span.owner])
    if not is_shown { add_run(edit found.left_out, stretch.start, stretch.end) }
  }

  found
}

// A run that carries on from the last one is joined to it.
fn add_run(edit runs: List<Run>, start: Int, end: Int) {
  if runs.last()?.end == start {
    runs[runs.size - 1].end = end
  } else {
    runs.push(Run { start, end })
  }
}
