// Gathers the solved variables into areas: one for each block, and one for each group of local
// variables that overlays join.
import ./listing { Listing }
import ./resolution { Resolution }
import ./shape { Shape }
import ./spans { Span, Spans }

// Variables of different routines that have the same name, place, type and bounds. `variable` is
// the first of them.
pub data View { variable: Size, routines: List<Size> }

pub data Area {
  block: Size?,
  size: Int,
  views: List<View>,
  spans: Spans,       // Each one's owner is a view.
  is_disputed: Bool,  // whether a refused overlay names one of its variables
}

// Visits the blocks and then the local groups.
pub fn each_area<E>(listing: Listing, resolved: Resolution, visit: fn(Area) fails E) {
  var disputed_roots = Set<Size>()
  for number, overlay in listing.overlays {
    if resolved.outcomes[number] is :accepted { continue }
    disputed_roots.add(resolved.place_of(listing, overlay.first.variable).root)
    disputed_roots.add(resolved.place_of(listing, overlay.second.variable).root)
  }

  var variables = List.filled_by(listing.variables.size, number => Size(number))
  variables.sort_by_int(number => resolved.place_of(listing, number).root)
  for group in variables.chunks_by(number => resolved.place_of(listing, number).root) {
    root = resolved.place_of(listing, group[0]).root
    is_block = root < listing.blocks.size
    if not is_block and group.size == 1 { continue }
    (views, spans) = views_of(listing, resolved, group)
    visit(Area {
      block: if is_block { root } else { none },
      size: spans.max_by(span => span.end)?.end else panic("a group has a variable"),
      views,
      spans: Spans(spans),
      is_disputed: disputed_roots.has(root),
    })
  }
}

fn views_of(listing: Listing, resolved: Resolution, group: [Size]) -> (List<View>, List<Span>) {
  var views = List<View>(), spans = List<Span>(), known = Map<(Text, Int, Shape), Size>()
  for number in group {
    variable = listing.variables[number]
    start = resolved.place_of(listing, number).offset
    owner = known.get_or_insert((variable.name, start, variable.shape), views.size)
    if owner == views.size {
      views.push(View { variable: number, routines: [] })
      spans.push(Span {
        start,
        end: start + variable.size,
        kind: variable.shape.scalar.kind,
        owner,
      })
    }

    views[owner].routines.push(variable.routine)
  }

  (views, spans)
}
