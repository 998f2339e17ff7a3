// Gathers the solved variables into areas: one for each block, and one for each group of local
// variables that overlays join.
import ./choice { Choice }
import ./listing { Listing, Variable }
import ./resolution { Resolution }
import ./shape { Shape }
import ./spans { Span, Spans }

// The variables that have one root. It's disputed if a refused overlay names any of them.
pub data Group { root: Size, variables: List<Size>, is_disputed: Bool }

// Variables of different routines that have the same name, place, type and bounds. `variable` is
// the first of them.
pub data View { variable: Size, routines: List<Size> }

pub data Area {
  root: Size,
  block: Size?,
  size: Int,
  views: List<View>,
  spans: Spans,  // Each one's owner is a view.
  is_disputed: Bool,
}

// Whether an area can be divided, and before which bytes. A block may have no such bytes.
pub type Divisions = not_a_block | disputed | proposed(bytes: List<Int>)

// Returns the blocks and then the local groups.
pub fn groups(listing: Listing, resolved: Resolution) -> List<Group> {
  proved require resolved.solution.places.size == listing.blocks.size + listing.variables.size
  claim every group in result { is_group_of(listing, resolved, group) }

  // Only a local variable that's joined to no other goes without a group.
  claim every number in 0..listing.variables.size {
    if is_shared(listing, resolved, number) {
      any group in result { group.root == root_of(listing, resolved, number) }
    }
  }

  disputed = disputed_roots(listing, resolved)
  variables = sorted_by_root(listing, resolved)
  runs = variables.chunks_by(number => Int(resolved.place_of(listing, number).root))
  prove variables.map(number => Int(resolved.place_of(listing, number).root))
    == variables.map(number => root_of(listing, resolved, number))
  prove runs == variables.chunks_by(number => root_of(listing, resolved, number))
  proof runs_are_whole(variables, number => root_of(listing, resolved, number))

  var found = List<Group>()
  for at, run in runs {
    invariant every group in found { is_group_of(listing, resolved, group) }
    invariant every done in 0..at {
      every number in runs[done] {
        if is_shared(listing, resolved, number) {
          any group in found { group.root == root_of(listing, resolved, number) }
        }
      }
    }

    root = resolved.place_of(listing, run[0]).root
    prove every number in run { root_of(listing, resolved, number) == root }
    if root >= listing.blocks.size and run.size == 1 {
      // A run has every variable with its root, so this one is joined to no other.
      prove not is_shared(listing, resolved, run[0])
      continue
    }

    found.push(Group { root, variables: run, is_disputed: disputed.has(root) })
  }

  found
}

fn sorted_by_root(listing: Listing, resolved: Resolution) -> List<Size> {
  proved require resolved.solution.places.size == listing.blocks.size + listing.variables.size
  claim every number in 0..listing.variables.size { result.has(number) }
  claim every number in result { number < listing.variables.size }
  claim result.sorted((a, b) => root_of(listing, resolved, a) < root_of(listing, resolved, b))

  var variables = List.filled_by(listing.variables.size, number => Size(number))
  variables.sort_by_int(number => resolved.place_of(listing, number).root)
  variables
}

fn disputed_roots(listing: Listing, resolved: Resolution) -> Set<Size> {
  claim every root: Size {
    result.has(root) == is_disputed(listing, resolved, root, listing.overlays.size)
  }

  var roots = Set<Size>()
  for number, overlay in listing.overlays {
    invariant every root: Size {
      roots.has(root) == is_disputed(listing, resolved, root, number)
    }

    if resolved.outcomes[number] is :accepted { continue }
    roots.add(resolved.place_of(listing, overlay.first.variable).root)
    roots.add(resolved.place_of(listing, overlay.second.variable).root)
  }

  roots
}

pub fn Area.new(listing: Listing, resolved: Resolution, group: Group) -> Area {
  proved require is_group_of(listing, resolved, group)
  claim result.root == group.root and is_area_of(listing, resolved, result)

  (views, spans) = views_of(listing, resolved, group, Choice {})
  Area {
    root: group.root,
    block: if group.root < listing.blocks.size { group.root } else { none },
    size: spans.max_by(span => span.end)?.end else panic("a group has a variable"),
    views,
    spans: Spans(spans),
    is_disputed: group.is_disputed,
  }
}

// Returns the area with only the chosen routines' variables, if any. It keeps its whole size.
// Returns none if every routine is chosen, as the area then needn't be built again.
pub fn Area.narrowed(
  self,
  listing: Listing,
  resolved: Resolution,
  group: Group,
  choice: Choice,
) -> Area? {
  proved require is_group_of(listing, resolved, group) and @root == group.root
  claim (result is none) == choice.has_all()
  claim if result is some(area) {
    area.root == @root and shows_chosen(listing, resolved, choice, area)
  }

  if choice.has_all() { return none }
  (views, spans) = views_of(listing, resolved, group, choice)
  Area { ..self, views, spans: Spans(spans) }
}

pub fn Area.divisions(self) -> Divisions {
  if @block is none { return :not_a_block }
  if @is_disputed { :disputed } else { :proposed(@spans.divisions()) }
}

// Returns the first of the variables that one of the area's spans stands for.
pub fn Area.variable_of(self, listing: Listing, span: Span) -> read Variable {
  listing.variables[@views[span.owner].variable]
}

fn views_of(
  listing: Listing,
  resolved: Resolution,
  group: Group,
  choice: Choice,
) -> (List<View>, List<Span>) {
  proved require every number in group.variables {
    root_of(listing, resolved, number) == group.root
  }

  claim every number in group.variables {
    if is_chosen(listing, choice, number) {
      any span in result.1 { shows(listing, resolved, result.0, span, number) }
    }
  }

  claim every span in result.1 {
    shows_only_declared(listing, resolved, result.0, span, group.root)
  }

  claim every view in result.0 { names_only_chosen(listing, choice, view) }

  var views = List<View>(), spans = List<Span>(), known = Map<(Text, Int, Shape), Size>()
  for at, number in group.variables {
    invariant spans.size == views.size
    invariant every owner, span in spans { span.owner == owner }
    invariant every key, owner in known {
      owner < views.size
        and listing.variables.get(views[owner].variable) is some(first)
        and key.0 == first.name
        and key.1 == spans[owner].start
        and key.2 == first.shape
    }

    invariant every done in 0..at {
      if is_chosen(listing, choice, group.variables[done]) {
        any span in spans { shows(listing, resolved, views, span, group.variables[done]) }
      }
    }

    invariant every span in spans {
      shows_only_declared(listing, resolved, views, span, group.root)
    }

    invariant every view in views { names_only_chosen(listing, choice, view) }

    variable = listing.variables[number]
    if not choice.has(variable.routine) { continue }
    start = resolved.place_of(listing, number).offset
    owner = known.get_or_insert((variable.name, start, variable.shape), views.size)
    if owner == views.size {
      views.push(View { variable: number, routines: [] })
      spans.push(Span {
        start,
        end: start + variable.size,
        kind: variable.shape.scalar.kind,
        owner,
      })
    }

    views[owner].routines.push(variable.routine)
    prove shows(listing, resolved, views, spans[owner], number)
  }

  (views, spans)
}

pub spec fn root_of(listing: Listing, resolved: Resolution, variable: Int) -> Int {
  resolved.solution.places.get(listing.blocks.size + variable)?.root else -1
}

pub spec fn start_of(listing: Listing, resolved: Resolution, variable: Int) -> Int {
  resolved.solution.places.get(listing.blocks.size + variable)?.offset else -1
}

// Whether a variable is in a block, or is joined to another.
pub spec fn is_shared(listing: Listing, resolved: Resolution, variable: Int) -> Bool {
  root = root_of(listing, resolved, variable)
  root < listing.blocks.size or any other in 0..listing.variables.size {
    other != variable and root_of(listing, resolved, other) == root
  }
}

// Whether one of the first `count` overlays is refused, and names a variable that has this root.
pub spec fn is_disputed(listing: Listing, resolved: Resolution, root: Int, count: Int) -> Bool {
  any number, overlay in listing.overlays {
    number < count
      and resolved.outcomes.get(number) is not some(:accepted)
      and (root_of(listing, resolved, overlay.first.variable) == root
        or root_of(listing, resolved, overlay.second.variable) == root)
  }
}

// Whether a group has every variable with its root, from every routine, and no other.
pub spec fn is_group_of(listing: Listing, resolved: Resolution, group: Group) -> Bool {
  group.is_disputed == is_disputed(listing, resolved, group.root, listing.overlays.size)
    and (every number in group.variables { root_of(listing, resolved, number) == group.root })
    and every number in 0..listing.variables.size {
      if root_of(listing, resolved, number) == group.root {
        any member in group.variables { member == number }
      }
    }
}

// Whether an area is the whole of what has its root, with every routine's variables and no others.
pub spec fn is_area_of(listing: Listing, resolved: Resolution, area: Area) -> Bool {
  area.is_disputed == is_disputed(listing, resolved, area.root, listing.overlays.size)
    and area.block == (if area.root < listing.blocks.size { some(area.root) } else { none })
    and shows_chosen(listing, resolved, Choice {}, area)
}

pub spec fn is_chosen(listing: Listing, choice: Choice, number: Int) -> Bool {
  listing.variables.get(number) is some(variable) and choice.has(variable.routine)
}

pub spec fn names_only_chosen(listing: Listing, choice: Choice, view: View) -> Bool {
  is_chosen(listing, choice, view.variable)
    and every routine in view.routines { choice.has(routine) }
}

// Whether an area shows every variable of a chosen routine that has its root, and no other.
pub spec fn shows_chosen(
  listing: Listing,
  resolved: Resolution,
  choice: Choice,
  area: Area,
) -> Bool {
  (every number in 0..listing.variables.size {
    if root_of(listing, resolved, number) == area.root and is_chosen(listing, choice, number) {
      any span in area.spans.items { shows(listing, resolved, area.views, span, number) }
    }
  })
    and (every span in area.spans.items {
      shows_only_declared(listing, resolved, area.views, span, area.root)
    })
    and every view in area.views { names_only_chosen(listing, choice, view) }
}

// Whether a span has a variable's solved place and full size, and its view has that variable's
// name, type, bounds and routine.
pub spec fn shows(
  listing: Listing,
  resolved: Resolution,
  views: [View],
  span: Span,
  number: Int,
) -> Bool {
  variable = listing.variables.get(number) else return false
  view = views.get(span.owner) else return false
  first = listing.variables.get(view.variable) else return false
  span.start == start_of(listing, resolved, number)
    and span.end == span.start + variable.size
    and span.kind == variable.shape.scalar.kind
    and first.name == variable.name
    and first.shape == variable.shape
    and view.routines.has(variable.routine)
}

// Whether a span shows a variable with this root for each routine that its view names.
pub spec fn shows_only_declared(
  listing: Listing,
  resolved: Resolution,
  views: [View],
  span: Span,
  root: Int,
) -> Bool {
  view = views.get(span.owner) else return false
  root_of(listing, resolved, view.variable) == root
    and shows(listing, resolved, views, span, view.variable)
    and every routine in view.routines {
      any number, variable in listing.variables {
        variable.routine == routine
          and root_of(listing, resolved, number) == root
          and shows(listing, resolved, views, span, number)
      }
    }
}

// In a sorted list, every item is in a run, and a run has every item with its key.
proof fn runs_are_whole(items: [Size], key: fn(Size) -> Int) {
  require items.sorted((a, b) => key(a) < key(b))
  decreases items.size
  claim every item in items {
    any run in items.chunks_by(key) { run.has(item) }
  }

  claim every run in items.chunks_by(key) {
    (every item in run { items.has(item) and key(item) == key(run[0]) }) and every item in items {
      if key(item) == key(run[0]) { run.has(item) }
    }
  }

  if items.size > 0 {
    runs = items.chunks_by(key)
    end = runs[0].size
    rest = items[end..]
    prove runs[0] == items[..end] and runs[1..] == rest.chunks_by(key)
    prove every at in 0..end { key(items[at]) == key(items[0]) }
    prove every at in end..items.size { key(items[at]) > key(items[0]) }
    runs_are_whole(rest, key)
    prove every run in runs[1..] { key(run[0]) > key(items[0]) }
  }
}
