// Words each refused overlay, with the statements that it conflicts with.
import ./chain { Chain, Paths, Step }
import ./listing { Element, Listing, Member, Overlay, counted }
import ./resolution { Resolution }
import ./solver { Reason }

// Passes on one contradiction at a time, since together the chains can be far longer than the
// input.
pub fn write<E>(listing: Listing, resolved: Resolution, add: fn([u8]) fails E) {
  paths = Paths(resolved.pins, resolved.solution)
  for number, outcome in resolved.outcomes {
    overlay = listing.overlays[number]
    match outcome {
      :accepted => {}
      :out_of_bounds(element) => add(bounds_text(listing, overlay, element))
      :refused(pin, conflict) => {
        chain = paths.explain(resolved.pins, listing.blocks.size, pin, conflict)
        var text = heading(listing, overlay, conclusion(listing, conflict.reason, chain))
        for step in chain.steps {
          text.add("  {step_text(listing, resolved, step)}")
          text.add(if step.pin == pin { "  (refused)\n" } else { "\n" })
        }

        add(text + "\n")
      }
    }
  }
}

// A chain never leaves its routine, as the only way out is a block, and no area has two.
fn heading(listing: Listing, overlay: Overlay, problem: Str) -> Text {
  routine = listing.routines[listing.variables[overlay.first.variable].routine]
  "{routine.file}:{overlay.line}: contradiction in {routine.name}: {problem}\n"
}

fn bounds_text(listing: Listing, overlay: Overlay, element: Element) -> Text {
  variable = listing.variables[element.variable]
  heading(listing, overlay, "{listing.element_text(element)} is out of bounds")
    + "  line {variable.bounds_line}: the array is {variable.declaration()}\n"
    + "  {overlay_text(listing, overlay)}  (refused)\n\n"
}

fn conclusion(listing: Listing, reason: Reason, chain: Chain) -> Text {
  (from, to) = (node_text(listing, chain.from), node_text(listing, chain.to))
  match reason {
    :apart => "{to} would start {distance_text(chain.distance)} itself"
    :two_blocks => "{from} and {to} would share storage"
    :before_block => "{to} would start {distance_text(chain.distance)} {from}"
  }
}

fn step_text(listing: Listing, resolved: Resolution, step: Step) -> Text {
  if listing.members.get(step.pin) is some(member) { return member_text(listing, member) }
  overlay = listing.overlays[resolved.overlay_numbers[step.pin - listing.members.size]]
  (from, to) = (node_text(listing, step.from), node_text(listing, step.to))
  "{overlay_text(listing, overlay)} starts {to} {distance_text(step.distance)} {from}"
}

fn member_text(listing: Listing, member: Member) -> Text {
  var text = "line {member.line}: COMMON {listing.block_text(member.block)}"
  if member.first_line != member.line { text.add(", carrying on from line {member.first_line},") }
  text + " starts {listing.variables[member.variable].name} at byte {member.offset}"
}

fn overlay_text(listing: Listing, overlay: Overlay) -> Text {
  (first, second) = (listing.element_text(overlay.first), listing.element_text(overlay.second))
  "line {overlay.line}: EQUIVALENCE ({first}, {second})"
}

fn node_text(listing: Listing, node: Size) -> Text {
  if node < listing.blocks.size { return listing.block_text(node) }
  listing.variables[node - listing.blocks.size].name
}

fn distance_text(distance: Int) -> Text {
  if distance == 0 { return "at the same byte as" }
  "{counted(distance.abs(), "byte")} {if distance > 0 { "after" } else { "before" }}"
}
