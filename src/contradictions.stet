// Words each refused overlay, with the statements that it conflicts with.
import ./chain { Chain, Paths, Step }
import ./forest { TruePlace }
import ./listing { Element, Listing, Member, Origin, Overlay, counted }
import ./resolution { Resolution, are_pins_for, keeps_member, keeps_overlay }
import ./solver { Reason, is_anchored, lies_after }

type Statement = member(read Member) | overlay(read Overlay)

// Passes on one contradiction at a time, since together the chains can be far longer than the
// input.
pub fn write<E>(listing: Listing, resolved: Resolution, add: fn([u8]) fails E) {
  proved require are_pins_for(listing, resolved.pins, resolved.overlay_numbers)

  paths = Paths(resolved.pins, resolved.solution)
  for number, outcome in resolved.outcomes {
    overlay = listing.overlays[number]
    match outcome {
      :accepted => {}
      :out_of_bounds(element) => add(bounds_text(listing, overlay, element))
      :refused(pin, conflict) => {
        chain = paths.explain(resolved.pins, listing.blocks.size, pin, conflict)
        statements = chain.steps.map(step => statement_of(listing, resolved, step.pin))
        add(heading(listing, overlay, conclusion(listing, conflict.reason, chain)))
        add(chain_text(listing, statements, chain.steps, pin, overlay.origin.file))
      }
    }
  }
}

fn statement_of(listing: Listing, resolved: Resolution, pin: Size) -> Statement {
  if listing.members.get(pin) is some(member) { return :member(member) }
  :overlay(listing.overlays[resolved.overlay_numbers[pin - listing.members.size]])
}

// Returns a line for each statement, and a blank one.
fn chain_text(
  listing: Listing,
  statements: [Statement],
  steps: [Step],
  refused: Size,
  home: Size,
) -> Text {
  // The statements that are shown really conflict: every layout breaks one of them.
  proved require every layout: List<TruePlace> {
    if is_anchored(layout, listing.blocks.size) {
      any statement in statements { not keeps(listing, layout, statement) }
    }
  }

  // The distance that's shown beside a statement is just what that statement says.
  proved require statements.size == steps.size
  proved require every at, step in steps {
    every layout: List<TruePlace> {
      keeps(listing, layout, statements[at])
        == lies_after(layout, step.from, step.to, step.distance)
    }
  }

  var text = ""
  for at, step in steps {
    text.add("  {step_text(listing, statements[at], step, home)}")
    text.add(if step.pin == refused { "  (refused)\n" } else { "\n" })
  }

  text + "\n"
}

spec fn keeps(listing: Listing, layout: [TruePlace], statement: Statement) -> Bool {
  match statement {
    :member(member) => keeps_member(listing, layout, member)
    :overlay(overlay) => keeps_overlay(listing, layout, overlay)
  }
}

// A chain never leaves its routine, as the only way out is a block, and no area has two.
fn heading(listing: Listing, overlay: Overlay, problem: Str) -> Text {
  routine = listing.routines[listing.variables[overlay.first.variable].routine]
  Origin { file, line } = overlay.origin
  "{listing.files[file]}:{line}: contradiction in {routine}: {problem}\n"
}

// `home` is the file that the heading names, which goes without saying.
fn cited(listing: Listing, origin: Origin, home: Size) -> Text {
  if origin.file == home { return "line {origin.line}" }
  "line {origin.line} of {listing.files[origin.file]}"
}

fn bounds_text(listing: Listing, overlay: Overlay, element: Element) -> Text {
  variable = listing.variables[element.variable]
  declared = variable.bounds_origin else panic("only an array can be out of bounds")
  home = overlay.origin.file
  heading(listing, overlay, "{listing.element_text(element)} is out of bounds")
    + "  {cited(listing, declared, home)}: the array is {variable.declaration()}\n"
    + "  {overlay_text(listing, overlay, home)}  (refused)\n\n"
}

fn conclusion(listing: Listing, reason: Reason, chain: Chain) -> Text {
  (from, to) = (node_text(listing, chain.from), node_text(listing, chain.to))
  match reason {
    :apart => "{to} would start {distance_text(chain.distance)} itself"
    :two_blocks => "{from} and {to} would share storage"
    :before_block => "{to} would start {distance_text(chain.distance)} {from}"
  }
}

fn step_text(listing: Listing, statement: Statement, step: Step, home: Size) -> Text {
  match statement {
    :member(member) => member_text(listing, member, home)
    :overlay(overlay) => {
      (from, to) = (node_text(listing, step.from), node_text(listing, step.to))
      "{overlay_text(listing, overlay, home)} starts {to} {distance_text(step.distance)} {from}"
    }
  }
}

fn member_text(listing: Listing, member: Member, home: Size) -> Text {
  var text = "{cited(listing, member.origin, home)}: COMMON {listing.block_text(member.block)}"
  if member.first_origin != member.origin {
    text.add(", carrying on from {cited(listing, member.first_origin, home)},")
  }

  text + " starts {listing.variables[member.variable].name} at byte {member.offset}"
}

fn overlay_text(listing: Listing, overlay: Overlay, home: Size) -> Text {
  (first, second) = (listing.element_text(overlay.first), listing.element_text(overlay.second))
  "{cited(listing, overlay.origin, home)}: EQUIVALENCE ({first}, {second})"
}

fn node_text(listing: Listing, node: Size) -> Text {
  if node < listing.blocks.size { return listing.block_text(node) }
  listing.variables[node - listing.blocks.size].name
}

fn distance_text(distance: Int) -> Text {
  if distance == 0 { return "at the same byte as" }
  "{counted(distance.abs(), "byte")} {if distance > 0 { "after" } else { "before" }}"
}
