// Turns a listing into pins, and solves them.
import ./forest { Place }
import ./listing { Element, Listing, Overlay }
import ./shape { elements_before }
import ./solver { Conflict, Pin, Solution, Spot }

pub type Outcome = accepted | out_of_bounds(Element) | refused(pin: Size, Conflict)

// The pins begin with one for each member, so no overlay can move a member from its place.
// `overlay_numbers` says which overlay each of the others is. There's an outcome for each overlay.
pub data Resolution {
  pins: List<Pin>,
  overlay_numbers: List<Size>,
  solution: Solution,
  outcomes: List<Outcome>,
}

pub fn node_of(listing: Listing, variable: Size) -> Size { listing.blocks.size + variable }

pub fn Resolution.place_of(self, listing: Listing, variable: Size) -> Place {
  @solution.places[node_of(listing, variable)]
}

pub fn Resolution.refused_count(self) -> Size {
  @outcomes.count(outcome => outcome is not :accepted)
}

pub fn resolve(listing: Listing) -> Resolution {
  claim result.outcomes.size == listing.overlays.size

  // Every accepted overlay puts its two elements at exactly the same byte.
  claim every number, overlay in listing.overlays {
    if result.outcomes[number] is :accepted {
      first = result.solution.places[listing.blocks.size + overlay.first.variable]
      second = result.solution.places[listing.blocks.size + overlay.second.variable]
      first.root == second.root
        and first.offset + byte_within(listing, overlay.first)
          == second.offset + byte_within(listing, overlay.second)
    }
  }

  var pins = listing.members.map(member => Pin {
    first: Spot { node: member.block, offset: member.offset },
    second: Spot { node: node_of(listing, member.variable), offset: 0 },
  })

  var overlay_numbers = List<Size>(), pin_numbers = List<Size?>()
  for number, overlay in listing.overlays {
    invariant pin_numbers.size == number
    invariant every done in 0..number {
      if pin_numbers[done] is some(pin) {
        pin < pins.size and is_pin_for(listing, listing.overlays[done], pins[pin])
      }
    }

    if spot_of(listing, overlay.first) is some(first)
        and spot_of(listing, overlay.second) is some(second) {
      pin_numbers.push(pins.size)
      overlay_numbers.push(number)
      pins.push(Pin { first, second })
    } else {
      pin_numbers.push(none)
    }
  }

  solution = solver.solve(listing.blocks.size + listing.variables.size, listing.blocks.size, pins)
  if not solution.verdicts[..listing.members.size].all(verdict => verdict is :joined) {
    panic("a variable is a member twice")
  }

  outcomes = List.filled_by(pin_numbers.size, number => {
    outcome_of(listing, listing.overlays[number], pin_numbers[number], solution)
  })

  Resolution { pins, overlay_numbers, solution, outcomes }
}

fn outcome_of(
  listing: Listing,
  overlay: Overlay,
  pin_number: Size?,
  solution: Solution,
) -> Outcome {
  pin = pin_number else {
    is_first = spot_of(listing, overlay.first) is none
    return :out_of_bounds(if is_first { overlay.first } else { overlay.second })
  }

  if solution.verdicts[pin] is :refused(conflict) { :refused(pin, conflict) } else { :accepted }
}

// Returns none if the element is out of bounds.
fn spot_of(listing: Listing, element: Element) -> Spot? {
  claim if result is some(spot) { is_spot_for(listing, element, spot) }

  node = node_of(listing, element.variable)
  variable = listing.variables[element.variable]
  if element.subscripts.is_empty() { return Spot { node, offset: 0 } }
  Spot { node, offset: try variable.shape.offset_of(element.subscripts) }
}

spec fn byte_within(listing: Listing, element: Element) -> Int {
  variable = listing.variables.get(element.variable) else return 0
  variable.shape.scalar.size * elements_before(variable.shape.dimensions, element.subscripts)
}

spec fn is_spot_for(listing: Listing, element: Element, spot: Spot) -> Bool {
  spot.node == listing.blocks.size + element.variable
    and spot.offset == byte_within(listing, element)
}

spec fn is_pin_for(listing: Listing, overlay: Overlay, pin: Pin) -> Bool {
  is_spot_for(listing, overlay.first, pin.first)
    and is_spot_for(listing, overlay.second, pin.second)
}
