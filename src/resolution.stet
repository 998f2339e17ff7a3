// Turns a listing into pins, and solves them.
import ./forest { Place, TruePlace }
import ./listing { Element, Listing, Member, Overlay }
import ./shape { elements_before }
import ./solver {
  Conflict, Pin, Solution, Spot, has_places, is_anchored, keeps_accepted, lies_after,
}

pub type Outcome = accepted | out_of_bounds(Element) | refused(pin: Size, Conflict)

// The pins begin with one for each member, so no overlay can move a member from its place.
// `overlay_numbers` says which overlay each of the others is. There's an outcome for each overlay.
pub data Resolution {
  pins: List<Pin>,
  overlay_numbers: List<Size>,
  solution: Solution,
  outcomes: List<Outcome>,
}

pub fn node_of(listing: Listing, variable: Size) -> Size { listing.blocks.size + variable }

pub fn Resolution.place_of(self, listing: Listing, variable: Size) -> Place {
  @solution.places[node_of(listing, variable)]
}

pub fn Resolution.refused_count(self) -> Size {
  @outcomes.count(outcome => outcome is not :accepted)
}

pub fn resolve(listing: Listing) -> Resolution {
  require every member in listing.members { member.block < listing.blocks.size }
  claim result.outcomes.size == listing.overlays.size
  claim result.solution.places.size == listing.blocks.size + listing.variables.size
  claim are_pins_for(listing, result.pins, result.overlay_numbers)

  // Every member lies where its COMMON statement puts it.
  claim every member in listing.members {
    result.solution.places[listing.blocks.size + member.variable]
      == Place { root: member.block, offset: member.offset }
  }

  // No block is moved into another, and nothing lies before the start of its block.
  claim every block in 0..listing.blocks.size {
    result.solution.places[block] == Place { root: block, offset: 0 }
  }

  claim every place in result.solution.places { place.offset >= 0 }

  // Every accepted overlay puts its two elements at exactly the same byte.
  claim every number, overlay in listing.overlays {
    if result.outcomes[number] is :accepted {
      first = result.solution.places[listing.blocks.size + overlay.first.variable]
      second = result.solution.places[listing.blocks.size + overlay.second.variable]
      first.root == second.root
        and first.offset + byte_within(listing, overlay.first)
          == second.offset + byte_within(listing, overlay.second)
    }
  }

  // An overlay is called out of bounds exactly when it is, and the element that's blamed is.
  claim every number, overlay in listing.overlays {
    if result.outcomes[number] is :out_of_bounds(element) {
      (element == overlay.first or element == overlay.second) and not is_in_bounds(listing, element)
    } else {
      are_in_bounds(listing, overlay)
    }
  }

  // Any other is refused only if no layout could keep it along with what was accepted before it.
  claim every number, overlay in listing.overlays {
    if result.outcomes[number] is :refused(_, _) {
      every layout: List<TruePlace> {
        if keeps_earlier(listing, layout, result.outcomes, number) {
          not keeps_overlay(listing, layout, overlay)
        }
      }
    }
  }

  // The places are the only ones that COMMON and the accepted overlays allow, so no alias is made
  // up.
  claim every layout: List<TruePlace> {
    if keeps_earlier(listing, layout, result.outcomes, listing.overlays.size) {
      has_places(layout, result.solution.places)
    }
  }

  (pins, overlay_numbers, pin_numbers) = pins_for(listing)
  solution = solver.solve(listing.blocks.size + listing.variables.size, listing.blocks.size, pins)
  if not solution.verdicts[..listing.members.size].all(verdict => verdict is :joined) {
    panic("a variable is a member twice")
  }

  outcomes = List.filled_by(pin_numbers.size, number => {
    outcome_of(listing, listing.overlays[number], pin_numbers[number], solution)
  })

  // A layout that keeps the statements before an overlay keeps the pins before its own.
  prove every number, own in pin_numbers {
    every layout: List<TruePlace> {
      if own is some(pin) and keeps_earlier(listing, layout, outcomes, number) {
        keeps_accepted(layout, pins, solution.verdicts, pin)
      }
    }
  }

  Resolution { pins, overlay_numbers, solution, outcomes }
}

// Returns the pins, the overlay behind each that isn't a member's, and each overlay's pin.
fn pins_for(listing: Listing) -> (List<Pin>, List<Size>, List<Size?>) {
  claim are_pins_for(listing, result.0, result.1)
  claim result.2.size == listing.overlays.size and are_inverse(listing, result.1, result.2)
  claim every number, overlay in listing.overlays {
    (result.2[number] is not none) == are_in_bounds(listing, overlay)
  }

  var pins = listing.members.map(member => Pin {
    first: Spot { node: member.block, offset: member.offset },
    second: Spot { node: node_of(listing, member.variable), offset: 0 },
  })

  var overlay_numbers = List<Size>(), pin_numbers = List<Size?>()
  for number, overlay in listing.overlays {
    invariant are_pins_for(listing, pins, overlay_numbers)
    invariant pin_numbers.size == number and are_inverse(listing, overlay_numbers, pin_numbers)

    if spot_of(listing, overlay.first) is some(first)
        and spot_of(listing, overlay.second) is some(second) {
      pin_numbers.push(pins.size)
      overlay_numbers.push(number)
      pins.push(Pin { first, second })
    } else {
      pin_numbers.push(none)
    }
  }

  (pins, overlay_numbers, pin_numbers)
}

fn outcome_of(
  listing: Listing,
  overlay: Overlay,
  pin_number: Size?,
  solution: Solution,
) -> Outcome {
  pin = pin_number else {
    is_first = spot_of(listing, overlay.first) is none
    return :out_of_bounds(if is_first { overlay.first } else { overlay.second })
  }

  if solution.verdicts[pin] is :refused(conflict) { :refused(pin, conflict) } else { :accepted }
}

// Returns none if the element is out of bounds.
fn spot_of(listing: Listing, element: Element) -> Spot? {
  claim (result is not none) == is_in_bounds(listing, element)
  claim if result is some(spot) { is_spot_for(listing, element, spot) }

  node = node_of(listing, element.variable)
  variable = listing.variables[element.variable]
  if element.subscripts.is_empty() { return Spot { node, offset: 0 } }
  Spot { node, offset: try variable.shape.offset_of(element.subscripts) }
}

// Whether a layout has every member in its place, and keeps the accepted ones among the first
// `count` overlays.
pub spec fn keeps_earlier(
  listing: Listing,
  layout: [TruePlace],
  outcomes: [Outcome],
  count: Int,
) -> Bool {
  is_anchored(layout, listing.blocks.size)
    and (every member in listing.members { keeps_member(listing, layout, member) })
    and every number, overlay in listing.overlays {
      if number < count and outcomes.get(number) is some(:accepted) {
        keeps_overlay(listing, layout, overlay)
      }
    }
}

pub spec fn keeps_member(listing: Listing, layout: [TruePlace], member: Member) -> Bool {
  lies_after(layout, member.block, listing.blocks.size + member.variable, member.offset)
}

// Whether a layout has an overlay's two elements at the same byte.
pub spec fn keeps_overlay(listing: Listing, layout: [TruePlace], overlay: Overlay) -> Bool {
  lies_after(
    layout,
    listing.blocks.size + overlay.first.variable,
    listing.blocks.size + overlay.second.variable,
    byte_within(listing, overlay.first) - byte_within(listing, overlay.second),
  )
}

spec fn are_in_bounds(listing: Listing, overlay: Overlay) -> Bool {
  is_in_bounds(listing, overlay.first) and is_in_bounds(listing, overlay.second)
}

spec fn is_in_bounds(listing: Listing, element: Element) -> Bool {
  variable = listing.variables.get(element.variable) else return false
  every at, subscript in element.subscripts {
    variable.shape.dimensions.get(at) is some(bounds) and bounds.low <= subscript <= bounds.high
  }
}

spec fn byte_within(listing: Listing, element: Element) -> Int {
  variable = listing.variables.get(element.variable) else return 0
  variable.shape.scalar.size * elements_before(variable.shape.dimensions, element.subscripts)
}

spec fn is_spot_for(listing: Listing, element: Element, spot: Spot) -> Bool {
  spot.node == listing.blocks.size + element.variable
    and spot.offset == byte_within(listing, element)
}

spec fn is_pin_for(listing: Listing, overlay: Overlay, pin: Pin) -> Bool {
  is_spot_for(listing, overlay.first, pin.first)
    and is_spot_for(listing, overlay.second, pin.second)
}

spec fn is_member_pin(listing: Listing, member: Member, pin: Pin) -> Bool {
  pin.first.node == member.block
    and pin.first.offset == member.offset
    and pin.second.node == listing.blocks.size + member.variable
    and pin.second.offset == 0
}

// Whether each pin says what its member or overlay does.
pub spec fn are_pins_for(listing: Listing, pins: [Pin], overlay_numbers: [Size]) -> Bool {
  pins.size == listing.members.size + overlay_numbers.size
    and (every at, member in listing.members { is_member_pin(listing, member, pins[at]) })
    and every at, number in overlay_numbers {
      number < listing.overlays.size
        and is_pin_for(listing, listing.overlays[number], pins[listing.members.size + at])
    }
}

// Whether each of the two numberings undoes the other, and they keep the overlays' order.
spec fn are_inverse(listing: Listing, overlay_numbers: [Size], pin_numbers: [Size?]) -> Bool {
  first = listing.members.size
  (every at, number in overlay_numbers {
    number < pin_numbers.size and pin_numbers[number] is some(pin) and pin == first + at
  })
    and (every number, own in pin_numbers {
      if own is some(pin) {
        first <= pin < first + overlay_numbers.size and overlay_numbers[pin - first] == number
      }
    })
    and every i in 0..overlay_numbers.size {
      every j in 0..i { overlay_numbers[j] < overlay_numbers[i] }
    }
}
