// Solves pins, which say that a byte of one node is a byte of another.
//
// The first `block_count` nodes are the starts of the blocks, and the rest are variables. No sum
// here can overflow if the variables' sizes add up to an Int, since no area is longer than that.
import ./forest { Forest, Place, TruePlace }

pub data Spot { node: Size, offset: Int }
pub data Pin { first: Spot, second: Spot }

pub type Verdict =
  | joined   // It made one area out of two.
  | implied  // Earlier pins had already put its bytes together.
  | refused(Conflict)

pub type Reason =
  | apart         // Earlier pins put its bytes in different places.
  | two_blocks    // It would make two blocks share storage.
  | before_block  // It would put a variable before the start of a block.

// With the pin, `from` and `to` would be at a distance that they can't have. Earlier pins join
// `from` to the pin's first node, and `to` to its second.
pub data Conflict { reason: Reason, from: Size, to: Size }

// There's a place for each node and a verdict for each pin. A root is the start of its area.
pub data Solution { places: List<Place>, verdicts: List<Verdict> }

// Takes the pins in order, and refuses each that conflicts with those accepted before it.
pub fn solve(node_count: Size, block_count: Size, pins: [Pin]) -> Solution {
  require block_count <= node_count
  require every pin in pins { pin.first.node < node_count and pin.second.node < node_count }
  claim result.places.size == node_count and result.verdicts.size == pins.size

  // Every accepted pin has its two ends on exactly the same byte.
  claim every at, pin in pins {
    if result.verdicts[at] is not :refused(_) {
      first = result.places[pin.first.node]
      second = result.places[pin.second.node]
      first.root == second.root
        and first.offset + pin.first.offset == second.offset + pin.second.offset
    }
  }

  // No block is moved into another area, and nothing lies before the start of its area.
  claim every block in 0..block_count { result.places[block] == Place { root: block, offset: 0 } }
  claim every place in result.places { place.offset >= 0 }

  // A pin is refused only if no layout could keep it along with those accepted before it.
  claim every at, pin in pins {
    if result.verdicts[at] is :refused(_) {
      every layout: List<TruePlace> {
        if is_anchored(layout, block_count) and keeps_accepted(layout, pins, result.verdicts, at) {
          not holds(layout, pin)
        }
      }
    }
  }

  // Nothing is joined or placed except as the accepted pins force it to be.
  claim every layout: List<TruePlace> {
    if keeps_accepted(layout, pins, result.verdicts, pins.size) {
      has_places(layout, result.places)
    }
  }

  var areas = Forest(node_count), verdicts = List<Verdict>()
  for at, pin in pins {
    invariant areas.places.size == node_count and verdicts.size == at
    invariant every done in 0..at {
      if verdicts[done] is not :refused(_) { holds(areas.places, pins[done]) }
    }

    // The forest has only what the accepted pins force on every layout.
    invariant every layout: List<TruePlace> {
      if keeps_accepted(layout, pins, verdicts, at) { has_distances_of(layout, areas.places) }
    }

    invariant every done in 0..at {
      if verdicts[done] is :refused(_) {
        every layout: List<TruePlace> {
          if is_anchored(layout, block_count) and keeps_accepted(layout, pins, verdicts, done) {
            not holds(layout, pins[done])
          }
        }
      }
    }

    verdicts.push(apply(edit areas, block_count, pin))
  }

  spec solved = areas.places
  var places = List<Place>()
  for node in 0..node_count {
    invariant areas.places == solved and places.size == node

    places.push(areas.find(node))
  }

  Solution { places, verdicts }
}

// Whether a layout has a pin's two ends on the same byte.
pub spec fn holds(places: [TruePlace], pin: Pin) -> Bool {
  first = places.get(pin.first.node) else return false
  second = places.get(pin.second.node) else return false
  first.root == second.root and first.offset + pin.first.offset == second.offset + pin.second.offset
}

// Whether each block starts an area of its own, and no node lies before the start of its area.
pub spec fn is_anchored(places: [TruePlace], block_count: Int) -> Bool {
  every node, place in places {
    if node < block_count { place.root == node and place.offset == 0 } else { place.offset >= 0 }
  }
}

// Whether a layout keeps each of the first `count` pins that wasn't refused.
pub spec fn keeps_accepted(
  layout: [TruePlace],
  pins: [Pin],
  verdicts: [Verdict],
  count: Int,
) -> Bool {
  count <= pins.size
    and count <= verdicts.size
    and every at in 0..count { verdicts[at] is :refused(_) or holds(layout, pins[at]) }
}

// Whether a layout starts `to` exactly `distance` bytes after `from`.
pub spec fn lies_after(layout: [TruePlace], from: Int, to: Int, distance: Int) -> Bool {
  first = layout.get(from) else return false
  last = layout.get(to) else return false
  first.root == last.root and last.offset == first.offset + distance
}

// Whether a layout has each node as far from its root as a solution does.
pub spec fn has_places(layout: [TruePlace], places: [Place]) -> Bool {
  every node, place in places {
    place.root == node or lies_after(layout, place.root, node, place.offset)
  }
}

// The same, for a forest that's still being built.
spec fn has_distances_of(layout: [TruePlace], places: [TruePlace]) -> Bool {
  every node, place in places {
    place.root == node or lies_after(layout, place.root, node, place.offset)
  }
}

fn apply(edit areas: Forest, block_count: Size, pin: Pin) -> Verdict {
  proved require pin.first.node < areas.places.size and pin.second.node < areas.places.size
  proved require is_anchored(areas.places, block_count)
  claim areas.places.size == old areas.places.size and is_anchored(areas.places, block_count)
  claim if result is not :refused(_) { holds(areas.places, pin) }
  claim every earlier: Pin {
    if holds(old areas.places, earlier) { holds(areas.places, earlier) }
  }

  claim every layout: List<TruePlace> {
    if has_distances_of(layout, old areas.places) {
      if result is :refused(_) {
        has_distances_of(layout, areas.places)
          and not (is_anchored(layout, block_count) and holds(layout, pin))
      } else if holds(layout, pin) {
        has_distances_of(layout, areas.places)
      } else {
        true
      }
    }
  }

  first = areas.find(pin.first.node)
  second = areas.find(pin.second.node)

  // How far the second area has to start after the first.
  gap = (first.offset + pin.first.offset) - (second.offset + pin.second.offset)
  if first.root == second.root {
    if gap == 0 { return :implied }
    return :refused(Conflict { reason: :apart, from: pin.second.node, to: pin.second.node })
  }

  if first.root < block_count and second.root < block_count {
    return :refused(Conflict { reason: :two_blocks, from: first.root, to: second.root })
  }

  // The area that starts earlier keeps its root. In a tie a block does, having the lower number.
  is_first_earlier = gap > 0 or (gap == 0 and first.root < second.root)
  (earlier, later) = if is_first_earlier {
    (first.root, second.root)
  } else {
    (second.root, first.root)
  }

  if later < block_count {
    return :refused(Conflict { reason: :before_block, from: first.root, to: second.root })
  }

  areas.attach(later, Place { root: earlier, offset: gap.abs() })
  :joined
}
