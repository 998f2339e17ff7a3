// Explains a refused pin by a chain of pins that can't all hold.
import ./forest { TruePlace }
import ./solver { Conflict, Pin, Solution, holds, is_anchored, lies_after }

// A pin, read in one direction: it makes `to` start `distance` bytes after `from`.
pub data Step { pin: Size, from: Size, to: Size, distance: Int }

// Steps that lead from one node to another, and the sum of their distances.
pub data Chain { from: Size, to: Size, distance: Int, steps: List<Step> }

// The pins that joined two areas form a forest, so there's just one path between two nodes.
// Union-find's own links won't do, since they skip over the pins.
pub type Paths { branches: List<Branch> }

// `pin` leads toward the root of the node's tree, and a parent's `rank` is above its children's.
data Branch { pin: Size, rank: Size }

// Roots the trees by plucking leaves. A node keeps the XOR of its pins' numbers, which is the
// number of its last pin once it's a leaf, so there's no need for lists of neighbors.
pub fn Paths.new(pins: [Pin], solution: Solution) -> Paths {
  node_count = solution.places.size
  var branches = List.filled(node_count, Branch { pin: 0, rank: node_count })
  var degrees = List.filled(node_count, 0)
  for number, pin in pins {
    if solution.verdicts[number] is not :joined { continue }
    for node in [pin.first.node, pin.second.node] {
      branches[node].pin ^= number
      degrees[node] += 1
    }
  }

  var plucked = 0
  for node in 0..node_count {
    var leaf = node
    while degrees[leaf] == 1 {
      number = branches[leaf].pin
      parent = other_end(pins[number], leaf)
      branches[leaf].rank = plucked
      plucked += 1
      degrees[leaf] = 0
      branches[parent].pin ^= number
      degrees[parent] -= 1
      leaf = parent
    }
  }

  Paths { branches }
}

fn other_end(pin: Pin, node: Size) -> Size {
  if pin.first.node == node { pin.second.node } else { pin.first.node }
}

// Returns the numbers of the pins that lead from one node to another in the same tree.
fn Paths.between(self, pins: [Pin], from: Size, to: Size) -> List<Size> {
  var outward = List<Size>(), inward = List<Size>(), near = from, far = to
  while near != far {
    if @branches[near].rank < @branches[far].rank {
      outward.push(@branches[near].pin)
      near = other_end(pins[@branches[near].pin], near)
    } else {
      inward.push(@branches[far].pin)
      far = other_end(pins[@branches[far].pin], far)
    }
  }

  for number in reverse inward { outward.push(number) }
  outward
}

// Returns a chain of accepted pins and the refused one. If it reaches a block, it starts at one.
pub fn Paths.explain(
  self,
  pins: [Pin],
  block_count: Size,
  refused: Size,
  conflict: Conflict,
) -> Chain {
  // However the variables are laid out, one of the chain's pins is broken.
  claim every layout: List<TruePlace> {
    if is_anchored(layout, block_count) {
      any step in result.steps { not holds(layout, pins[step.pin]) }
    }
  }

  claim every step in result.steps { is_step_of(pins, step) }

  var route = @between(pins, conflict.from, pins[refused].first.node)
  route.push(refused)
  route.append(@between(pins, pins[refused].second.node, conflict.to))
  is_backward = conflict.reason is :before_block and conflict.to < block_count
  if is_backward { route.reverse() }

  chain = follow(pins, if is_backward { conflict.to } else { conflict.from }, route)
  if not is_impossible(chain, block_count) { panic("a refused pin's chain has no conflict") }
  chain
}

fn is_impossible(chain: Chain, block_count: Size) -> Bool {
  if chain.steps.is_empty() { return false }
  if chain.from == chain.to { return chain.distance != 0 }
  chain.from < block_count and (chain.to < block_count or chain.distance < 0)
}

// Adds up the distances along a route of pins.
fn follow(pins: [Pin], from: Size, route: [Size]) -> Chain {
  claim every step in result.steps { is_step_of(pins, step) }
  claim every layout: List<TruePlace> {
    if all_hold(layout, pins, result.steps) and result.steps.size > 0 {
      lies_after(layout, result.from, result.to, result.distance)
    }
  }

  var steps = List<Step>(), at = from, total = 0
  for number in route {
    invariant steps.size > 0 or (at == from and total == 0)

    // Any layout that keeps the steps so far has `at` exactly `total` bytes after `from`.
    invariant every layout: List<TruePlace> {
      if all_hold(layout, pins, steps) and steps.size > 0 { lies_after(layout, from, at, total) }
    }

    pin = pins[number]
    (near, far) = if pin.first.node == at {
      (pin.first, pin.second)
    } else {
      (pin.second, pin.first)
    }

    if near.node != at { panic("a route's pins don't meet") }
    distance = near.offset - far.offset
    steps.push(Step { pin: number, from: at, to: far.node, distance })
    total += distance
    at = far.node
  }

  Chain { from, to: at, distance: total, steps }
}

// Whether a step says what its pin does, in one direction or the other.
pub spec fn is_step_of(pins: [Pin], step: Step) -> Bool {
  pin = pins.get(step.pin) else return false
  distance = pin.first.offset - pin.second.offset
  (step.from == pin.first.node and step.to == pin.second.node and step.distance == distance)
    or (step.from == pin.second.node and step.to == pin.first.node and step.distance == -distance)
}

spec fn all_hold(layout: [TruePlace], pins: [Pin], steps: [Step]) -> Bool {
  every step in steps { step.pin < pins.size and holds(layout, pins[step.pin]) }
}
