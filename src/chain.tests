import ./solver { Spot }

type Node = Int where 0 <= it < 7
type Offset = Int where 0 <= it < 3
type BlockCount = Int where 0 <= it <= 2

fn pins_of(rows: [(Node, Offset, Node, Offset)]) -> List<Pin> {
  rows.map(row => Pin {
    first: Spot { node: row.0, offset: row.1 },
    second: Spot { node: row.2, offset: row.3 },
  })
}

// Returns the number and the chain of each refused pin.
fn chains(pins: [Pin], block_count: BlockCount) -> List<(Size, Chain)> {
  solution = solver.solve(7, block_count, pins)
  paths = Paths(pins, solution)
  var found = List<(Size, Chain)>()
  for number, verdict in solution.verdicts {
    if verdict is :refused(conflict) {
      found.push((number, paths.explain(pins, block_count, number, conflict)))
    }
  }

  found
}

test "a cycle's chain leaves out the pins that have no part in it" {
  pins = pins_of([(0, 0, 5, 0), (0, 1, 1, 0), (1, 0, 4, 0), (2, 0, 1, 2), (0, 0, 2, 0)])
  [(4, chain)] = chains(pins, 0) else panic("expected one chain")
  expect chain.steps.map(step => (step.pin, step.to, step.distance))
    == [(3, 1, -2), (1, 0, -1), (4, 2, 0)]
  expect (chain.from, chain.to, chain.distance) == (2, 2, -3)
}

test "a chain runs from a block to the variable that would start before it" {
  pins = pins_of([(0, 1, 1, 0), (3, 2, 2, 0), (2, 0, 1, 0)])
  [(2, chain)] = chains(pins, 1) else panic("expected one chain")
  expect chain.steps.map(step => step.pin) == [0, 2, 1]
  expect (chain.from, chain.to, chain.distance) == (0, 3, -1)
}

test "every chain is refused by itself, and makes no detour" (
  rows: List<(Node, Offset, Node, Offset)>,
  block_count: BlockCount,
) {
  pins = pins_of(rows)
  for (refused, chain) in chains(pins, block_count) {
    expect chain.steps.count(step => step.pin == refused) == 1
    expect chain.steps.all(step => step.pin <= refused)

    alone = chain.steps.map(step => pins[step.pin])
    expect chains(alone, block_count).size > 0
    expect Set.of(chain.steps.map(step => step.from)).size == chain.steps.size
    expect Set.of(chain.steps.map(step => step.to)).size == chain.steps.size
  }
}
