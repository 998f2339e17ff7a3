fn pin(first: (Size, Int), second: (Size, Int)) -> Pin {
  Pin {
    first: Spot { node: first.0, offset: first.1 },
    second: Spot { node: second.0, offset: second.1 },
  }
}

fn refused(reason: Reason, from: Size, to: Size) -> Verdict {
  :refused(Conflict { reason, from, to })
}

test "an area's root is the node that starts first" {
  solution = solve(3, 0, [pin((0, 0), (1, 8)), pin((2, 4), (1, 0))])
  expect solution.verdicts == [:joined, :joined]
  expect solution.places.map(place => (place.root, place.offset)) == [(2, 12), (2, 4), (2, 0)]
}

test "a cycle is implied if its distances agree, and refused if they don't" {
  pins = [pin((0, 8), (1, 0)), pin((1, 8), (2, 0)), pin((0, 17), (2, 0)), pin((0, 20), (2, 4))]
  expect solve(3, 0, pins).verdicts == [:joined, :joined, refused(:apart, 2, 2), :implied]
}

test "two blocks are never joined" {
  pins = [pin((0, 0), (2, 0)), pin((1, 0), (3, 0)), pin((2, 0), (3, 0))]
  expect solve(4, 2, pins).verdicts[2] == refused(:two_blocks, 0, 1)
}

test "a variable may start at a block's first byte, but not before it" {
  pins = [pin((1, 4), (2, 0)), pin((2, 0), (0, 3)), pin((2, 0), (0, 4))]
  solution = solve(3, 1, pins)
  expect solution.verdicts == [:joined, refused(:before_block, 1, 0), :joined]
  expect solution.places.map(place => (place.root, place.offset)) == [(0, 0), (0, 0), (0, 4)]
}
