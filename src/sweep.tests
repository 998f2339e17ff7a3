import ./shape { Kind }

type Start = Int where 0 <= it < 12
type Length = Int where 1 <= it <= 6

// Returns each stretch's bytes, the numbers of the rows on it, and whether it's flagged.
fn stretches(rows: [(Start, Length, Kind)]) -> List<(Int, Int, List<Size>, Bool)> {
  var sweep = Sweep(Spans(List.filled_by(rows.size, owner => {
    (start, length, kind) = rows[owner]
    Span { start, end: start + length, kind, owner }
  })))

  var found = List<(Int, Int, List<Size>, Bool)>()
  while sweep.advance() {
    owners = sweep.covering.map(span => span.owner)
    found.push((sweep.start, sweep.end, owners, sweep.has_integer_over_float()))
  }

  found
}

test "only the bytes that an integer and a float share are flagged" {
  expect stretches([(3, 4, :integer), (0, 4, :real), (6, 2, :logical), (8, 4, :complex)]) == [
    (0, 3, [1], false),
    (3, 4, [1, 0], true),
    (4, 6, [0], false),
    (6, 7, [0, 2], false),
    (7, 8, [2], false),
    (8, 12, [3], false),
  ]
  expect stretches([]).is_empty()
}

test "each span is listed once, and stretches are as long as they can be" (
  rows: List<(Start, Length, Kind)>,
) {
  for (_, end, owners, _) in stretches(rows) {
    expect Set.of(owners).size == owners.size
    expect rows.any(row => row.0 == end or row.0 + row.1 == end)
  }
}
