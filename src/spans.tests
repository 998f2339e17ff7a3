type Start = Int where 0 <= it < 12
type Length = Int where 1 <= it <= 6

fn spans_of(rows: [(Start, Length, Kind)]) -> Spans {
  Spans(List.filled_by(rows.size, owner => {
    (start, length, kind) = rows[owner]
    Span { start, end: start + length, kind, owner }
  }))
}

test "a division needs every routine to have a boundary there" {
  first = [(0, 4), (4, 4), (8, 2), (10, 2)]
  second = [(0, 2), (2, 6), (8, 4)]
  expect spans_of((first[..] + second).map(row => (row.0, row.1, Kind.real))).divisions() == [8]
}

test "a long variable hides the boundaries of those that start after it" {
  expect spans_of([(2, 1, :real), (1, 1, :real), (0, 6, :real), (6, 1, :real)]).divisions() == [6]
  expect spans_of([]).divisions() == []
}

test "divisions are in order, and none is repeated" (rows: List<(Start, Length, Kind)>) {
  expect spans_of(rows).divisions() == List.filled_by(12, byte => byte).filter(byte => {
    byte > 0
      and rows.any(row => row.0 == byte)
      and not rows.any(row => row.0 < byte < row.0 + row.1)
  })
}
