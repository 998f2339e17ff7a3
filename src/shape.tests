fn doubles(dimensions: [(Int, Int)]) -> Shape {
  Shape {
    scalar: Scalar { kind: :real, size: 8 },
    dimensions: dimensions.map(((low, high)) => Bounds { low, high }),
  }
}

test "elements are stored column by column, from their lower bounds" {
  shape = doubles([(0, 1), (-1, 1), (5, 6)])
  var offset = 0
  for k in 5..=6 {
    for j in -1..=1 {
      for i in 0..=1 {
        expect shape.offset_of([i, j, k]) == offset
        expect shape.subscripts_at(offset) == [i, j, k]
        expect shape.subscripts_at(offset + 7) == [i, j, k]
        offset += 8
      }
    }
  }

  expect shape.byte_count() == offset
}

test "each subscript has to be within its own bounds, even if the byte is in the array" {
  shape = doubles([(1, 2), (1, 3)])
  expect shape.offset_of([3, 1]) is none
  expect shape.offset_of([0, 2]) is none
  expect shape.offset_of([1, Int.min_value()]) is none
}

test "a variable with no dimensions is one element" {
  expect doubles([]).byte_count() == 8
  expect doubles([]).offset_of([]) == 0
}

test "a size that doesn't fit in an Int is refused" {
  expect doubles([(1, (1 << 60) - 1)]).byte_count() == Int.max_value() - 7
  expect doubles([(1, 1 << 60)]).byte_count() is none
  expect doubles([(Int.min_value(), Int.max_value())]).byte_count() is none
  expect doubles([(1, 1 << 32), (1, 1 << 32)]).byte_count() is none
}

test "an alignment is the element's size, or half of it for COMPLEX, or 1 for CHARACTER" {
  size = each(1, 2, 4, 8, 16)
  expect Scalar { kind: each(Kind.integer, Kind.real, Kind.logical), size }.alignment() == size
  expect Scalar { kind: :complex, size: 2 * size }.alignment() == size
  expect Scalar { kind: :character, size }.alignment() == 1
}
