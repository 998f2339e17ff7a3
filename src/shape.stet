// What a variable is made of, and where each of its elements lies inside it.

pub table Kind | keyword: Str | is_float: Bool {
  integer      | "INTEGER"    | false
  real         | "REAL"       | true
  complex      | "COMPLEX"    | true
  logical      | "LOGICAL"    | false
  character    | "CHARACTER"  | false
}

pub type ByteCount = Int where it >= 1

// The type of one element, such as REAL*8. A COMPLEX is two REALs.
pub data Scalar { kind: Kind, size: ByteCount } where kind is not :complex or size % 2 == 0

// A variable is aligned if it starts at a multiple of this.
pub fn Scalar.alignment(self) -> ByteCount {
  match @kind {
    :integer | :real | :logical => @size
    :complex => @size / 2
    :character => 1
  }
}

Scalar is Shown {
  fn text(self) -> Text { "{@kind.keyword}*{@size}" }
}

// The subscripts of one dimension. Both ends are included.
pub data Bounds { low: Int, high: Int } where low <= high

Bounds is Shown {
  fn text(self) -> Text {
    if @low == 1 { "{@high}" } else { "{@low}:{@high}" }
  }
}

// A variable that isn't an array has no dimensions, and one element.
pub data Shape { scalar: Scalar, dimensions: List<Bounds> }

pub spec fn element_count(dimensions: [Bounds]) -> Int {
  claim result >= 1

  first = dimensions.first() else return 1
  (first.high - first.low + 1) * element_count(dimensions[1..])
}

// How many elements are stored before this one. The first subscript varies fastest.
pub spec fn elements_before(dimensions: [Bounds], subscripts: [Int]) -> Int {
  if dimensions.size == 0 or subscripts.size == 0 { return 0 }
  first = dimensions[0]
  whole_columns = elements_before(dimensions[1..], subscripts[1..])
  subscripts[0] - first.low + (first.high - first.low + 1) * whole_columns
}

// Returns the variable's size, or none if that doesn't fit in an Int.
pub fn Shape.byte_count(self) -> ByteCount? {
  claim if result is some(bytes) { bytes == @scalar.size * element_count(@dimensions) }

  var count = 1
  for bounds in reverse @dimensions {
    extent = try (try bounds.high.checked_sub(bounds.low)).checked_add(1)
    count = try count.checked_mul(extent)
  }

  try count.checked_mul(@scalar.size)
}

// Returns the byte at which an element starts, or none if a subscript is out of bounds.
pub fn Shape.offset_of(self, subscripts: [Int]) -> Int? {
  require subscripts.size == @dimensions.size
  claim (result is not none)
    == every at, bounds in @dimensions { bounds.low <= subscripts[at] <= bounds.high }
  claim if result is some(offset) {
    offset == @scalar.size * elements_before(@dimensions, subscripts)
  }

  // An element never sticks out of its variable.
  claim if result is some(offset) {
    0 <= offset and offset + @scalar.size <= @scalar.size * element_count(@dimensions)
  }

  var index = 0
  for at, bounds in reverse @dimensions {
    invariant 0 <= index < element_count(@dimensions[at..])

    if not bounds.low <= subscripts[at] <= bounds.high { return none }
    index = subscripts[at] - bounds.low + (bounds.high - bounds.low + 1) * index
  }

  index * @scalar.size
}

// Returns the subscripts of the element that holds one of the variable's bytes.
pub fn Shape.subscripts_at(self, offset: Int) -> List<Int> {
  require offset >= 0
  claim result.size == @dimensions.size
  claim every at, bounds in @dimensions { bounds.low <= result[at] <= bounds.high }
  claim if offset < @scalar.size * element_count(@dimensions) {
    elements_before(@dimensions, result) == offset / @scalar.size
  }

  var subscripts = List<Int>(), index = offset / @scalar.size
  for at, bounds in @dimensions {
    invariant index >= 0 and subscripts.size == at
    invariant subscripts + subscripts_of(@dimensions[at..], index)
      == subscripts_of(@dimensions, offset / @scalar.size)

    extent = bounds.high - bounds.low + 1
    subscripts.push(bounds.low + index % extent)
    index /= extent
  }

  subscripts
}

// The subscripts of the element that has `index` others before it.
spec fn subscripts_of(dimensions: [Bounds], index: Int) -> [Int] {
  claim result.size == dimensions.size
  claim if 0 <= index < element_count(dimensions) { elements_before(dimensions, result) == index }

  first = dimensions.first() else return []
  extent = first.high - first.low + 1
  [first.low + index % extent] + subscripts_of(dimensions[1..], index / extent)
}
