// What the routines declare about storage. Records refer to each other by their positions here.
import ./shape { ByteCount, Shape, element_count }

pub data Listing {
  files: List<Text> = [],  // as messages call them
  routines: List<Text> = [],
  blocks: List<Text> = [],  // Blank COMMON has an empty name.
  variables: List<Variable> = [],
  members: List<Member> = [],
  overlays: List<Overlay> = [],
}

// Where a statement starts. A routine's statements may come from several files.
pub data Origin { file: Size, line: Int }

// A variable that's named by COMMON or EQUIVALENCE. `bounds_origin` is none unless it's an array.
pub type Variable {
  pub readonly routine: Size,
  pub readonly name: Text,
  pub readonly shape: Shape,
  pub readonly size: ByteCount,
  pub readonly bounds_origin: Origin?,
}
  claim @size == @shape.scalar.size * element_count(@shape.dimensions)

// Returns none if the variable's size doesn't fit in an Int.
pub fn Variable.of(
  routine: Size,
  take name: Text,
  take shape: Shape,
  bounds_origin: Origin?,
) -> Variable? {
  size = try shape.byte_count()
  Variable { routine, name, shape, size, bounds_origin }
}

pub spec fn is_aligned(variable: Variable, start: Int) -> Bool {
  start % variable.shape.scalar.alignment() == 0
}

// A variable's place in a block. Its routine began to list that block at `first_origin`.
pub data Member { block: Size, variable: Size, offset: Int, origin: Origin, first_origin: Origin }

// With no subscripts, it's the variable's first element. They may be out of bounds.
pub data Element { variable: Size, subscripts: List<Int> }

// Two elements that an EQUIVALENCE puts at the same byte.
pub data Overlay { first: Element, second: Element, origin: Origin }

pub fn Listing.block_text(self, block: Size) -> Text { "/{@blocks[block]}/" }

pub fn Listing.element_text(self, element: Element) -> Text {
  with_list(@variables[element.variable].name, element.subscripts)
}

// Such as REAL*8 CONC(0:4,2).
pub fn Variable.declaration(self) -> Text {
  var text = "{@shape.scalar} "
  add_with_list(edit text, @name, @shape.dimensions)
  text
}

// Returns NAME(A,B), or just NAME if there are no items.
pub fn with_list<T: Shown>(name: Str, items: [T]) -> Text {
  var text = ""
  add_with_list(edit text, name, items)
  text
}

pub fn add_with_list<T: Shown>(edit text: Text, name: Str, items: [T]) {
  text.add(name)
  for at, item in items { text.add("{if at == 0 { "(" } else { "," }}{item}") }
  if not items.is_empty() { text.push(')') }
}

// Unlike `with_noun`, it puts no commas in the number, as counts are printed in lists.
pub fn counted(count: Int, noun: Str) -> Text {
  "{count} {noun}{if count == 1 { "" } else { "s" }}"
}
