// Collects what one routine says about its names. A type or bounds may come after the COMMON that
// lists a variable, so no size is known until the routine ends.
import ./listing { Element, Listing, Member, Origin, Overlay, Variable, is_aligned }
import ./shape { Bounds, Scalar, Shape }
import ./source { Mistake, mistake }
import ./syntax { Constants, Type }

// Only a variable can share storage. A function's result counts as an argument.
pub type Role = variable | argument | constant

// Whether padding is put before a COMMON member that wouldn't be aligned without it.
pub type Spacing = packed | padded

type Symbol {
  role: Role = :variable,
  declared: Type? = none,
  dimensions: List<Bounds> = [],
  bounds_origin: Origin? = none,
  number: Size? = none,  // its position in `stored`
  is_in_block: Bool = false,
}

data Mention { name: Text, origin: Origin }
data Listed { block: Size, number: Size, origin: Origin }

pub type Scope {
  pub readonly routine: Text,
  pub readonly origin: Origin,
  pub readonly constants: Constants = Map(),
  first_variable: Size,
  symbols: Map<Text, Symbol> = Map(),
  implicit: [Type?; 26] = [none; 26],
  is_implicit_none: Bool = false,
  stored: List<Mention> = [],  // where COMMON or EQUIVALENCE first names each variable
  listed: List<Listed> = [],
  overlays: List<Overlay> = [],
}

// The routine's variables will follow those that the listing has.
pub fn Scope.new(take routine: Text, origin: Origin, listing: Listing) -> Scope {
  Scope { routine, origin, first_variable: listing.variables.size }
}

fn Scope.symbol(edit self, name: Str) -> edit Symbol { @symbols.get_or_insert(name, Symbol {}) }

pub fn Scope.is_argument(self, name: Str) -> Bool { @symbols.get(name)?.role == :argument }

pub fn Scope.set_role(edit self, name: Str, role: Role, origin: Origin) {
  edit symbol = @symbol(name)
  if symbol.role != :variable or symbol.number is not none {
    fail mistake(origin, "{name} is already in use")
  }

  symbol.role = role
}

pub fn Scope.set_value(edit self, name: Str, value: Int) { @constants[name] = value }

pub fn Scope.set_type(edit self, name: Str, declared: Type, origin: Origin) {
  edit symbol = @symbol(name)
  if symbol.declared is not none { fail mistake(origin, "{name} already has a type") }
  symbol.declared = declared
}

pub fn Scope.set_bounds(edit self, name: Str, take dimensions: List<Bounds>, origin: Origin) {
  edit symbol = @symbol(name)
  if not symbol.dimensions.is_empty() { fail mistake(origin, "{name} already has bounds") }
  symbol.dimensions = dimensions
  symbol.bounds_origin = origin
}

pub fn Scope.set_implicit(edit self, letter: u8, implied: Type, origin: Origin) {
  if @implicit[letter - 'A'] is not none {
    fail mistake(origin, "the letter {Char(letter)} already has an IMPLICIT type")
  }

  @implicit[letter - 'A'] = implied
}

pub fn Scope.set_implicit_none(edit self) { @is_implicit_none = true }

pub fn Scope.type_of(self, name: Str, origin: Origin) -> Type {
  if @symbols.get(name)?.declared is some(declared) { return declared }
  if @implicit[name[0] - 'A'] is some(implied) { return implied }
  if @is_implicit_none { fail mistake(origin, "{name} has no type") }
  Type { kind: if name[0] is 'I'..='N' { :integer } else { :real }, size: 4 }
}

// Returns the position that a variable will have in the listing.
pub fn Scope.store(edit self, name: Str, origin: Origin) -> Size {
  edit symbol = @symbols.get_or_insert(name, Symbol {})
  match symbol.role {
    :variable => {}
    :argument =>
      fail mistake(origin, "{name} is an argument or a result, so it can't share storage")
    :constant => fail mistake(origin, "{name} is a PARAMETER, so it has no storage")
  }

  if symbol.number is some(number) { return number }
  number = @first_variable + @stored.size
  symbol.number = number
  @stored.push(Mention { name, origin })
  number
}

pub fn Scope.add_member(edit self, block: Size, name: Str, origin: Origin) {
  number = @store(name, origin)
  if replace(edit @symbol(name).is_in_block, true) {
    fail mistake(origin, "{name} is already in a COMMON block")
  }

  @listed.push(Listed { block, number, origin })
}

pub fn Scope.add_overlay(edit self, take overlay: Overlay) { @overlays.push(overlay) }

// Adds the routine to the listing. `total_bytes` is the size of all the listing's variables and
// their padding, and keeping that within an Int is what stops any offset from overflowing.
pub fn Scope.finish(self, spacing: Spacing, edit listing: Listing, edit total_bytes: Int) {
  // Earlier routines are left as they were, and none of this one's statements is dropped.
  claim (old listing.variables).is_prefix_of(listing.variables)
  claim (old listing.members).is_prefix_of(listing.members)
  claim if succeeds {
    listing.overlays == old listing.overlays + @overlays
      and is_laid_out(
        listing.members[old listing.members.size..],
        @listed,
        listing.variables,
        spacing,
      )
  }

  for mention in @stored {
    variable = @variable(mention, listing.routines.size)
    total_bytes = total_bytes.checked_add(variable.size) else fail too_large(mention)
    listing.variables.push(variable)
  }

  listing.members.append(lay_out(@listed, listing.variables, spacing, edit total_bytes))
  for overlay in @overlays {
    check_rank(listing, overlay.first, overlay.origin)
    check_rank(listing, overlay.second, overlay.origin)
    listing.overlays.push(overlay)
  }

  listing.routines.push(@routine)
}

// A later COMMON for the same block carries on where the last one stopped.
fn lay_out(
  listed: [Listed],
  variables: [Variable],
  spacing: Spacing,
  edit total_bytes: Int,
) -> List<Member> {
  claim if succeeds { is_laid_out(result, listed, variables, spacing) }

  var members = List<Member>(), filled = Map<Size, (Int, Origin)>()
  for at, Listed { block, number, origin } in listed {
    invariant members.size == at
    invariant if spacing is :packed or needs_no_padding(listed, variables) {
      is_packed(members, listed[..at], variables) and every other: Size {
        (filled.get(other)?.0 else 0) == bytes_listed(listed[..at], other, variables)
      }
    }

    invariant if spacing is :padded { is_padded(members, listed[..at], variables) }
    invariant every other: Size {
      (filled.get(other)?.0 else 0) == end_of(members, other, variables)
    }

    variable = variables[number]
    edit so_far = filled.get_or_insert(block, (0, origin))
    if spacing is :padded {
      padding = (-so_far.0).floor_mod(variable.shape.scalar.alignment())
      total_bytes = total_bytes.checked_add(padding)
        else fail too_large(Mention { name: variable.name, origin })
      so_far.0 += padding
    }

    members.push(Member {
      block,
      variable: number,
      offset: so_far.0,
      origin,
      first_origin: so_far.1,
    })

    so_far.0 += variable.size
  }

  members
}

spec fn is_laid_out(
  members: [Member],
  listed: [Listed],
  variables: [Variable],
  spacing: Spacing,
) -> Bool {
  (if spacing is :padded { is_padded(members, listed, variables) })
    and if spacing is :packed or needs_no_padding(listed, variables) {
      is_packed(members, listed, variables)
    }
}

// Whether each listed variable is a member that starts right after those listed before it in its
// block.
spec fn is_packed(members: [Member], listed: [Listed], variables: [Variable]) -> Bool {
  members.size == listed.size and every at, member in members {
    member.block == listed[at].block
      and member.variable == listed[at].number
      and member.origin == listed[at].origin
      and member.offset == bytes_listed(listed[..at], member.block, variables)
  }
}

spec fn bytes_listed(listed: [Listed], block: Int, variables: [Variable]) -> Int {
  listed.sum(item => if item.block == block { variables.get(item.number)?.size else 0 } else { 0 })
}

// Whether each listed variable is a member that starts at the first multiple of its alignment
// that's clear of the earlier members of its block.
spec fn is_padded(members: [Member], listed: [Listed], variables: [Variable]) -> Bool {
  members.size == listed.size and every at, member in members {
    padding = member.offset - end_of(members[..at], member.block, variables)
    member.block == listed[at].block
      and member.variable == listed[at].number
      and member.origin == listed[at].origin
      and variables.get(member.variable) is some(variable)
      and is_aligned(variable, member.offset)
      and 0 <= padding < variable.shape.scalar.alignment()
  }
}

// The byte that follows all of a block's members.
spec fn end_of(members: [Member], block: Int, variables: [Variable]) -> Int {
  last = members.last() else return 0
  before = end_of(members[..members.size - 1], block, variables)
  if last.block != block { return before }
  max(before, last.offset + (variables.get(last.variable)?.size else 0))
}

// Whether every listed variable would be aligned if they were packed.
spec fn needs_no_padding(listed: [Listed], variables: [Variable]) -> Bool {
  every at, item in listed {
    variables.get(item.number) is some(variable)
      and is_aligned(variable, bytes_listed(listed[..at], item.block, variables))
  }
}

fn Scope.variable(self, mention: Mention, routine: Size) -> Variable {
  Mention { name, origin } = mention
  symbol = @symbols.get(name) else panic("a stored name has a symbol")
  declared = @type_of(name, origin)
  element_size = declared.size else fail mistake(origin, "{name} needs a length to share storage")
  shape = Shape {
    scalar: Scalar { kind: declared.kind, size: element_size },
    dimensions: symbol.dimensions,
  }

  Variable.of(routine, name, shape, symbol.bounds_origin) else fail too_large(mention)
}

fn too_large(mention: Mention) -> Mistake {
  mistake(mention.origin, "with {mention.name}, the variables take 2**63 bytes or more")
}

fn check_rank(listing: Listing, element: Element, origin: Origin) {
  variable = listing.variables[element.variable]
  rank = variable.shape.dimensions.size
  given = element.subscripts.size
  if given == 0 or given == rank { return }
  if rank == 0 { fail mistake(origin, "{variable.name} isn't an array") }
  fail mistake(
    origin,
    "{variable.name} takes {rank.with_noun("subscript", "subscripts")}, not {given}",
  )
}
