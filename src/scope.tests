fn at(line: Int) -> Origin { Origin { file: 0, line } }

fn new_scope() -> Scope { Scope("R", at(1), Listing {}) }

fn finished(scope: Scope) -> Listing {
  var listing = Listing {}, total_bytes = 0
  scope.finish(:packed, edit listing, edit total_bytes)
  listing
}

test "members are packed in order, by types and bounds that may come later" {
  var scope = new_scope()
  scope.add_member(0, "N", at(2))
  scope.add_member(0, "X", at(2))
  scope.add_member(1, "Y", at(3))
  scope.add_member(0, "Z", at(4))
  scope.set_type("X", Type { kind: :real, size: 8 }, at(5))
  scope.set_bounds("X", [Bounds { low: 0, high: 2 }], at(6))
  expect finished(scope).members
      .map(member => (member.block, member.offset, member.first_origin.line))
    == [(0, 0, 2), (0, 4, 2), (1, 0, 3), (0, 28, 2)]
}

test "a declared type comes before an IMPLICIT one, and that before the I to N rule" {
  var scope = new_scope()
  expect ["H", "I", "N", "O"].map(name => scope.type_of(name, at(2)).kind)
    == [:real, :integer, :integer, :real]
  scope.set_implicit('I', Type { kind: :logical, size: 1 }, at(2))
  scope.set_type("IT", Type { kind: :complex, size: 8 }, at(3))
  expect scope.type_of("IS", at(4)).kind == :logical and scope.type_of("IT", at(4)).kind == :complex
  scope.set_implicit_none()
  expect scope.type_of("X", at(4)) fails Mistake { file: 0, line: 4, message: "X has no type" }
}

test "a name that shares no storage isn't listed" {
  var scope = new_scope()
  scope.set_type("X", Type { kind: :character, size: none }, at(2))
  expect finished(scope).variables.is_empty()
}
