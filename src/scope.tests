fn new_scope() -> Scope { Scope(Routine { name: "R", file: "f" }, 1, Listing {}) }

fn finished(scope: Scope) -> Listing {
  var listing = Listing {}, total_bytes = 0
  scope.finish(:packed, edit listing, edit total_bytes)
  listing
}

test "members are packed in order, by types and bounds that may come later" {
  var scope = new_scope()
  scope.add_member(0, "N", 2)
  scope.add_member(0, "X", 2)
  scope.add_member(1, "Y", 3)
  scope.add_member(0, "Z", 4)
  scope.set_type("X", Type { kind: :real, size: 8 }, 5)
  scope.set_bounds("X", [Bounds { low: 0, high: 2 }], 6)
  expect finished(scope).members.map(member => (member.block, member.offset, member.first_line))
    == [(0, 0, 2), (0, 4, 2), (1, 0, 3), (0, 28, 2)]
}

test "a declared type comes before an IMPLICIT one, and that before the I to N rule" {
  var scope = new_scope()
  expect ["H", "I", "N", "O"].map(name => scope.type_of(name, 2).kind)
    == [:real, :integer, :integer, :real]
  scope.set_implicit('I', Type { kind: :logical, size: 1 }, 2)
  scope.set_type("IT", Type { kind: :complex, size: 8 }, 3)
  expect scope.type_of("IS", 4).kind == :logical and scope.type_of("IT", 4).kind == :complex
  scope.set_implicit_none()
  expect scope.type_of("X", 4) fails Mistake { line: 4, message: "X has no type" }
}

test "a name that shares no storage isn't listed" {
  var scope = new_scope()
  scope.set_type("X", Type { kind: :character, size: none }, 2)
  expect finished(scope).variables.is_empty()
}
