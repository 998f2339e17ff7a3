import ./samples { read }

fn starts(lines: Str) -> List<Text> {
  found = read(lines)
  resolution = resolve(found)
  List.filled_by(found.variables.size, number => {
    "{found.variables[number].name} {resolution.place_of(found, number).offset}"
  })
}

test "offsets allow for bounds and element sizes" {
  lines = """
    program p; real*8 d(0:2, 2); integer*2 h(-1:9); real w(2)
    equivalence (h(3), w(2)), (d(1, 2), h); common n, d; end
    """
  expect starts(lines) == ["H 36", "W 40", "D 4", "N 0"]
}

test "COMMON is never what's refused, even if it comes last" {
  outcomes = resolve(read("program p; equivalence (a, b); common a, b; end")).outcomes
  expect outcomes is [:refused(_, Conflict { reason: :apart, .. })]
}

test "an overlay that's out of bounds is left out, and the others are still solved" {
  lines = "program p; real a(2), b(2); equivalence (a(3), b), (a, b(0)), (a(2), b), (a, b); end"
  expect resolve(read(lines)).outcomes is [
    :out_of_bounds(Element { variable: 0, .. }),
    :out_of_bounds(Element { variable: 1, .. }),
    :accepted,
    :refused(1, _),
  ]
  expect starts(lines) == ["A 0", "B 4"]
}

test "a group whose first element is out of bounds pins nothing" {
  outcomes = resolve(read("program p; real a(2); equivalence (a(9), i, x); end")).outcomes
  expect outcomes is [:out_of_bounds(_), :out_of_bounds(_)]
}
