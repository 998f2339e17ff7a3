import ./samples { read }

fn areas_of(lines: Str) -> List<Area> {
  found = read(lines)
  resolved = resolution.resolve(found)
  groups(found, resolved).map(group => Area(found, resolved, group))
}

test "routines share a view only if the name, place, type and bounds all agree" {
  lines = """
    subroutine a; common x(2); end; subroutine b; common x(2); end; subroutine c; common y(2); end
    subroutine d; common x(0:1); end; subroutine e; integer x; common x(2); end
    subroutine f; common n, x(2); end
    """
  expect areas_of(lines)[0].views.map(view => view.routines) == [[0, 1], [2], [3], [4], [5], [5]]
}

test "an overlay may lengthen a block, and local variables have areas of their own" {
  lines = "program p; real w(3); equivalence (a, i); common x, y; equivalence (w, y); end"
  expect areas_of(lines).map(area => (area.block, area.size)) == [(some(0), 16), (none, 4)]
}

test "a block is disputed even if it's joined to the refused overlay later" {
  lines = "program p; real w(3); common /b/ x /c/ y; equivalence (t, w(4)), (w, x); end"
  expect areas_of(lines).map(area => area.is_disputed) == [true, false]
}

test "only a block that isn't disputed is divided" {
  lines = "common /b/ x, y /c/ p, q /d/ z; equivalence (x, y), (a, i); end"
  expect areas_of(lines).map(area => area.divisions())
    == [:disputed, :proposed([4]), :proposed([]), :not_a_block]
}
