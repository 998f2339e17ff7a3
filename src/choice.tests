import ./samples { read }

fn choose(names: [Text]) -> Choice {
  Choice.of(read("subroutine dose; entry reset; end; block data; end; x = 1; end").routines, names)
}

fn chosen(names: [Text]) -> List<Bool> {
  choice = choose(names)
  List.filled_by(3, routine => choice.has(routine))
}

test "case, order and repeats don't matter, and MAIN and BLOCKDATA are names like any other" {
  expect chosen(["Dose"]) == [true, false, false]
  expect chosen(["main", "BLOCKDATA", "MAIN"]) == [false, true, true]
  expect chosen(["blockdata", "main"]) == [false, true, true]
}

test "choosing every routine is the same as choosing none" {
  expect chosen([]) == [true, true, true]
  expect choose(["main", "dose", "blockdata"]) == choose([])
}

test "a name has to be the whole name of a routine, and an ENTRY isn't one" {
  name = each("reset", "dos", "doses", "dose ", "dose,main", "block data", "")
  expect choose(["dose", name]) fails UnknownRoutines { names: [name] }
}

test "every unknown name is given once, whatever their order" {
  expect choose(["y", "main", "x", "y"]) fails UnknownRoutines { names: ["x", "y"] }
  expect Choice.of([], ["MAIN"]) fails UnknownRoutines { names: ["MAIN"] }
}
