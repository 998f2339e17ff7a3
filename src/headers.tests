import scan

// Returns the header, and then its arguments and whatever is left.
fn read(text: Str) -> (Header, List<Text>, Text)? {
  var input = scan.new(text), arguments = List<Text>()
  header = try eat_header(edit input)
  header.each_argument(edit input, name => arguments.push(name))
  (header, arguments, input.rest)
}

test "every kind's keyword is read in a header and in an END, with or without its space" {
  kind = each(RoutineKind.all)
  for keyword in ["{kind.keyword}", kind.keyword.replace(" ", "")] {
    expect read("{keyword} A")?.0 == Header { kind, name: "A" }
    expect ending_of(scan.new("END {keyword} A")) == Ending { kind, name: "A" }
    expect read("{keyword}A") is none
  }
}

test "a function's result is an argument, and a BLOCK DATA has none" {
  expect read("REAL*8 FUNCTION F(X, *)") == (Header { kind: :function, name: "F" }, ["F", "X"], "")
  expect read("BLOCK DATA (X)") == (Header { kind: :block_data, name: "BLOCKDATA" }, [], "(X)")
}
