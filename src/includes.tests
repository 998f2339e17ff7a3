test "a name is looked for beside the file that includes it, and then in each folder" {
  expect candidates("Pk.inc", "src/a.f", ["lib", "old/", "", "/"])
    == ["src/Pk.inc", "lib/Pk.inc", "old/Pk.inc", "Pk.inc", "/Pk.inc"]
  expect candidates("../x/b.inc", each("a.f", "stdin"), ["."]) == ["../x/b.inc", "./../x/b.inc"]
  expect candidates("b.inc", "/a.f", []) == ["/b.inc"]
  expect candidates("/x/b.inc", "src/a.f", ["lib"]) == ["/x/b.inc"]
}
