import ./samples { read }

fn shown(lines: Str) -> Text { text_for(read(lines)) }

fn text_for(found: Listing) -> Text {
  var text = ""
  write(found, resolution.resolve(found), bytes => text.add(bytes.utf8_lossy()))
  text.trim()
}

test "a cycle through a block" {
  lines = """
    program p; real*8 w(4); common /b/ x; common /b/ n, y
    equivalence (x, w(1)), (n, m); equivalence (w(3), y); end
    """
  expect shown(lines) == """
    f:6: contradiction in P: Y would start 8 bytes after itself
      line 4: COMMON /B/, carrying on from line 3, starts Y at byte 8
      line 3: COMMON /B/ starts X at byte 0
      line 5: EQUIVALENCE (X, W(1)) starts W at the same byte as X
      line 6: EQUIVALENCE (W(3), Y) starts Y 16 bytes after W  (refused)
    """
}

test "a line in another file than the heading's is cited with its file" {
  var found = read("program p; common /b/ x; common /b/ y; equivalence (x, y); end")
  found.files.push("b.inc")
  elsewhere = Origin { file: 1, line: 3 }
  found.members[0].origin = elsewhere
  for edit member in found.members { member.first_origin = elsewhere }
  expect text_for(found) == """
    f:4: contradiction in P: Y would start 4 bytes before itself
      line 3: COMMON /B/, carrying on from line 3 of b.inc, starts Y at byte 4
      line 3 of b.inc: COMMON /B/ starts X at byte 0
      line 4: EQUIVALENCE (X, Y) starts Y at the same byte as X  (refused)
    """
}

test "two blocks that would be joined" {
  expect shown("program p; common /b/ x // y; equivalence (x, t); equivalence (y, t); end") == """
    f:4: contradiction in P: // and /B/ would share storage
      line 2: COMMON // starts Y at byte 0
      line 4: EQUIVALENCE (Y, T) starts T at the same byte as Y  (refused)
      line 3: EQUIVALENCE (X, T) starts X at the same byte as T
      line 2: COMMON /B/ starts X at byte 0
    """
}

test "a variable that would start before its block" {
  expect shown("program p; byte w(-3:3); common /b/ n, x; equivalence (w(2), x); end") == """
    f:4: contradiction in P: W would start 1 byte before /B/
      line 3: COMMON /B/ starts X at byte 4
      line 4: EQUIVALENCE (W(2), X) starts W 5 bytes before X  (refused)
    """
}

test "an array that's pinned onto itself" {
  expect shown("program p; real a(2); equivalence (a(1), a), (a(1), a(2)); end") == """
    f:3: contradiction in P: A would start 4 bytes before itself
      line 3: EQUIVALENCE (A(1), A(2)) starts A 4 bytes before A  (refused)
    """
}

test "an element that's out of bounds" {
  expect shown("program p; dimension a(2, 0:3); equivalence (x, a(3, 0)); end") == """
    f:3: contradiction in P: A(3,0) is out of bounds
      line 2: the array is REAL*4 A(2,0:3)
      line 3: EQUIVALENCE (X, A(3,0))  (refused)
    """
}

test "a chain names the right statements after one that was out of bounds" {
  lines = """
    program p; real a(2), b(2), c(2)
    equivalence (c(3), a(1)); equivalence (a(1), b(1)); equivalence (a(2), b(1)); end
    """
  expect shown(lines) == """
    f:3: contradiction in P: C(3) is out of bounds
      line 2: the array is REAL*4 C(2)
      line 3: EQUIVALENCE (C(3), A(1))  (refused)

    f:5: contradiction in P: B would start 4 bytes after itself
      line 4: EQUIVALENCE (A(1), B(1)) starts A at the same byte as B
      line 5: EQUIVALENCE (A(2), B(1)) starts B 4 bytes after A  (refused)
    """
}

test "the largest distances don't overflow" {
  size = Int.max_value() - 1
  expect shown("program p; byte a({size}), b; equivalence (a({size}), b), (b, a); end")
    .starts_with("f:3: contradiction in P: A would start {size - 1} bytes after itself")
}
