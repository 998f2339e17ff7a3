import ./samples { read }

fn shown(lines: Str) -> Text {
  found = read(lines)
  var text = ""
  write(found, resolution.resolve(found), bytes => text.add(bytes.utf8_lossy()))
  text.trim()
}

test "aliases name the elements, and the bytes of those that are only partly shared" {
  lines = """
    subroutine a; real*8 d(0:1, 2); common /b/ d, t; end
    subroutine b; common /b/ n, x(4), y(3), t; end
    subroutine c; real*8 d(0:1, 2); common /b/ d; end
    """
  expect shown(lines) == """
    COMMON /B/, 36 bytes
      Variables
         0-31  REAL*8 D(0:1,2) in A, C
         0-3   INTEGER*4 N in B
         4-19  REAL*4 X(4) in B
        20-31  REAL*4 Y(3) in B
        32-35  REAL*4 T in A, B
      Aliases
         0-3   A.D(0,1)[0-3] = B.N  ** INTEGER OVER FLOAT
         4-19  A.D(0,1)[4-7]..D(0,2)[0-3] = B.X(1)..X(4)
        20-31  A.D(0,2)[4-7]..D(1,2) = B.Y(1)..Y(3)
      Can be divided before byte 32

    1 block, 0 accepted overlays, 0 contradictions, 1 integer/float overlap, 1 safe division
    """
}

test "an integer over a float is flagged in local storage too" {
  expect shown("program p; complex z; equivalence (z, i); end") == """
    Local storage in P, 8 bytes
      Variables
        0-7  COMPLEX*8 Z in P
        0-3  INTEGER*4 I in P
      Aliases
        0-3  P.Z[0-3] = P.I  ** INTEGER OVER FLOAT

    0 blocks, 1 accepted overlay, 0 contradictions, 1 integer/float overlap, 0 safe divisions
    """
}

test "an integer over a float is flagged even if they have the same name" {
  expect shown("program p; common x; end; subroutine s; integer x; common x; end")
    .contains("0-3  P.X = S.X  ** INTEGER OVER FLOAT\n  Can't be divided\n")
}

test "only the block that has a contradiction goes without divisions" {
  text = shown("program p; real w(3); common /b/ x, y /c/ p, q, r; equivalence (w(2), x); end")
  expect text.contains("REAL*4 Y in P\n  No division is proposed")
  expect text.contains("REAL*4 R in P\n  Can be divided before bytes 4, 8\n")
}
