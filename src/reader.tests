import ./listing { Element, Origin, Overlay }
import ./samples { read }

fn members(lines: Str) -> List<Text> {
  found = read(lines)
  found.members.map(member => {
    variable = found.variables[member.variable]
    "/{found.blocks[member.block]}/ {member.offset} {variable.shape.scalar} {variable.name}"
  })
}

fn refusal(lines: Str, spacing: Spacing = :packed) -> Text {
  _ = read(lines, spacing) catch e { return "{e.line}: {e.message}" }
  "accepted"
}

test "one COMMON may list several blocks, and blank COMMON has no name" {
  expect members("program p; common a, b(3) /x/ c, // d, /x/ i; end")
    == ["// 0 REAL*4 A", "// 4 REAL*4 B", "/X/ 0 REAL*4 C", "// 16 REAL*4 D", "/X/ 4 INTEGER*4 I"]
}

test "IMPLICIT, PARAMETER, DIMENSION and lengths all set sizes" {
  lines = """
    subroutine s(v, m, *); implicit double precision (a-h, z), logical*1 (l); integer size
    parameter (pi = 3.14d0, size = 2, n = size * 3); real v(m, 0:*)
    character*5 p, q(2)*3; dimension z(-1:n, size); common /b/ z, p, q, l, k; end subroutine s
    """
  expect members(lines) == [
    "/B/ 0 REAL*8 Z",
    "/B/ 128 CHARACTER*5 P",
    "/B/ 133 CHARACTER*3 Q",
    "/B/ 139 LOGICAL*1 L",
    "/B/ 140 INTEGER*4 K",
  ]
}

test "routines share blocks, but not names, types or constants" {
  lines = "real*8 function f(); integer x; common /b/ x, y; end; block data; common /b/ x; end"
  expect members(lines) == ["/B/ 0 INTEGER*4 X", "/B/ 4 REAL*4 Y", "/B/ 0 REAL*4 X"]
  expect read(lines).routines == ["F", "BLOCKDATA"]
  expect read("block data init; end block data init").routines[0] == "INIT"
}

test "each later element of a group is pinned onto the first" {
  origin = Origin { file: 0, line: 2 }
  first = Element { variable: 0, subscripts: [2, -1] }
  [b, c] = [1, 2].map(variable => Element { variable, subscripts: [] }) else panic("two elements")
  expect read("program p; equivalence (a(2, -1), b, c), (c, b); real a(2, 2); end").overlays == [
    Overlay { first, second: b, origin },
    Overlay { first, second: c, origin },
    Overlay { first: c, second: b, origin },
  ]
}

test "a declaration counts after other statements, and they don't end its routine" {
  ending = each("end if", "enddo", "end file 7", "end = 0")
  expect members("program p; common /b/ x; x = 1; {ending}; common /b/ y; real*8 x; end")
    == ["/B/ 0 REAL*8 X", "/B/ 8 REAL*4 Y"]
}

test "outside a routine, a statement that isn't a header starts MAIN" {
  first = each(
    "real*8 y",
    "real function",
    "real function(2)",
    "real program",
    "real blockdata",
    "subroutine = 1",
    "save",
    "end if",
  )
  found = read("subroutine s; end; {first}; common x; end; block data; end")
  expect found.routines == ["S", "MAIN", "BLOCKDATA"]
  expect found.variables[0].routine == 1
  expect members("common a, b; end") == ["// 0 REAL*4 A", "// 4 REAL*4 B"]
  expect read("end").routines[0] == "MAIN"
}

test "MAIN needs its END, and a name of its own" {
  expect refusal("subroutine s; end; common a; x = 1") == "3: MAIN has no END"
  expect refusal("x = 1; subroutine s; end").starts_with("2: expected a declaration")
  expect refusal("x = 1; end; program main; end") == "3: there's already a routine called MAIN"
  expect refusal("{each("x = 1", "subroutine main")}; end; common a; end")
    == "3: expected SUBROUTINE, FUNCTION, PROGRAM or BLOCK DATA, as there's already a routine called MAIN"
}

test "an ENTRY's name and arguments are its routine's arguments, even above it" {
  lines = """
    function f(x); real p(m), q(*); character*(*) g; common /b/ y; entry g(p, x, m, *)
    entry h; entry k(); entry j(q, p); common /b/ z; end; subroutine s; common /b/ p(2); end
    """
  expect members(lines) == ["/B/ 0 REAL*4 Y", "/B/ 4 REAL*4 Z", "/B/ 0 REAL*4 P"]
  expect read(lines).routines == ["F", "S"]

  name = each("E", "P")
  refused = "{name} is an argument or a result, so it can't share storage"
  expect refusal("subroutine s; common {name}; entry e(p); end") == "2: {refused}"
  expect refusal("subroutine s; entry e(p); equivalence (x, {name}); end") == "3: {refused}"
}

test "an ENTRY excuses the bounds of its own arguments alone" {
  refused = "2: M isn't an integer PARAMETER"
  expect refusal("subroutine s; real p(m); entry e(q, m); end") == refused
  expect refusal("subroutine s; real p(m); end; subroutine t; entry e(p, m); end") == refused
  expect refusal("subroutine s; real p(m); end select; entry e(p, m); end")
    .starts_with("3: expected a declaration")
  expect refusal("subroutine s; entry e(p) q; end") == "2: unexpected text: Q"
}

test "a header's arguments are checked in order, then its name, and then what follows them" {
  expect refusal("program p; end; subroutine p(a, a, 1) z; end") == "3: A is already in use"
  expect refusal("program p; end; subroutine p(a, 1) z; end") == "3: expected a name"
  expect refusal("program p; end; subroutine p(a) z; end")
    == "3: there's already a routine called P"
  expect refusal("block data init(a); end") == "1: unexpected text: (A)"
}

test "a statement that isn't understood is refused, and never skipped" {
  unknown = "2: expected a declaration, a statement that can be passed over, or END"
  expect refusal("program p; {each("include b.inc", "use state", "subroutine s")}; end") == unknown
  expect refusal("program p; end; module m; end") == unknown.replace("2", "3")
  expect refusal("program p; real function f(x); end") == "2: unexpected text: F(X)"
  expect refusal("program p; common a b; end") == "2: unexpected text: B"
  expect refusal("program p; end select") == unknown
  expect refusal("program p; equivalence (a(2), b); end type; real a(2); end")
    == unknown.replace("2", "3")
  expect refusal("program p; real(8) x; end") == "2: expected a name"
  expect refusal("program p; common /b/ a,; end") == "2: expected a name"
  expect refusal("program p; equivalence (a); end").starts_with("2: expected")
  expect refusal("program p; common a") == "1: P has no END"
  expect refusal("program p; real a({"(".repeat(5000)}") == "2: an expression is nested too deeply"
}

test "declarations that make no sense are refused" {
  expect refusal("program p; end; subroutine p; end") == "3: there's already a routine called P"
  expect refusal("program p; real a; integer a; end") == "3: A already has a type"
  expect refusal("program p; real a(2); common a(2); end") == "3: A already has bounds"
  expect refusal("program p; dimension a; end") == "2: A needs bounds"
  expect refusal("program p; real a(0); end") == "2: the bounds 1:0 have no elements"
  expect refusal("program p; common /b/ a /c/ a; end") == "2: A is already in a COMMON block"
  expect refusal("program p; equivalence (a(1), b); end") == "2: A isn't an array"
  expect refusal("program p; real b(2, 2); equivalence (a, b(3)); end")
    == "3: B takes 2 subscripts, not 1"
  expect refusal("function f(a); common {each("a", "f")}; end")
    .ends_with("so it can't share storage")
  expect refusal("program p; parameter (n = 1); common n; end")
    == "3: N is a PARAMETER, so it has no storage"
  expect refusal("program p; common n; parameter (n = 1); end") == "3: N is already in use"
  expect refusal("program p; parameter (x = 2); real a(x); end")
    == "3: X isn't an integer PARAMETER"
  expect refusal("program p; implicit none; common a; end") == "3: A has no type"
  expect refusal("program p; implicit real (a-c, b); end")
    == "2: the letter B already has an IMPLICIT type"
  expect refusal("program p; implicit (a); end") == "2: expected a type"
  expect refusal("program p; implicit real (ab); end") == "2: expected a letter"
  expect refusal("program p; implicit real (z-a); end") == "2: the letters Z-A are out of order"
  expect refusal("program p; character*(*) c; common c; end")
    == "3: C needs a length to share storage"
}

test "the variables of all routines together have to fit in an Int" {
  half = "program p; byte a(2**62); common a; end"
  expect refusal("{half}; subroutine s; byte b(2**62 - 1); common b; end") == "accepted"
  expect refusal("{half}; subroutine s; byte b(2**62); common b; end")
    == "7: with B, the variables take 2**63 bytes or more"
  expect refusal("program p; real a(2**61); common a; end")
    == "3: with A, the variables take 2**63 bytes or more"
}

test "padding counts toward that limit, in every routine" {
  // This has 9 bytes of variables, and 7 of padding.
  padded = "program p; byte u; real*8 d; common u, d; end"
  fits = "subroutine s; byte b({Int.max_value() - 16}); common b; end"
  over = "subroutine s; byte b({Int.max_value() - 15}); common b; end"
  expect refusal(each("{padded}; {fits}", "{fits}; {padded}"), :padded) == "accepted"
  expect refusal("{padded}; {over}", :packed) == "accepted"
  expect refusal("{padded}; {over}", :padded) == "8: with B, the variables take 2**63 bytes or more"
  expect refusal("{over}; {padded}", :padded) == "8: with D, the variables take 2**63 bytes or more"
}
