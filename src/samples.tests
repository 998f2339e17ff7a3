import ./choice { Choice }
import ./listing { Listing }
import ./reader { Reader }
import ./report
import ./resolution
import ./scope { Spacing }

// Reads a free-form file called f, whose lines are separated by semicolons.
pub fn read(lines: Str, spacing: Spacing = :packed) -> Listing {
  var reader = Reader(spacing)
  reader.add_file("f", lines.replace(";", "\n"), :free)
  reader.finish()
}

// Resolves a listing, and returns its report as `--routine` with these names would narrow it.
pub fn report_of(found: Listing, routines: [Text] = []) -> Text {
  choice = Choice.of(found.routines, routines) catch _ { panic("a test names its own routines") }
  var text = ""
  report.write(found, resolution.resolve(found), choice, bytes => text.add(bytes.utf8_lossy()))
  text
}

// Each of these adds no variable or block. No string has a space, so a comment may follow any word.
pub const passed_over: List<Text> = [
  "z = 1",
  "z(1, k(2)) = -y",
  "s(2)(1:3) = 'a;b'",
  "rate(x) = 2*x",
  "real = 1",
  "common(1) = 2",
  "end = 0",
  "subroutine = 1",
  "then = 1",
  "assign 10 to k",
  "go to 10",
  "goto10",
  "go to10",
  "goto (10, 20), k",
  "go to k, (10, 20)",
  "if (z) 10, 20, 30",
  "if (l) z = 1",
  "if (l) then = 1",
  "if (s .eq. ')') goto 10",
  "if (l) if (z) 1, 2, 3",
  "if (l) call f(z)",
  "if(l)then",
  "else if (l) then",
  "elseif (l) then",
  "else",
  "end if",
  "endif",
  "do 10 i = 1, n",
  "do 10, i = 1, n",
  "do10i=1,n",
  "do10 h = 1, 2",
  "do10,i=1,n",
  "do i = 1, n",
  "do",
  "do while (l)",
  "dowhile (l)",
  "do 10 while (l)",
  "do10while(l)",
  "end do",
  "enddo",
  "exit",
  "cycle",
  "continue",
  "stop",
  "stop 'end'",
  "pause 1",
  "return",
  "return 1",
  "call f",
  "call f(z, *10)",
  "read (5, *) z",
  "read 10, z",
  "write (6, '(a)') \"it's;!\"",
  "print *, 'common/b/z'",
  "open (7, file='a.dat')",
  "close (7)",
  "inquire (7, opened=l)",
  "backspace 7",
  "rewind (7)",
  "end file 7",
  "endfile (7)",
  "format (1x, 'it''s', i3)",
  "data z, y /2*0.0/",
  "data (z(i), i = 1, 2) /1, 2/",
  "data z /4ha'!;/",
  "format (5hdon't, 1x2h!()",
  "if (l) call f(3h);\", 1h&)",
  "save",
  "save /other/, z",
  "external f",
  "intrinsic sin",
  "namelist /other/ z",
]

// Each of these starts like a statement that's passed over, or has an = in it.
pub const unknown: List<Text> = [
  "integer n = 5",
  "real(8) z = 1",
  "parameter m = 1",
  "p => z",
  "z == 1",
  "t%z = 1",
  "z(1 = 2",
  "do uble precision z",
  "do concurrent (i = 1:2)",
  "done",
  "outer: do i = 1, 2",
  "else where",
  "elsewhere",
  "end select",
  "end structure",
  "where (l) z = 0",
  "if (l)",
  "if l z = 1",
  "if (l) include 'b.inc'",
  "if (l) pointer (p, z)",
  "else if (l) z = 1",
  "continue z",
  "go z",
  "gotoz",
  "callf(z)",
  "saved z",
  "select case (k)",
  "contains",
  "allocate (z(2))",
]

// Each of these would be passed over, but for what it could hide.
pub const hiding: List<Text> = [
  "z = 1; common /b/ y",
  "save; common /b/ y",
  "if (l) z = 1; y = 2",
  "end if; common /b/ y",
  "print *, 'it''s'; common /b/ y",
  "print *, 'it\\'s'; common /b/ y",
  "z = 1;",
  "z = 1 + &\ninclude 'b.inc'",
]
