#!/bin/sh
# Runs the built program, $PROGRAM, on inputs that would be too slow if any step were quadratic.
set -e

# Checks the exit code and the summary for the file `in`. A third argument has options.
check() {
  code=0
  "$PROGRAM" $3 in > out || code=$?
  summary=$(tail -n 1 out)
  if [ "$code" != "$1" ] || [ "$summary" != "$2" ]; then
    echo "expected $1 and '$2', but got $code and '$summary'"
    exit 1
  fi
}

# 20,000 routines with a million members. Every second routine calls them by other names.
awk 'BEGIN {
  for (r = 0; r < 20000; r++) {
    print "subroutine r" r
    for (v = 0; v < 50; v++) print "common /b" int(r / 200) "/ " (r % 2 ? "n" : "x") v "(10)"
    print "end"
  }
}' > in
counts="100 blocks, 0 accepted overlays, 0 contradictions, 5000 integer/float overlaps, 4900 safe divisions"
check 0 "$counts"

# Choosing every one of them changes nothing.
mv out full
check 0 "$counts" "$(awk 'BEGIN { for (r = 0; r < 20000; r++) print "--routine r" r }')"
cmp out full

# Choosing one leaves one block, and a line for each block's flags.
check 0 "$counts" "--routine r19999"
[ "$(grep -c '^COMMON' out)" = 1 ]
[ "$(grep -c ' in R19999$' out)" = 50 ]
[ "$(grep -c '^  COMMON .*, bytes 0-1999  \*\* INTEGER OVER FLOAT$' out)" = 100 ]

# 20,000 routines declare one array alike, and a routine that isn't chosen has 300,000 integers on it.
awk 'BEGIN {
  n = 300000
  for (r = 0; r < 20000; r++) print "subroutine r" r "\ncommon w(" n ")\nend"
  for (v = 0; v < n; v++) print "common n" v
  print "end"
}' > in
check 0 "1 block, 0 accepted overlays, 0 contradictions, 300000 integer/float overlaps, 0 safe divisions" "--routine r19999"
[ "$(wc -l < out)" -eq 9 ]

# Each overlay puts a new root above the last, which is union-find's deepest tree. Then the last
# overlay contradicts them all, so its chain has every one of them.
awk 'BEGIN {
  n = 300000
  print "program p"
  for (v = 0; v <= n; v++) print "real a" v "(2)"
  for (v = 0; v < n; v++) print "equivalence (a" v "(1), a" v + 1 "(2))"
  print "equivalence (a0, a" n ")"
  print "end"
}' > in
check 1 "0 blocks, 300000 accepted overlays, 1 contradiction, 0 integer/float overlaps, 0 safe divisions"
[ "$(grep -c '^  line' out)" = 300001 ]

# Many short contradictions in one large block.
awk 'BEGIN {
  n = 200000
  print "program p"
  for (v = 0; v <= n; v++) print "common a" v
  for (v = 0; v < n; v++) print "equivalence (a" v ", a" v + 1 ")"
  print "end"
}' > in
check 1 "1 block, 0 accepted overlays, 200000 contradictions, 0 integer/float overlaps, 0 safe divisions"

# The time doesn't depend on the arrays' sizes.
printf 'program p\nbyte b(2**62)\nreal x(2**60 - 1)\ncommon b\nequivalence (b(2**62), x)\nend\n' > in
check 0 "1 block, 1 accepted overlay, 0 contradictions, 1 integer/float overlap, 0 safe divisions"
grep -q '^COMMON //, 9223372036854775803 bytes$' out

# A million members, of which every second one needs padding.
awk 'BEGIN {
  for (r = 0; r < 20000; r++) {
    print "subroutine r" r
    print "implicit real*8 (d)"
    for (v = 0; v < 25; v++) print "common /b" int(r / 200) "/ n" v ", d" v
    print "end"
  }
}' > in
counts="100 blocks, 0 accepted overlays, 0 contradictions, 0 integer/float overlaps, 4900 safe divisions"
check 0 "$counts"
[ "$(grep -c '^  Warning' out)" = 100 ]
[ "$(grep -c '^  Caution' out)" = 100 ]
check 0 "$counts" "--routine r19999"
[ "$(grep '^Warning in the full map' out | grep -o '/B[0-9]*/' | wc -l)" -eq 99 ]
check 0 "$counts" --align
[ "$(grep -c '^  Warning' out)" = 0 ]
[ "$(grep -c '^  Caution' out)" = 0 ]
[ "$(grep -c '^COMMON .*, 400 bytes$' out)" = 100 ]

# Padding brings this block right up to the limit.
printf 'program p\nbyte a, z(7)\nreal*8 d(2**60 - 2)\ncommon a, d, z\nend\n' > in
check 0 "1 block, 0 accepted overlays, 0 contradictions, 0 integer/float overlaps, 2 safe divisions" --align
grep -q '^COMMON //, 9223372036854775807 bytes$' out

# 20,000 routines share an include, and have a million statements to pass over.
awk 'BEGIN { for (v = 0; v < 50; v++) print "common /b/ x" v }' > b.inc
awk 'BEGIN {
  for (r = 0; r < 20000; r++) {
    print "subroutine r" r "\nreal p(m)\ninclude \"b.inc\""
    for (v = 0; v < 50; v++) print "10 if (x" v " .gt. 0) call f(3ha;b, \"!\")"
    print "entry e" r "(p, m)\nend"
  }
}' > in
check 0 "1 block, 0 accepted overlays, 0 contradictions, 0 integer/float overlaps, 49 safe divisions"

# Includes nest 20,000 deep.
mkdir deep
awk 'BEGIN {
  n = 20000
  for (v = 0; v < n; v++) {
    file = "deep/" v
    if (v + 1 < n) print "include \"" v + 1 "\"" > file
    print "common a" v > file
    close(file)
  }
}'
printf 'include "deep/0"\nend\n' > in
check 0 "1 block, 0 accepted overlays, 0 contradictions, 0 integer/float overlaps, 19999 safe divisions"

# One statement has 300,000 IFs, and as many lines of Hollerith constants and strings.
awk 'BEGIN {
  n = 300000
  for (v = 0; v < n; v++) print "if (l) &"
  print "call f(&"
  for (v = 0; v < n; v++) print "2h!;, \"!;\", &"
  print "x)\ncommon x\nend"
}' > in
check 0 "1 block, 0 accepted overlays, 0 contradictions, 0 integer/float overlaps, 0 safe divisions"
