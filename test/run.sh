#!/bin/sh
# Runs the built program, $PROGRAM, on the examples that README.md shows.
set -e
cd "$(dirname "$0")/.."

# Checks that the program exits with a code, and prints what README.md has below the command.
check() {
  code=0
  actual=$("$PROGRAM" $2) || code=$?
  expected=$(sed -n "\\|^\\$ tmp/overlay $2\$|,/^\`\`\`/p" README.md | sed '1d;$d')
  if [ "$code" != "$1" ] || [ "$actual" != "$expected" ]; then
    echo "$2 exited with $code, and printed:"
    echo "$actual"
    exit 1
  fi
}

check 0 examples/kinetics.f
check 0 "--routine absorb examples/kinetics.f"
check 1 examples/conflict.f

# A map that couldn't be written mustn't look like a success.
if [ -w /dev/full ]; then
  code=0
  "$PROGRAM" examples/kinetics.f > /dev/full || code=$?
  [ "$code" = 3 ]
fi
