#!/bin/sh
# Runs the built program, $PROGRAM, on includes that need a real file system.
set -e

# Checks that the program stops with exit code 2 and a message, when s.f includes a name.
refuses() {
  printf "! Top.\ninclude '%s'\nend\n" "$1" > s.f
  code=0
  "$PROGRAM" s.f > out 2> err || code=$?
  if [ "$code" != 2 ] || [ -s out ] || ! grep -qF "$2" err; then
    echo "including $1 exited with $code, and printed:"
    cat out err
    exit 1
  fi
}

# A link of either kind leads back to the same file.
echo "include 'hard.inc'" > a.inc
ln a.inc hard.inc
ln -s s.f soft.inc
refuses a.inc "a.inc:1: hard.inc includes itself"
refuses soft.inc "s.f:2: soft.inc includes itself"

# A broken link isn't the same as no file.
ln -s gone.inc broken.inc
refuses broken.inc "s.f:2: can't include broken.inc: it's a broken link"

mkfifo pipe
refuses pipe "s.f:2: can't include pipe"
refuses /dev/null "s.f:2: can't include /dev/null"

# A name may be absolute, go up, or not be UTF-8. So may a folder, which may also be empty.
latin=$(printf 'd\351')
mkdir "$latin"
echo "common a" > a.inc
echo "common b" > b.inc
echo "common c" > "$latin/$latin.inc"
echo "common d" > d.inc
printf "include '%s'\n" "$PWD/a.inc" ../b.inc "$latin.inc" d.inc > "$latin/s.f"
echo end >> "$latin/s.f"
"$PROGRAM" --include '' "$latin/s.f" > out
grep -q '^COMMON //, 16 bytes$' out
