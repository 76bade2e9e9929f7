#!/bin/sh
# Tests the output and exit codes of the built program, $PROGRAM. It runs in an empty folder.
set -e

# Runs a command, saves what it prints in the files out and err, and checks its exit code.
expect_exit() {
  expected_code=$1
  shift
  code=0
  "$@" > out 2> err || code=$?
  if [ "$code" != "$expected_code" ]; then
    echo "$*: expected exit code $expected_code, but got $code: $(cat err)"
    exit 1
  fi
}

expect_text() {
  grep -qF -- "$2" "$1" || { echo "expected '$2' in $1, but got: $(cat "$1")"; exit 1; }
}

printf '[Circles]\nr = sqrt(x^2 + y^2)\n' > journal
expect_exit 0 "$PROGRAM" index journal -o saved
expect_text out '1 article, 1 formula, 10 distinct subexpressions'

expect_exit 0 "$PROGRAM" search saved '?a^2 + t^2'
printf 'Circles, formula 1: r = sqrt(x^2 + y^2)\n  part: x^2 + y^2\n    ?a := x\n' | diff - out
expect_exit 1 "$PROGRAM" search saved '?a^2 + ?a^2'
expect_exit 1 "$PROGRAM" search saved '-n + 1'
expect_exit 2 "$PROGRAM" search journal x

# Either file may be a pipe, and output that's lost is an error.
cat journal | "$PROGRAM" index /dev/stdin -o piped > out
cmp saved piped
cat saved | "$PROGRAM" search /dev/stdin 'sqrt(?a)' > out 2> err
expect_text out '?a := x^2 + y^2'
expect_exit 2 sh -c '"$PROGRAM" search saved x > /dev/full'
expect_text err 'the output is incomplete'
expect_exit 2 sh -c '"$PROGRAM" search saved x --any-order > /dev/full'
expect_text err 'the output is incomplete'
expect_exit 2 sh -c '"$PROGRAM" index journal -o unreported > /dev/full'
expect_text err 'the index was saved'
cmp saved unreported

# A stream that gets the index gets nothing else, whatever its name and wherever it leads.
for name in /dev/stdout /dev/fd/1; do
  "$PROGRAM" index journal -o $name 2> err | cmp saved
  expect_exit 0 "$PROGRAM" index journal -o $name
  cmp saved out
  expect_text err '1 article'
done

for name in /dev/stderr /dev/fd/2; do
  "$PROGRAM" index journal -o $name 2>&1 > out | cmp saved
  expect_exit 0 "$PROGRAM" index journal -o $name
  cmp saved err
  expect_text out '1 article'
done

# An index is never added to another, and the totals never follow it.
cp saved good
expect_exit 2 sh -c '"$PROGRAM" index journal -o /dev/stdout >> good'
expect_text err "shapes: /dev/stdout leads to a file that isn't empty, so no index was added to it"
cmp saved good
"$PROGRAM" index journal -o /dev/stdout > new 2>&1
cmp saved new

# A file that isn't an index is kept, however it's reached.
cp journal volume
ln -s volume link
for out in volume link '/dev/stdout 1<> volume' '/dev/fd/3 3>> volume' '/dev/stdin < volume'; do
  expect_exit 2 sh -c "\"\$PROGRAM\" index journal -o $out"
  expect_text err "shapes: ${out%% *} isn't an index, so it wasn't replaced"
  cmp journal volume
done

# So is one that appears while the journal is being read.
mkfifo slow
{ cp journal late; cat journal; } > slow &
expect_exit 2 "$PROGRAM" index slow -o late
cmp journal late

# The refusal waits for neither file to be read. This one takes no room, and the pipe never ends.
dd if=/dev/null of=huge bs=1048576 seek=100000 2> err
expect_exit 2 timeout 20 "$PROGRAM" index slow -o huge
expect_text err "huge isn't an index"
rm huge

expect_exit 2 "$PROGRAM" index missing -o saved
expect_text err 'no such file or folder'

expect_exit 0 "$PROGRAM" --help
expect_text out usage
