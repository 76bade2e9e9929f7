#!/bin/sh
# Runs the built program, $PROGRAM, on a large journal and on very large formulas. Set FORMULAS to
# try another size.
set -e
formulas=${FORMULAS:-200000}

# Checks how many matches a query has: expect_matches INDEX QUERY WHOLE INSIDE
expect_matches() {
  "$PROGRAM" search "$1" "$2" --limit 1 2>&1 > /dev/null | tr -d , > summary
  grep -qF ": $3 whole $4 inside" summary || { echo "$2: got $(cat summary)"; exit 1; }
}

# Random formulas never use hypot, so only the ones that are planted among them can match.
awk -v formulas="$formulas" '
  function pick(words,   list) { return list[1 + int(rand() * split(words, list, " "))] }
  function letter() { return substr("abcfgknrtxyz", 1 + int(rand() * 12), 1) }
  function expression(size,   left) {
    if (size <= 1) return rand() < 0.7 ? letter() : int(rand() ^ 8 * 1000)
    if (rand() < 0.15) return pick("sin cos log sqrt f g") "(" expression(size - 1) ")"
    left = 1 + int(rand() * (size - 1))
    return "(" expression(left) pick("+ + - * * / ^") expression(size - left) ")"
  }
  BEGIN {
    srand(1)
    for (n = 0; n < formulas; n++) {
      if (n % 100 == 0) print "[Article " n / 100 "]"
      twice = expression(5)
      if (n % 1000 == 1) print "hypot(" twice ", " twice ")"
      else if (n % 1000 == 2) print "1 + hypot(" twice ", " twice ")"
      else if (n % 1000 == 3) print "hypot(" twice ", " twice " + 1)"
      else print expression(1 + rand() * 4) " = " expression(2 + rand() * 14)
    }
  }' > journal
"$PROGRAM" index journal -o saved
planted=$((formulas / 1000))
expect_matches saved 'hypot(?a, ?a)' "$planted" "$planted"
expect_matches saved 'hypot(?a, ?b)' $((2 * planted)) "$planted"
expect_matches saved '?a = ?b' $((formulas - 3 * planted)) 0

# The number of cores changes nothing, and every match that's counted is shown.
STET_CORES=1 "$PROGRAM" index journal -o alone
cmp saved alone
"$PROGRAM" search saved '?a/?b' > together 2> summary
STET_CORES=1 "$PROGRAM" search saved '?a/?b' 2> /dev/null | cmp together
shown=$(grep -c '^  part: \|^  whole formula' together)
expect_matches saved '?a/?b' 0 "$shown"

# One wrong byte anywhere is noticed before anything is shown, and so is one wrong line.
for tenth in 1 3 5 7 9; do
  cp saved damaged
  at=$(($(wc -c < saved) / 10 * tenth))
  dd if=saved bs=1 skip=$at count=1 2> /dev/null | LC_ALL=C tr '\0-\377' '\1-\377\0' \
    | dd of=damaged bs=1 seek=$at conv=notrunc 2> /dev/null
  for option in '' --any-order --newest-first; do
    "$PROGRAM" search damaged '?a/?b' $option > out 2> summary && exit 1
    grep -q 'is damaged' summary
    test ! -s out
  done
done

echo 'x +' | cat journal - > mistaken
"$PROGRAM" index mistaken -o saved 2> summary && exit 1
grep -q "^mistaken:$(wc -l < mistaken | tr -d ' '):4: expected an expression" summary
cmp saved alone

# Other line ends give the same matches, and the same place for a mistake.
for end in '\r' '\r\n'; do
  awk -v ORS="$end" 1 journal > ended
  "$PROGRAM" index ended -o ended.saved
  "$PROGRAM" search ended.saved '?a/?b' 2> /dev/null | cmp together
  awk -v ORS="$end" 1 mistaken > ended
  "$PROGRAM" index ended -o ended.saved 2> summary && exit 1
  grep -q "^ended:$(wc -l < mistaken | tr -d ' '):4: expected an expression" summary
done

# A back run may have more files than a program can have open, each too large to be read at once.
awk 'BEGIN { print "[Issue]\nx + 1"; for (n = 0; n < 3000; n++) printf "# %0100d\n", n }' > issue
(ulimit -n 256 && "$PROGRAM" index $(seq 300 | sed 's/.*/issue/') -o issues.saved)
expect_matches issues.saved 'y + 1' 300 0

# A sum of 200,000 terms, and calls that are nested as deeply. Full keys for all of their parts
# would have some 10^11 symbols.
awk 'BEGIN {
  print "[Long]"
  for (n = 1; n < 200000; n++) printf "x%d + ", n
  print "1"
  for (n = 0; n < 200000; n++) printf "f("
  printf "x"
  for (n = 0; n < 200000; n++) printf ")"
  print ""
}' > long
"$PROGRAM" index long -o long.saved
expect_matches long.saved '?a + 1' 1 0
expect_matches long.saved '?a + y' 0 199998
expect_matches long.saved 'g(g(?a))' 1 199998

# Showing all of these would take 10^11 bytes, so they have to be written as they're found.
for option in '' --newest-first; do
  { "$PROGRAM" search long.saved '?a + y' $option || echo $? > code; } | head -c 20000000 > /dev/null
  test "$(cat code)" = 141
  rm code
done

# This query is deeper than a key, so the matcher has to try nearly every call, and just one matches.
query=t
for _ in $(seq 100); do query="g($query)"; done
expect_matches long.saved "$query" 0 1
