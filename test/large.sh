#!/bin/sh
# Runs the built program, $PROGRAM, on networks of millions of pairs.
set -eu

expect_start() {
  case $1 in
    "$2"*) ;;
    *) echo "expected '$2', but got '$1'"; exit 1 ;;
  esac
}

# Compares a report that's printed again with the commit's own, which is in `out`.
expect_report() {
  timeout 60 "$PROGRAM" report "$1" "$2" > again
  sed '$s/, pairs doubted.*//' out | cmp - again
}

# 3,000 branches on 60 hubs, each of which is linked both ways with two data centers.
"$PROGRAM" init bank
awk 'function both(a, b) { print "add", a, b; print "add", b, a }
  BEGIN {
    for (h = 0; h < 60; h++) { both("hub" h, "dc0"); both("hub" h, "dc1") }
    for (b = 0; b < 3000; b++) both("b" b, "hub" b % 60)
    print "commit"
  }' | "$PROGRAM" run bank > out
expect_start "$(tail -n 1 out)" "commit 1: links +6240 -0, pairs +$((3062 * 3061)) -0,"
test "$(grep -c '^gained ' out)" = $((3062 * 3061))
expect_report bank 1

# Everything survives the first removal. The second cuts off a hub and its 50 branches.
expect_start "$("$PROGRAM" remove bank dc0 hub7)" 'commit 2: links +0 -1, pairs +0 -0,'
"$PROGRAM" remove bank dc1 hub7 > out
expect_start "$(tail -n 1 out)" "commit 3: links +0 -1, pairs +0 -$((3011 * 51)),"
test "$("$PROGRAM" to bank b7 | wc -l)" -eq 50
test "$("$PROGRAM" from bank b7 | wc -l)" -eq 3061
"$PROGRAM" verify bank
expect_report bank 3

# A ring has the longest routes, and a cut loses half of its pairs.
"$PROGRAM" init ring
awk 'BEGIN { for (i = 0; i < 2000; i++) print "add s" i, "s" (i + 1) % 2000; print "commit" }' |
  "$PROGRAM" run ring > out
"$PROGRAM" remove ring s1999 s0 > out
expect_start "$(tail -n 1 out)" "commit 2: links +0 -1, pairs +0 -$((2000 * 1999 / 2)),"
test "$("$PROGRAM" route ring s0 s1999 | wc -w)" -eq 3999
"$PROGRAM" verify ring
expect_report ring 2

# Many sites with few pairs each.
"$PROGRAM" init sparse
awk 'BEGIN {
    for (i = 0; i < 200000; i++) print "add s" i, "t" int(i / 4)
    print "commit"
    for (i = 0; i < 100; i++) { print "remove s" i, "t" int(i / 4); print "commit" }
  }' | "$PROGRAM" run sparse > out
expect_start "$("$PROGRAM" status sparse)" 'commit 101: sites 250000, links 199900, pairs 199900'

# 200,000 machines reach a data center through a hub, and as many branches link to it directly.
"$PROGRAM" init fan
awk 'BEGIN {
    for (i = 0; i < 200000; i++) { print "add atm" i, "hub"; print "add b" i, "dc" }
    print "add hub dc"
    print "commit"
  }' | "$PROGRAM" run fan > out
timeout 30 "$PROGRAM" remove fan hub dc > out
expect_start "$(tail -n 1 out)" 'commit 2: links +0 -1, pairs +0 -200001,'
expect_start "$(timeout 30 "$PROGRAM" status fan)" 'commit 2: sites 400002, links 400000, pairs 400000'
expect_report fan 2

# A flapping hub prints over 100,000 lines each time, but adds less than 100 bytes to the folder.
"$PROGRAM" init flap
awk 'BEGIN {
    for (i = 0; i < 330; i++) { print "add b" i, "hub"; print "add dc", "s" i }
    print "add hub dc"
    print "commit"
  }' | "$PROGRAM" run flap > out
"$PROGRAM" checkpoint flap
size=$(cat flap/* | wc -c)
"$PROGRAM" remove flap hub dc > out
awk 'BEGIN { for (i = 0; i < 99; i++) print (i % 2 ? "remove" : "add"), "hub dc\ncommit" }' |
  "$PROGRAM" run flap > /dev/null
"$PROGRAM" checkpoint flap
test "$(cat flap/* | wc -c)" -lt $((size + 100 * 100))
expect_report flap 2
