#!/bin/sh
# Runs the built program, $PROGRAM, on far more than a tribunal would give it.
set -eu

cat > rules <<END
time to appeal: 1 month
day one: the day after delivery
closed on: Saturday, Sunday
delivery by post: 2 open days
END
for year in $(seq 1100 2099); do echo "$year-12-24 to $year-12-31: Recess"; done > closures

# The deadline is 2026-04-06 under the first version, and 2026-04-09 under the second.
awk 'BEGIN {
  for (number = 0; number < 30000; number++) {
    print "case: " number
    print "decision sent by post: 2026-03-02 or 2026-03-05"
    print "appeal received: 2026-04-" (number % 3 == 0 ? "06" : number % 3 == 1 ? "09" : "10")
  }
}' > many
"$PROGRAM" rules closures many > out
for verdict in 'IN TIME' 'DEPENDS ON A DISPUTED DATE' 'LATE'; do
  test "$(grep -c "^Case .*: $verdict$" out)" = 10000
done

# Of twelve disputed dates, only the last matters.
{
  echo 'case: A'
  echo 'decision sent by post: 2026-01-05'
  for month in $(seq -w 1 12); do echo "extension until: 2026-$month-01 or 2026-$month-15"; done
  echo 'appeal received: 2026-12-10'
} > disputed
"$PROGRAM" rules closures disputed > out
grep -q 'in time under 2048 of the 4096 versions' out
test "$(grep 'changes the answer' out)" = \
  '  The dispute over "extension until" (line 14) changes the answer:'

# Five dates with ten versions each are as many as a case may have.
ten_versions=$(seq -f '2026-05-%g' -s ' or ' 11 20)
disputed_case() {
  echo "case: $1"
  echo 'decision sent by post: 2026-01-05'
  for _ in $(seq "$2"); do echo "extension until: $ten_versions"; done
  echo 'appeal received: 2026-05-20'
}

# A case with far more doesn't hold up the one below it.
{ disputed_case A 30; disputed_case B 5; } > largest
code=0
"$PROGRAM" rules closures largest > out 2> err || code=$?
test "$code" = 1
grep -q 'more than 100,000 ways, so case "A" has no verdict' err
grep -q "in time under $((100000 - 9 * 9 * 9 * 9 * 9)) of the 100000 versions" out

# Spans of 90, 90 and 12 days make 97,200 combinations, of which 8 are shown. A day more is too many.
spans_case() {
  echo "case: $1"
  echo 'decision sent by post: 2026-01-01 to 2026-03-31 (mailroom log)'
  echo 'review outcome sent by post: 2026-04-01 to 2026-06-29'
  echo "appeal received: 2026-07-01 to 2026-07-$2"
}

{ spans_case A 13; spans_case B 12; } > spans
code=0
"$PROGRAM" rules closures spans > out 2> err || code=$?
test "$code" = 1
grep -q 'more than 100,000 ways, so case "A" has no verdict' err
grep -q 'in time under 4 of the 8 versions' out
test "$(grep -c '^  Version' out)" = 8

# Each request looks below it for its acceptance and its end, which mustn't take quadratic time.
echo 'review lapses after: 45 days' >> rules
awk 'BEGIN {
  print "case: A"
  print "decision sent by post: 2026-01-05"
  for (number = 0; number < 50000; number++) {
    print "review requested: 2026-06-01"
    print "review withdrawn: 2026-06-02"
  }
  print "review requested: 2026-06-01"
  print "late request accepted: 2026-06-03"
  print "appeal received: 2026-08-18"
}' > reviews
"$PROGRAM" rules closures reviews > out
test "$(grep -c 'Review withdrawn, with no restart' out)" = 50000
test "$(tail -n 1 out)" = '  Tue 2026-08-18  Appeal received on the last day'

# A closure with no known end, below ten years of holidays, mustn't be walked a day at a time. This
# takes a fraction of a second.
for year in $(seq 2017 2026); do seq -f "$year-%02g-01: Holiday" 12; done > endless
echo '2026-03-20 to 9999-12-31: Closed until further notice' >> endless
awk 'BEGIN {
  print "case: A\ndecision sent by post: 2026-01-12\nappeal received: 2026-02-11"
  for (number = 0; number < 2000; number++) {
    print "case: " number
    print "decision sent by post: 2026-03-02"
    print "appeal received: 2026-04-08"
  }
}' > stalled
code=0
timeout 20 "$PROGRAM" rules endless stalled > out 2> err || code=$?
test "$code" = 1
test "$(grep '^Case' out)" = 'Case A: IN TIME'
test "$(grep -c 'the counting runs past the year 9999' err)" = 2000
