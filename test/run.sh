#!/bin/sh
# Runs the built program, $PROGRAM, with its own copy of Python. It starts in an empty folder.
set -eu

cat > rules <<END
time to appeal: 1 month
day one: the day after delivery
closed on: Saturday, Sunday
delivery by email: same day
END
echo '2026-03-02: Flood' > closures
cat > cases <<END
case: A
decision sent by email: 2026-01-31
appeal received: 2026-03-03
END

"$PROGRAM" rules closures cases > out
diff - out <<END
Case A: IN TIME
  Sat 2026-01-31  Decision sent by email
  Sat 2026-01-31  Counts as delivered on the day that it was sent
  Sat 2026-02-28  End of 1 month after delivery
  Sat 2026-02-28    Closed: Saturday
  Sun 2026-03-01    Closed: Sunday
  Mon 2026-03-02    Closed: Flood
  Tue 2026-03-03  Deadline, moved to the next open day
  Tue 2026-03-03  Appeal received on the last day
END

code=0
"$PROGRAM" rules closures absent 2> err || code=$?
test "$code" = 2
grep -q 'no such file or folder' err

"$PROGRAM" --help | grep -q usage
