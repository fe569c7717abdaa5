# Reviews

## 2027-01-07, of 5e194f5
Two small bugs, both about capitals outside A to Z. None was found in the counting or the spans.

I tried the built program on:
- 7,200 random cases under 120 sets of rules, with reviews, extensions, `or` and spans. Each verdict,
  and which disputes matter, agreed with a model that I wrote in Python.
- Odd dates, spans, periods and names, the years 1 and 9999, repeated lines, joined files, other
  encodings, a file cut at every byte, pipes, a link, a full disk and four runs at once. None crashed.
- 100,000 cases (3 s), 16 disputes (2 s), and 97,200 combinations (1 s, or 6 s with 600 closures and
  periods of 60 open days).

The inputs below use examples/rules.txt and examples/closures.txt.

### Bugs
1. **A capital such as Ü or À in a method's name matters.** Add `delivery by Übergabe: same day` to
   the rules.

       case: A
       decision sent by übergabe: 2026-03-02
       appeal received: 2026-04-01

   It should be IN TIME, since NOTES.md says that capitals don't matter in keys. It's refused with
   `the rules have no "delivery by übergabe"`, and exit code 1. `REMISE À PERSONNE` likewise doesn't
   match `remise à personne`.

   Now add `delivery by übergabe: 5 days` as well. The rules should be refused for giving a method
   twice, as they are for `Post` and `post`. They're accepted, and with the appeal on 2026-04-07 the
   case is LATE if it says `Übergabe` and IN TIME if it says `übergabe`, with no warning.

2. **A Turkish name in capitals isn't seen as the same name.**

       case: IŞIK
       decision sent by email: 2026-03-02
       appeal received: 2026-04-08
       case: Işık
       decision sent by email: 2026-03-10
       appeal received: 2026-04-08

   Both should be refused, as `MÜLLER` and `Müller` are, since NOTES.md says that capitals don't make
   a name different. The first is called LATE and the second IN TIME, with exit code 0.

### For the owner to decide
These follow README.md and NOTES.md, or aren't ruled out there, but could hurt. Unless it says
otherwise, the decision was sent by email on 2026-03-02, and none of the verdicts has a caution.

1. **A date in another form is lost in a source or a reason.** A decision of
   `2026-03-02 (or 2026-3-10)` with an appeal on 2026-04-08 is LATE, though 10 March would save it.
   So is `(to 10 March)`, and `(or 2026‑03‑10)` with a word processor's non-breaking hyphens, which
   looks just like the form that's refused. The closure `2026-04-03: Easter, to 6 April` closes one day.
2. **The order of the lines can turn a verdict.** With `review outcome sent by email: 2026-04-10`
   above `review requested: 2026-03-10`, an appeal on 2026-12-01 is IN TIME, "with the review still
   pending". The other way round it's LATE. And a request on 2026-04-10 is late if
   `extension until: 2026-04-15` is below it, so with an outcome on 2026-05-10, an appeal on
   2026-05-20 is LATE. With the extension above it, it's IN TIME.
3. **An outcome that's pasted twice undoes a late request.** A request on 2026-04-10 is late, but a
   second `review outcome sent by email: 2026-05-10` restarts the clock, and an appeal on 2026-05-20
   is IN TIME.
4. **Names that look alike are different cases,** so one may be LATE while the other is in time:
   `O'Neil` and `O’Neil`, `TC-1` with two kinds of hyphen, or `TC/1` and `TC/1 # second copy`.
5. **A bad heading costs the case above it its verdict.** With `case B` for `case: B`, the message
   names case A, and B has no verdict either. The same happens when two sound files that each begin
   with a byte-order mark are joined, and then the message reads `"case" isn't an event`.
6. **A file that's cut short can still get a verdict,** even in the middle of a line. An appeal on
   2026-04-08 is LATE if the `extension by: 14 days` below it is lost.
7. **The two open questions in NOTES.md.** Where reviews lapse after 45 days, a request of
   `2026-03-20 to 2026-04-10` and an appeal of `2026-04-01 or 2026-06-15` say that the request's date
   changes the answer, but not which days would help: both `If` lines are "it depends on the other
   dates". And three spans of 47 days are already too many to get a verdict.

## 2027-01-07, of 0321949
A second review of the same code. One small bug, which is about time. I found no wrong verdict.

I tried the release build where the first review didn't look:
- The whole report, and not just the verdict. For 8,000 random cases under 200 sets of rules, every
  row of the counting, caution, `If` line and choice of versions to show agreed with a model that I
  wrote in Python. The order of the cautions wasn't compared. 21 reports showed a day inside a span.
- The ticket's promises. The 2,433 of those cases that had no span printed just as they did at
  c5732ce, before spans, and the same again with their plain dates written as spans of one day.
- Python and the surroundings: its process killed, the run paused for 70 s or stopped by a signal,
  a false `calendar.py` on `PYTHONPATH`, no environment, closed streams, the program moved with and
  without its folder, swapped files, and a report fed back in. Each gave the right output or failed
  plainly.
- Long lists of closures, periods as large as an Int, 5,000 versions of one date, and names with
  control characters. The largest case, with 97,200 combinations, took 30 s with 3,360 closures and
  periods of 60 open days.

The inputs below use examples/rules.txt and examples/closures.txt, unless they say otherwise.

### Bugs
1. **A closure with no known end makes a run take minutes.** A range needs a last day, so a clerk
   may well write this, below ten years of holidays (I used the 1st of each month of 2017 to 2026):

       2026-03-20 to 9999-12-31: Closed until further notice

   Give it 500 cases like this one, each with its own name:

       case: 1
       decision sent by email: 2026-03-02
       appeal received: 2026-04-08

   Each is refused with `the counting runs past the year 9999`, as NOTES.md says. That should take
   about as long as deciding them without the closure, which is 0.1 s. It took 107 s, or 0.2 s for
   each case. With the closure added to just the example's four, it took 8 s.

### For the owner to decide
These are besides the first review's. Unless it says otherwise, the decision was sent by email on
2026-03-02, and none of the verdicts has a caution.

1. **A slip in a year can go unremarked.** With `extension until: 2025-04-15` for 2026-04-15, an
   appeal on 2026-04-08 is LATE, though a review that's dated before the decision gets a caution.
   And the closure `2026-04-01 to 2027-04-06: Easter` puts an appeal on 2026-12-01 IN TIME, though
   a span of over 90 days in a case is refused as a likely slip.
2. **One closure silences the caution for its whole year.** If the list has only 2026-01-01, a
   decision of 2026-03-04 gets a deadline on Good Friday, and an appeal on 2026-04-07 is LATE.
3. **A stray space can make a name different.** `TC/2026/0412` and `TC/2026/ 0412` are two cases,
   and one may be LATE while the other is IN TIME. NOTES.md says that extra spaces don't make a name
   different, but a test keeps `tc/1 2` and `tc/12` apart on purpose, so it seems to mean only
   doubled spaces and those at the ends.
4. **An extension that's granted during a review may give nothing.** With a request on 2026-03-10,
   then `extension by: 14 days`, then an outcome by email on 2026-05-11, an appeal on 2026-06-20 is
   LATE, since the 14 days run from the first deadline. If the review lapses instead, they're added
   to the deadline that follows the lapse.
5. **Some unlikely reviews get no caution.** A request on 2026-04-10 that's accepted on 2026-07-20,
   after its outcome of 2026-05-10, makes an appeal on 2026-07-01 LATE. Where reviews lapse after
   45 days, a request on 2026-03-10 that's withdrawn on 2026-11-01, six months after it would have
   lapsed, puts an appeal on 2026-11-20 IN TIME.
6. **A pasted no-break space is refused with a message that can't be acted on.** It counts as a
   space in a name or on a blank line, but elsewhere it gives `"appeal received" isn't an event` or
   `"30 days" isn't a period`. And a tab or a right-to-left mark in a name is printed as `�`.
7. **Words that begin with `to` after a date are taken for a span.** `2026-04-08 to be confirmed` is
   refused, as it was before spans, but the message has changed to `"be" isn't a real date`. The
   ticket says that files with no span print exactly as before.
