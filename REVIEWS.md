# Reviews

## 2027-01-07, of 5e194f5
Two small bugs, both about capitals outside A to Z. None was found in the counting or the spans.

I tried the built program on:
- 7,200 random cases under 120 sets of rules, with reviews, extensions, `or` and spans. Each verdict,
  and which disputes matter, agreed with a model that I wrote in Python.
- Odd dates, spans, periods and names, the years 1 and 9999, repeated lines, joined files, other
  encodings, a file cut at every byte, pipes, a link, a full disk and four runs at once. None crashed.
- 100,000 cases (3 s), 16 disputes (2 s), and 97,200 combinations (1 s, or 6 s with 600 closures and
  periods of 60 open days).

The inputs below use examples/rules.txt and examples/closures.txt.

### Bugs
1. **A capital such as Ü or À in a method's name matters.** Add `delivery by Übergabe: same day` to
   the rules.

       case: A
       decision sent by übergabe: 2026-03-02
       appeal received: 2026-04-01

   It should be IN TIME, since NOTES.md says that capitals don't matter in keys. It's refused with
   `the rules have no "delivery by übergabe"`, and exit code 1. `REMISE À PERSONNE` likewise doesn't
   match `remise à personne`.

   Now add `delivery by übergabe: 5 days` as well. The rules should be refused for giving a method
   twice, as they are for `Post` and `post`. They're accepted, and with the appeal on 2026-04-07 the
   case is LATE if it says `Übergabe` and IN TIME if it says `übergabe`, with no warning.

2. **A Turkish name in capitals isn't seen as the same name.**

       case: IŞIK
       decision sent by email: 2026-03-02
       appeal received: 2026-04-08
       case: Işık
       decision sent by email: 2026-03-10
       appeal received: 2026-04-08

   Both should be refused, as `MÜLLER` and `Müller` are, since NOTES.md says that capitals don't make
   a name different. The first is called LATE and the second IN TIME, with exit code 0.

### For the owner to decide
These follow README.md and NOTES.md, or aren't ruled out there, but could hurt. Unless it says
otherwise, the decision was sent by email on 2026-03-02, and none of the verdicts has a caution.

1. **A date in another form is lost in a source or a reason.** A decision of
   `2026-03-02 (or 2026-3-10)` with an appeal on 2026-04-08 is LATE, though 10 March would save it.
   So is `(to 10 March)`, and `(or 2026‑03‑10)` with a word processor's non-breaking hyphens, which
   looks just like the form that's refused. The closure `2026-04-03: Easter, to 6 April` closes one day.
2. **The order of the lines can turn a verdict.** With `review outcome sent by email: 2026-04-10`
   above `review requested: 2026-03-10`, an appeal on 2026-12-01 is IN TIME, "with the review still
   pending". The other way round it's LATE. And a request on 2026-04-10 is late if
   `extension until: 2026-04-15` is below it, so with an outcome on 2026-05-10, an appeal on
   2026-05-20 is LATE. With the extension above it, it's IN TIME.
3. **An outcome that's pasted twice undoes a late request.** A request on 2026-04-10 is late, but a
   second `review outcome sent by email: 2026-05-10` restarts the clock, and an appeal on 2026-05-20
   is IN TIME.
4. **Names that look alike are different cases,** so one may be LATE while the other is in time:
   `O'Neil` and `O’Neil`, `TC-1` with two kinds of hyphen, or `TC/1` and `TC/1 # second copy`.
5. **A bad heading costs the case above it its verdict.** With `case B` for `case: B`, the message
   names case A, and B has no verdict either. The same happens when two sound files that each begin
   with a byte-order mark are joined, and then the message reads `"case" isn't an event`.
6. **A file that's cut short can still get a verdict,** even in the middle of a line. An appeal on
   2026-04-08 is LATE if the `extension by: 14 days` below it is lost.
7. **The two open questions in NOTES.md.** Where reviews lapse after 45 days, a request of
   `2026-03-20 to 2026-04-10` and an appeal of `2026-04-01 or 2026-06-15` say that the request's date
   changes the answer, but not which days would help: both `If` lines are "it depends on the other
   dates". And three spans of 47 days are already too many to get a verdict.
