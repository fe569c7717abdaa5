# Was the Appeal in Time

This command is for a tribunal's clerk, who has to work out whether a tax appeal arrived in time. It
reads the tribunal's counting rules, the days on which it's closed, and the events of each case. It
then prints a verdict for each case with the counting shown, and says when a disputed date would
change the answer. Python's `calendar` validates the dates and counts the months.

## Running it
You need Stet, Python 3.11 or later and a C compiler to build it. From this folder, these commands
build the program and decide one case:

    stet release -o out/in-time
    out/in-time examples/rules.txt examples/closures.txt examples/disputed.txt

The first file, examples/rules.txt, has the tribunal's rules:

    # An invented tribunal. Replace these rules with your own.
    time to appeal: 30 days
    time after review: 1 month
    day one: the day after delivery
    closed on: Saturday, Sunday
    delivery by post: 2 open days
    delivery by email: same day
    delivery by courier: 3 days, or the next open day

The second, examples/closures.txt, lists the other days on which it's closed:

    2026-01-01: New Year's Day
    2026-04-03: Good Friday
    2026-04-06: Easter Monday
    2026-12-24 to 2027-01-01: Winter recess

The third, examples/disputed.txt, has a case in which the decision's date is disputed:

    case: TC/2026/0412
    decision sent by post: 2026-03-02 (revenue's log) or 2026-03-10 (postmark)
    appeal received: 2026-04-08

The program prints this report:

    Case TC/2026/0412: DEPENDS ON A DISPUTED DATE
      It's in time under 1 of the 2 versions of the dates, so it can't be called late.
      The dispute over "decision sent by post" (line 2) changes the answer:
        If Mon 2026-03-02 (revenue's log): late
        If Tue 2026-03-10 (postmark): in time

      Version 1 of 2: late
        Taking "decision sent by post" (line 2) as Mon 2026-03-02 (revenue's log)
        Mon 2026-03-02  Decision sent by post
        Wed 2026-03-04  Counts as delivered after 2 open days
        Fri 2026-04-03  End of 30 days after delivery
        Fri 2026-04-03    Closed: Good Friday
        Sat 2026-04-04    Closed: Saturday
        Sun 2026-04-05    Closed: Sunday
        Mon 2026-04-06    Closed: Easter Monday
        Tue 2026-04-07  Deadline, moved to the next open day
        Wed 2026-04-08  Appeal received 1 day after the deadline

      Version 2 of 2: in time
        Taking "decision sent by post" (line 2) as Tue 2026-03-10 (postmark)
        Tue 2026-03-10  Decision sent by post
        Thu 2026-03-12  Counts as delivered after 2 open days
        Sat 2026-04-11  End of 30 days after delivery
        Sat 2026-04-11    Closed: Saturday
        Sun 2026-04-12    Closed: Sunday
        Mon 2026-04-13  Deadline, moved to the next open day
        Wed 2026-04-08  Appeal received 5 days before the deadline

Each verdict is `IN TIME`, `LATE` or `DEPENDS ON A DISPUTED DATE`. If the input looks mistyped, as
when an appeal is dated before its decision, a caution follows the verdict. examples/cases.txt has
more cases to try, with reviews, extensions and a span. If you move the program, keep the folder
out/in-time.foreign beside it.

A case with a mistake is refused: it gets a message on standard error and no verdict, and the others
are still decided. The exit code is 0 if every case got a verdict, 1 if one didn't, 2 if a file or
the command line couldn't be used, and 3 if output was lost.

## Writing the three files
The files are UTF-8 text, with lines of `key: value`. Blank lines and lines that begin with `#` are
skipped. A DATE is written as YYYY-MM-DD, and a PERIOD is like `30 days`, `2 open days` or
`1 month`. NOTES.md has the finer rules.

### The rules
| Key | What it says |
|-|-|
| `time to appeal:` | This PERIOD runs from the decision's delivery. |
| `time after review:` | This PERIOD runs from the delivery of a review's outcome, or from its withdrawal or lapse. If it's left out, it's the time to appeal. |
| `review lapses after:` | This PERIOD starts on the day after the request, or after its acceptance if that's later. If it's left out, reviews don't lapse. |
| `day one:` | It's either `the day after delivery` or `the day of delivery`. |
| `closed on:` | It lists days of the week, as in `Saturday, Sunday`, or is `none`. |
| `delivery by METHOD:` | It's `same day`, or a PERIOD after sending. Add `, or the next open day` if nothing counts as delivered on a closed day. Write a line for each method. |

### The closures
Write a line for each day or range, with its reason after the colon. A closure with no known end can
run to `9999-12-31`, and a case whose count reaches it then gets no verdict.

### The cases
| Key | What it says |
|-|-|
| `case:` | It begins a case, and gives its name. |
| `decision sent by METHOD:` | The decision was sent on this DATE. |
| `review requested:` | A request arrived on this DATE, which opens a review. |
| `late request accepted:` | The open review's request was let in on this DATE. |
| `review outcome sent by METHOD:` | An outcome was sent on this DATE. It ends the open review, and the clock restarts when it's delivered. |
| `review withdrawn:` | The open review ended on this DATE, and the clock restarts on that day. |
| `extension until:` | More time was granted, until this DATE. |
| `extension by:` | This PERIOD was granted, from the deadline in force. |
| `appeal received:` | The appeal arrived on this DATE. |

A case has one decision and one appeal, and any number of reviews and extensions, which are applied
in the order that they're listed.

Cases that have the same name are all refused, since they might be versions of one appeal. Capitals
don't matter in a case's name or a method's, in any alphabet, and `I`, `i`, `İ` and `ı` are one
letter there. Other accents make a name different.

### Reviews
A request counts if it arrived by the deadline in force at its line, or if it's accepted. If it
doesn't count, its review does nothing, however it ends. If it counts and no end is recorded, the
review lapses, which works as a withdrawal at the request's line. If the rules have no lapse, it's
pending, and the appeal is in time whenever it arrived.

In a case that records no request, each outcome is a whole review, and always restarts the clock. In
any other, each outcome needs its own request above it, and the case is refused if one comes while
no review is open. A case is also refused if it has a request while a review is open, an acceptance
or a withdrawal while none is, or two acceptances of one request.

### Disputed dates and spans
Any of a case's dates can be disputed. Join its versions with `or`, and give each a source in
parentheses if you like, as the example does. Every combination of the versions is counted.

A date that's only known within a span is written with `to`, and one source if you like, as in
`appeal received: 2026-04-03 to 2026-04-07 (drop box)`. Each of its days, open or closed, is a
version of that date, and a span of one day is just that date. A case may have spans on some lines
and `or` on others. It's refused if a span ends before it begins, has an end that's missing or isn't
a real date, has more than 90 days counting both ends, has a second `to` or a source before its
`to`, or is joined to another version by `or`.

The report shows and numbers only a span's first and last days, and marks them as such. But the
verdict, the cautions and the lines about each dispute go by all the days, so a dispute may be said
to change the answer because of a day that isn't shown. If only days between the ends put the appeal
in time, as can happen with a request whose review lapses, one of them is shown too, and is marked
`a day inside the span`.

### Sources, reasons and names
These are plain words, and nothing in them is counted. So the program refuses what looks as if it
was meant to be counted, and you should put such a remark in a comment.
- A source or a reason is refused if it has a DATE that its line doesn't count.
- It's also refused if the word after `or` or `to` begins with a digit, as in `(or 10 March)`,
  unless that's a DATE that the line counts.
- A case's name is refused if it has an event's key with its colon, as in
  `C extension until: 2026-05-01`. `Re: Smith` is a good name.

## Limits
- Names that only look alike are different cases, as are `O'Neil` and `O’Neil`, or `TC/2026/0412`
  and `TC/2026/ 0412`.
- An extension that's listed below a late request doesn't save it.
- The cautions don't catch every slip, such as a closure that's a year too long, a year with
  holidays missing, or a file that's cut short.
- A mistyped `case:` line costs the case above it its verdict too.
- A date in another form is neither counted nor refused in `(postmarked 10 March)`, `(or March 10)`
  or `Easter, until 6 April`.
- A case with more than 100,000 combinations of versions is refused. Each day of a span counts
  toward that, so two spans of 90 days get a verdict, and three don't.
- Each disputed date at least doubles a case's report. Ten in one case take 0.1 seconds, and sixteen
  take 3 seconds and 500 MB. A file of 100,000 ordinary cases takes 6 seconds, or about a minute if
  half of its dates are spans of a week.

## What's proved
`stet prove` checks the proofs. They begin at the lines of the three files, and end at the first
line of a case's report. They cover any run that doesn't crash or run out of memory.

These hold for any file or case that's accepted:
- Only blank lines and comments are skipped. Every other line is a rule, a closure, a case's name or
  an event, and reaches the count as it's written.
- Each event belongs to the case that it's written under, and reviews and extensions keep their
  order. Cases that have the same name are refused.
- No request comes while a review is open, no acceptance or withdrawal comes while none is, and no
  request is accepted twice. If a case has a request, each outcome has its own request above it.
- A date with `to` outside parentheses is one span of 1 to 90 days, with at most a source after it,
  and its versions are just those days. So a span that's written wrongly never leads to a verdict,
  as long as it has that `to`.
- Any other date's versions are just the real dates, in the form YYYY-MM-DD, that its line has
  outside parentheses, each counted once. That the line is refused if anything but `or` joins them,
  or if it has other words there, is only tested.
- The closed days are just the stated days of the week, and the days and ranges that are listed
  before a colon.
- No source or reason has a date in the form YYYY-MM-DD that its line doesn't count.

These hold for the count under each combination of versions:
- Allowances, time limits, lapses and extensions have exactly their stated length, in days, open days
  or months, whichever day is day one. None ends before its first day.
- Requests count, and reviews restart the clock, lapse or stay pending, just as described above.
- A deadline on a closed day moves to the next open one, and no further.
- Adding an extension never makes the final deadline earlier or a timely appeal late. Nor does
  adding a whole review at a point where none is open, or an outcome to a case with no request.
- A late request that isn't accepted leaves the deadline and the answer just as they would be without
  its review.
- An appeal is never late if it arrives by a date that was granted, or by a day on which a review
  restarts the clock.

These hold for the verdict:
- A case that has been read is refused exactly when some version's deadline would be after the year
  9999.
- No case is counted under more than 100,000 combinations of versions.
- Every combination of the recorded versions is tried, and no other. The verdict is late exactly
  when the appeal arrived after the deadline, with no review pending, under all of them, and in time
  exactly when it did so under none. So it's never late while a review is pending under any of them.
- A report begins with its own case's name and verdict, and isn't changed before it's printed.

These hold for what's chosen for the rest of the report, though printing it is only tested:
- A combination is left out only if it has a day between a span's ends. If any combination is late,
  a late one is kept, and if any is in time, one that's in time is kept.
- A dispute is found to change the answer exactly when two combinations that differ in that date
  alone give different answers.

## What's checked at run time
Nothing is proved about Python. Each time that it validates a date or counts months, its answer is
checked against Stet's own calendar, and one that differs stops the run with exit code 101. The
proofs rely on that check.

## What's only tested
`stet test --scripts` runs the tests, which are all that check the following:
- The program finds where each line ends.
- It evens out capitals and spaces, which decides whether two names are the same. That's tried on
  every letter that has a capital.
- It finds an `or` or a `to` before a number in a source or a reason, and an event's key in a name.
- It knows which day of the week or unit of time each word names.
- It accepts sound rules and cases when it reads them, and doesn't crash while it reads them, calls
  Python or writes the report.
- It words the report rightly. That covers the words for each verdict, the cautions, the lines about
  each dispute and version, the sources, the marks on a span's days and the rows of the counting.
- A span's report stays short, and a span of one day gives the same report as that date alone.
- A count that runs into a closure with no end is refused quickly.
- Each file is read from the right argument, every case is printed, and the exit code is right.

src/model.tests runs the command on generated rules, closures and cases, and compares all that it
prints with a slow model. Those cases mix reviews, extensions, disputed dates and spans.
