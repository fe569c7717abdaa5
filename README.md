# Was the Appeal in Time

Decides whether tax appeals arrived in time under a tribunal's own counting rules, shows the
counting, and says when a disputed date would change the answer. Python's `calendar` validates the
dates and counts the months.

Building it takes Python 3.11 or later and a C compiler. Keep the folder out/in-time.foreign beside
the program.

    stet release -o out/in-time
    out/in-time examples/rules.txt examples/closures.txt examples/cases.txt

Each case is `IN TIME`, `LATE` or `DEPENDS ON A DISPUTED DATE`. The example's output begins:

    Case TC/2026/0412: DEPENDS ON A DISPUTED DATE
      It's in time under 1 of the 2 versions of the dates, so it can't be called late.
      The dispute over "decision sent by post" (line 2) changes the answer:
        If Mon 2026-03-02 (revenue's log): late
        If Tue 2026-03-10 (postmark): in time

      Version 1 of 2: late
        Taking "decision sent by post" (line 2) as Mon 2026-03-02 (revenue's log)
        Mon 2026-03-02  Decision sent by post
        Wed 2026-03-04  Counts as delivered after 2 open days
        Fri 2026-04-03  End of 30 days after delivery
        Fri 2026-04-03    Closed: Good Friday
        Sat 2026-04-04    Closed: Saturday
        Sun 2026-04-05    Closed: Sunday
        Mon 2026-04-06    Closed: Easter Monday
        Tue 2026-04-07  Deadline, moved to the next open day
        Wed 2026-04-08  Appeal received 1 day after the deadline

A case with a mistake gets a message on standard error and no verdict, and the others are still
decided. The exit code is 0 if every case got a verdict, 1 if one didn't, 2 if a file or the command
line couldn't be used, and 3 if output was lost.

## The three files
They're UTF-8 text, with lines of `key: value`. Blank lines and lines that begin with `#` are
skipped. A DATE is YYYY-MM-DD, and a PERIOD is like `30 days`, `2 open days` or `1 month`.

| In the rules | Value |
|-|-|
| `time to appeal:` | A PERIOD, from the decision's delivery |
| `time after review:` | A PERIOD, from the delivery of a review's outcome. If it's left out, it's the time to appeal |
| `day one:` | `the day after delivery` or `the day of delivery` |
| `closed on:` | Days of the week, as in `Saturday, Sunday`, or `none` |
| `delivery by METHOD:` | `same day`, or a PERIOD after sending. Add `, or the next open day` if nothing counts as delivered on a closed day. Write a line for each method |

The closures have a line for each day or range, as in `2026-04-03: Good Friday` and
`2026-12-24 to 2027-01-01: Winter recess`.

| In the cases | Value |
|-|-|
| `case:` | A name, which begins each case |
| `decision sent by METHOD:` | A DATE |
| `review outcome sent by METHOD:` | A DATE. The clock restarts when it's delivered |
| `extension until:` | A DATE |
| `extension by:` | A PERIOD, from the deadline in force |
| `appeal received:` | A DATE |

A case has one decision and one appeal, and any number of reviews and extensions, which are applied
in the order that they're listed. Any of its dates can be disputed, with a source for each version
if you like, as in `2026-03-02 (revenue's log) or 2026-03-10 (postmark)`.

Every combination of versions is counted and printed, so each disputed date at least doubles a
case's report. Ten in one case take 0.1 seconds, and sixteen take 3 seconds and 500 MB. A file of
100,000 ordinary cases takes 6 seconds.

## What's proved
These hold for any case that has been read and gets a verdict, whatever Python answers.
- Every combination of the recorded versions is tried, and no other. The verdict is late exactly
  when the appeal arrived after the deadline under all of them, and in time exactly when it did so
  under none.
- A dispute is found to change the answer exactly when two combinations that differ in that date
  alone give different answers.
- A deadline on a closed day moves to the next open one, and no further.
- No extension or review makes the deadline in force earlier, and an appeal that arrives by a date
  that was granted is never late.
- Allowances, time limits and extensions in days or open days have exactly their stated length.

## What's only tested
- Validating dates and counting months, which Python does, and finding a date's day of the week.
  They're compared with a second calendar.
- Reading the three files, wording the report and its cautions, and the exit codes. Printed verdicts
  and deadlines are compared with a slow model, on generated rules and cases.
- That adding an extension or a review never makes the *final* deadline earlier, once the later
  extensions have been counted from it.
- That a sound case does get a verdict.
