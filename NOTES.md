# Notes

## Open questions about the spec
- **Does a review restart the clock if it was asked for too late?** The spec doesn't say. Every
  review that the clerk records restarts it, from the delivery of the review's outcome.
- **What about a review that hasn't ended?** Its case has no deadline yet. A review can't be
  recorded without the date of its outcome, so such a case has to wait for a verdict.
- **Can a review shorten the time?** A restarted clock may run out before a deadline that the
  appellant already had, as after a long extension. The later deadline stands.
- **Where does "an extension by 14 days" start?** From the deadline then in force, after any move
  off a closed day. That's the reading that favors the appellant.
- **When does a month from 28 February end?** On 28 March, the day with the same number, and not
  on 31 March.
- **Is a date in a source or a reason a slip?** It's taken as one, and refused, since the program
  can't tell `(postmark says 2026-03-10)` from `(letter of 2026-03-10)`. The alternative is a verdict
  with a caution, which could call a timely appeal late. A date in another form, such as `10 March`,
  or in a case's name, is still plain words.
- **How many versions may a case have?** The spec sets no limit, but each is counted and printed, so
  a case with over 100,000 combinations is refused. Sixteen two-way disputes fit. The alternative is
  to count only the versions that decide the verdict, and not show the rest.

## Rules that must always hold
1. An appeal is called late only if it's late under every recorded version of the dates.
2. I'm told of each disputed date that would change the answer, and no other is said to.
3. A deadline on a closed day moves to the next open one, and no further.
4. An extension never makes a deadline earlier, even the final one, and nor does a review.
5. An appeal that arrives on the last day is in time.
6. A date that doesn't exist, or a line that isn't understood, never leads to a verdict.
7. Every version, review, extension and closure that's written down reaches the count.
8. A sound case gets a verdict, unless it has too many versions or outlasts the calendar.

## Other rules that a user would notice
- A month that has no day with the starting day's number ends the period on its last day, so a month
  from 31 January ends on the last day of February.
- If day one is the day of delivery, a period of months ends a day sooner, unless it was already cut
  short in that way. A month that starts with 1 March ends on 31 March.
- `day one` applies to the time to appeal and the time after a review. An allowance always starts on
  the day after sending, and an extension on the day after the deadline.
- A review or an extension counts even if it came after the time had run out.
- An appeal that arrives before the clock starts is in time. One that arrives on a closed day counts
  as arriving on that day.
- A verdict has a caution, which doesn't alter it, if under some version the appeal or a review is
  dated before the decision, or the appeal is late and no closure begins in some year of its count.
- Versions of a date that name the same day are one version.
- A case is refused if a source has a date that isn't one of its line's versions, and the closures
  are refused if a reason has a date that its line doesn't close. That goes for anything with the
  form YYYY-MM-DD, even if it's no real date or is part of a longer number.
- Cases that have the same name are all refused, since they might be versions of one appeal.
  Capitals, extra spaces and invisible characters don't make a name different, but accents do.
- A case is refused if any version's count runs past the year 9999.
- Rules that close every day of the week are refused, and so is a file with no cases. The list of
  closures may be empty.
- A line ends at LF, CR, a vertical tab, a form feed or any of Unicode's line separators.
- Capitals and extra spaces don't matter in keys, periods and the rules' other words. An allowance of
  `0 days` means `same day`.
