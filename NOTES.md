# Notes

## Rules that must always hold
1. An appeal is called late only if it's late, with no review pending, under every recorded version
   of the dates. Each day of a span is one, whether or not it's shown.
2. The clerk is told of each disputed date that would change the answer, and no other is said to.
3. A deadline on a closed day moves to the next open one, and no further.
4. One more extension, or one more whole review from its request to its end, never makes a deadline
   earlier, even the final one, or a timely appeal late. So if a restarted clock runs out before the
   deadline in force, the later deadline stands.
5. An appeal that arrives on the last day is in time.
6. A date that doesn't exist, a span that's written wrongly, or a line that isn't understood never
   leads to a verdict.
7. Every version, review, extension and closure that's written down reaches the count.
8. A sound case gets a verdict, unless it has too many versions or some version's count runs past
   the year 9999. That's refused even with a review pending.
9. A late request that isn't accepted gives no time: the deadline is just what it would be without
   that review. Extensions below the request still apply.
10. In a case that records a request, no verdict rests on an outcome that has no request of its own.
11. A span of one day gives the same report as that date alone.
12. Changing only the capitals of a method's name or a case's name never changes a verdict, or
    whether there is one.

## Other rules that a user would notice
These are the ones that neither SPEC.md nor README.md gives.

Counting:
- A period of months ends on the day with the starting day's number, so a month from 28 February
  ends on 28 March. A month that has no such day ends the period on its last day, so a month from
  31 January ends on the last day of February.
- If day one is the day of delivery, a period of months ends a day sooner, unless it was already cut
  short in that way. A month that starts with 1 March ends on 31 March.
- `day one` applies to the time to appeal and the time after a review. An allowance always starts on
  the day after sending, and an extension by a period on the day after the deadline in force, once
  that has moved off any closed day.
- An allowance of `0 days` means `same day`.
- An extension, or an outcome in a case with no request, counts even if it came after the time had
  run out.
- A review may lapse on a closed day. It only lapses if it has no recorded end, so an outcome or a
  withdrawal restarts the clock however late it comes, and a second request is refused even if the
  open review would have lapsed by then.
- An acceptance of a request that was in time is still shown, and still puts off the lapse.
- An appeal that arrives before the clock starts is in time. One that arrives on a closed day counts
  as arriving on that day.

The report:
- A verdict has a caution if under some version the appeal or a review is dated before the decision,
  an acceptance, outcome or withdrawal is dated before its request, an extension runs until a day
  before the decision was sent, or the appeal is late and no closure begins in some year of its
  count. A version's cautions come in that order, and those of the versions that are shown come
  first. A caution never alters the verdict.
- A day inside a span is shown only if the ends alone would give another verdict. It comes from the
  first combination that has the missing answer, of those with the fewest days inside spans.
- The counting shows a method as the rules spell it, and a line about a dispute as the case does.
  In both, only A to Z are put in lower case.

Reading the files:
- A line ends at LF, CR, a vertical tab, a form feed or any of Unicode's line separators.
- Capitals and extra spaces don't matter in keys, periods, `or`, `to` and the rules' other words,
  but `İ` and `ı` stand for `i` only in names.
- Rules that close every day of the week are refused, and so is a file with no cases. The list of
  closures may be empty.
- Versions of a date that name the same day are one version.
- Even a span of one day can't be joined to another version by `or`.

Names:
- Doubled spaces, spaces at the ends and invisible characters don't make a case's name different.
- In the name of a case or a method, `ß` is the same as `SS` and so as `ss`, and an accent is the
  same whether or not it's typed apart from its letter.
- An event's key is found in a case's name even if it's run into the word before it, and even if the
  rules don't have its method, so that a mistyped method can't hide a decision or an outcome. So
  `Decision sent by mistake: Smith` is refused. A date in a name is plain words.

Sources and reasons:
- A source may mention any of its line's versions, such as a day of its span, and a reason any day
  that its line closes. Anything else in the form YYYY-MM-DD is refused, even if it's no real date
  or is part of a longer number.
- A word is a run of letters and digits in any alphabet, and whatever else is between two words is
  passed over, so punctuation after `or` or `to` doesn't hide a number. `to: 6 April`,
  `log/or 10 March`, `1-to-1` and `ref TO/2026/0412` are refused, and `door 5` isn't.
