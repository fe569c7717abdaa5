# Notes

## Open questions about the spec
1. Does punctuation after `or` or `to` hide the number that follows, in a source or a reason? It
   doesn't, so that `to: 6 April` is refused. But then so are `1-to-1` and `ref TO/2026/0412`.
2. Is `decision sent by METHOD:` an event's key in a case's name, if the rules have no such method?
   It is, and so is an outcome's, so that a mistyped method can't hide an event. But then the name
   `Decision sent by mistake: Smith` is refused.

## Rules that must always hold
1. An appeal is called late only if it's late under every recorded version of the dates. Each day
   of a span is one, whether or not it's shown.
2. I'm told of each disputed date that would change the answer, and no other is said to.
3. A deadline on a closed day moves to the next open one, and no further.
4. One more extension, or one more whole review from its request to its end, never makes a deadline
   earlier, even the final one, or a timely appeal late.
5. An appeal that arrives on the last day is in time.
6. A date that doesn't exist, or a line that isn't understood, never leads to a verdict.
7. Every version, review, extension and closure that's written down reaches the count.
8. A sound case gets a verdict, unless it has too many versions or outlasts the calendar.
9. An appeal is never called late while, under any version of the dates, a review is pending.
10. A late request that isn't accepted gives no time: the deadline is just what it would be without
    that review.
11. A span of one day gives the same report as that date alone.
12. A span that's written wrongly never leads to a verdict.
13. In a case that records a request, no verdict rests on an outcome that has no request of its own.
14. Changing only the capitals of a method's name or a case's name never changes a verdict, or
    whether there is one.

## Other rules that a user would notice
- A period of months ends on the day with the starting day's number, so a month from 28 February
  ends on 28 March. A month that has no such day ends the period on its last day, so a month from
  31 January ends on the last day of February.
- If day one is the day of delivery, a period of months ends a day sooner, unless it was already cut
  short in that way. A month that starts with 1 March ends on 31 March.
- `day one` applies to the time to appeal and the time after a review. An allowance always starts on
  the day after sending, and an extension on the day after the deadline.
- An extension by a period runs from the deadline then in force, after any move off a closed day.
- If a restarted clock runs out before the deadline in force, the later deadline stands.
- An extension, or an outcome in a case with no request, counts even if it came after the time had
  run out.
- A request for a review counts if it arrived by the deadline in force at its line, or is accepted.
  Otherwise its review does nothing, however it ends, though extensions below it still apply.
- If the request counts, the clock restarts from the outcome's delivery or on the day of the
  withdrawal, even if the review would have lapsed by then.
- If it counts and no end is recorded, the review lapses, which works as a withdrawal at the
  request's line. The period for that starts the day after the request, or after the acceptance if
  that's later, and its last day may be closed. If the rules have no lapse, the review is pending.
- An acceptance of a request that was in time is still shown, and still puts off the lapse.
- A case is refused if it has a request while a review is open (even one that would lapse), an
  acceptance or a withdrawal while none is, or two acceptances of one request.
- An appeal that arrives before the clock starts is in time. One that arrives on a closed day counts
  as arriving on that day.
- A verdict has a caution, which doesn't alter it, if under some version the appeal or a review is
  dated before the decision, an acceptance, outcome or withdrawal is dated before its request, an
  extension runs until a day before the decision was sent, or the appeal is late and no closure
  begins in some year of its count. A version's cautions come in that order.
- Versions of a date that name the same day are one version.
- The verdict, the cautions, which disputes matter and the answer in each `If` line go by every day
  of each span. The numbers in "1 of the 2 versions" and "Version 1 of 2" go by what's shown.
- A day inside a span is shown only if the ends alone would give another verdict. It comes from the
  first combination that has the missing answer, of those with the fewest days inside spans.
- Cautions that apply to a version that's shown come before any others.
- A span's source may mention any of its days. Even a span of one day can't be joined by `or`.
- A case is refused if a source has a date that isn't one of its line's versions, and the closures
  are refused if a reason has a date that its line doesn't close. That goes for anything with the
  form YYYY-MM-DD, even if it's no real date or is part of a longer number.
- In a source or a reason, a word is a run of letters and digits in any alphabet, and whatever else
  is between two words is passed over. So `log/or 10 March` is refused, and `door 5` isn't.
- An event's key is found in a case's name even if it's run into the word before it. A date in a
  name is plain words.
- Cases that have the same name are all refused, since they might be versions of one appeal.
  Capitals, extra spaces and invisible characters don't make a name different, but accents do.
- In the name of a case or a method, `ß` is the same as `SS` and so as `ss`, and an accent is the
  same whether or not it's typed apart from its letter.
- The counting shows a method as the rules spell it, and a line about a dispute as the case does.
  In both, only A to Z are put in lower case.
- A case is refused if any version's count runs past the year 9999, even with a review pending.
- Rules that close every day of the week are refused, and so is a file with no cases. The list of
  closures may be empty.
- A line ends at LF, CR, a vertical tab, a form feed or any of Unicode's line separators.
- Capitals and extra spaces don't matter in keys, periods, `or`, `to` and the rules' other words,
  but `İ` and `ı` stand for `i` only in names. An allowance of `0 days` means `same day`.
