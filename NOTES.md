# Notes

## Open questions about the spec
- **Does a review restart the clock if it was asked for too late?** The spec doesn't say. Every
  review that the clerk records restarts it, from the delivery of the review's outcome.
- **What about a review that hasn't ended?** Its case has no deadline yet. A review can't be
  recorded without the date of its outcome, so such a case has to wait for a verdict.
- **Can a review shorten the time?** A restarted clock may run out before a deadline that the
  appellant already had, as after a long extension. The later deadline stands.
- **Where does "an extension by 14 days" start?** From the deadline then in force, after any move
  off a closed day. That's the reading that favors the appellant.
- **When does a month from 28 February end?** On 28 March, the day with the same number, and not
  on 31 March.

## Rules that must always hold
1. An appeal is called late only if it's late under every recorded version of the dates.
2. I'm told of each disputed date that would change the answer, and no other is said to.
3. A deadline on a closed day moves to the next open one, and no further.
4. An extension never makes a deadline earlier, and nor does a review.
5. An appeal that arrives on the last day is in time.
6. A date that doesn't exist, or a line that isn't understood, never leads to a verdict.
