// What an appellant can rely on, whatever else a case records.
part of counting

// One more extension, at any point in a case, never makes its final deadline earlier or a timely
// appeal late. Nor does one more outcome in a case with no request, where it's a whole review.
//
// The proof only needs no review to be open above that outcome. So it also covers one with no
// request of its own in a case that has others, though review_order.stet refuses such a case.
pub proof fn no_change_costs_time(
  tribunal: Tribunal,
  decision: Notice<Day>,
  earlier: [Change<Day>],
  extra: Change<Day>,
  later: [Change<Day>],
) {
  require is_extension(extra) or (extra is :outcome(_) and leaves_none_open(earlier))
  claim final_standing(tribunal, decision, earlier + [extra] + later)
    .is_as_good_as(final_standing(tribunal, decision, earlier + later))

  // Both counts reach the same standing before the extra change, which can only improve it. From
  // there, the later changes keep the two in order.
  first = first_standing(tribunal, decision)
  reached = standing_after_part(tribunal, earlier, later, first)
  counts_in_turn(tribunal, earlier, [extra] + later, first)
  ignores_below(tribunal, earlier, later, [extra] + later, first)
  if leaves_none_open(earlier) { is_over_after(tribunal, earlier, later, first) }
  changes_keep_order(tribunal, later, reached, standing_after_one(tribunal, extra, later, reached))
}

// One more whole review never makes the final deadline earlier or a timely appeal late, even if
// some of the case's extensions are listed within it.
pub proof fn no_review_costs_time(
  tribunal: Tribunal,
  decision: Notice<Day>,
  earlier: [Change<Day>],
  review: WholeReview,
  later: [Change<Day>],
) {
  require review.fits_between(earlier, later)

  spec with_it = final_standing(tribunal, decision, earlier + review.changes() + later)
  spec without = final_standing(tribunal, decision, earlier + review.extensions() + later)
  claim with_it.deadline >= without.deadline
  claim if without.review is :pending { with_it.review is :pending }

  reached = final_standing(tribunal, decision, earlier)
  resumes_after(tribunal, decision, earlier, review.changes() + later)
  resumes_after(tribunal, decision, earlier, review.extensions() + later)
  passes_through(tribunal, review, later, reached)
  if review.end is not none {
    changes_keep_order(
      tribunal,
      later,
      review.skipped(tribunal, reached),
      review.counted(tribunal, reached),
    )
  }
}

// A late request that isn't accepted leaves the deadline and the answer just as they would be
// without its review, however that ends.
pub proof fn late_request_gives_no_time(
  tribunal: Tribunal,
  decision: Notice<Day>,
  earlier: [Change<Day>],
  review: WholeReview,
  later: [Change<Day>],
) {
  require review.fits_between(earlier, later)
  require review.requested > final_standing(tribunal, decision, earlier).deadline
  require not review.is_accepted()

  spec with_it = final_standing(tribunal, decision, earlier + review.changes() + later)
  spec without = final_standing(tribunal, decision, earlier + review.extensions() + later)
  claim with_it.deadline == without.deadline
  claim (with_it.review is :pending) == (without.review is :pending)

  resumes_after(tribunal, decision, earlier, review.changes() + later)
  resumes_after(tribunal, decision, earlier, review.extensions() + later)
  passes_through(tribunal, review, later, final_standing(tribunal, decision, earlier))
}

// If a review was asked for in time or was let in, and has neither ended nor can lapse, then no
// appeal is late.
pub proof fn no_appeal_is_late_while_pending(
  tribunal: Tribunal,
  decision: Notice<Day>,
  earlier: [Change<Day>],
  review: WholeReview,
  received: Day,
) {
  require review.fits_between(earlier, []), review.end is none, tribunal.review_lapse is none
  require review.requested <= final_standing(tribunal, decision, earlier).deadline
    or review.is_accepted()
  claim not final_standing(tribunal, decision, earlier + review.changes()).makes_late(received)

  resumes_after(tribunal, decision, earlier, review.changes())
  passes_through(tribunal, review, [], final_standing(tribunal, decision, earlier))
}

// A case's lines from a request to the review's end, or to the case's end if it has none.
pub spec data WholeReview { requested: Day, during: List<Change<Day>>, end: Change<Day>? }

spec fn WholeReview.fits_between(self, earlier: [Change<Day>], later: [Change<Day>]) -> Bool {
  leaves_none_open(earlier) and @is_followed_by(later)
}

spec fn WholeReview.is_followed_by(self, later: [Change<Day>]) -> Bool {
  keeps_review_open(@during) and match @end {
    some(end) => end is :outcome(_) | :withdrawal(_)
    none => later.size == 0
  }
}

spec fn WholeReview.changes(self) -> [Change<Day>] {
  [Change<Day>.request(@requested)] + @during + @ending()
}

spec fn WholeReview.ending(self) -> [Change<Day>] {
  if @end is some(end) { [end] } else { [] }
}

spec fn WholeReview.extensions(self) -> [Change<Day>] { extensions_in(@during) }

spec fn WholeReview.is_accepted(self) -> Bool {
  any change in @during { change is :acceptance(_) }
}

spec fn keeps_review_open(changes: [Change<Day>]) -> Bool {
  every change in changes { is_extension(change) or change is :acceptance(_) }
}

spec fn extensions_in(changes: [Change<Day>]) -> [Change<Day>] {
  changes.filter(change => is_extension(change))
}

spec fn Standing.is_as_good_as(self, other: Standing) -> Bool {
  @deadline >= other.deadline and Int(@review) >= Int(other.review)
}

spec fn is_extension(change: Change<Day>) -> Bool {
  change is :extension_until(_) | :extension_by(_)
}

spec fn leaves_none_open(changes: [Change<Day>]) -> Bool {
  first = changes.first() else return true
  (first is not :request(_) or has_end(changes[1..])) and leaves_none_open(changes[1..])
}

// The standing partway through a case, whose remaining changes are `below`.
spec fn standing_after_part(
  tribunal: Tribunal,
  above: [Change<Day>],
  below: [Change<Day>],
  start: Standing,
) -> Standing {
  first = above.first() else return start
  next = standing_after_one(tribunal, first, above[1..] + below, start)
  standing_after_part(tribunal, above[1..], below, next)
}

// What's below a line only reaches above it through a review that's still open there.
proof fn ignores_below(
  tribunal: Tribunal,
  above: [Change<Day>],
  below: [Change<Day>],
  other: [Change<Day>],
  start: Standing,
) {
  require leaves_none_open(above)
    or (acceptance_in(below) == acceptance_in(other) and has_end(below) == has_end(other))
  claim standing_after_part(tribunal, above, below, start)
    == standing_after_part(tribunal, above, other, start)

  if above.first() is some(first) {
    finds_same_acceptance(above[1..], below, other)
    ignores_below(
      tribunal,
      above[1..],
      below,
      other,
      standing_after_one(tribunal, first, above[1..] + below, start),
    )
  }
}

proof fn finds_same_acceptance(above: [Change<Day>], below: [Change<Day>], other: [Change<Day>]) {
  claim if has_end(above) or acceptance_in(below) == acceptance_in(other) {
    acceptance_in(above + below) == acceptance_in(above + other)
  }
}

proof fn is_over_after(
  tribunal: Tribunal,
  above: [Change<Day>],
  below: [Change<Day>],
  start: Standing,
) {
  require leaves_none_open(above), start.review is :over or has_end(above)
  claim standing_after_part(tribunal, above, below, start).review is :over

  if above.first() is some(first) {
    is_over_after(
      tribunal,
      above[1..],
      below,
      standing_after_one(tribunal, first, above[1..] + below, start),
    )
  }
}

proof fn counts_in_turn(
  tribunal: Tribunal,
  earlier: [Change<Day>],
  later: [Change<Day>],
  start: Standing,
) {
  claim standing_after_all(tribunal, earlier + later, start)
    == standing_after_all(tribunal, later, standing_after_part(tribunal, earlier, later, start))
}

proof fn changes_keep_order(
  tribunal: Tribunal,
  changes: [Change<Day>],
  worse: Standing,
  better: Standing,
) {
  require better.is_as_good_as(worse)
  claim standing_after_all(tribunal, changes, better)
    .is_as_good_as(standing_after_all(tribunal, changes, worse))

  if changes.first() is some(first) {
    change_keeps_order(tribunal, first, changes[1..], worse, better)
    changes_keep_order(
      tribunal,
      changes[1..],
      standing_after_one(tribunal, first, changes[1..], worse),
      standing_after_one(tribunal, first, changes[1..], better),
    )
  }
}

proof fn change_keeps_order(
  tribunal: Tribunal,
  change: Change<Day>,
  below: [Change<Day>],
  worse: Standing,
  better: Standing,
) {
  require better.is_as_good_as(worse)
  claim standing_after_one(tribunal, change, below, better)
    .is_as_good_as(standing_after_one(tribunal, change, below, worse))

  if change is :extension_by(period) {
    periods.last_day_keeps_order(
      period, worse.deadline, better.deadline, :day_after, tribunal.closures,
    )
  }
}

// Once no review is open, the count goes on from where it would have ended.
proof fn resumes_after(
  tribunal: Tribunal,
  decision: Notice<Day>,
  earlier: [Change<Day>],
  later: [Change<Day>],
) {
  require leaves_none_open(earlier)

  spec reached = final_standing(tribunal, decision, earlier)
  claim reached.review is :over
  claim final_standing(tribunal, decision, earlier + later)
    == standing_after_all(tribunal, later, reached)

  first = first_standing(tribunal, decision)
  counts_in_turn(tribunal, earlier, [], first)
  ignores_below(tribunal, earlier, later, [], first)
  is_over_after(tribunal, earlier, [], first)
}

// The standing below a review's lines, with the review and without it.
spec fn WholeReview.counted(self, tribunal: Tribunal, start: Standing) -> Standing {
  standing_after_all(tribunal, @changes(), start)
}

spec fn WholeReview.skipped(self, tribunal: Tribunal, start: Standing) -> Standing {
  standing_after_all(tribunal, @extensions(), start)
}

proof fn passes_through(
  tribunal: Tribunal,
  review: WholeReview,
  later: [Change<Day>],
  start: Standing,
) {
  require review.is_followed_by(later), start.review is :over

  spec counted = review.counted(tribunal, start)
  spec skipped = review.skipped(tribunal, start)
  claim standing_after_all(tribunal, review.changes() + later, start)
    == standing_after_all(tribunal, later, counted)
  claim standing_after_all(tribunal, review.extensions() + later, start)
    == standing_after_all(tribunal, later, skipped)
  claim counted.deadline >= skipped.deadline and skipped.review is :over
  claim if review.end is not none { counted.review is :over }
  claim if review.requested > start.deadline and not review.is_accepted() {
    counted.deadline == skipped.deadline and counted.review is not :pending
  } else if review.end is none and tribunal.review_lapse is none {
    counted.review is :pending
  }

  below = review.during + review.ending()
  opened = standing_after_one(tribunal, :request(review.requested), below, start)
  prove review.changes()[1..] == below
  prove (review.changes() + later)[1..] == review.during + (review.ending() + later)
  finds_acceptance(review.during, review.ending())
  finds_same_acceptance(review.during, review.ending(), review.ending() + later)
  extends_in_turn(tribunal, review.during, review.ending(), opened)
  extends_in_turn(tribunal, review.during, review.ending() + later, opened)
  extends_in_turn(tribunal, review.extensions(), later, start)
  extensions_keep_order(tribunal, review.during, start, opened)
}

proof fn finds_acceptance(during: [Change<Day>], below: [Change<Day>]) {
  require keeps_review_open(during), acceptance_in(below) is none
  claim (acceptance_in(during + below) is none)
    == every change in during { change is not :acceptance(_) }
}

proof fn extends_in_turn(
  tribunal: Tribunal,
  during: [Change<Day>],
  below: [Change<Day>],
  start: Standing,
) {
  require keeps_review_open(during)

  spec reached = standing_after_all(tribunal, during, start)
  claim reached.review == start.review
  claim standing_after_all(tribunal, during + below, start)
    == standing_after_all(tribunal, below, reached)

  if during.first() is some(first) {
    extends_in_turn(tribunal, during[1..], below, standing_after_one(tribunal, first, [], start))
  }
}

// Extensions apply whatever becomes of the review that they're listed in.
proof fn extensions_keep_order(
  tribunal: Tribunal,
  during: [Change<Day>],
  sooner: Standing,
  later: Standing,
) {
  require keeps_review_open(during), sooner.deadline <= later.deadline

  spec without = standing_after_all(tribunal, extensions_in(during), sooner).deadline
  spec within_it = standing_after_all(tribunal, during, later).deadline
  claim without <= within_it and if sooner.deadline == later.deadline { without == within_it }

  if during.first() is some(first) {
    change_keeps_order(tribunal, first, [], sooner, Standing { ..later, review: sooner.review })
    extensions_keep_order(
      tribunal,
      during[1..],
      standing_after_one(tribunal, first, [], sooner),
      standing_after_one(tribunal, first, [], later),
    )
  }
}
