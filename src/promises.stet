// What an appellant can rely on, whatever else a case records.
part of counting

// One more extension, at any point in a case, never makes its final deadline earlier or a timely
// appeal late. Nor does an outcome that's a whole review, as it is if no review is open.
pub proof fn no_change_costs_time(
  tribunal: Tribunal,
  decision: Notice<Day>,
  earlier: [Change<Day>],
  extra: Change<Day>,
  later: [Change<Day>],
) {
  require is_extension(extra) or (extra is :outcome(_) and leaves_none_open(earlier))
  claim final_standing(tribunal, decision, earlier + [extra] + later)
    .is_as_good_as(final_standing(tribunal, decision, earlier + later))

  // Both counts reach the same standing before the extra change, which can only improve it. From
  // there, the later changes keep the two in order.
  first = first_standing(tribunal, decision)
  reached = standing_after_part(tribunal, earlier, later, first)
  counts_in_turn(tribunal, earlier, later, first)
  counts_in_turn(tribunal, earlier, [extra] + later, first)
  ignores_below(tribunal, earlier, later, [extra] + later, first)
  if leaves_none_open(earlier) { is_over_after(tribunal, earlier, later, first) }
  changes_keep_order(tribunal, later, reached, standing_after_one(tribunal, extra, later, reached))
}

spec fn Standing.is_as_good_as(self, other: Standing) -> Bool {
  @deadline >= other.deadline and Int(@review) >= Int(other.review)
}

spec fn is_extension(change: Change<Day>) -> Bool {
  change is :extension_until(_) | :extension_by(_)
}

spec fn leaves_none_open(changes: [Change<Day>]) -> Bool {
  first = changes.first() else return true
  (first is not :request(_) or has_end(changes[1..])) and leaves_none_open(changes[1..])
}

// The standing partway through a case, whose remaining changes are `below`.
spec fn standing_after_part(
  tribunal: Tribunal,
  above: [Change<Day>],
  below: [Change<Day>],
  start: Standing,
) -> Standing {
  first = above.first() else return start
  next = standing_after_one(tribunal, first, above[1..] + below, start)
  standing_after_part(tribunal, above[1..], below, next)
}

// What's below a line only reaches above it through a review that's still open there.
proof fn ignores_below(
  tribunal: Tribunal,
  above: [Change<Day>],
  below: [Change<Day>],
  other: [Change<Day>],
  start: Standing,
) {
  require leaves_none_open(above)
    or (acceptance_in(below) == acceptance_in(other) and has_end(below) == has_end(other))
  claim standing_after_part(tribunal, above, below, start)
    == standing_after_part(tribunal, above, other, start)

  if above.first() is some(first) {
    finds_same_acceptance(above[1..], below, other)
    ignores_below(
      tribunal,
      above[1..],
      below,
      other,
      standing_after_one(tribunal, first, above[1..] + below, start),
    )
  }
}

proof fn finds_same_acceptance(above: [Change<Day>], below: [Change<Day>], other: [Change<Day>]) {
  claim if has_end(above) or acceptance_in(below) == acceptance_in(other) {
    acceptance_in(above + below) == acceptance_in(above + other)
  }
}

proof fn is_over_after(
  tribunal: Tribunal,
  above: [Change<Day>],
  below: [Change<Day>],
  start: Standing,
) {
  require leaves_none_open(above), start.review is :over or has_end(above)
  claim standing_after_part(tribunal, above, below, start).review is :over

  if above.first() is some(first) {
    is_over_after(
      tribunal,
      above[1..],
      below,
      standing_after_one(tribunal, first, above[1..] + below, start),
    )
  }
}

proof fn counts_in_turn(
  tribunal: Tribunal,
  earlier: [Change<Day>],
  later: [Change<Day>],
  start: Standing,
) {
  claim standing_after_all(tribunal, earlier + later, start)
    == standing_after_all(tribunal, later, standing_after_part(tribunal, earlier, later, start))
}

proof fn changes_keep_order(
  tribunal: Tribunal,
  changes: [Change<Day>],
  worse: Standing,
  better: Standing,
) {
  require better.is_as_good_as(worse)
  claim standing_after_all(tribunal, changes, better)
    .is_as_good_as(standing_after_all(tribunal, changes, worse))

  if changes.first() is some(first) {
    change_keeps_order(tribunal, first, changes[1..], worse, better)
    changes_keep_order(
      tribunal,
      changes[1..],
      standing_after_one(tribunal, first, changes[1..], worse),
      standing_after_one(tribunal, first, changes[1..], better),
    )
  }
}

proof fn change_keeps_order(
  tribunal: Tribunal,
  change: Change<Day>,
  below: [Change<Day>],
  worse: Standing,
  better: Standing,
) {
  require better.is_as_good_as(worse)
  claim standing_after_one(tribunal, change, below, better)
    .is_as_good_as(standing_after_one(tribunal, change, below, worse))

  if change is :extension_by(period) {
    periods.last_day_keeps_order(
      period, worse.deadline, better.deadline, :day_after, tribunal.closures,
    )
  }
}
