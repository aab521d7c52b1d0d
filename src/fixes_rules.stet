// What a plan has to be, for the claims in fixes.stet and its users. None of this is run.
part of fixes

// Whether the fix lists the check, for the laptop's model or for all.
pub spec fn is_for(fix: Fix, laptop: Laptop, check: Int) -> Bool {
  any target in fix.targets {
    target.check == check and (target.model is none or target.model == laptop.model)
  }
}

pub spec fn are_one_for_each(fixes: [Fix], checks: [Text]) -> Bool {
  fixes.size == checks.size and every check, fix in fixes {
    fix.name == checks[check]
      and fix.targets.size == 1
      and fix.targets[0].check == check
      and fix.targets[0].model is none
  }
}

// Whether the check failed on the laptop, and no step in `done` has mended it.
pub spec fn is_left(laptop: Laptop, check: Int, done: [Step]) -> Bool {
  laptop.outcomes.get(check) == :failed
    and every step in done { not is_for(step.fix, laptop, check) }
}

pub spec fn has_failure_left(laptop: Laptop, done: [Step]) -> Bool {
  any check in 0..laptop.outcomes.size { is_left(laptop, check, done) }
}

// Whether taking `next` after `done` is what makes the laptop pass every check that applies.
pub spec fn is_cleared_by(laptop: Laptop, next: Fix, done: [Step]) -> Bool {
  has_failure_left(laptop, done) and every check in 0..laptop.outcomes.size {
    laptop.outcomes[check] == :passed
      or laptop.outcomes[check] == :not_applicable
      or (laptop.outcomes[check] == :failed
        and (is_for(next, laptop, check) or any step in done { is_for(step.fix, laptop, check) }))
  }
}

// Whether `next` mends the last failure that the laptop is known to have, once `done` are done.
pub spec fn is_finished_by(laptop: Laptop, next: Fix, done: [Step]) -> Bool {
  has_failure_left(laptop, done) and every check in 0..laptop.outcomes.size {
    if is_left(laptop, check, done) { is_for(next, laptop, check) }
  }
}

pub spec fn is_helped_by(laptop: Laptop, next: Fix, done: [Step]) -> Bool {
  any check in 0..laptop.outcomes.size {
    is_left(laptop, check, done) and is_for(next, laptop, check)
  }
}

pub spec fn would_clear(laptops: [Laptop], next: Fix, done: [Step]) -> Int {
  laptops.count(laptop => is_cleared_by(laptop, next, done))
}

pub spec fn would_leave_unchecked(laptops: [Laptop], next: Fix, done: [Step]) -> Int {
  laptops.count(laptop => is_finished_by(laptop, next, done) and has_gap(laptop))
}

pub spec fn would_help(laptops: [Laptop], next: Fix, done: [Step]) -> Int {
  laptops.count(laptop => is_helped_by(laptop, next, done))
}

pub spec fn failures_left(laptop: Laptop, done: [Step]) -> List<Int> {
  range_list(0, laptop.outcomes.size).filter(check => is_left(laptop, check, done))
}

pub spec fn would_mend(laptops: [Laptop], next: Fix, done: [Step]) -> Int {
  laptops.sum(laptop => failures_left(laptop, done).count(check => is_for(next, laptop, check)))
}

// Whether the step is a listed fix that mends something, with the right counts, and no listed fix
// would clear more, once `done` are done.
pub spec fn is_best_next(step: Step, done: [Step], laptops: [Laptop], fixes: [Fix]) -> Bool {
  step.position < fixes.size
    and step.fix == fixes[step.position]
    and step.clears == would_clear(laptops, step.fix, done)
    and step.unchecked == would_leave_unchecked(laptops, step.fix, done)
    and step.applies_to == would_help(laptops, step.fix, done)
    and step.applies_to > 0
    and every other in fixes { would_clear(laptops, other, done) <= step.clears }
}

// Whether the step wins every tie with another fix.
pub spec fn wins_ties(step: Step, done: [Step], laptops: [Laptop], fixes: [Fix]) -> Bool {
  every position, other in fixes {
    if would_clear(laptops, other, done) == step.clears {
      (would_leave_unchecked(laptops, other, done), would_mend(laptops, other, done), -position)
        <= (step.unchecked, would_mend(laptops, step.fix, done), -step.position)
    }
  }
}

// Whether no fix mends anything more.
pub spec fn is_complete(done: [Step], laptops: [Laptop], fixes: [Fix]) -> Bool {
  every laptop in laptops {
    every fix in fixes { not is_helped_by(laptop, fix, done) }
  }
}

pub spec fn is_plan(steps: [Step], laptops: [Laptop], fixes: [Fix]) -> Bool {
  (every i in 0..steps.size { is_best_next(steps[i], steps[..i], laptops, fixes) })
    and (every i in 0..steps.size { wins_ties(steps[i], steps[..i], laptops, fixes) })
    and is_complete(steps, laptops, fixes)
}

// Whether the check failed on the laptop, and there's no fix for that on its model.
pub spec fn has_no_fix(laptop: Laptop, check: Int, fixes: [Fix]) -> Bool {
  laptop.outcomes.get(check) == :failed and every fix in fixes { not is_for(fix, laptop, check) }
}

// Whether the laptop has a failure, and there's a fix for each one.
pub spec fn can_be_mended(laptop: Laptop, fixes: [Fix]) -> Bool {
  laptop.outcomes.has(:failed)
    and every check in 0..laptop.outcomes.size { not has_no_fix(laptop, check, fixes) }
}

// Whether these are the positions of the fixes that list the check, each once.
spec fn are_positions_for(positions: [Size], check: Int, fixes: [Fix]) -> Bool {
  (every position in positions { position < fixes.size })
    and (every i in 0..positions.size {
      every j in 0..i { positions[j] < positions[i] }
    })
    and every position, fix in fixes {
      if any target in fix.targets { target.check == check } { positions.has(position) }
    }
}

spec fn is_index_of(by_check: [List<Size>], fixes: [Fix]) -> Bool {
  every check, positions in by_check { are_positions_for(positions, check, fixes) }
}

// No laptop is credited to two of a plan's steps, and none is credited while a check never ran.
pub proof fn credit_is_earned(laptop: Laptop, steps: [Step], first: Size, later: Size) {
  require first < later < steps.size

  spec by_first = is_cleared_by(laptop, steps[first].fix, steps[..first])
  spec by_later = is_cleared_by(laptop, steps[later].fix, steps[..later])
  claim not (by_first and by_later)
  claim if by_first or by_later { not laptop.outcomes.has(:never_ran) }
}

spec fn are_left(left: [List<Check>], laptops: [Laptop], done: [Step]) -> Bool {
  left.size == laptops.size
    and every i, laptop in laptops { left[i] == failures_left(laptop, done) }
}

spec fn is_score_of(score: Score, fix: Fix, laptops: [Laptop], done: [Step]) -> Bool {
  score.clears == would_clear(laptops, fix, done)
    and score.unchecked == would_leave_unchecked(laptops, fix, done)
    and score.mends == would_mend(laptops, fix, done)
}

// Whether `score` is `before`, and what the fix does for the first `count` of the failures `left`.
spec fn is_added(
  score: Score,
  before: Score,
  fix: Fix,
  laptop: Laptop,
  left: [Check],
  count: Int,
) -> Bool {
  finishes = count > 0 and every check in left { is_for(fix, laptop, check) }
  0 <= count <= left.size
    and score.mends == before.mends + left[..count].count(check => is_for(fix, laptop, check))
    and score.clears == before.clears + Int(finishes and not has_gap(laptop))
    and score.unchecked == before.unchecked + Int(finishes and has_gap(laptop))
}

// What a fix does for a laptop, in terms of the list of its remaining failures.
pub proof fn what_is_left(laptop: Laptop, fix: Fix, done: [Step]) {
  spec left = failures_left(laptop, done)
  claim has_failure_left(laptop, done) == (left.size > 0)
  claim is_helped_by(laptop, fix, done) == any check in left { is_for(fix, laptop, check) }
  claim is_finished_by(laptop, fix, done)
    == (left.size > 0 and every check in left { is_for(fix, laptop, check) })
  claim is_cleared_by(laptop, fix, done)
    == (is_finished_by(laptop, fix, done) and not has_gap(laptop))

  prove every check in 0..laptop.outcomes.size { left.has(check) == is_left(laptop, check, done) }
}

pub proof fn is_listed_if_left(laptop: Laptop, check: Int, done: [Step]) {
  claim failures_left(laptop, done).has(check) == is_left(laptop, check, done)

  if 0 <= check < laptop.outcomes.size { prove range_list(0, laptop.outcomes.size)[check] == check }
}

proof fn none_done(laptop: Laptop) {
  claim failures_left(laptop, [])
    == range_list(0, laptop.outcomes.size).filter(check => laptop.outcomes[check] == :failed)
}

pub proof fn one_more_step(laptop: Laptop, done: [Step], step: Step) {
  claim failures_left(laptop, done + [step])
    == failures_left(laptop, done).filter(check => not is_for(step.fix, laptop, check))

  filter_twice(
    range_list(0, laptop.outcomes.size),
    check => is_left(laptop, check, done),
    check => not is_for(step.fix, laptop, check),
    check => is_left(laptop, check, done + [step]),
  )
}

proof fn filter_twice(
  checks: [Int],
  first: fn(Int) -> Bool,
  second: fn(Int) -> Bool,
  both: fn(Int) -> Bool,
) {
  require every check in checks { both(check) == (first(check) and second(check)) }
  claim checks.filter(both) == checks.filter(first).filter(second)

  if checks.size > 0 { filter_twice(checks[..checks.size - 1], first, second, both) }
}

proof fn one_more_laptop(
  score: Score,
  before: Score,
  fix: Fix,
  laptops: [Laptop],
  at: Int,
  left: [Check],
  done: [Step],
) {
  require 0 <= at < laptops.size and left == failures_left(laptops[at], done)
  require is_score_of(before, fix, laptops[..at], done)
  require is_added(score, before, fix, laptops[at], left, left.size)
  claim is_score_of(score, fix, laptops[..at + 1], done)

  what_is_left(laptops[at], fix, done)
}

// A fix mends a failure just if it helps a laptop, and it can't finish one that it doesn't help.
spec fn counts_are_consistent(laptops: [Laptop], fix: Fix, done: [Step]) -> Bool {
  would_mend(laptops, fix, done) >= 0
    and (would_mend(laptops, fix, done) > 0) == (would_help(laptops, fix, done) > 0)
    and would_clear(laptops, fix, done) + would_leave_unchecked(laptops, fix, done)
      <= would_help(laptops, fix, done)
}

proof fn compare_counts(laptops: [Laptop], fix: Fix, done: [Step]) {
  claim counts_are_consistent(laptops, fix, done)

  if laptops.size > 0 {
    compare_counts(laptops[..laptops.size - 1], fix, done)
    what_is_left(laptops[laptops.size - 1], fix, done)
  }
}

// Whether the laptop had a failure, and `done` has mended each one.
spec fn is_mended(laptop: Laptop, done: [Step]) -> Bool {
  laptop.outcomes.has(:failed) and not has_failure_left(laptop, done)
}

proof fn one_more_fix(laptops: [Laptop], done: [Step], step: Step) {
  claim laptops.count(laptop => is_mended(laptop, done + [step]) and not has_gap(laptop))
    == laptops.count(laptop => is_mended(laptop, done) and not has_gap(laptop))
      + would_clear(laptops, step.fix, done)
  claim laptops.count(laptop => is_mended(laptop, done + [step]) and has_gap(laptop))
    == laptops.count(laptop => is_mended(laptop, done) and has_gap(laptop))
      + would_leave_unchecked(laptops, step.fix, done)
}

// What a whole plan leaves is just the failures that have no fix.
pub proof fn plan_leaves_no_fix(steps: [Step], laptops: [Laptop], fixes: [Fix]) {
  require is_plan(steps, laptops, fixes)
  claim every laptop in laptops {
    every check in 0..laptop.outcomes.size {
      is_left(laptop, check, steps) == has_no_fix(laptop, check, fixes)
    }
  }
}

// With a fix for each check, every failure has one.
pub proof fn one_for_each_mends_all(laptops: [Laptop], fixes: [Fix], checks: [Text]) {
  require are_one_for_each(fixes, checks)
  require every laptop in laptops { laptop.outcomes.size == checks.size }

  spec failing = laptops.filter(laptop => laptop.outcomes.has(:failed))
  claim laptops.count(laptop => can_be_mended(laptop, fixes) and not has_gap(laptop))
    == failing.count(laptop => not has_gap(laptop))
  claim laptops.count(laptop => can_be_mended(laptop, fixes) and has_gap(laptop))
    == failing.count(laptop => has_gap(laptop))

  prove every laptop in laptops { can_be_mended(laptop, fixes) == laptop.outcomes.has(:failed) }
}

// A fix that has been taken has nothing left to mend.
pub proof fn no_fix_is_taken_twice(steps: [Step], laptops: [Laptop], fixes: [Fix]) {
  require is_plan(steps, laptops, fixes)
  claim every i in 0..steps.size {
    every j in 0..i { steps[j].position != steps[i].position }
  }
}
