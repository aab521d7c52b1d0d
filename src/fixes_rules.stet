// What a plan has to be, for the claims in fixes.stet and its users. None of this is run.
part of fixes

// Whether the fix lists the check, for the laptop's model or for all.
pub spec fn is_for(fix: Fix, laptop: Attempt, check: Int) -> Bool {
  any target in fix.targets {
    target.check == check and (target.model is none or target.model == laptop.model)
  }
}

pub spec fn are_one_for_each(fixes: [Fix], checks: [Text]) -> Bool {
  fixes.size == checks.size and every check, fix in fixes {
    fix.name == checks[check]
      and fix.targets.size == 1
      and fix.targets[0].check == check
      and fix.targets[0].model is none
  }
}

// Whether the check failed on the laptop, and no step in `done` has mended it.
pub spec fn is_left(laptop: Attempt, check: Int, done: [Step]) -> Bool {
  laptop.outcomes.get(check) == :failed
    and every step in done { not is_for(step.fix, laptop, check) }
}

pub spec fn has_failure_left(laptop: Attempt, done: [Step]) -> Bool {
  any check in 0..laptop.outcomes.size { is_left(laptop, check, done) }
}

// Whether taking `next` after `done` is what makes the laptop pass every check that applies.
pub spec fn is_cleared_by(laptop: Attempt, next: Fix, done: [Step]) -> Bool {
  has_failure_left(laptop, done) and every check in 0..laptop.outcomes.size {
    laptop.outcomes[check] == :passed
      or laptop.outcomes[check] == :not_applicable
      or (laptop.outcomes[check] == :failed
        and (is_for(next, laptop, check) or any step in done { is_for(step.fix, laptop, check) }))
  }
}

// Whether `next` mends the last failure that the laptop is known to have, once `done` are done.
pub spec fn is_finished_by(laptop: Attempt, next: Fix, done: [Step]) -> Bool {
  has_failure_left(laptop, done) and every check in 0..laptop.outcomes.size {
    if is_left(laptop, check, done) { is_for(next, laptop, check) }
  }
}

pub spec fn is_helped_by(laptop: Attempt, next: Fix, done: [Step]) -> Bool {
  any check in 0..laptop.outcomes.size {
    is_left(laptop, check, done) and is_for(next, laptop, check)
  }
}

pub spec fn would_clear(laptops: [Attempt], next: Fix, done: [Step]) -> Int {
  laptops.count(laptop => is_cleared_by(laptop, next, done))
}

pub spec fn would_leave_unchecked(laptops: [Attempt], next: Fix, done: [Step]) -> Int {
  laptops.count(laptop => is_finished_by(laptop, next, done) and has_gap(laptop))
}

pub spec fn would_help(laptops: [Attempt], next: Fix, done: [Step]) -> Int {
  laptops.count(laptop => is_helped_by(laptop, next, done))
}

pub spec fn failures_left(laptop: Attempt, done: [Step]) -> List<Int> {
  range_list(0, laptop.outcomes.size).filter(check => is_left(laptop, check, done))
}

pub spec fn would_mend(laptops: [Attempt], next: Fix, done: [Step]) -> Int {
  laptops.sum(laptop => failures_left(laptop, done).count(check => is_for(next, laptop, check)))
}

// Whether the step is a listed fix that mends something, with the right counts, and no listed fix
// would clear more, once `done` are done.
pub spec fn is_best_next(step: Step, done: [Step], laptops: [Attempt], fixes: [Fix]) -> Bool {
  step.position < fixes.size
    and step.fix == fixes[step.position]
    and step.clears == would_clear(laptops, step.fix, done)
    and step.unchecked == would_leave_unchecked(laptops, step.fix, done)
    and step.applies_to == would_help(laptops, step.fix, done)
    and step.applies_to > 0
    and every other in fixes { would_clear(laptops, other, done) <= step.clears }
}

// Whether the step wins every tie with another fix.
pub spec fn wins_ties(step: Step, done: [Step], laptops: [Attempt], fixes: [Fix]) -> Bool {
  every position, other in fixes {
    if would_clear(laptops, other, done) == step.clears {
      (would_leave_unchecked(laptops, other, done), would_mend(laptops, other, done), -position)
        <= (step.unchecked, would_mend(laptops, step.fix, done), -step.position)
    }
  }
}

// Whether no fix mends anything more.
pub spec fn is_complete(done: [Step], laptops: [Attempt], fixes: [Fix]) -> Bool {
  every laptop in laptops {
    every fix in fixes { not is_helped_by(laptop, fix, done) }
  }
}

pub spec fn is_plan(steps: [Step], laptops: [Attempt], fixes: [Fix]) -> Bool {
  (every i in 0..steps.size { is_best_next(steps[i], steps[..i], laptops, fixes) })
    and (every i in 0..steps.size { wins_ties(steps[i], steps[..i], laptops, fixes) })
    and is_complete(steps, laptops, fixes)
}

// Whether the check failed on the laptop, and there's no fix for that on its model.
pub spec fn has_no_fix(laptop: Attempt, check: Int, fixes: [Fix]) -> Bool {
  laptop.outcomes.get(check) == :failed and every fix in fixes { not is_for(fix, laptop, check) }
}

// Whether the laptop has a failure, and there's a fix for each one.
pub spec fn can_be_mended(laptop: Attempt, fixes: [Fix]) -> Bool {
  laptop.outcomes.has(:failed)
    and every check in 0..laptop.outcomes.size { not has_no_fix(laptop, check, fixes) }
}

// Whether these are the positions of the fixes that list the check, each once.
spec fn are_positions_for(positions: [Size], check: Int, fixes: [Fix]) -> Bool {
  (every position in positions { position < fixes.size })
    and (every i in 0..positions.size {
      every j in 0..i { positions[j] < positions[i] }
    })
    and every position, fix in fixes {
      if any target in fix.targets { target.check == check } { positions.has(position) }
    }
}

spec fn is_index_of(by_check: [List<Size>], fixes: [Fix]) -> Bool {
  every check, positions in by_check { are_positions_for(positions, check, fixes) }
}

// No laptop is credited to two of a plan's steps, and none is credited while a check never ran.
pub proof fn credit_is_earned(laptop: Attempt, steps: [Step], first: Size, later: Size) {
  require first < later < steps.size

  spec by_first = is_cleared_by(laptop, steps[first].fix, steps[..first])
  spec by_later = is_cleared_by(laptop, steps[later].fix, steps[..later])
  claim not (by_first and by_later)
  claim if by_first or by_later { not laptop.outcomes.has(:never_ran) }
}
