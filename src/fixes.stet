// Puts the fixes in order. A fix makes its checks pass where they failed, on the models it's for.
part fixes_rules

import ./attempts { Check }
import ./laptops { Laptop, has_gap }

// One check's failures on one model, or on all if that's none.
pub data Target { check: Check, model: Text? }

pub data Fix { name: Text, targets: List<Target> }

pub data Step {
  position: Size,  // where the fix is listed
  fix: Fix,
  clears: Int,  // laptops that pass every check that applies after this step, and didn't before it
  unchecked: Int,  // laptops whose last known failure it mends, but where a check never ran
  applies_to: Int,  // laptops on which it mends a remaining failure
}

// What a fix would do, if it were the next step. `mends` counts failures and not laptops.
type Score { clears: Int, unchecked: Int, mends: Int }

// The technicians' own fixes if they gave a list, and otherwise one for each check.
pub fn to_plan_with(listed: List<Fix>?, checks: [Text]) -> List<Fix> {
  claim if listed is some(own) { result == own } else { are_one_for_each(result, checks) }

  if listed is some(own) { return own }
  List.filled_by(checks.size, check => Fix {
    name: checks[check],
    targets: [Target { check, model: none }],
  })
}

// Whether the fix would mend the check, if it had failed on this laptop.
pub fn Fix.covers(self, laptop: Laptop, check: Check) -> Bool {
  claim result == is_for(self, laptop, check)

  @targets.any(target => {
    target.check == check and (target.model is none or target.model == laptop.model)
  })
}

// For each check, the positions of the fixes that list it, so that a failure isn't tried with all.
fn index_by_check(fixes: [Fix], check_count: Size) -> List<List<Size>> {
  claim result.size == check_count and is_index_of(result, fixes)

  List.filled_by(check_count, check => fixes_that_list(check, fixes))
}

fn fixes_that_list(check: Check, fixes: [Fix]) -> List<Size> {
  claim are_positions_for(result, check, fixes)

  var positions = List<Size>()
  for position, fix in fixes {
    if fix.targets.any(target => target.check == check) { positions.push(position) }
  }

  positions
}

// Adds what each fix would do for one laptop, which has the failures `left`.
fn add_scores(
  edit scores: [Score],
  laptop: Laptop,
  left: [Check],
  fixes: [Fix],
  by_check: [List<Size>],
) {
  proved require is_index_of(by_check, fixes) and scores.size == fixes.size
  claim every i, fix in fixes {
    is_added(scores[i], (old scores)[i], fix, laptop, left, left.size)
  }

  for at, check in left {
    for tried, position in by_check[check] {
      invariant every i, fix in fixes {
        is_added(
          scores[i],
          (old scores)[i],
          fix,
          laptop,
          left,
          if by_check[check][..tried].has(i) { at + 1 } else { at },
        )
      }

      fix = fixes[position]
      if not fix.covers(laptop, check) { continue }
      scores[position].mends += 1

      // A fix that mends them all mends the first, so that's where the laptop is counted.
      if at > 0 or not left.all(each => fix.covers(laptop, each)) { continue }
      if laptop.outcomes.has(:never_ran) {
        scores[position].unchecked += 1
      } else {
        scores[position].clears += 1
      }
    }
  }
}

// Takes what the fix mends out of `left`, and returns whether that was anything.
pub fn Fix.apply(self, laptop: Laptop, edit left: List<Check>) -> Bool {
  claim left == (old left).filter(check => not is_for(self, laptop, check))
  claim result == any check in old left { is_for(self, laptop, check) }

  before = left.size
  left.retain(check => not @covers(laptop, check))
  left.size < before
}

// `left` has each laptop's remaining failures, once `done` are done.
fn score_each(
  laptops: [Laptop],
  left: [List<Check>],
  fixes: [Fix],
  by_check: [List<Size>],
  done: ProofOnly<List<Step>>,
) -> List<Score> {
  proved require is_index_of(by_check, fixes) and are_left(left, laptops, done)
  claim result.size == fixes.size
  claim every i, fix in fixes { is_score_of(result[i], fix, laptops, done) }

  var scores = List.filled(fixes.size, Score { clears: 0, unchecked: 0, mends: 0 })
  for at, laptop in laptops {
    // The scores are right for the laptops so far.
    invariant every i, fix in fixes { is_score_of(scores[i], fix, laptops[..at], done) }

    spec before = scores
    add_scores(edit scores, laptop, left[at], fixes, by_check)
    prove every i, fix in fixes { is_score_of(scores[i], fix, laptops[..at + 1], done) } by {
      one_more_laptop(scores[i], before[i], fix, laptops, at, left[at], done)
    }
  }

  scores
}

// Applies the fix to every laptop, and returns on how many it mended something.
fn apply_to_all(
  fix: Fix,
  laptops: [Laptop],
  edit left: [List<Check>],
  done: ProofOnly<List<Step>>,
) -> Int {
  proved require are_left(left, laptops, done)
  claim result == would_help(laptops, fix, done)
  claim every i, laptop in laptops {
    left[i] == (old left)[i].filter(check => not is_for(fix, laptop, check))
  }

  var helped = 0
  for at, laptop in laptops {
    proof what_is_left(laptop, fix, done)
    if fix.apply(laptop, edit left[at]) { helped += 1 }
  }

  helped
}

// Takes the best step after `done`, or returns none if no fix mends anything.
fn take_step(
  laptops: [Laptop],
  edit left: [List<Check>],
  fixes: [Fix],
  by_check: [List<Size>],
  done: ProofOnly<List<Step>>,
) -> Step? {
  proved require is_index_of(by_check, fixes) and are_left(left, laptops, done)
  claim if result is some(step) { is_best_next(step, done, laptops, fixes) }
  claim if result is some(step) { wins_ties(step, done, laptops, fixes) }
  claim if result is some(step) { are_left(left, laptops, done + [step]) }
  claim if result is none { is_complete(done, laptops, fixes) }

  scores = score_each(laptops, left, fixes, by_check, done)
  prove every fix in fixes { counts_are_consistent(laptops, fix, done) } by {
    compare_counts(laptops, fix, done)
  }

  position = try scores.find_max_by(score => (score.clears, score.unchecked, score.mends))
  best = scores[position]
  if best.mends == 0 { return none }

  fix = fixes[position]
  applies_to = apply_to_all(fix, laptops, edit left, done)
  step = Step { position, fix, clears: best.clears, unchecked: best.unchecked, applies_to }
  prove every i, laptop in laptops { left[i] == failures_left(laptop, done + [step]) } by {
    one_more_step(laptop, done, step)
  }

  step
}

// Each step is the best to take after those before it, until no fix mends anything more.
pub fn plan(laptops: [Laptop], fixes: [Fix], check_count: Size) -> List<Step> {
  require every laptop in laptops { laptop.outcomes.size == check_count }
  claim is_plan(result, laptops, fixes)

  // Between them, the steps count once each failing laptop that the fixes can mend: as still
  // needing a check run if one never ran on it, and otherwise as cleared.
  claim result.sum(step => step.clears)
    == laptops.count(laptop => can_be_mended(laptop, fixes) and not has_gap(laptop))
  claim result.sum(step => step.unchecked)
    == laptops.count(laptop => can_be_mended(laptop, fixes) and has_gap(laptop))

  by_check = index_by_check(fixes, check_count)
  var left = laptops.map(laptop => laptop.failures()), done = List<Step>()
  prove every laptop in laptops { laptop.failures() == failures_left(laptop, done) } by {
    none_done(laptop)
  }

  loop {
    invariant are_left(left, laptops, done)
    invariant every i in 0..done.size { is_best_next(done[i], done[..i], laptops, fixes) }
    invariant every i in 0..done.size { wins_ties(done[i], done[..i], laptops, fixes) }
    invariant done.sum(step => step.clears)
      == laptops.count(laptop => is_mended(laptop, done) and not has_gap(laptop))
    invariant done.sum(step => step.unchecked)
      == laptops.count(laptop => is_mended(laptop, done) and has_gap(laptop))

    step = take_step(laptops, edit left, fixes, by_check, proof_only(done)) else {
      proof plan_leaves_no_fix(done, laptops, fixes)
      prove every laptop in laptops { is_mended(laptop, done) == can_be_mended(laptop, fixes) }
      return done
    }

    proof one_more_fix(laptops, done, step)
    done.push(step)
  }
}
