// Puts the fixes in order. Fixing a check makes it pass on every laptop where it failed.
import ./attempts { Attempt, Check, Tally, has_gap }

pub data Fix {
  check: Check,
  clears: Int,  // laptops that pass every check that applies after this fix, and didn't before it
  unchecked: Int,  // laptops whose last known failure it mends, but where a check never ran
}

fn is_fixed(check: Check, done: [Fix]) -> Bool { done.any(fix => fix.check == check) }

// Whether fixing `next` after `done` is what makes the laptop pass every check that applies.
pub spec fn is_cleared_by(laptop: Attempt, next: Int, done: [Fix]) -> Bool {
  0 <= next < laptop.outcomes.size
    and laptop.outcomes[next] == :failed
    and (every fix in done { fix.check != next })
    and every check in 0..laptop.outcomes.size {
      laptop.outcomes[check] == :passed
        or laptop.outcomes[check] == :not_applicable
        or (laptop.outcomes[check] == :failed
          and (check == next or any fix in done { fix.check == check }))
    }
}

pub spec fn would_clear(laptops: [Attempt], next: Int, done: [Fix]) -> Int {
  laptops.count(laptop => is_cleared_by(laptop, next, done))
}

// Whether `next` is the only failure that the laptop is known to have left, once `done` are done.
pub spec fn is_last_known_failure(laptop: Attempt, next: Int, done: [Fix]) -> Bool {
  0 <= next < laptop.outcomes.size
    and laptop.outcomes[next] == :failed
    and (every fix in done { fix.check != next })
    and every check in 0..laptop.outcomes.size {
      laptop.outcomes[check] != :failed or check == next or any fix in done { fix.check == check }
    }
}

pub spec fn would_leave_unchecked(laptops: [Attempt], next: Int, done: [Fix]) -> Int {
  laptops.count(laptop => is_last_known_failure(laptop, next, done) and has_gap(laptop))
}

// Whether `fix` has the right counts, and no check would clear more, once `done` are done.
pub spec fn is_best_next(fix: Fix, done: [Fix], laptops: [Attempt], check_count: Int) -> Bool {
  fix.check < check_count
    and (every earlier in done { earlier.check != fix.check })
    and fix.clears == would_clear(laptops, fix.check, done)
    and fix.unchecked == would_leave_unchecked(laptops, fix.check, done)
    and every other in 0..check_count { would_clear(laptops, other, done) <= fix.clears }
}

// Whether `fix` wins every tie with a check that's still to be fixed.
pub spec fn wins_ties(fix: Fix, done: [Fix], laptops: [Attempt], tallies: [Tally]) -> Bool {
  fix.check < tallies.size and every other, tally in tallies {
    if (every earlier in done { earlier.check != other })
        and would_clear(laptops, other, done) == fix.clears {
      (would_leave_unchecked(laptops, other, done), tally.failed, -other)
        <= (fix.unchecked, tallies[fix.check].failed, -fix.check)
    }
  }
}

// Returns the one failure that the laptop has left, or none if it has several or none.
fn last_failure(laptop: Attempt, done: [Fix]) -> Check? {
  claim every next: Check {
    is_cleared_by(laptop, next, done) == (result == next and not laptop.outcomes.has(:never_ran))
  }

  claim every next: Check {
    is_last_known_failure(laptop, next, done) == (result == next)
  }

  var found: Check? = none
  for check, outcome in laptop.outcomes {
    invariant if found is some(left) {
      left < check and laptop.outcomes[left] == :failed and not is_fixed(left, done)
    }

    invariant every seen in 0..check {
      laptop.outcomes[seen] != :failed or is_fixed(seen, done) or found == seen
    }

    if outcome != :failed or is_fixed(check, done) { continue }
    if found is not none { return none }
    found = check
  }

  found
}

// A tie goes to the fix that leaves the most laptops with no known failure, then to the check that
// fails most often, and then to the first. Returns none when every check is done.
fn best_next(laptops: [Attempt], tallies: [Tally], done: [Fix]) -> Fix? {
  claim if result is some(fix) { is_best_next(fix, done, laptops, tallies.size) }
  claim if result is some(fix) { wins_ties(fix, done, laptops, tallies) }
  claim if result is none {
    every check in 0..tallies.size {
      any fix in done { fix.check == check }
    }
  }

  var options = List.filled_by(tallies.size, check => Fix { check, clears: 0, unchecked: 0 })
  for at, laptop in laptops {
    invariant every check in 0..options.size {
      options[check].check == check
        and options[check].clears == would_clear(laptops[..at], check, done)
        and options[check].unchecked == would_leave_unchecked(laptops[..at], check, done)
    }

    check = last_failure(laptop, done) else continue
    if laptop.outcomes.has(:never_ran) {
      options[check].unchecked += 1
    } else {
      options[check].clears += 1
    }
  }

  options.retain(fix => not is_fixed(fix.check, done))
  options.max_by(fix => (fix.clears, fix.unchecked, tallies[fix.check].failed))
}

// Returns a fix for every check, each the best to take after those before it. Any checks that never
// failed come last.
pub fn plan(laptops: [Attempt], tallies: [Tally]) -> List<Fix> {
  require every laptop in laptops { laptop.outcomes.size == tallies.size }
  claim every i in 0..result.size { is_best_next(result[i], result[..i], laptops, tallies.size) }
  claim every i in 0..result.size { wins_ties(result[i], result[..i], laptops, tallies) }
  claim every check in 0..tallies.size {
    any fix in result { fix.check == check }
  }

  // Between them, the fixes count each failing laptop once: as still needing a check run if one
  // never ran on it, and otherwise as cleared.
  claim result.sum(fix => fix.clears)
    == laptops.count(laptop => laptop.outcomes.has(:failed) and not has_gap(laptop))
  claim result.sum(fix => fix.unchecked)
    == laptops.count(laptop => laptop.outcomes.has(:failed) and has_gap(laptop))

  var done = List<Fix>()
  loop {
    invariant done.sum(fix => fix.clears)
      == laptops.count(laptop => is_mended(laptop, done) and not has_gap(laptop))
    invariant done.sum(fix => fix.unchecked)
      == laptops.count(laptop => is_mended(laptop, done) and has_gap(laptop))

    fix = best_next(laptops, tallies, done) else return done
    proof one_more_fix(laptops, done, fix)
    done.push(fix)
  }
}

// Whether the laptop had a failure, and `done` has a fix for each one.
spec fn is_mended(laptop: Attempt, done: [Fix]) -> Bool {
  laptop.outcomes.has(:failed) and every check in 0..laptop.outcomes.size {
    laptop.outcomes[check] != :failed or any fix in done { fix.check == check }
  }
}

proof fn one_more_fix(laptops: [Attempt], done: [Fix], fix: Fix) {
  claim laptops.count(laptop => is_mended(laptop, done + [fix]) and not has_gap(laptop))
    == laptops.count(laptop => is_mended(laptop, done) and not has_gap(laptop))
      + would_clear(laptops, fix.check, done)
  claim laptops.count(laptop => is_mended(laptop, done + [fix]) and has_gap(laptop))
    == laptops.count(laptop => is_mended(laptop, done) and has_gap(laptop))
      + would_leave_unchecked(laptops, fix.check, done)
}

// No laptop is credited to two of a plan's fixes, and none is credited while a check never ran.
pub proof fn credit_is_earned(laptop: Attempt, fixes: [Fix], first: Size, later: Size) {
  require first < later < fixes.size

  spec by_first = is_cleared_by(laptop, fixes[first].check, fixes[..first])
  spec by_later = is_cleared_by(laptop, fixes[later].check, fixes[..later])
  claim not (by_first and by_later)
  claim if by_first or by_later { not laptop.outcomes.has(:never_ran) }
}
