// Compares a combination with what chance would give, if each check failed independently.
import ./attempts { Attempt, Check, Tally }
import ./combinations { Combination }

// How often a fleet whose failures really are independent may get any highlight at all.
const false_alarm_rate = 0.05

// One or two laptops aren't a pattern, however odd their failures are.
const min_laptops = 3

pub type Baseline {
  // For each check, the share of failures among the laptops where it ran.
  rates: List<F64>,
  // How many laptops ran each set of checks.
  coverage: Map<List<Bool>, Int>,
}

pub data Comparison { expected: F64, is_above_chance: Bool }

pub fn Baseline.new(laptops: [Attempt], tallies: [Tally]) -> Baseline {
  var coverage = Map<List<Bool>, Int>()
  for laptop in laptops {
    coverage.increment(laptop.outcomes.map(each => each != :never_ran))
  }

  rates = tallies.map(tally => {
    if tally.failed == 0 { 0.0 } else { F64(tally.failed) / F64(tally.failed + tally.passed) }
  })

  Baseline { rates, coverage }
}

// Returns how many laptops ran all of `checks`, and how many of those chance would make fail just
// them. A check that never ran on a laptop has no part in that laptop's odds.
fn Baseline.forecast(self, checks: [Check]) -> (Int, F64) {
  odds =
    List.filled_by(@rates.size, at => if checks.has(at) { @rates[at] } else { 1.0 - @rates[at] })
  var candidates = 0, expected = 0.0
  for ran, count in @coverage {
    if not checks.all(check => ran[check]) { continue }
    var probability = 1.0
    for check, did_run in ran {
      if did_run { probability *= odds[check] }
    }

    candidates += count
    expected += F64(count) * probability
  }

  (candidates, expected)
}

fn ln_choose(n: Int, k: Int) -> F64 {
  F64(n + 1).ln_gamma() - F64(k + 1).ln_gamma() - F64(n - k + 1).ln_gamma()
}

// The logarithm of the probability of at least `hits` in `trials`, for hits above the mean. The
// probability itself is often too small for a float.
fn ln_binomial_tail(hits: Int, trials: Int, rate: F64) -> F64 {
  ln_first = ln_choose(trials, hits) + F64(hits) * rate.ln() + F64(trials - hits) * (-rate).log1p()
  var term = 1.0, sum = 1.0  // in units of the first term
  for k in hits..trials {
    term *= F64(trials - k) / F64(k + 1) * rate / (1.0 - rate)
    if term < sum * F64.epsilon() { break }
    sum += term
  }

  ln_first + sum.ln()
}

// Among many combinations, some are common by luck. So the false alarm rate is split evenly among
// the possible sizes, and then among all the combinations of this size, whether or not they occur.
fn Baseline.ln_threshold(self, size: Int) -> F64 {
  failing_checks = @rates.count(rate => rate > 0.0)
  (false_alarm_rate / F64(failing_checks - 1)).ln() - ln_choose(failing_checks, size)
}

pub fn Baseline.compare(self, combination: Combination) -> Comparison {
  claim if result.is_above_chance { F64(combination.laptops.size) >= result.expected + 1.0 }
  claim if result.is_above_chance {
    combination.checks.size >= 2 and combination.laptops.size >= 3
  }

  (candidates, expected) = @forecast(combination.checks)
  observed = combination.laptops.size

  // Laptops that ran different checks have different odds. From one above the mean, the binomial
  // tail at their average odds is at least the true tail (Hoeffding, 1956), so it errs on the safe
  // side.
  is_above_chance = could_stand_out(combination)
    and F64(observed) >= expected + 1.0
    and ln_binomial_tail(observed, candidates, expected / F64(candidates))
      <= @ln_threshold(combination.checks.size)
  Comparison { expected, is_above_chance }
}

fn could_stand_out(combination: Combination) -> Bool {
  combination.checks.size >= 2 and combination.laptops.size >= min_laptops
}

// Whether the combination would be highlighted if it had a bar.
pub spec fn Baseline.would_highlight(self, combination: Combination) -> Bool {
  @compare(combination) returns _ and @compare(combination).is_above_chance
}

// Skips the forecast where it can, since a remainder may have thousands of rare combinations.
pub fn Baseline.count_above_chance(self, remainder: [Combination]) -> Int {
  claim result == remainder.count(each => @would_highlight(each))

  remainder.count(each => could_stand_out(each) and @compare(each).is_above_chance)
}
