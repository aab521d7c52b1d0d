// Compares a combination with what chance would give, if each check failed independently.
import bitset { BitSet }
import ./attempts { Attempt, Check, Outcome, Tally }
import ./combinations { Combination }

// How often a fleet whose failures really are independent may get any highlight at all.
const false_alarm_rate = 0.05

// One or two laptops aren't a pattern, however odd their failures are.
const min_laptops = 3

// The laptops, by position, on which one check ran, and on which it failed.
type Results { ran: BitSet, failed: BitSet }

pub type Baseline {
  results: List<Results>,  // one for each check
  laptop_count: Size,
  failing_checks: Int,  // how many checks ever failed
}

pub data Comparison { expected: F64, is_above_chance: Bool }

pub fn Baseline.new(laptops: [Attempt], tallies: [Tally]) -> Baseline {
  var results = tallies.map(_ => Results { ran: BitSet(), failed: BitSet() })
  for at, laptop in laptops {
    for check, outcome in laptop.outcomes {
      if outcome.ran() { results[check].ran.add(at) }
      if outcome == :failed { results[check].failed.add(at) }
    }
  }

  failing_checks = tallies.count(tally => tally.failed > 0)
  Baseline { results, laptop_count: laptops.size, failing_checks }
}

fn Baseline.laptops_that_ran(self, checks: [Check]) -> BitSet {
  var laptops = BitSet().complement(@laptop_count)
  for check in checks { laptops.retain_all(@results[check].ran) }

  laptops
}

// The share of failures, among those of `laptops` that ran the check.
fn Results.failure_rate(self, laptops: BitSet) -> F64 {
  failed = @failed.count_shared(laptops)
  if failed == 0 { 0.0 } else { F64(failed) / F64(@ran.count_shared(laptops)) }
}

fn odds_of(outcome: Outcome, failure_rate: F64) -> F64 {
  match outcome {
    :failed => failure_rate
    :passed => 1.0 - failure_rate
    :never_ran | :not_applicable => 1.0
  }
}

// Returns how many laptops ran all of the combination's checks, and how many of those chance would
// put in its bar. Whether a check runs often depends on how another went, so the rates come from
// those laptops alone, and which other checks get to run comes from the bar's own laptops.
fn Baseline.forecast(self, combination: Combination) -> (Int, F64) {
  candidates = @laptops_that_ran(combination.checks)
  rates = @results.map(each => each.failure_rate(candidates))

  // By chance, a laptop whose results have odds of 1 in n turns up once among n candidates.
  var candidates_needed = 0.0
  for laptop in combination.laptops {
    var odds = 1.0
    for check, outcome in laptop.outcomes { odds *= odds_of(outcome, rates[check]) }

    candidates_needed += 1.0 / odds
  }

  count = candidates.count()
  (count, F64(combination.laptops.size) * F64(count) / candidates_needed)
}

fn ln_choose(n: Int, k: Int) -> F64 {
  F64(n + 1).ln_gamma() - F64(k + 1).ln_gamma() - F64(n - k + 1).ln_gamma()
}

// The logarithm of the probability of at least `hits` in `trials`, for hits above the mean. The
// probability itself is often too small for a float.
fn ln_binomial_tail(hits: Int, trials: Int, rate: F64) -> F64 {
  ln_first = ln_choose(trials, hits) + F64(hits) * rate.ln() + F64(trials - hits) * (-rate).log1p()
  var term = 1.0, sum = 1.0  // in units of the first term
  for k in hits..trials {
    term *= F64(trials - k) / F64(k + 1) * rate / (1.0 - rate)
    if term < sum * F64.epsilon() { break }
    sum += term
  }

  ln_first + sum.ln()
}

// Among many combinations, some are common by luck. So the false alarm rate is split evenly among
// the possible sizes, and then among all the combinations of this size, whether or not they occur.
fn Baseline.ln_threshold(self, size: Int) -> F64 {
  (false_alarm_rate / F64(@failing_checks - 1)).ln() - ln_choose(@failing_checks, size)
}

// Whether `hits` of the `trials` is too far above `expected` to be luck, for this many checks.
fn Baseline.is_beyond_luck(self, hits: Int, trials: Int, expected: F64, size: Int) -> Bool {
  F64(hits) >= expected + 1.0
    and ln_binomial_tail(hits, trials, expected / F64(trials)) <= @ln_threshold(size)
}

// Whether the checks fail together more often than chance would give, whatever else failed. A bar
// can't show that alone, since it's also tall if other checks fail together, or were skipped.
fn Baseline.are_related(self, checks: [Check]) -> Bool {
  candidates = @laptops_that_ran(checks)
  trials = candidates.count()
  var failed_all = copy candidates, expected = F64(trials)
  for check in checks {
    failed_all.retain_all(@results[check].failed)
    expected *= @results[check].failure_rate(candidates)
  }

  @is_beyond_luck(failed_all.count(), trials, expected, checks.size)
}

pub fn Baseline.compare(self, combination: Combination) -> Comparison {
  claim if result.is_above_chance { F64(combination.laptops.size) >= result.expected + 1.0 }
  claim if result.is_above_chance {
    combination.checks.size >= 2 and combination.laptops.size >= 3
  }

  (candidates, expected) = @forecast(combination)
  is_above_chance = could_stand_out(combination)
    and @is_beyond_luck(combination.laptops.size, candidates, expected, combination.checks.size)
    and @are_related(combination.checks)
  Comparison { expected, is_above_chance }
}

fn could_stand_out(combination: Combination) -> Bool {
  combination.checks.size >= 2 and combination.laptops.size >= min_laptops
}

// Whether the combination would be highlighted if it had a bar.
pub spec fn Baseline.would_highlight(self, combination: Combination) -> Bool {
  @compare(combination) returns _ and @compare(combination).is_above_chance
}

// Skips the forecast where it can, since a remainder may have thousands of rare combinations.
pub fn Baseline.count_above_chance(self, remainder: [Combination]) -> Int {
  claim result == remainder.count(each => @would_highlight(each))

  remainder.count(each => could_stand_out(each) and @compare(each).is_above_chance)
}
