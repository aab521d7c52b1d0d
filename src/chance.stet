// Compares a combination with what chance would give, if each check failed independently.
import bitset { BitSet }
import ./attempts { Attempt, Check, Outcome, Tally }
import ./combinations { Combination }

// How often a fleet whose failures really are independent may get any highlight at all.
const false_alarm_rate = 0.05

// One or two laptops aren't a pattern, however odd their failures are.
const min_laptops = 3

// How many standard deviations show that a check waits on another, if it doesn't always do so.
const waiting_deviations = 3.0

// The laptops, by position, on which one check ran and on which it failed. Those that `could_run`
// it are of a model that ran it somewhere.
type Results { ran: BitSet, failed: BitSet, could_run: BitSet }

pub type Baseline {
  results: List<Results>,  // one for each check
  laptop_count: Size,
  failing_checks: Int,  // how many checks ever failed
}

pub data Comparison { expected: F64, is_above_chance: Bool }

pub fn Baseline.new(laptops: [Attempt], tallies: [Tally]) -> Baseline {
  var results = tallies.map(_ => Results { ran: BitSet(), failed: BitSet(), could_run: BitSet() })
  var checks_by_model = Map<Text, BitSet>()
  for at, laptop in laptops {
    edit model_ran = checks_by_model.get_or_insert(laptop.model, BitSet())
    for check, outcome in laptop.outcomes {
      if not outcome.ran() { continue }
      model_ran.add(check)
      results[check].ran.add(at)
      if outcome == :failed { results[check].failed.add(at) }
    }
  }

  for at, laptop in laptops {
    for check in checks_by_model[laptop.model].iter() { results[check].could_run.add(at) }
  }

  failing_checks = tallies.count(tally => tally.failed > 0)
  Baseline { results, laptop_count: laptops.size, failing_checks }
}

fn Baseline.laptops_that_ran(self, checks: [Check]) -> BitSet {
  var laptops = BitSet().complement(@laptop_count)
  for check in checks { laptops.retain_all(@results[check].ran) }

  laptops
}

// The share of failures, among those of `laptops` that ran the check.
fn Results.failure_rate(self, laptops: BitSet) -> F64 {
  failed = @failed.count_shared(laptops)
  if failed == 0 { 0.0 } else { F64(failed) / F64(@ran.count_shared(laptops)) }
}

// A check is a hurdle if only some of `laptops` ran it, and it failed on over two thirds of those.
fn Results.is_hurdle(self, laptops: BitSet) -> Bool {
  not @ran.has_all(laptops) and 3 * @failed.count_shared(laptops) > 2 * @ran.count_shared(laptops)
}

// Whether this check's running goes with the other's result, among those of `laptops` that could
// run it: one result settles whether it runs, or the link is too strong to be luck (chi-square).
fn Results.waits_on(self, other: Results, laptops: BitSet) -> Bool {
  var tried = copy laptops
  tried.retain_all(@could_run)
  tried.retain_all(other.ran)
  total = F64(tried.count())
  failed = F64(other.failed.count_shared(tried))
  tried.retain_all(@ran)
  ran = F64(tried.count())
  both = F64(other.failed.count_shared(tried))

  spread = ran * (total - ran) * failed * (total - failed)
  if spread == 0.0 { return false }

  is_settled = [both, ran - both, failed - both, total - ran - failed + both].has(0.0)
  is_settled or total * (both * total - ran * failed).powi(2) > waiting_deviations.powi(2) * spread
}

// The share of the candidates that would fail no hurdle, if they failed just the `dotted` checks
// besides. Few that ran a hurdle get into the bar, so its own laptops can't show how many would.
fn Baseline.share_past(
  self,
  hurdles: [Check],
  candidates: BitSet,
  dotted: [Check],
  rates: [F64],
) -> F64 {
  if hurdles.is_empty() { return 1.0 }

  // Where a hurdle waits on a check, only laptops that match the bar in that check show if it runs.
  is_awaited =
    @results.map(other => hurdles.any(hurdle => @results[hurdle].waits_on(other, candidates)))
  var matching = copy candidates, to_pass = List<Check>()
  for check, results in @results {
    if not is_awaited[check] or hurdles.has(check) { continue }
    if dotted.has(check) {
      matching.retain_all(results.failed)
    } else {
      matching.remove_all(results.failed)
      to_pass.push(check)
    }
  }

  var total = 0.0, past = 0.0
  for at in matching.iter() {
    // Requiring a pass has thinned out the laptops that ran the check, so thin the others as much.
    var weight = 1.0
    for check in to_pass {
      if not @results[check].ran.has(at) { weight *= 1.0 - rates[check] }
    }

    total += weight

    // An awaited hurdle goes by its real result, since that decided what else ran on this laptop.
    for check in hurdles {
      if not is_awaited[check] {
        if @results[check].ran.has(at) { weight *= 1.0 - rates[check] }
      } else if @results[check].failed.has(at) {
        weight = 0.0
      }
    }

    past += weight
  }

  past / total
}

fn odds_of(outcome: Outcome, failure_rate: F64) -> F64 {
  match outcome {
    :failed => failure_rate
    :passed => 1.0 - failure_rate
    :never_ran | :not_applicable => 1.0
  }
}

// Returns how many laptops ran all of the combination's checks, and how many of those chance would
// put in its bar. Whether a check runs often depends on how another went, so the rates come from
// those laptops alone, and which other checks get to run comes from the bar's own laptops, apart
// from the hurdles.
fn Baseline.forecast(self, combination: Combination) -> (Int, F64) {
  candidates = @laptops_that_ran(combination.checks)
  var rates = @results.map(each => each.failure_rate(candidates))
  hurdles = List
    .filled_by(@results.size, check => Check(check))
    .filter(check => @results[check].is_hurdle(candidates))
  share_past = @share_past(hurdles, candidates, combination.checks, rates)
  for check in hurdles { rates[check] = 0.0 }  // None fails among the candidates that get past.

  // By chance, a laptop whose results have odds of 1 in n turns up once among n such candidates.
  var candidates_needed = 0.0
  for laptop in combination.laptops {
    var odds = 1.0
    for check, outcome in laptop.outcomes { odds *= odds_of(outcome, rates[check]) }

    candidates_needed += 1.0 / odds
  }

  count = candidates.count()
  (count, F64(combination.laptops.size) * F64(count) * share_past / candidates_needed)
}

fn ln_choose(n: Int, k: Int) -> F64 {
  F64(n + 1).ln_gamma() - F64(k + 1).ln_gamma() - F64(n - k + 1).ln_gamma()
}

// The logarithm of the probability of at least `hits` in `trials`, for hits above the mean. The
// probability itself is often too small for a float.
fn ln_binomial_tail(hits: Int, trials: Int, rate: F64) -> F64 {
  ln_first = ln_choose(trials, hits) + F64(hits) * rate.ln() + F64(trials - hits) * (-rate).log1p()
  var term = 1.0, sum = 1.0  // in units of the first term
  for k in hits..trials {
    term *= F64(trials - k) / F64(k + 1) * rate / (1.0 - rate)
    if term < sum * F64.epsilon() { break }
    sum += term
  }

  ln_first + sum.ln()
}

// Among many combinations, some are common by luck. So the false alarm rate is split evenly among
// the possible sizes, and then among all the combinations of this size, whether or not they occur.
fn Baseline.ln_threshold(self, size: Int) -> F64 {
  (false_alarm_rate / F64(@failing_checks - 1)).ln() - ln_choose(@failing_checks, size)
}

// Whether `hits` of the `trials` is too far above `expected` to be luck, for this many checks.
fn Baseline.is_beyond_luck(self, hits: Int, trials: Int, expected: F64, size: Int) -> Bool {
  F64(hits) >= expected + 1.0
    and ln_binomial_tail(hits, trials, expected / F64(trials)) <= @ln_threshold(size)
}

// Whether the checks fail together more often than chance would give, whatever else failed. A bar
// can't show that alone, since it's also tall if other checks fail together, or were skipped.
fn Baseline.are_related(self, checks: [Check]) -> Bool {
  candidates = @laptops_that_ran(checks)
  trials = candidates.count()
  var failed_all = copy candidates, expected = F64(trials)
  for check in checks {
    failed_all.retain_all(@results[check].failed)
    expected *= @results[check].failure_rate(candidates)
  }

  @is_beyond_luck(failed_all.count(), trials, expected, checks.size)
}

pub fn Baseline.compare(self, combination: Combination) -> Comparison {
  claim if result.is_above_chance { F64(combination.laptops.size) >= result.expected + 1.0 }
  claim if result.is_above_chance {
    combination.checks.size >= 2 and combination.laptops.size >= 3
  }

  (candidates, expected) = @forecast(combination)
  is_above_chance = could_stand_out(combination)
    and @is_beyond_luck(combination.laptops.size, candidates, expected, combination.checks.size)
    and @are_related(combination.checks)
  Comparison { expected, is_above_chance }
}

fn could_stand_out(combination: Combination) -> Bool {
  combination.checks.size >= 2 and combination.laptops.size >= min_laptops
}

// Whether the combination would be highlighted if it had a bar.
pub spec fn Baseline.would_highlight(self, combination: Combination) -> Bool {
  @compare(combination) returns _ and @compare(combination).is_above_chance
}

// Skips the forecast where it can, since a remainder may have thousands of rare combinations.
pub fn Baseline.count_above_chance(self, remainder: [Combination]) -> Int {
  claim result == remainder.count(each => @would_highlight(each))

  remainder.count(each => {
    could_stand_out(each) and @are_related(each.checks) and @compare(each).is_above_chance
  })
}
