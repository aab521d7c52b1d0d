// Compares a combination with what chance would give, if each check failed independently. The file
// follows the method:
// 1. The candidates are the laptops that ran all of the combination's checks. Whether a check runs
//    often depends on how another went, so the failure rates come from those alone.
// 2. To be in the bar, a candidate has to fail those checks and pass any others that it runs. The
//    bar's own laptops show which others get to run.
// 3. They can't show that for a hurdle, which is a check that only some candidates run, and most of
//    those fail. So the share that would get past the hurdles is worked out from the candidates.
// 4. A bar is highlighted if it's too far above the count from 2 and 3 to be luck, and so is the
//    count of laptops that failed all of its checks, whatever else they failed.
import bitset { BitSet }
import ./attempts { Check, Outcome }
import ./combinations { Combination }
import ./laptops { Laptop }
import ./tallies { Tally }

// How often a fleet whose failures really are independent may get any highlight at all.
const false_alarm_rate = 0.05

// One or two laptops aren't a pattern, however odd their failures are.
const min_laptops = 3

// A check has to fail more often than this to be a hurdle. The more often it fails, the fewer of
// the laptops that ran it get into a bar, until it seems that none ran it. But a hurdle needs a
// guess at why it didn't run, so the bar's own laptops are trusted while at least a third pass.
const hurdle_rate = 2.0 / 3.0

// How many standard deviations show that a check waits on another, if it doesn't always do so.
const waiting_deviations = 3.0

// The laptops, by position, on which one check ran and on which it failed. Those that `could_run`
// it are of a model that ran it somewhere.
type Results { ran: BitSet, failed: BitSet, could_run: BitSet }

pub type Baseline {
  results: List<Results>,  // one for each check
  laptop_count: Size,
  failing_checks: Int,  // how many checks ever failed
}

pub data Comparison { expected: F64, is_above_chance: Bool }

pub fn Baseline.new(laptops: [Laptop], tallies: [Tally]) -> Baseline {
  var results = tallies.map(_ => Results { ran: BitSet(), failed: BitSet(), could_run: BitSet() })
  var checks_by_model = Map<Text, BitSet>()
  for at, laptop in laptops {
    edit model_ran = checks_by_model.get_or_insert(laptop.model, BitSet())
    for check, outcome in laptop.outcomes {
      if not outcome.ran() { continue }
      model_ran.add(check)
      results[check].ran.add(at)
      if outcome == :failed { results[check].failed.add(at) }
    }
  }

  for at, laptop in laptops {
    for check in checks_by_model[laptop.model].iter() { results[check].could_run.add(at) }
  }

  failing_checks = tallies.count(tally => tally.failed > 0)
  Baseline { results, laptop_count: laptops.size, failing_checks }
}

pub fn Baseline.compare(self, combination: Combination) -> Comparison {
  claim if result.is_above_chance { F64(combination.laptops.size) >= result.expected + 1.0 }
  claim if result.is_above_chance {
    combination.checks.size >= 2 and combination.laptops.size >= 3
  }

  candidates = @laptops_that_ran(combination.checks)
  expected = @forecast(combination, candidates)
  is_above_chance = could_stand_out(combination)
    and @is_beyond_luck(
      combination.laptops.size,
      candidates.count(),
      expected,
      combination.checks.size,
    )
    and @are_related(combination.checks)
  Comparison { expected, is_above_chance }
}

// Whether the combination would be highlighted if it had a bar.
pub spec fn Baseline.would_highlight(self, combination: Combination) -> Bool {
  @compare(combination) returns _ and @compare(combination).is_above_chance
}

// Skips the forecast where it can, since a remainder may have thousands of rare combinations.
pub fn Baseline.count_above_chance(self, remainder: [Combination]) -> Int {
  claim result == remainder.count(each => @would_highlight(each))

  remainder.count(each => {
    could_stand_out(each) and @are_related(each.checks) and @compare(each).is_above_chance
  })
}

// 1. The candidates, and their failure rates.

fn Baseline.laptops_that_ran(self, checks: [Check]) -> BitSet {
  var laptops = BitSet().complement(@laptop_count)
  for check in checks { laptops.retain_all(@results[check].ran) }

  laptops
}

// The share of failures, among those of `laptops` that ran the check.
fn Results.failure_rate(self, laptops: BitSet) -> F64 {
  failed = @failed.count_shared(laptops)
  if failed == 0 { 0.0 } else { F64(failed) / F64(@ran.count_shared(laptops)) }
}

// 2. The count by chance.

// How many of the candidates chance would put in the combination's bar.
fn Baseline.forecast(self, combination: Combination, candidates: BitSet) -> F64 {
  rates = @results.map(each => each.failure_rate(candidates))
  var hurdles = List<Check>(), ordinary = List<Check>()
  for check, results in @results {
    is_hurdle = rates[check] > hurdle_rate and not results.ran.has_all(candidates)
    if is_hurdle { hurdles.push(check) } else { ordinary.push(check) }
  }

  // By chance, a laptop whose results have odds of 1 in n turns up once among n candidates that get
  // past the hurdles.
  var candidates_needed = 0.0
  for laptop in combination.laptops {
    var odds = 1.0
    for check in ordinary { odds *= odds_of(laptop.outcomes[check], rates[check]) }

    candidates_needed += 1.0 / odds
  }

  share_past = @share_past(hurdles, candidates, combination.checks, rates)
  F64(combination.laptops.size) * F64(candidates.count()) * share_past / candidates_needed
}

fn odds_of(outcome: Outcome, failure_rate: F64) -> F64 {
  match outcome {
    :failed => failure_rate
    :passed => 1.0 - failure_rate
    :never_ran | :not_applicable => 1.0
  }
}

// 3. The hurdles.

// The share of the candidates that would fail no hurdle, if they failed just the `dotted` checks
// besides. Where a hurdle waits on another check, only the laptops that match the bar in that check
// show whether it would run.
fn Baseline.share_past(
  self,
  hurdles: [Check],
  candidates: BitSet,
  dotted: [Check],
  rates: [F64],
) -> F64 {
  if hurdles.is_empty() { return 1.0 }

  awaited = @awaited_by(hurdles, candidates)
  to_fail = awaited.filter(check => dotted.has(check))
  to_pass = awaited.filter(check => not dotted.has(check) and not hurdles.has(check))

  // An awaited hurdle goes by its real result, since that decided what else ran on the laptop.
  by_result = hurdles.filter(check => awaited.has(check))
  by_rate = hurdles.filter(check => not awaited.has(check))

  var total = 0.0, past = 0.0
  for at in @matching(candidates, to_fail, to_pass).iter() {
    weight = @weight_of(at, to_pass, rates)
    total += weight
    if by_result.any(check => @results[check].failed.has(at)) { continue }
    past += @weight_past(at, weight, by_rate, rates)
  }

  past / total
}

// The checks that any of the hurdles waits on, which may include other hurdles.
fn Baseline.awaited_by(self, hurdles: [Check], candidates: BitSet) -> List<Check> {
  var awaited = List<Check>()
  for check, results in @results {
    if hurdles.any(hurdle => @results[hurdle].waits_on(results, candidates)) { awaited.push(check) }
  }

  awaited
}

// Whether this check's running goes with the other's result, among those of `laptops` that could
// run it: one result settles whether it runs, or the link is too strong to be luck (chi-square).
fn Results.waits_on(self, other: Results, laptops: BitSet) -> Bool {
  ran_other = in_both(in_both(laptops, @could_run), other.ran)
  total = F64(ran_other.count())
  ran = F64(ran_other.count_shared(@ran))
  failed_other = in_both(ran_other, other.failed)
  failed = F64(failed_other.count())
  both = F64(failed_other.count_shared(@ran))

  spread = ran * (total - ran) * failed * (total - failed)
  if spread == 0.0 { return false }

  is_settled = [both, ran - both, failed - both, total - ran - failed + both].has(0.0)
  is_settled or total * (both * total - ran * failed).powi(2) > waiting_deviations.powi(2) * spread
}

fn in_both(take laptops: BitSet, others: BitSet) -> BitSet {
  laptops.retain_all(others)
  laptops
}

// The candidates that failed all of `to_fail`, and none of `to_pass`.
fn Baseline.matching(self, candidates: BitSet, to_fail: [Check], to_pass: [Check]) -> BitSet {
  var laptops = copy candidates
  for check in to_fail { laptops.retain_all(@results[check].failed) }
  for check in to_pass { laptops.remove_all(@results[check].failed) }

  laptops
}

// How much a matching laptop counts. Requiring a pass has thinned out the laptops that ran a check,
// so this thins the others as much.
fn Baseline.weight_of(self, at: Size, to_pass: [Check], rates: [F64]) -> F64 {
  var weight = 1.0
  for check in to_pass {
    if not @results[check].ran.has(at) { weight *= 1.0 - rates[check] }
  }

  weight
}

// How much of a laptop's weight would pass those of the hurdles that it ran.
fn Baseline.weight_past(self, at: Size, weight: F64, hurdles: [Check], rates: [F64]) -> F64 {
  var left = weight
  for check in hurdles {
    if @results[check].ran.has(at) { left *= 1.0 - rates[check] }
  }

  left
}

// 4. Whether it could be luck.

fn could_stand_out(combination: Combination) -> Bool {
  combination.checks.size >= 2 and combination.laptops.size >= min_laptops
}

// Whether the checks fail together more often than chance would give, whatever else failed. A bar
// can't show that alone, since it's also tall if other checks fail together, or were skipped.
fn Baseline.are_related(self, checks: [Check]) -> Bool {
  candidates = @laptops_that_ran(checks)
  trials = candidates.count()
  var failed_all = copy candidates, expected = F64(trials)
  for check in checks {
    failed_all.retain_all(@results[check].failed)
    expected *= @results[check].failure_rate(candidates)
  }

  @is_beyond_luck(failed_all.count(), trials, expected, checks.size)
}

// Whether `hits` of the `trials` is too far above `expected` to be luck, for this many checks.
fn Baseline.is_beyond_luck(self, hits: Int, trials: Int, expected: F64, size: Int) -> Bool {
  F64(hits) >= expected + 1.0
    and ln_binomial_tail(hits, trials, expected / F64(trials)) <= @ln_threshold(size)
}

// Among many combinations, some are common by luck. So the false alarm rate is split evenly among
// the possible sizes, and then among all the combinations of this size, whether or not they occur.
fn Baseline.ln_threshold(self, size: Int) -> F64 {
  (false_alarm_rate / F64(@failing_checks - 1)).ln() - ln_choose(@failing_checks, size)
}

// The logarithm of the probability of at least `hits` in `trials`, for hits above the mean. The
// probability itself is often too small for a float.
fn ln_binomial_tail(hits: Int, trials: Int, rate: F64) -> F64 {
  ln_first = ln_choose(trials, hits) + F64(hits) * rate.ln() + F64(trials - hits) * (-rate).log1p()
  var term = 1.0, sum = 1.0  // in units of the first term
  for k in hits..trials {
    term *= F64(trials - k) / F64(k + 1) * rate / (1.0 - rate)
    if term < sum * F64.epsilon() { break }
    sum += term
  }

  ln_first + sum.ln()
}

fn ln_choose(n: Int, k: Int) -> F64 {
  F64(n + 1).ln_gamma() - F64(k + 1).ln_gamma() - F64(n - k + 1).ln_gamma()
}
