// Everything that's found out about the laptops, ready to be drawn or printed.
import ./attempts { Attempt, Tally }
import ./chance { Baseline, Comparison }
import ./combinations { Combination, Ranking }
import ./fixes { Fix }

pub data Report {
  only_model: Text?,  // none unless every laptop is the same model
  checks: List<Text>,
  tallies: List<Tally>,  // one for each check
  passed: Int,           // laptops on which every check ran and passed
  unfinished: Int,       // those with no failure, but a check that never ran
  failing: Int,
  ranking: Ranking,
  comparisons: List<Comparison>,  // one for each bar
  hidden_highlights: Int,         // combinations in the remainder that are above chance
  plan: List<Fix>,
}

fn only_model(laptops: [Attempt]) -> Text? {
  first = try laptops.first()
  if laptops.all(laptop => laptop.model == first.model) { first.model } else { none }
}

pub fn build(checks: [Text], laptops: [Attempt], max_bars: Int) -> Report {
  require max_bars >= 0
  claim result.passed == laptops.count(laptop => laptop.outcomes.all(each => each == :passed))
  claim result.passed + result.unfinished + result.failing == laptops.size
  claim result.failing
    == combinations.laptop_count(result.ranking.bars)
      + combinations.laptop_count(result.ranking.remainder)
  claim combinations.is_partition(
    result.ranking.bars + result.ranking.remainder,
    laptops.filter(laptop => laptop.outcomes.has(:failed)),
  )
  claim every i in 0..result.plan.size {
    fixes.is_best_next(result.plan[i], result.plan[..i], laptops, checks.size)
  }

  tallies = attempts.tally(laptops, checks.size)
  ranking = combinations.rank(laptops, max_bars)
  baseline = Baseline(laptops, tallies)
  Report {
    only_model: only_model(laptops),
    checks,
    tallies,
    passed: laptops.count(laptop => laptop.status() == :passed),
    unfinished: laptops.count(laptop => laptop.status() == :unfinished),
    failing: laptops.count(laptop => laptop.status() == :failing),
    ranking,
    comparisons: ranking.bars.map(bar => baseline.compare(bar)),
    hidden_highlights: baseline.count_above_chance(ranking.remainder),
    plan: fixes.plan(laptops, tallies),
  }
}

pub fn count_laptops(count: Int) -> Text { count.with_noun("laptop", "laptops") }

pub fn Report.totals(self) -> Text {
  "{count_laptops(@passed + @unfinished + @failing)}: {@failing.with_commas()} failing, "
    + "{@unfinished.with_commas()} with no failure but a check that never ran, "
    + "{@passed.with_commas()} passed"
}

pub fn Report.name_of(self, combination: Combination) -> Text {
  combination.checks.map(check => @checks[check]).join(" + ")
}

pub fn Report.remainder_name(self) -> Text {
  name = @ranking.remainder.size.with_noun("other combination", "other combinations")
  if @hidden_highlights == 0 { return name }
  "{name}, {@hidden_highlights.with_commas()} above chance"
}

pub fn expected_text(comparison: Comparison) -> Text {
  if comparison.expected < 0.1 { return "<0.1" }
  comparison.expected.to_fixed(if comparison.expected < 99.95 { 1 } else { 0 })
}

// The plan without the checks that never failed.
pub fn Report.needed_fixes(self) -> List<Fix> {
  @plan.filter(fix => @tallies[fix.check].failed > 0)
}
