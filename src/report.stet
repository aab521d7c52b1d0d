// Everything that's found out about the laptops, ready to be drawn or printed.
import ./attempts { Attempt }
import ./combinations { Combination, Ranking }

pub data Report {
  checks: List<Text>,
  passed: Int,      // laptops on which every check ran and passed
  unfinished: Int,  // those with no failure, but a check that never ran
  failing: Int,
  ranking: Ranking,
}

pub fn build(checks: [Text], laptops: [Attempt], max_bars: Size) -> Report {
  claim result.passed == laptops.count(laptop => laptop.outcomes.all(each => each == :passed))
  claim result.passed + result.unfinished + result.failing == laptops.size
  claim result.failing
    == combinations.laptop_count(result.ranking.bars)
      + combinations.laptop_count(result.ranking.remainder)

  Report {
    checks,
    passed: laptops.count(laptop => laptop.status() == :passed),
    unfinished: laptops.count(laptop => laptop.status() == :unfinished),
    failing: laptops.count(laptop => laptop.status() == :failing),
    ranking: combinations.rank(laptops, max_bars),
  }
}

pub fn count_laptops(count: Int) -> Text { count.with_noun("laptop", "laptops") }

pub fn Report.totals(self) -> Text {
  "{count_laptops(@passed + @unfinished + @failing)}: {@failing.with_commas()} failing, "
    + "{@unfinished.with_commas()} with no failure but a check that never ran, "
    + "{@passed.with_commas()} passed"
}

pub fn Report.name_of(self, combination: Combination) -> Text {
  combination.checks.map(check => @checks[check]).join(" + ")
}

pub fn Report.remainder_name(self) -> Text {
  @ranking.remainder.size.with_noun("other combination", "other combinations")
}
