// Everything that's found out about the laptops, ready to be drawn or printed.
import ./advice { Advice }
import ./attempts { Check }
import ./chance { Baseline, Comparison }
import ./combinations { Combination, Ranking }
import ./fixes { Fix, Step }
import ./laptops { Laptop, has_gap, has_passed, models_of }
import ./tallies { Tally, are_tallies_of, tally }

pub data Report {
  models: List<Text>,  // each of the laptops' models, once
  school: Text?,       // none unless one was asked for
  checks: List<Text>,
  tallies: List<Tally>,  // one for each check
  passed: Int,           // laptops on which every check that applies ran and passed
  unfinished: Int,       // those with no failure, but a check that never ran
  failing: Int,
  ranking: Ranking,
  comparisons: List<Comparison>,  // one for each bar
  hidden_highlights: Int,         // combinations in the remainder that are above chance
  plan: List<Step>,
  advice: Advice?,    // none unless the technicians listed their own fixes
  rows: List<Check>,  // the checks in the order of the grid
}

spec fn has_each_check_once(rows: [Check], check_count: Int) -> Bool {
  (every check in 0..check_count { rows.has(check) }) and every i, check in rows {
    check < check_count and every j in 0..i { rows[j] != check }
  }
}

// Each step is level with the check that it mends, and the checks that never failed come last.
fn rows_by_step(plan: [Step], check_count: Size) -> List<Check> {
  proved require every i, step in plan {
    step.position < check_count and every j in 0..i { plan[j].position != step.position }
  }

  claim has_each_check_once(result, check_count)
  claim every i, step in plan { result.get(i) == step.position }

  var rows: List<Check> = plan.map(step => step.position)
  for check in 0..check_count { rows.push_unique(check) }

  rows
}

fn rows_by_failures(tallies: [Tally]) -> List<Check> {
  claim has_each_check_once(result, tallies.size)

  var rows: List<Check> = List.filled_by(tallies.size, check => check)
  rows.sort_by(check => -tallies[check].failed)  // This is stable, so ties stay in column order.
  rows
}

pub fn build(
  checks: [Text],
  laptops: [Laptop],
  max_bars: Int,
  listed: List<Fix>? = none,
  school: Text? = none,
) -> Report {
  require max_bars >= 0
  require every laptop in laptops { laptop.outcomes.size == checks.size }
  spec failing = laptops.filter(laptop => laptop.outcomes.has(:failed))
  spec bars = result.ranking.bars
  spec remainder = result.ranking.remainder

  claim result.checks == checks and result.school == school
  claim result.tallies.size == checks.size and are_tallies_of(result.tallies, laptops)
  claim result.passed == laptops.count(laptop => has_passed(laptop))
  claim result.failing == failing.size
  claim result.passed + result.unfinished + result.failing == laptops.size
  claim every laptop in laptops { result.models.has(laptop.model) }

  claim result.failing
    == combinations.laptop_count(result.ranking.bars)
      + combinations.laptop_count(result.ranking.remainder)
  claim combinations.is_partition(bars + remainder, failing)
  claim combinations.has_commonest_bars(result.ranking, max_bars)

  // Each bar has its own comparison, against all the laptops, and the remainder is judged alike.
  spec chance = Baseline(laptops, result.tallies)
  claim result.comparisons.size == bars.size
  claim every i, bar in bars { identical(result.comparisons[i], chance.compare(bar)) }
  claim result.hidden_highlights == remainder.count(each => chance.would_highlight(each))
  claim every i, bar in bars {
    if result.comparisons[i].is_above_chance {
      F64(bar.laptops.size) >= result.comparisons[i].expected + 1.0
        and bar.checks.size >= 2
        and bar.laptops.size >= 3
    }
  }

  claim fixes.is_plan(result.plan, laptops, fixes.to_plan_with(listed, checks))
  claim (result.advice is none) == (listed is none)
  claim if listed is some(own) and result.advice is some(given) {
    advice.is_right(given, laptops, own, result.plan) and given.stuck_by_check.size == checks.size
  }

  // Each failing laptop is cleared, still needs a check run or has a failure with no fix.
  claim if listed is none {
    result.plan.sum(step => step.clears) == failing.count(laptop => not has_gap(laptop))
      and result.plan.sum(step => step.unchecked) == failing.count(laptop => has_gap(laptop))
  }

  claim if result.advice is some(given) {
    result.plan.sum(step => step.clears) + result.plan.sum(step => step.unchecked) + given.stuck
      == result.failing
  }

  // The grid has one row for each check. If the fixes are the checks, each is level with its row.
  claim has_each_check_once(result.rows, checks.size)
  claim if listed is none {
    every i, step in result.plan { result.rows.get(i) == step.position }
  }

  tallies = tally(laptops, checks.size)
  ranking = combinations.rank(laptops, max_bars)
  baseline = Baseline(laptops, tallies)
  candidates = fixes.to_plan_with(listed, checks)
  plan = fixes.plan(laptops, candidates, checks.size)
  proof fixes.no_fix_is_taken_twice(plan, laptops, candidates)
  proof advice.each_failing_laptop_counts_once(laptops, candidates)
  prove if listed is none {
    plan.sum(step => step.clears) == failing.count(laptop => not has_gap(laptop))
      and plan.sum(step => step.unchecked) == failing.count(laptop => has_gap(laptop))
  } by {
    fixes.one_for_each_mends_all(laptops, candidates, checks)
  }

  Report {
    models: models_of(laptops),
    school,
    checks,
    tallies,
    passed: laptops.count(laptop => laptop.status() == :passed),
    unfinished: laptops.count(laptop => laptop.status() == :unfinished),
    failing: laptops.count(laptop => laptop.status() == :failing),
    ranking,
    comparisons: ranking.bars.map(bar => baseline.compare(bar)),
    hidden_highlights: baseline.count_above_chance(ranking.remainder),
    advice: listed.map(each => advice.give(laptops, each, plan, checks.size)),
    rows: if listed is none { rows_by_step(plan, checks.size) } else { rows_by_failures(tallies) },
    plan,
  }
}

pub fn Report.has_listed_fixes(self) -> Bool { @advice is not none }

// Every fix, whether or not it's in the plan.
pub fn Report.fix_names(self) -> List<Text> {
  given = @advice else return @checks
  @plan.map(step => step.fix.name) + given.not_needed
}
