// Sorts failing laptops into bars, by exactly which checks they failed.
import ./attempts { Check }
import ./laptops { Laptop, has_gap }

// The laptops that failed these checks and no others. Some may have checks that never ran.
pub type Combination { pub readonly checks: List<Check>, pub readonly laptops: List<Laptop> }
  claim @laptops.size > 0
  claim every laptop in @laptops { has_just_these_failures(laptop, @checks) }

pub spec fn has_just_these_failures(laptop: Laptop, checks: [Check]) -> Bool {
  (every check in checks {
    check < laptop.outcomes.size and laptop.outcomes[check] == :failed
  })
    and every check in 0..laptop.outcomes.size {
      laptop.outcomes[check] != :failed or checks.has(check)
    }
}

// The commonest combinations get a bar each, and the others share one.
pub data Ranking { bars: List<Combination>, remainder: List<Combination> }

pub fn laptop_count(combinations: [Combination]) -> Int {
  combinations.sum(combination => combination.laptops.size)
}

// How many of its laptops may have more wrong with them, since a check never ran.
pub fn Combination.unchecked_count(self) -> Int {
  claim result == @laptops.count(laptop => has_gap(laptop))

  // The others would pass every check that applies, if this combination's failures were fixed.
  claim (result == 0) == every laptop in @laptops {
    every check in 0..laptop.outcomes.size {
      laptop.outcomes[check] is :passed | :not_applicable or @checks.has(check)
    }
  }

  @laptops.count(laptop => laptop.outcomes.has(:never_ran))
}

// The same for several combinations that share a bar.
pub fn unchecked_count(combinations: [Combination]) -> Int {
  claim result == combinations.sum(each => each.laptops.count(laptop => has_gap(laptop)))

  combinations.sum(each => each.unchecked_count())
}

// Returns its commonest model, and how many of its laptops are that model. A tie goes by name.
pub fn Combination.main_model(self) -> (Text, Int) {
  var counts = Map<Text, Int>()
  for laptop in @laptops { counts.increment(laptop.model) }

  entries = counts.entry_list()
  best = entries.min_by(entry => (-entry.value, entry.key[..]))
    else panic("a combination has at least one laptop")
  (best.key, best.value)
}

// Whether each failing laptop is in just one combination, which is the one that has its failures.
pub spec fn is_partition(combinations: [Combination], failing: [Laptop]) -> Bool {
  (every laptop in failing {
    any each in combinations { each.checks == laptop.failures() }
  })
    and (every i in 0..combinations.size {
      every j in 0..i { combinations[i].checks != combinations[j].checks }
    })
    and (every each in combinations {
      each.laptops.size > 0
        and each.laptops == failing.filter(laptop => laptop.failures() == each.checks)
    })
}

fn group(failing: [Laptop]) -> List<Combination> {
  claim is_partition(result, failing)
  claim result.sum(each => each.laptops.size) == failing.size

  groups = failing.group_by(laptop => laptop.failures())
  proof sum_by_groups(failing, laptop => laptop.failures(), groups, _ => 1)
  groups.entry_list().map(entry => Combination { checks: entry.key, laptops: entry.value })
}

// Whether the bars are the commonest, in order, and there's a remainder only when they run out.
pub spec fn has_commonest_bars(ranking: Ranking, max_bars: Int) -> Bool {
  (every i in 1..ranking.bars.size {
    ranking.bars[i - 1].laptops.size >= ranking.bars[i].laptops.size
  })
    and (every bar in ranking.bars {
      every other in ranking.remainder { bar.laptops.size >= other.laptops.size }
    })
    and ranking.bars.size == min(max_bars, ranking.bars.size + ranking.remainder.size)
}

// Ties go to the combination with fewer checks, and then to the one whose checks come first.
pub fn rank(laptops: [Laptop], max_bars: Int) -> Ranking {
  require max_bars >= 0
  spec failing = laptops.filter(laptop => laptop.outcomes.has(:failed))

  claim is_partition(result.bars + result.remainder, failing)
  claim laptop_count(result.bars) + laptop_count(result.remainder) == failing.size

  claim has_commonest_bars(result, max_bars)

  var bars = group(laptops.filter(laptop => laptop.outcomes.has(:failed)))
  bars.sort_by(each => (each.checks.size, each.checks[..]))
  bars.sort_by(each => -each.laptops.size)  // This is stable, so ties keep that order.
  remainder = bars.split_off(min(max_bars, bars.size))
  Ranking { bars, remainder }
}
