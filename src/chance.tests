import random
import ./attempts { Outcome }
import ./fleets { fleet, laptop_with }
import ./tallies { tally }

fn baseline_of(laptops: [Laptop]) -> Baseline {
  Baseline(laptops, tally(laptops, laptops[0].outcomes.size))
}

fn comparison(words: Str, checks: List<Check>) -> Comparison {
  laptops = fleet(words)
  everything = combinations.rank(laptops, 0).remainder
  combination = everything.first_where(each => each.checks == checks) else panic("no such laptop")
  baseline_of(laptops).compare(combination)
}

fn comparisons(laptops: [Laptop]) -> List<Comparison> {
  combinations.rank(laptops, 0).remainder.map(each => baseline_of(laptops).compare(each))
}

// A hundred laptops on which each of two checks fails 20 times.
fn overlapping(both: Int) -> Text {
  "FF ".repeat(both) + "F. .F ".repeat(20 - both) + ".. ".repeat(60 + both)
}

test "the tail matches sums of exact fractions" {
  expect ln_binomial_tail(8, 10, 0.5).is_near((56.0 / 1024.0).ln(), 1e-9)
  expect ln_binomial_tail(10, 10, 0.5).is_near((1.0 / 1024.0).ln(), 1e-9)
  expect ln_binomial_tail(30, 1000, 0.01).is_near(-15.395395080321, 1e-9)
  expect ln_binomial_tail(900, 2000, 0.001).is_near(-4845.822795289541, 1e-9)
}

test "the expected count is for exactly these failures" {
  // The rates are 1/2, 1/2 and 1/4.
  expect comparison("FF. F.F .F. ...", [0, 1]).expected.is_near(4.0 * 0.5 * 0.5 * 0.75, 1e-9)
}

test "a check that never ran doesn't lower its failure rate" {
  // The second check failed on one of the two laptops that ran it.
  expect comparison("FF .. F? .?", [0, 1]).expected.is_near(2.0 * 0.5 * 0.5, 1e-9)
  expect comparison("FF .. F. .F F? .?", [0]).expected.is_near(4.0 * 0.5 * 0.5 + 2.0 * 0.5, 1e-9)

  // The one laptop in this bar didn't run the second check, so it didn't have to pass it.
  expect comparison("FF .. F? .?", [0]).expected.is_near(4.0 * 0.5, 1e-9)
}

test "for chance, a check that doesn't apply wasn't run" (rows: List<[Outcome; 3]>) {
  laptops = rows.map(outcomes => laptop_with(outcomes))
  with_blanks = laptops.map(laptop => Laptop {
    ..laptop,
    outcomes: laptop.outcomes.map(each => if each == :not_applicable { :never_ran } else { each }),
  })

  expect comparisons(laptops) == comparisons(with_blanks)
}

test "a check that can't run once another has failed doesn't make failures come together" {
  // Each check fails half the time, by itself. The third only runs if the first passed.
  words = "FF? FF? F.? F.? .FF .F. ..F ... ".repeat(100)
  expect comparison(words, [0, 1]) == Comparison { expected: 200.0, is_above_chance: false }
  expect comparison(words, [1, 2]) == Comparison { expected: 100.0, is_above_chance: false }
}

test "a highlight begins where luck would do as well less than one time in 20" {
  // Chance gives 4 on average. It gives 7 or more 10.6% of the time, and 8 or more 4.8%.
  expect not comparison(overlapping(4), [0, 1]).is_above_chance
  expect not comparison(overlapping(7), [0, 1]).is_above_chance
  expect comparison(overlapping(8), [0, 1]).is_above_chance
}

test "a check that never fails doesn't make a highlight harder, but one that does fail does" {
  with_third = overlapping(8).replace(" ", ". ")
  expect comparison(with_third, [0, 1]).is_above_chance
  expect not comparison(with_third + "..F", [0, 1]).is_above_chance
}

test "checks that always fail, single failures and pairs of laptops aren't highlighted" {
  expect comparison("FF ".repeat(50), [0, 1])
    == Comparison { expected: 50.0, is_above_chance: false }
  expect not comparison("F. .F ".repeat(100), [0]).is_above_chance
  expect not comparison("FF FF " + ".. ".repeat(500), [0, 1]).is_above_chance
  expect comparison("FF FF FF " + ".. ".repeat(500), [0, 1]).is_above_chance
}

test "failures that do come together are highlighted, even if they stop another check" {
  expect comparison("FF? ".repeat(30) + "F.? .F. ..F ".repeat(20) + "... ".repeat(200), [
    0, 1,
  ]).is_above_chance
}

type Position = Int where 0 <= it < 4
type Thirds = Int where 1 <= it <= 2
type Quarters = Int where 0 <= it <= 4

// A reason why a check may not run.
type Skip =
  | unless_passed(check: Position, earlier: Position)
  | unless_failed(check: Position, earlier: Position)
  | on_other_model(check: Position)

fn Skip.applies(self, next: Int, so_far: [Outcome], is_other_model: Bool) -> Bool {
  match self {
    :unless_passed(check, earlier) =>
      check == next and earlier < next and so_far[earlier] != :passed
    :unless_failed(check, earlier) =>
      check == next and earlier < next and so_far[earlier] != :failed
    :on_other_model(check) => check == next and is_other_model
  }
}

// A check only runs if from `least` to `most` of those before it have failed.
data Gate { least: Position, most: Position }

// Each model has a laptop for every way to roll four dice, and each check fails on some sides of
// one of the `dice`. So checks fail exactly independently, unless they share a die. The other model
// is only told apart by its name if it's given one.
fn independent_fleet(
  failure_rates: [Int],
  skips: [Skip] = [],
  gates: [Gate?; 4] = [none; 4],
  dice: [Position; 4] = [0, 1, 2, 3],
  copies: Size = 1,
  sides: Size = 3,
  other_model: Str = "Slate",
) -> List<Laptop> {
  per_model = sides.pow(4) * copies
  List.filled_by(2 * per_model, line => {
    is_other_model = line >= per_model
    var outcomes = List<Outcome>()
    for check, die in dice {
      failures = outcomes.count(outcome => outcome == :failed)
      if skips.any(skip => skip.applies(check, outcomes, is_other_model))
          or (gates[check] is some(gate) and not (gate.least <= failures <= gate.most)) {
        outcomes.push(:never_ran)
      } else {
        outcomes.push(
          if line / sides.pow(die) % sides < failure_rates[die] { :failed } else { :passed }
        )
      }
    }

    model = if is_other_model { other_model } else { "Slate" }
    laptop_with(outcomes, model, line)
  })
}

test "exactly independent failures are just what chance gives, whatever is skipped" (
  failure_rates: [Thirds; 4],
  skips: [Skip?; 4],
) {
  laptops = independent_fleet(failure_rates, skips.filter_map(skip => skip))
  baseline = baseline_of(laptops)
  for combination in combinations.rank(laptops, 0).remainder {
    expect baseline.compare(combination).expected.is_near(F64(combination.laptops.size), 1e-9)
  }
}

test "exactly independent failures are just what chance gives, however often a check fails" (
  failure_rates: [Quarters; 4],
  skips: [Skip?; 4],
  is_named: Bool,
) {
  laptops = independent_fleet(
    failure_rates,
    skips.filter_map(skip => skip),
    sides: 4,
    other_model: if is_named { "Tern" } else { "Slate" },
  )
  baseline = baseline_of(laptops)
  for combination in combinations.rank(laptops, 0).remainder {
    expect baseline.compare(combination).expected.is_near(F64(combination.laptops.size), 1e-9)
  }
}

fn drawn(edit rng: random.Rng, percent_failing: Int) -> Outcome {
  if rng.below(100) < percent_failing { :failed } else { :passed }
}

// Of 1,000 laptops, the first 100 don't run the last check. The second needs the first to pass.
fn fleet_with_stylus(seed: u64, percent_failing: Int, other_model: Str) -> List<Laptop> {
  var rng = random.new(seed)
  List.filled_by(1000, line => {
    first = drawn(edit rng, 20)
    outcomes: List<Outcome> = [
      first,
      if first == :passed { drawn(edit rng, 20) } else { :never_ran },
      drawn(edit rng, 5),
      if line < 100 { :never_ran } else { drawn(edit rng, percent_failing) },
    ]
    model = if line < 100 { other_model } else { "Slate" }
    laptop_with(outcomes, model, line)
  })
}

test "a check that nearly always fails leaves the others near what their rates give" {
  percent_failing = each(80, 95, 99, 100)
  other_model = each("Tern", "Slate")
  for seed in 0..40 {
    laptops = fleet_with_stylus(u64(seed), percent_failing, other_model)
    tallies = tally(laptops, 4)
    [first, second, third, _] = tallies.map(
      each => F64(each.failed) / F64(each.failed + each.passed)
    ) else panic("there are four checks")

    // These many laptops get past the last check, so only they can fail another alone.
    past = 1000.0 - F64(tallies[3].failed)
    for combination in combinations.rank(laptops, 0).remainder {
      right = match combination.checks {
        [0] => past * first * (1.0 - third)
        [2] => past * (1.0 - first) * (1.0 - second) * third
        [0, 2] => past * first * third
        else => continue
      }

      expected = baseline_of(laptops).compare(combination).expected
      if other_model == "Tern" {
        expect expected.is_near(right, 1e-9)
      } else {
        // Nothing says why the check is blank, so by luck it may seem to wait on another.
        expect right / 1.5 < expected < right * 1.5
      }
    }
  }
}

fn highlights(laptops: [Laptop]) -> List<List<Check>> {
  baseline = baseline_of(laptops)
  everything = combinations.rank(laptops, 0).remainder
  found = everything.filter(each => baseline.compare(each).is_above_chance)
  expect baseline.count_above_chance(everything) == found.size
  found.map(each => each.checks)
}

test "exactly independent failures aren't highlighted, even if checks run by how many failed" (
  failure_rates: [Thirds; 4],
  skips: [Skip?; 4],
  gates: [Gate?; 4],
) {
  laptops = independent_fleet(failure_rates, skips.filter_map(skip => skip), gates, copies: 10)
  expect highlights(laptops) == []
}

test "checks with a shared cause are highlighted, and a combination with none isn't" (
  failure_rates: [Thirds; 4],
  dice: [Position; 4],
) {
  found = highlights(independent_fleet(failure_rates, dice: dice, copies: 20))
  for checks in found {
    expect Set.of(checks.map(check => dice[check])).size < checks.size
  }

  for die in dice {
    sharing = List.filled_by(4, check => Check(check)).filter(check => dice[check] == die)
    expect found.has(sharing) == (sharing.size >= 2)
  }
}

test "independent failures seldom get a highlight" {
  var rng = random.new(7), alarms = 0
  for _ in 0..100 {
    laptops = List.filled_by(400, line => {
      outcomes = List.filled_by(8, check => {
        if rng.below(10) == 0 {
          Outcome.never_ran
        } else if rng.below(30) <= check {
          :failed
        } else {
          :passed
        }
      })

      laptop_with(outcomes, line: line)
    })

    everything = combinations.rank(laptops, 0).remainder
    if baseline_of(laptops).count_above_chance(everything) > 0 { alarms += 1 }
  }

  expect alarms <= 5
}
