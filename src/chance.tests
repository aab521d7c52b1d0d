import random
import ./attempts { Outcome }
import ./fleets { fleet }

fn baseline_of(laptops: [Attempt]) -> Baseline {
  Baseline(laptops, attempts.tally(laptops, laptops[0].outcomes.size))
}

fn comparison(words: Str, checks: List<Check>) -> Comparison {
  laptops = fleet(words)
  everything = combinations.rank(laptops, 0).remainder
  combination = everything.first_where(each => each.checks == checks) else panic("no such laptop")
  baseline_of(laptops).compare(combination)
}

fn comparisons(laptops: [Attempt]) -> List<Comparison> {
  combinations.rank(laptops, 0).remainder.map(each => baseline_of(laptops).compare(each))
}

// A hundred laptops on which each of two checks fails 20 times.
fn overlapping(both: Int) -> Text {
  "FF ".repeat(both) + "F. .F ".repeat(20 - both) + ".. ".repeat(60 + both)
}

test "the tail matches sums of exact fractions" {
  expect ln_binomial_tail(8, 10, 0.5).is_near((56.0 / 1024.0).ln(), 1e-9)
  expect ln_binomial_tail(10, 10, 0.5).is_near((1.0 / 1024.0).ln(), 1e-9)
  expect ln_binomial_tail(30, 1000, 0.01).is_near(-15.395395080321, 1e-9)
  expect ln_binomial_tail(900, 2000, 0.001).is_near(-4845.822795289541, 1e-9)
}

test "the expected count is for exactly these failures" {
  // The rates are 1/2, 1/2 and 1/4.
  expect comparison("FF. F.F .F. ...", [0, 1]).expected.is_near(4.0 * 0.5 * 0.5 * 0.75, 1e-9)
}

test "a check that never ran doesn't lower its failure rate" {
  // The second check failed on one of the two laptops that ran it.
  expect comparison("FF .. F? .?", [0, 1]).expected.is_near(2.0 * 0.5 * 0.5, 1e-9)
  expect comparison("FF .. F. .F F? .?", [0]).expected.is_near(4.0 * 0.5 * 0.5 + 2.0 * 0.5, 1e-9)

  // The one laptop in this bar didn't run the second check, so it didn't have to pass it.
  expect comparison("FF .. F? .?", [0]).expected.is_near(4.0 * 0.5, 1e-9)
}

test "for chance, a check that doesn't apply wasn't run" (rows: List<[Outcome; 3]>) {
  laptops = rows.map(outcomes => Attempt {
    line: 2,
    laptop: "a",
    spelling: "a",
    model: "Slate",
    number: 1,
    outcomes,
  })

  with_blanks = laptops.map(laptop => Attempt {
    ..laptop,
    outcomes: laptop.outcomes.map(each => if each == :not_applicable { :never_ran } else { each }),
  })

  expect comparisons(laptops) == comparisons(with_blanks)
}

test "a check that can't run once another has failed doesn't make failures come together" {
  // Each check fails half the time, by itself. The third only runs if the first passed.
  words = "FF? FF? F.? F.? .FF .F. ..F ... ".repeat(100)
  expect comparison(words, [0, 1]) == Comparison { expected: 200.0, is_above_chance: false }
  expect comparison(words, [1, 2]) == Comparison { expected: 100.0, is_above_chance: false }
}

test "a highlight begins where luck would do as well less than one time in 20" {
  // Chance gives 4 on average. It gives 7 or more 10.6% of the time, and 8 or more 4.8%.
  expect not comparison(overlapping(4), [0, 1]).is_above_chance
  expect not comparison(overlapping(7), [0, 1]).is_above_chance
  expect comparison(overlapping(8), [0, 1]).is_above_chance
}

test "a check that never fails doesn't make a highlight harder, but one that does fail does" {
  with_third = overlapping(8).replace(" ", ". ")
  expect comparison(with_third, [0, 1]).is_above_chance
  expect not comparison(with_third + "..F", [0, 1]).is_above_chance
}

test "checks that always fail, single failures and pairs of laptops aren't highlighted" {
  expect comparison("FF ".repeat(50), [0, 1])
    == Comparison { expected: 50.0, is_above_chance: false }
  expect not comparison("F. .F ".repeat(100), [0]).is_above_chance
  expect not comparison("FF FF " + ".. ".repeat(500), [0, 1]).is_above_chance
  expect comparison("FF FF FF " + ".. ".repeat(500), [0, 1]).is_above_chance
}

test "failures that do come together are highlighted, even if they stop another check" {
  expect comparison("FF? ".repeat(30) + "F.? .F. ..F ".repeat(20) + "... ".repeat(200), [
    0, 1,
  ]).is_above_chance
}

type Position = Int where 0 <= it < 4
type Thirds = Int where 1 <= it <= 2

// A reason why a check may not run.
type Skip =
  | unless_passed(check: Position, earlier: Position)
  | unless_failed(check: Position, earlier: Position)
  | on_other_model(check: Position)

fn Skip.applies(self, next: Int, so_far: [Outcome], is_other_model: Bool) -> Bool {
  match self {
    :unless_passed(check, earlier) =>
      check == next and earlier < next and so_far[earlier] != :passed
    :unless_failed(check, earlier) =>
      check == next and earlier < next and so_far[earlier] != :failed
    :on_other_model(check) => check == next and is_other_model
  }
}

// A check only runs if from `least` to `most` of those before it have failed.
data Gate { least: Position, most: Position }

// Each model has a laptop for every way to roll four three-sided dice, and each check goes by one
// of the `dice`. So checks fail exactly independently, unless they share a die.
fn independent_fleet(
  failure_rates: [Thirds; 4],
  skips: [Skip] = [],
  gates: [Gate?; 4] = [none; 4],
  dice: [Position; 4] = [0, 1, 2, 3],
  copies: Size = 1,
) -> List<Attempt> {
  List.filled_by(2 * 81 * copies, line => {
    var outcomes = List<Outcome>()
    for check, die in dice {
      failures = outcomes.count(outcome => outcome == :failed)
      if skips.any(skip => skip.applies(check, outcomes, is_other_model: line >= 81 * copies))
          or (gates[check] is some(gate) and not (gate.least <= failures <= gate.most)) {
        outcomes.push(:never_ran)
      } else {
        outcomes.push(if line / 3.pow(die) % 3 < failure_rates[die] { :failed } else { :passed })
      }
    }

    Attempt { line, laptop: "{line}", spelling: "{line}", model: "Slate", number: 1, outcomes }
  })
}

test "exactly independent failures are just what chance gives, whatever is skipped" (
  failure_rates: [Thirds; 4],
  skips: [Skip?; 4],
) {
  laptops = independent_fleet(failure_rates, skips.filter_map(skip => skip))
  baseline = baseline_of(laptops)
  for combination in combinations.rank(laptops, 0).remainder {
    expect baseline.compare(combination).expected.is_near(F64(combination.laptops.size), 1e-9)
  }
}

fn highlights(laptops: [Attempt]) -> List<List<Check>> {
  baseline = baseline_of(laptops)
  everything = combinations.rank(laptops, 0).remainder
  found = everything.filter(each => baseline.compare(each).is_above_chance)
  expect baseline.count_above_chance(everything) == found.size
  found.map(each => each.checks)
}

test "exactly independent failures aren't highlighted, even if checks run by how many failed" (
  failure_rates: [Thirds; 4],
  skips: [Skip?; 4],
  gates: [Gate?; 4],
) {
  laptops = independent_fleet(failure_rates, skips.filter_map(skip => skip), gates, copies: 10)
  expect highlights(laptops) == []
}

test "checks with a shared cause are highlighted, and a combination with none isn't" (
  failure_rates: [Thirds; 4],
  dice: [Position; 4],
) {
  found = highlights(independent_fleet(failure_rates, dice: dice, copies: 20))
  for checks in found {
    expect Set.of(checks.map(check => dice[check])).size < checks.size
  }

  for die in dice {
    sharing = List.filled_by(4, check => Check(check)).filter(check => dice[check] == die)
    expect found.has(sharing) == (sharing.size >= 2)
  }
}

test "independent failures seldom get a highlight" {
  var rng = random.new(7), alarms = 0
  for _ in 0..100 {
    laptops = List.filled_by(400, line => {
      outcomes = List.filled_by(8, check => {
        if rng.below(10) == 0 {
          Outcome.never_ran
        } else if rng.below(30) <= check {
          :failed
        } else {
          :passed
        }
      })

      Attempt { line, laptop: "{line}", spelling: "{line}", model: "Slate", number: 1, outcomes }
    })

    everything = combinations.rank(laptops, 0).remainder
    if baseline_of(laptops).count_above_chance(everything) > 0 { alarms += 1 }
  }

  expect alarms <= 5
}
