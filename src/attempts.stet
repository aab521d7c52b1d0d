// What technicians record about each attempt to set up a laptop.

// A check is known by its position among the check columns.
pub type Check = Size

// A check is `not_applicable` if the laptop's model doesn't have it.
pub type Outcome = passed | failed | never_ran | not_applicable

pub fn Outcome.ran(self) -> Bool { self is :passed | :failed }

pub data Attempt {
  line: Size,      // where it is in the input, for messages
  laptop: Text,    // its name as it's matched
  spelling: Text,  // its name as this row has it
  model: Text,
  school: Text? = none,  // none if it's blank, or there's no such column
  number: u64,
  outcomes: List<Outcome>,  // one for each check
}

// Whether some check never ran.
pub spec fn has_gap(laptop: Attempt) -> Bool {
  any outcome in laptop.outcomes { outcome == :never_ran }
}

// Whether every check that applies ran and passed.
pub spec fn has_passed(laptop: Attempt) -> Bool {
  every outcome in laptop.outcomes { outcome == :passed or outcome == :not_applicable }
}

pub type Status = passed | unfinished | failing

pub fn Attempt.status(self) -> Status {
  claim (result == :passed) == has_passed(self)
  claim (result == :failing) == @outcomes.has(:failed)

  if @outcomes.has(:failed) { return :failing }
  if @outcomes.has(:never_ran) { :unfinished } else { :passed }
}

// The checks that failed, in order, so that the same failures always give the same list.
pub fn Attempt.failures(self) -> List<Check> {
  claim every check in result { check < @outcomes.size and @outcomes[check] == :failed }
  claim every check in 0..@outcomes.size { @outcomes[check] != :failed or result.has(check) }
  claim every i in 1..result.size { result[i - 1] < result[i] }
  claim result == range_list(0, @outcomes.size).filter(check => @outcomes[check] == :failed)

  var checks = List<Check>()
  for check, outcome in @outcomes {
    if outcome == :failed { checks.push(check) }
  }

  checks
}

pub fn models_of(laptops: [Attempt]) -> List<Text> {
  claim every laptop in laptops { result.has(laptop.model) }

  var models = Set<Text>()
  for laptop in laptops { models.add(laptop.model) }

  models.keys()
}

// On how many laptops one check had each outcome.
pub data Tally { passed: Int, failed: Int, never_ran: Int, not_applicable: Int }

pub spec fn count_with_outcome(laptops: [Attempt], check: Int, outcome: Outcome) -> Int {
  laptops.count(laptop => laptop.outcomes.get(check) == outcome)
}

pub spec fn are_tallies_of(tallies: [Tally], laptops: [Attempt]) -> Bool {
  every check, each in tallies {
    each.passed == count_with_outcome(laptops, check, :passed)
      and each.failed == count_with_outcome(laptops, check, :failed)
      and each.never_ran == count_with_outcome(laptops, check, :never_ran)
      and each.not_applicable == count_with_outcome(laptops, check, :not_applicable)
  }
}

pub fn tally(laptops: [Attempt], check_count: Size) -> List<Tally> {
  require every laptop in laptops { laptop.outcomes.size == check_count }
  claim result.size == check_count and are_tallies_of(result, laptops)

  List.filled_by(check_count, check => Tally {
    passed: laptops.count(laptop => laptop.outcomes[check] == :passed),
    failed: laptops.count(laptop => laptop.outcomes[check] == :failed),
    never_ran: laptops.count(laptop => laptop.outcomes[check] == :never_ran),
    not_applicable: laptops.count(laptop => laptop.outcomes[check] == :not_applicable),
  })
}

// Two rows for one laptop that can't both be right, by their lines.
pub type Conflict = models(Size, Size) | outcomes(Size, Size) | schools(Size, Size)

pub fn Conflict.message(self) -> Text {
  match self {
    :models(one, other) =>
      "lines {min(one, other)} and {max(one, other)} give one laptop two models"
    :outcomes(one, other) =>
      "lines {min(one, other)} and {max(one, other)} disagree about a laptop's latest attempt"
    :schools(one, other) =>
      "lines {min(one, other)} and {max(one, other)} disagree about a laptop's school"
  }
}

spec fn is_latest(candidate: Attempt, attempts: [Attempt]) -> Bool {
  every other in attempts {
    other.laptop != candidate.laptop or other.number <= candidate.number
  }
}

// Whether this row says where its laptop is: it names a school, and no later attempt does.
pub spec fn gives_school(row: Attempt, attempts: [Attempt]) -> Bool {
  row.school is not none and every other in attempts {
    other.laptop != row.laptop or other.number <= row.number or other.school is none
  }
}

spec fn contradicts(one: Attempt, other: Attempt) -> Bool {
  one.laptop == other.laptop
    and (one.model != other.model
      or (one.number == other.number and one.outcomes != other.outcomes))
}

// Whether some attempt is at two schools, so that one name may stand for two laptops.
spec fn has_school_clash(attempts: [Attempt]) -> Bool {
  any one in attempts {
    any other in attempts {
      one.laptop == other.laptop and one.number == other.number and one.school != other.school
    }
  }
}

// For each laptop, the position of the highest-numbered of its rows that `counts`, if any does.
fn highest_numbered(attempts: [Attempt], counts: fn(Attempt) -> Bool) -> Map<Str, Size> {
  claim every laptop, at in result {
    at < attempts.size and attempts[at].laptop == laptop and counts(attempts[at])
  }

  claim every row in attempts {
    if counts(row) {
      result.get(row.laptop) is some(at) and attempts[at].number >= row.number
    }
  }

  var by_laptop = Map<Str, Size>()
  for at, row in attempts {
    invariant every laptop, kept in by_laptop {
      kept < at and attempts[kept].laptop == laptop and counts(attempts[kept])
    }

    invariant every seen in attempts[..at] {
      if counts(seen) {
        by_laptop.get(seen.laptop) is some(kept) and attempts[kept].number >= seen.number
      }
    }

    if not counts(row) { continue }
    edit kept = by_laptop.get_or_insert(row.laptop, at)
    if row.number > attempts[kept].number { kept = at }
  }

  by_laptop
}

// Returns each laptop's latest attempt. A check that didn't run in it gets no outcome from an
// earlier one, since the laptop has been reinstalled since. But a blank school does come from an
// earlier one, since technicians often leave it out of a retry.
pub fn latest(attempts: [Attempt]) -> List<Attempt> {
  // Each laptop is there once, as one of its own rows apart from the school, and has no later row.
  claim if succeeds {
    every row in attempts {
      any kept in result { kept.laptop == row.laptop }
    }
  }

  claim if succeeds {
    every i in 0..result.size {
      every j in 0..i { result[i].laptop != result[j].laptop }
    }
  }

  claim if succeeds {
    every kept in result {
      is_latest(kept, attempts)
        and any row in attempts { kept == Attempt { ..row, school: kept.school } }
    }
  }

  // It's at the last school that its attempts name, and at none only if they name none.
  claim if succeeds {
    every kept in result {
      if kept.school is none {
        every row in attempts { row.laptop != kept.laptop or row.school is none }
      } else {
        any row in attempts {
          row.laptop == kept.laptop and row.school == kept.school and gives_school(row, attempts)
        }
      }
    }
  }

  // It fails just when a row contradicts a latest one, or any attempt is at two schools. So the
  // order of the rows decides nothing.
  claim if succeeds { not has_school_clash(attempts) }
  claim if succeeds {
    every kept in result {
      every row in attempts { not contradicts(row, kept) }
    }
  }

  claim if fails {
    has_school_clash(attempts) or any kept in attempts {
      is_latest(kept, attempts) and any row in attempts { contradicts(row, kept) }
    }
  }

  by_laptop = highest_numbered(attempts, _ => true)
  var first_rows = Map<(Str, u64), Size>()  // the position of each attempt's first row
  for at, row in attempts {
    invariant every key, first in first_rows {
      first < at and attempts[first].laptop == key.0 and attempts[first].number == key.1
    }

    invariant every seen in attempts[..at] {
      first_rows.get((seen.laptop, seen.number)) is some(first)
        and attempts[first].school == seen.school
    }

    invariant every seen in attempts[..at] {
      not contradicts(seen, attempts[by_laptop[seen.laptop]])
    }

    kept = attempts[by_laptop[row.laptop]]
    if row.model != kept.model { fail Conflict.models(row.line, kept.line) }
    if row.number == kept.number and row.outcomes != kept.outcomes {
      fail Conflict.outcomes(row.line, kept.line)
    }

    first = attempts[first_rows.get_or_insert((row.laptop, row.number), at)]
    if row.school != first.school { fail Conflict.schools(row.line, first.line) }
  }

  with_school = highest_numbered(attempts, row => row.school is not none)
  by_laptop.map((laptop, at) => Attempt {
    ..attempts[at],
    school: if with_school.get(laptop) is some(named) { attempts[named].school } else { none },
  })
}

// A model's check that's n/a on one line, and ran on another.
pub data Dispute { check: Check, model: Text, excused_line: Size, ran_line: Size }

pub fn Dispute.message(self, checks: [Text]) -> Text {
  "lines {min(@excused_line, @ran_line)} and {max(@excused_line, @ran_line)} disagree about whether "
    + "{checks[@check]} applies to the model '{@model}', so leave it blank if it couldn't run"
}

// Whether `excused` has n/a for a check that ran on `other`, of the same model.
pub spec fn is_disputed(excused: Attempt, other: Attempt, check: Int) -> Bool {
  excused.model == other.model
    and excused.outcomes.get(check) == :not_applicable
    and (other.outcomes.get(check) == :passed or other.outcomes.get(check) == :failed)
}

pub spec fn has_dispute(laptops: [Attempt]) -> Bool {
  any excused in laptops {
    any other in laptops {
      any check in 0..excused.outcomes.size { is_disputed(excused, other, check) }
    }
  }
}

// For each model, the checks that are n/a on any of its laptops, and the position of such a laptop.
type Excuses = Map<Text, Map<Check, Size>>

spec fn are_real(excuses: Excuses, laptops: [Attempt]) -> Bool {
  every model, checks in excuses {
    every check, at in checks {
      at < laptops.size
        and laptops[at].model == model
        and laptops[at].outcomes.get(check) == :not_applicable
    }
  }
}

// Whether there's an excuse for each n/a among the laptop's first `count` checks.
spec fn covers(excuses: Excuses, laptop: Attempt, count: Int) -> Bool {
  every check in 0..count {
    if laptop.outcomes.get(check) == :not_applicable {
      excuses.has(laptop.model) and excuses[laptop.model].has(check)
    }
  }
}

fn find_excuses(laptops: [Attempt]) -> Excuses {
  claim are_real(result, laptops)
  claim every laptop in laptops { covers(result, laptop, laptop.outcomes.size) }

  var by_model: Excuses = Map()
  for at, laptop in laptops {
    for check, outcome in laptop.outcomes {
      invariant are_real(by_model, laptops) and covers(by_model, laptop, check)
      invariant every seen in laptops[..at] { covers(by_model, seen, seen.outcomes.size) }

      if outcome != :not_applicable { continue }
      edit checks = by_model.get_or_insert(laptop.model, Map())
      if not checks.has(check) { checks[check] = at }
    }
  }

  by_model
}

// Some technicians write N/A for "couldn't run", which would let a laptop pass unchecked.
pub fn find_dispute(laptops: [Attempt]) -> Dispute? {
  claim (result is not none) == has_dispute(laptops)

  // It names two laptops that really disagree.
  claim if result is some(dispute) {
    any excused in laptops {
      any other in laptops {
        is_disputed(excused, other, dispute.check)
          and (excused.model, excused.line, other.line)
            == (dispute.model, dispute.excused_line, dispute.ran_line)
      }
    }
  }

  by_model = find_excuses(laptops)
  for laptop in laptops {
    excused = by_model.get(laptop.model) else continue
    for check, outcome in laptop.outcomes {
      if outcome.ran() and excused.get(check) is some(at) {
        return Dispute {
          check,
          model: laptop.model,
          excused_line: laptops[at].line,
          ran_line: laptop.line,
        }
      }
    }
  }

  none
}
