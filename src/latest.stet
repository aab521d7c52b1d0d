// Keeps each laptop's latest attempt, and refuses rows that can't both be right.
import ./attempts { Attempt, two_lines }

// Two rows for one laptop that can't both be right, by their lines.
pub type Conflict = models(Size, Size) | outcomes(Size, Size) | schools(Size, Size)

pub fn Conflict.message(self) -> Text {
  match self {
    :models(one, other) => "{two_lines(one, other)} give one laptop two models"
    :outcomes(one, other) => "{two_lines(one, other)} disagree about a laptop's latest attempt"
    :schools(one, other) => "{two_lines(one, other)} disagree about a laptop's school"
  }
}

spec fn is_latest(candidate: Attempt, attempts: [Attempt]) -> Bool {
  every other in attempts {
    other.laptop != candidate.laptop or other.number <= candidate.number
  }
}

// Whether this row says where its laptop is: it names a school, and no later attempt does.
pub spec fn gives_school(row: Attempt, attempts: [Attempt]) -> Bool {
  row.school is not none and every other in attempts {
    other.laptop != row.laptop or other.number <= row.number or other.school is none
  }
}

spec fn contradicts(one: Attempt, other: Attempt) -> Bool {
  one.laptop == other.laptop
    and (one.model != other.model
      or (one.number == other.number and one.outcomes != other.outcomes))
}

// Whether some attempt is at two schools, so that one name may stand for two laptops.
spec fn has_school_clash(attempts: [Attempt]) -> Bool {
  any one in attempts {
    any other in attempts {
      one.laptop == other.laptop and one.number == other.number and one.school != other.school
    }
  }
}

// For each laptop, the position of the highest-numbered of its rows that `counts`, if any does.
fn highest_numbered(attempts: [Attempt], counts: fn(Attempt) -> Bool) -> Map<Str, Size> {
  claim every laptop, at in result {
    at < attempts.size and attempts[at].laptop == laptop and counts(attempts[at])
  }

  claim every row in attempts {
    if counts(row) {
      result.get(row.laptop) is some(at) and attempts[at].number >= row.number
    }
  }

  var by_laptop = Map<Str, Size>()
  for at, row in attempts {
    invariant every laptop, kept in by_laptop {
      kept < at and attempts[kept].laptop == laptop and counts(attempts[kept])
    }

    invariant every seen in attempts[..at] {
      if counts(seen) {
        by_laptop.get(seen.laptop) is some(kept) and attempts[kept].number >= seen.number
      }
    }

    if not counts(row) { continue }
    edit kept = by_laptop.get_or_insert(row.laptop, at)
    if row.number > attempts[kept].number { kept = at }
  }

  by_laptop
}

// Returns each laptop's latest attempt. A check that didn't run in it gets no outcome from an
// earlier one, since the laptop has been reinstalled since. But a blank school does come from an
// earlier one, since technicians often leave it out of a retry.
pub fn laptops_in(attempts: [Attempt]) -> List<Attempt> {
  // Each laptop is there once, as one of its own rows apart from the school, and has no later row.
  claim if succeeds {
    every row in attempts {
      any kept in result { kept.laptop == row.laptop }
    }
  }

  claim if succeeds {
    every i in 0..result.size {
      every j in 0..i { result[i].laptop != result[j].laptop }
    }
  }

  claim if succeeds {
    every kept in result {
      is_latest(kept, attempts)
        and any row in attempts { kept == Attempt { ..row, school: kept.school } }
    }
  }

  // It's at the last school that its attempts name, and at none only if they name none.
  claim if succeeds {
    every kept in result {
      if kept.school is none {
        every row in attempts { row.laptop != kept.laptop or row.school is none }
      } else {
        any row in attempts {
          row.laptop == kept.laptop and row.school == kept.school and gives_school(row, attempts)
        }
      }
    }
  }

  // It fails just when a row contradicts a latest one, or any attempt is at two schools. So the
  // order of the rows decides nothing.
  claim if succeeds { not has_school_clash(attempts) }
  claim if succeeds {
    every kept in result {
      every row in attempts { not contradicts(row, kept) }
    }
  }

  claim if fails {
    has_school_clash(attempts) or any kept in attempts {
      is_latest(kept, attempts) and any row in attempts { contradicts(row, kept) }
    }
  }

  by_laptop = highest_numbered(attempts, _ => true)
  var first_rows = Map<(Str, u64), Size>()  // the position of each attempt's first row
  for at, row in attempts {
    invariant every key, first in first_rows {
      first < at and attempts[first].laptop == key.0 and attempts[first].number == key.1
    }

    invariant every seen in attempts[..at] {
      first_rows.get((seen.laptop, seen.number)) is some(first)
        and attempts[first].school == seen.school
    }

    invariant every seen in attempts[..at] {
      not contradicts(seen, attempts[by_laptop[seen.laptop]])
    }

    kept = attempts[by_laptop[row.laptop]]
    if row.model != kept.model { fail Conflict.models(row.line, kept.line) }
    if row.number == kept.number and row.outcomes != kept.outcomes {
      fail Conflict.outcomes(row.line, kept.line)
    }

    first = attempts[first_rows.get_or_insert((row.laptop, row.number), at)]
    if row.school != first.school { fail Conflict.schools(row.line, first.line) }
  }

  with_school = highest_numbered(attempts, row => row.school is not none)
  by_laptop.map((laptop, at) => Attempt {
    ..attempts[at],
    school: if with_school.get(laptop) is some(named) { attempts[named].school } else { none },
  })
}
