// Keeps each laptop's latest attempt, and refuses rows that can't both be right.
import ./attempts { Attempt, two_lines }
import ./laptops { Laptop }

// Two rows for one laptop that can't both be right, by their lines.
pub type Conflict = models(Size, Size) | outcomes(Size, Size) | schools(Size, Size)

pub fn Conflict.message(self) -> Text {
  match self {
    :models(one, other) => "{two_lines(one, other)} give one laptop two models"
    :outcomes(one, other) => "{two_lines(one, other)} disagree about a laptop's latest attempt"
    :schools(one, other) => "{two_lines(one, other)} disagree about a laptop's school"
  }
}

spec fn is_latest(candidate: Attempt, attempts: [Attempt]) -> Bool {
  every other in attempts {
    other.laptop_key != candidate.laptop_key or other.number <= candidate.number
  }
}

spec fn are_latest_rows(positions: Map<Str, Size>, attempts: [Attempt]) -> Bool {
  every row in attempts {
    positions.get(row.laptop_key) is some(at)
      and at < attempts.size
      and attempts[at].laptop_key == row.laptop_key
      and attempts[at].number >= row.number
  }
}

// Whether the laptop has all that the row says, apart from its school.
spec fn is_taken_from(laptop: Laptop, row: Attempt) -> Bool {
  (laptop.line, laptop.key, laptop.name) == (row.line, row.laptop_key, row.laptop_name)
    and (laptop.model, laptop.outcomes) == (row.model, row.outcomes)
}

// Whether this row says where its laptop is: it names a school, and no later attempt does.
pub spec fn gives_school(row: Attempt, attempts: [Attempt]) -> Bool {
  row.school is not none and every other in attempts {
    other.laptop_key != row.laptop_key or other.number <= row.number or other.school is none
  }
}

spec fn contradicts(one: Attempt, other: Attempt) -> Bool {
  one.laptop_key == other.laptop_key
    and (one.model != other.model
      or (one.number == other.number and one.outcomes != other.outcomes))
}

// Whether some row contradicts its laptop's latest attempt.
spec fn has_contradiction(attempts: [Attempt]) -> Bool {
  any kept in attempts {
    is_latest(kept, attempts) and any row in attempts { contradicts(row, kept) }
  }
}

// Whether some attempt is at two schools, so that one name may stand for two laptops.
spec fn has_school_clash(attempts: [Attempt]) -> Bool {
  any one in attempts {
    any other in attempts {
      one.laptop_key == other.laptop_key
        and one.number == other.number
        and one.school != other.school
    }
  }
}

// For each laptop, the position of the highest-numbered of its rows that `counts`, if any does.
fn highest_numbered(attempts: [Attempt], counts: fn(Attempt) -> Bool) -> Map<Str, Size> {
  claim every key, at in result {
    at < attempts.size and attempts[at].laptop_key == key and counts(attempts[at])
  }

  claim every row in attempts {
    if counts(row) {
      result.get(row.laptop_key) is some(at) and attempts[at].number >= row.number
    }
  }

  var by_laptop = Map<Str, Size>()
  for at, row in attempts {
    invariant every key, kept in by_laptop {
      kept < at and attempts[kept].laptop_key == key and counts(attempts[kept])
    }

    invariant every seen in attempts[..at] {
      if counts(seen) {
        by_laptop.get(seen.laptop_key) is some(kept) and attempts[kept].number >= seen.number
      }
    }

    if not counts(row) { continue }
    edit kept = by_laptop.get_or_insert(row.laptop_key, at)
    if row.number > attempts[kept].number { kept = at }
  }

  by_laptop
}

// Fails at the first row that can't be right. `latest_rows` has the position of each laptop's
// latest.
fn refuse_conflicts(attempts: [Attempt], latest_rows: Map<Str, Size>) {
  proved require are_latest_rows(latest_rows, attempts)
  claim fails == (has_contradiction(attempts) or has_school_clash(attempts))

  var first_rows = Map<(Str, u64), Size>()  // the position of each attempt's first row
  for at, row in attempts {
    invariant every key, first in first_rows {
      first < at and attempts[first].laptop_key == key.0 and attempts[first].number == key.1
    }

    invariant every seen in attempts[..at] {
      first_rows.get((seen.laptop_key, seen.number)) is some(first)
        and attempts[first].school == seen.school
    }

    kept = attempts[latest_rows[row.laptop_key]]
    if row.model != kept.model { fail Conflict.models(row.line, kept.line) }
    if row.number == kept.number and row.outcomes != kept.outcomes {
      fail Conflict.outcomes(row.line, kept.line)
    }

    first = attempts[first_rows.get_or_insert((row.laptop_key, row.number), at)]
    if row.school != first.school { fail Conflict.schools(row.line, first.line) }
  }
}

fn laptop_from(row: Attempt, take school: Text?) -> Laptop {
  Laptop {
    line: row.line,
    key: row.laptop_key,
    name: row.laptop_name,
    model: row.model,
    school,
    outcomes: row.outcomes,
  }
}

// Returns each laptop as of its latest attempt. A check that didn't run in it gets no outcome from
// an earlier one, since the laptop has been reinstalled since. But a blank school does come from an
// earlier one, since technicians often leave it out of a retry.
pub fn laptops_in(attempts: [Attempt]) -> List<Laptop> {
  // Each laptop is there once, and apart from its school is as one of its latest rows has it.
  claim if succeeds {
    every row in attempts {
      any kept in result { kept.key == row.laptop_key }
    }
  }

  claim if succeeds {
    every i in 0..result.size {
      every j in 0..i { result[i].key != result[j].key }
    }
  }

  claim if succeeds {
    every kept in result {
      any row in attempts { is_latest(row, attempts) and is_taken_from(kept, row) }
    }
  }

  // It's at the last school that its attempts name, and at none only if they name none.
  claim if succeeds {
    every kept in result {
      if kept.school is none {
        every row in attempts { row.laptop_key != kept.key or row.school is none }
      } else {
        any row in attempts {
          row.laptop_key == kept.key and row.school == kept.school and gives_school(row, attempts)
        }
      }
    }
  }

  // It fails just when a row contradicts a latest one, or any attempt is at two schools. So the
  // order of the rows decides nothing.
  claim fails == (has_contradiction(attempts) or has_school_clash(attempts))

  latest_rows = highest_numbered(attempts, _ => true)
  refuse_conflicts(attempts, latest_rows)

  school_rows = highest_numbered(attempts, row => row.school is not none)
  latest_rows.map((key, at) => {
    school = if school_rows.get(key) is some(named) { attempts[named].school } else { none }
    laptop_from(attempts[at], school)
  })
}
