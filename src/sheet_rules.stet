// What the cells of a file mean, for the claims in sheet.stet. None of this is run.
part of sheet

spec fn has_key(name: Str, key: [u8]) -> Bool { name_key(name) returns _ and name_key(name) == key }

spec fn is_check(heading: Str) -> Bool {
  not (has_key(heading, "laptop") or has_key(heading, "model") or has_key(heading, "attempt"))
}

spec fn check_columns(headings: [Text]) -> List<Int> {
  range_list(0, headings.size).filter(at => is_check(headings[at]))
}

// Whether each column has a name of its own, and none that's needed is missing.
spec fn are_good_headings(headings: [Text]) -> Bool {
  (every heading in headings { not heading.is_blank() and name_key(heading) returns _ })
    and (every i in 0..headings.size {
      every j in 0..i { name_key(headings[i]) != name_key(headings[j]) }
    })
    and (any heading in headings { has_key(heading, "laptop") })
    and (any heading in headings { has_key(heading, "model") })
    and (any heading in headings { has_key(heading, "attempt") })
    and check_columns(headings).size > 0
}

spec fn are_columns_of(columns: Columns, headings: [Text]) -> Bool {
  columns.laptop < headings.size
    and columns.model < headings.size
    and columns.attempt < headings.size
    and (every at, heading in headings {
      has_key(heading, "laptop") == (at == columns.laptop)
        and has_key(heading, "model") == (at == columns.model)
        and has_key(heading, "attempt") == (at == columns.attempt)
    })
    and columns.checks == check_columns(headings)
}

// This repeats the words on purpose, so that a slip in `outcome_named` can't change both.
spec fn means(cell: Str, outcome: Outcome) -> Bool {
  word = unicode.trim(cell).lower_ascii()
  match outcome {
    :passed => word == "pass" or word == "passed"
    :failed => word == "fail" or word == "failed"
    :never_ran => word == "" or word == "skipped" or word == "not run"
  }
}

// Whether the row has a cell for each heading, and each makes sense there.
spec fn is_good_row(row: [Text], headings: [Text]) -> Bool {
  row.size == headings.size and every at, heading in headings {
    if is_check(heading) {
      means(row[at], :passed) or means(row[at], :failed) or means(row[at], :never_ran)
    } else if has_key(heading, "attempt") {
      unicode.trim(row[at]).to_u64() is not none
    } else {
      not row[at].is_blank()
    }
  }
}

// Whether the attempt says just what the row does, with each cell under its own heading.
spec fn is_read_from(attempt: Attempt, row: [Text], headings: [Text]) -> Bool {
  checks = check_columns(headings)
  row.size == headings.size
    and attempt.outcomes.size == checks.size
    and (every check, at in checks { means(row[at], attempt.outcomes[check]) })
    and (every at, heading in headings {
      if has_key(heading, "laptop") { has_key(row[at], attempt.laptop) }
    })
    and (every at, heading in headings {
      if has_key(heading, "model") {
        model_key(row[at]) returns _ and has_key(attempt.model, model_key(row[at]))
      }
    })
    and every at, heading in headings {
      if has_key(heading, "attempt") { unicode.trim(row[at]).to_u64() == attempt.number }
    }
}
