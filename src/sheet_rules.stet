// What the cells of a file mean, for the claims in sheet.stet. None of this is run.
part of sheet

spec fn is_check(heading: Str) -> Bool {
  not (has_key(heading, "laptop")
    or has_key(heading, "model")
    or has_key(heading, "attempt")
    or has_key(heading, "school"))
}

spec fn check_columns(headings: [Text]) -> List<Int> {
  range_list(0, headings.size).filter(at => is_check(headings[at]))
}

// Whether each column has a name of its own, and none that's needed is missing.
spec fn are_good_headings(headings: [Text]) -> Bool {
  (every heading in headings { name_key(heading) returns _ and not has_key(heading, "") })
    and (every i in 0..headings.size {
      every j in 0..i { name_key(headings[i]) != name_key(headings[j]) }
    })
    and (any heading in headings { has_key(heading, "laptop") })
    and (any heading in headings { has_key(heading, "model") })
    and (any heading in headings { has_key(heading, "attempt") })
    and check_columns(headings).size > 0
}

spec fn are_columns_of(columns: Columns, headings: [Text]) -> Bool {
  columns.laptop < headings.size
    and columns.model < headings.size
    and columns.attempt < headings.size
    and (if columns.school is some(at) { at < headings.size })
    and (every at, heading in headings {
      has_key(heading, "laptop") == (at == columns.laptop)
        and has_key(heading, "model") == (at == columns.model)
        and has_key(heading, "attempt") == (at == columns.attempt)
        and has_key(heading, "school") == (at == columns.school)
    })
    and columns.checks == check_columns(headings)
}

// This repeats the words on purpose, so that a slip in `outcome_named` can't change both.
spec fn means(cell: Str, outcome: Outcome) -> Bool {
  word = unicode.trim(cell).lower_ascii()
  match outcome {
    :passed => word == "pass" or word == "passed"
    :failed => word == "fail" or word == "failed"
    :never_ran => word == "" or word == "skipped" or word == "not run"
    :not_applicable => word == "n/a" or word == "not applicable"
  }
}

spec fn has_applicable_check(row: [Text], headings: [Text]) -> Bool {
  opaque  // The proof of read_rows is much slower if it looks inside.
  row.size == headings.size
    and any at, heading in headings { is_check(heading) and not means(row[at], :not_applicable) }
}

// Whether the row has a cell for each heading, each makes sense there, and some check applies.
spec fn is_good_row(row: [Text], headings: [Text]) -> Bool {
  row.size == headings.size
    and has_applicable_check(row, headings)
    and every at, heading in headings {
      if is_check(heading) {
        means(row[at], :passed)
          or means(row[at], :failed)
          or means(row[at], :never_ran)
          or means(row[at], :not_applicable)
      } else if has_key(heading, "attempt") {
        unicode.trim(row[at]).to_u64() is not none
      } else if has_key(heading, "school") {
        not hides_a_row(row[at], row.size)
      } else {
        not has_key(row[at], "") and not hides_a_row(row[at], row.size)
      }
    }
}

spec fn has_school_heading(headings: [Text]) -> Bool {
  any heading in headings { has_key(heading, "school") }
}

// There's no school just when the cell is blank.
spec fn is_school_in(school: Text?, cell: Str) -> Bool {
  name = school else return has_key(cell, "")
  not has_key(cell, "") and is_spelling_of(name, cell)
}

// Whether the attempt says just what the row does, with each cell under its own heading.
spec fn is_read_from(attempt: Attempt, row: [Text], headings: [Text]) -> Bool {
  checks = check_columns(headings)
  row.size == headings.size
    and attempt.outcomes.size == checks.size
    and (every check, at in checks { means(row[at], attempt.outcomes[check]) })
    and (every at, heading in headings {
      if has_key(heading, "laptop") {
        has_key(row[at], attempt.laptop_key) and attempt.laptop_name == row[at]
      }
    })
    and (every at, heading in headings {
      if has_key(heading, "model") { is_spelling_of(attempt.model, row[at]) }
    })
    and (attempt.school is none or has_school_heading(headings))
    and (every at, heading in headings {
      if has_key(heading, "school") { is_school_in(attempt.school, row[at]) }
    })
    and every at, heading in headings {
      if has_key(heading, "attempt") { unicode.trim(row[at]).to_u64() == attempt.number }
    }
}

spec fn are_good_rows(rows: [List<Text>]) -> Bool {
  rows.size > 0
    and are_good_headings(rows[0])
    and every i in 1..rows.size { is_good_row(rows[i], rows[0]) }
}

// Whether the sheet has a check for each check's heading, and an attempt for each later row.
spec fn is_sheet_of(sheet: Sheet, rows: [List<Text>]) -> Bool {
  rows.size == sheet.attempts.size + 1
    and sheet.has_school_column == has_school_heading(rows[0])
    and sheet.checks.size == check_columns(rows[0]).size
    and (every check, at in check_columns(rows[0]) {
      tidy(rows[0][at]) returns _ and sheet.checks[check] == tidy(rows[0][at])
    })
    and every i, attempt in sheet.attempts { is_read_from(attempt, rows[i + 1], rows[0]) }
}
