// What the cells of a file mean, for the claims in sheet.stet. None of this is run.
part of sheet

pub spec fn has_key(name: Str, key: [u8]) -> Bool {
  name_key(name) returns _ and name_key(name) == key
}

spec fn are_spellings(spellings: Map<Text, Text>) -> Bool {
  every key, spelling in spellings { has_key(spelling, key) }
}

// Whether `name` is a way to write the model or the school that's in the cell.
pub spec fn is_spelling_of(name: Str, cell: Str) -> Bool {
  model_key(cell) returns _ and has_key(name, model_key(cell))
}

spec fn is_check(heading: Str) -> Bool {
  not (has_key(heading, "laptop")
    or has_key(heading, "model")
    or has_key(heading, "attempt")
    or has_key(heading, "school"))
}

spec fn check_columns(headings: [Text]) -> List<Int> {
  range_list(0, headings.size).filter(at => is_check(headings[at]))
}

// Whether each column has a name of its own, and none that's needed is missing.
spec fn are_good_headings(headings: [Text]) -> Bool {
  (every heading in headings { name_key(heading) returns _ and not has_key(heading, "") })
    and (every i in 0..headings.size {
      every j in 0..i { name_key(headings[i]) != name_key(headings[j]) }
    })
    and (any heading in headings { has_key(heading, "laptop") })
    and (any heading in headings { has_key(heading, "model") })
    and (any heading in headings { has_key(heading, "attempt") })
    and check_columns(headings).size > 0
}

spec fn are_columns_of(columns: Columns, headings: [Text]) -> Bool {
  columns.laptop < headings.size
    and columns.model < headings.size
    and columns.attempt < headings.size
    and (if columns.school is some(at) { at < headings.size })
    and (every at, heading in headings {
      has_key(heading, "laptop") == (at == columns.laptop)
        and has_key(heading, "model") == (at == columns.model)
        and has_key(heading, "attempt") == (at == columns.attempt)
        and has_key(heading, "school") == (at == columns.school)
    })
    and columns.checks == check_columns(headings)
}

// This repeats the words on purpose, so that a slip in `outcome_named` can't change both.
spec fn means(cell: Str, outcome: Outcome) -> Bool {
  word = unicode.trim(cell).lower_ascii()
  match outcome {
    :passed => word == "pass" or word == "passed"
    :failed => word == "fail" or word == "failed"
    :never_ran => word == "" or word == "skipped" or word == "not run"
    :not_applicable => word == "n/a" or word == "not applicable"
  }
}

spec fn has_applicable_check(row: [Text], headings: [Text]) -> Bool {
  opaque  // The proof of read_rows is much slower if it looks inside.
  row.size == headings.size
    and any at, heading in headings { is_check(heading) and not means(row[at], :not_applicable) }
}

// Whether the row has a cell for each heading, each makes sense there, and some check applies.
spec fn is_good_row(row: [Text], headings: [Text]) -> Bool {
  row.size == headings.size
    and has_applicable_check(row, headings)
    and every at, heading in headings {
      if is_check(heading) {
        means(row[at], :passed)
          or means(row[at], :failed)
          or means(row[at], :never_ran)
          or means(row[at], :not_applicable)
      } else if has_key(heading, "attempt") {
        unicode.trim(row[at]).to_u64() is not none
      } else if has_key(heading, "school") {
        not hides_a_row(row[at], row.size)
      } else {
        not has_key(row[at], "") and not hides_a_row(row[at], row.size)
      }
    }
}

spec fn has_school_heading(headings: [Text]) -> Bool {
  any heading in headings { has_key(heading, "school") }
}

// There's no school just when the cell is blank.
spec fn is_school_in(school: Text?, cell: Str) -> Bool {
  name = school else return has_key(cell, "")
  not has_key(cell, "") and is_spelling_of(name, cell)
}

// Whether the attempt says just what the row does, with each cell under its own heading.
spec fn is_read_from(attempt: Attempt, row: [Text], headings: [Text]) -> Bool {
  checks = check_columns(headings)
  row.size == headings.size
    and attempt.outcomes.size == checks.size
    and (every check, at in checks { means(row[at], attempt.outcomes[check]) })
    and (every at, heading in headings {
      if has_key(heading, "laptop") {
        has_key(row[at], attempt.laptop) and attempt.spelling == row[at]
      }
    })
    and (every at, heading in headings {
      if has_key(heading, "model") { is_spelling_of(attempt.model, row[at]) }
    })
    and (attempt.school is none or has_school_heading(headings))
    and (every at, heading in headings {
      if has_key(heading, "school") { is_school_in(attempt.school, row[at]) }
    })
    and every at, heading in headings {
      if has_key(heading, "attempt") { unicode.trim(row[at]).to_u64() == attempt.number }
    }
}

spec fn is_empty_row(row: [List<u8>]) -> Bool {
  every cell in row {
    every code in utf8_chars(cell) { is_blank_char(code) }
  }
}

// The cells of each row that has anything in it, by the csv library's definition of the format.
spec fn filled_rows(text: [u8], separator: u8) -> List<List<List<u8>>> {
  csv.table_of(text, separator).filter(row => not is_empty_row(row))
}

spec fn is_same_row(row: [Text], cells: [List<u8>]) -> Bool {
  row.size == cells.size and every at in 0..row.size { row[at] == cells[at] }
}

spec fn are_good_rows(rows: [List<Text>]) -> Bool {
  rows.size > 0
    and are_good_headings(rows[0])
    and every i in 1..rows.size { is_good_row(rows[i], rows[0]) }
}

// Whether the sheet has a check for each check's heading, and an attempt for each later row.
spec fn is_sheet_of(sheet: Sheet, rows: [List<Text>]) -> Bool {
  rows.size == sheet.attempts.size + 1
    and sheet.has_school_column == has_school_heading(rows[0])
    and sheet.checks.size == check_columns(rows[0]).size
    and (every check, at in check_columns(rows[0]) {
      tidy(rows[0][at]) returns _ and sheet.checks[check] == tidy(rows[0][at])
    })
    and every i, attempt in sheet.attempts { is_read_from(attempt, rows[i + 1], rows[0]) }
}

spec fn are_rows_of(rows: [List<Text>], text: [u8], separator: u8) -> Bool {
  cells = filled_rows(csv.without_bom(text, true), separator)
  rows.size == cells.size and every i in 0..rows.size { is_same_row(rows[i], cells[i]) }
}

// The claim lets these cells be passed to ordinary functions, whose strings have a limit.
spec fn without_empty_rows(grid: [List<Text>]) -> List<List<Text>> {
  decreases grid.size
  claim every row in result {
    every cell in row { cell.size <= Size.max_items() }
  }

  if grid.size == 0 { return [] }
  row = grid[grid.size - 1]
  earlier = without_empty_rows(grid[..grid.size - 1])
  if any cell in row { not cell.is_blank() } { earlier + [row] } else { earlier }
}

// The same rows are empty, whether their cells are read as text or as bytes.
proof fn same_rows_are_empty(grid: [List<Text>], cells: [List<List<u8>>]) {
  require csv.has_same_cells(grid, cells)

  spec kept = without_empty_rows(grid)
  spec kept_cells = cells.filter(row => not is_empty_row(row))
  claim kept.size == kept_cells.size
    and every i in 0..kept.size { is_same_row(kept[i], kept_cells[i]) }

  if grid.size > 0 {
    last = grid.size - 1
    same_rows_are_empty(grid[..last], cells[..last])
    prove is_empty_row(cells[last]) == every cell in grid[last] { cell.is_blank() }
  }
}

// Whether the reader has no error ahead of it.
spec fn is_well_formed(reader: csv.Reader) -> Bool {
  csv.is_table(reader.remaining(), reader.separator_byte(), reader.max_cells)
}

proof fn same_cells_make_one_row(one: [Text], other: [Text], cells: [List<u8>]) {
  about is_same_row(one, cells), is_same_row(other, cells)
  claim if is_same_row(one, cells) and is_same_row(other, cells) { one == other }
}
