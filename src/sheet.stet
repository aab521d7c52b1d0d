// Reads the technicians' CSV file, which has a row for each attempt and a column for each check.
part sheet_rules

import csv
import unicode
import ./attempts { Attempt, Outcome }
import ./csv_rows {
  are_rows_of, filled_rows, hides_a_row, is_well_formed, next_filled_row, separator_of,
  without_empty_rows,
}
import ./naming { are_spellings, first_spelling, has_key, is_spelling_of, name_key, tidy }

pub data Sheet { checks: List<Text>, has_school_column: Bool = false, attempts: List<Attempt> }

pub type Problem =
  | not_utf8
  | not_csv(csv.ParseError)
  | missing_column(name: Text)
  | repeated_column(name: Text)
  | unnamed_column(position: Int)
  | no_checks
  | blank(line: Size, column: Text)
  | joined_rows(line: Size, column: Text)
  | bad_attempt(line: Size, cell: Text)
  | bad_outcome(line: Size, check: Text, cell: Text)
  | nothing_applies(line: Size)

pub fn Problem.message(self) -> Text {
  match self {
    :not_utf8 => "the input isn't UTF-8 text"
    :not_csv(error) => "{error}"
    :missing_column(name) => "the first row has no column named '{name}'"
    :repeated_column(name) => "the first row has two columns named '{name}'"
    :unnamed_column(position) => "column {position} has no name"
    :no_checks => "the first row names no checks"
    :blank(line, column) => "line {line}: the {column} is blank"
    :joined_rows(line, column) =>
      "line {line}: the {column} has other rows inside it, so look for a stray quote"
    :bad_attempt(line, cell) => "line {line}: the attempt is '{cell}', but must be a whole number"
    :bad_outcome(line, check, cell) =>
      "line {line}: {check} is '{cell}', but must be pass, fail, skipped, n/a or blank"
    :nothing_applies(line) => "line {line}: every check is n/a, but at least one must apply"
  }
}

// Where each thing is in a row.
type Columns { laptop: Size, model: Size, attempt: Size, school: Size?, checks: List<Size> }

// Any other word is refused, since guessing could turn a failure into a pass.
table outcome_named(word: Str) -> Outcome? {
  "pass" or "passed"           => :passed
  "fail" or "failed"           => :failed
  "" or "skipped" or "not run" => :never_ran
  "n/a" or "not applicable"    => :not_applicable
  else                         => none
}

fn find_columns(headings: [Text]) -> Columns {
  claim if succeeds {
    are_good_headings(headings) and are_columns_of(result, headings)
  }

  claim if fails { not are_good_headings(headings) }

  var positions = Map<Text, Size>()
  for at, heading in headings {
    invariant positions.size == at
    invariant every seen in 0..at {
      not has_key(headings[seen], "")
        and has_key(headings[seen], positions.entry_list()[seen].key)
        and positions.entry_list()[seen].value == seen
    }

    key = name_key(heading)
    if key.is_empty() { fail Problem.unnamed_column(at + 1) }
    if positions.has(key) { fail Problem.repeated_column(tidy(heading)) }
    positions[key] = at
  }

  prove positions.values() == range_list(0, headings.size)
  prove every at, heading in headings {
    name_key(heading) returns _ and positions.get(name_key(heading)) == at
  }

  prove every key, at in positions { at < headings.size and has_key(headings[at], key) }
  laptop = positions.get("laptop") else fail Problem.missing_column("laptop")
  model = positions.get("model") else fail Problem.missing_column("model")
  attempt = positions.get("attempt") else fail Problem.missing_column("attempt")
  school: Size? = positions.get("school")
  prove every at, heading in headings {
    has_key(heading, "laptop") == (at == laptop)
      and has_key(heading, "model") == (at == model)
      and has_key(heading, "attempt") == (at == attempt)
      and has_key(heading, "school") == (at == school)
  }

  checks =
    positions.values().filter(at => at != laptop and at != model and at != attempt and at != school)
  proof filter_same(
    positions.values(),
    at => at != laptop and at != model and at != attempt and at != school,
    at => is_check(headings[at]),
  )
  prove checks == check_columns(headings)
  if checks.is_empty() { fail Problem.no_checks }
  Columns { laptop, model, attempt, school, checks }
}

fn read_attempt(
  row: [Text],
  line: Size,
  headings: [Text],
  columns: Columns,
  edit models: Map<Text, Text>,
  edit schools: Map<Text, Text>,
) -> Attempt {
  proved require are_columns_of(columns, headings)
  proved require are_spellings(models) and are_spellings(schools)
  claim are_spellings(models) and are_spellings(schools)
  claim if succeeds {
    is_good_row(row, headings) and is_read_from(result, row, headings)
  }

  claim if fails { not is_good_row(row, headings) }

  if row.size != headings.size {
    fail Problem.not_csv(csv.ParseError { line, kind: :wrong_cell_count })
  }

  if hides_a_row(row[columns.laptop], row.size) { fail Problem.joined_rows(line, "laptop") }
  laptop = name_key(row[columns.laptop])
  if laptop.is_empty() { fail Problem.blank(line, "laptop") }

  if hides_a_row(row[columns.model], row.size) { fail Problem.joined_rows(line, "model") }
  if name_key(row[columns.model]).is_empty() { fail Problem.blank(line, "model") }
  model = first_spelling(row[columns.model], edit models)

  var school: Text? = none
  if columns.school is some(at) {
    if hides_a_row(row[at], row.size) { fail Problem.joined_rows(line, "school") }
    if not name_key(row[at]).is_empty() { school = first_spelling(row[at], edit schools) }
  }

  digits = unicode.trim(row[columns.attempt])
  number = digits.to_u64() else fail Problem.bad_attempt(line, digits)

  var outcomes = List<Outcome>()
  for check, at in columns.checks {
    invariant outcomes.size == check
    invariant every seen in 0..check { means(row[columns.checks[seen]], outcomes[seen]) }

    word = unicode.trim(row[at])
    outcome = outcome_named(word.lower_ascii())
      else fail Problem.bad_outcome(line, tidy(headings[at]), word)
    outcomes.push(outcome)
  }

  // Such a laptop would count as passed, with nothing checked.
  if outcomes.all(outcome => outcome == :not_applicable) { fail Problem.nothing_applies(line) }
  Attempt {
    line,
    laptop_key: laptop,
    laptop_name: row[columns.laptop],
    model,
    school,
    number,
    outcomes,
  }
}

fn read_rows(text: Str, separator: csv.Separator) -> Sheet {
  claim every rows: List<List<Text>> {
    if succeeds and are_rows_of(rows, text, separator) {
      are_good_rows(rows) and is_sheet_of(result, rows)
    }
  }

  spec is_csv = is_well_formed(csv.reader(text, separator))
  claim if succeeds { is_csv }
  claim every rows: List<List<Text>> {
    if is_csv and are_rows_of(rows, text, separator) and are_good_rows(rows) { succeeds }
  }

  spec cells = filled_rows(csv.without_bom(text, true), separator)
  var reader = csv.reader(text, separator)
  if not next_filled_row(edit reader) { fail Problem.missing_column("laptop") }
  headings = reader.row
  prove every rows: List<List<Text>> {
    if are_rows_of(rows, text, separator) { rows[0] == headings }
  }

  columns = find_columns(headings)
  prove (columns.school is not none) == has_school_heading(headings)

  var found = List<Attempt>(), models = Map<Text, Text>(), schools = Map<Text, Text>()
  while next_filled_row(edit reader) {
    invariant reader.separator_byte() == separator
      and not reader.is_exact()
      and reader.names.size == 0
    invariant not reader.has_failed() and reader.max_cells >= 1 and is_well_formed(reader) == is_csv
    invariant found.size < cells.size
      and filled_rows(reader.remaining(), separator) == cells[found.size + 1..]
    invariant every rows: List<List<Text>> {
      if are_rows_of(rows, text, separator) {
        rows[0] == headings and every i, attempt in found {
          is_good_row(rows[i + 1], headings) and is_read_from(attempt, rows[i + 1], headings)
        }
      }
    }

    found.push(read_attempt(reader.row, reader.line, headings, columns, edit models, edit schools))
  }

  Sheet {
    checks: columns.checks.map(at => tidy(headings[at])),
    has_school_column: columns.school is not none,
    attempts: found,
  }
}

pub fn parse(input: [u8]) -> Sheet {
  claim if input.utf8() is none { fails }
  claim if input.utf8() is some(text) {
    if csv.rows(text, separator_of(text, "laptop")) fails { fails }
  }

  claim if input.utf8() is some(text) {
    if csv.rows(text, separator_of(text, "laptop")) returns grid {
      succeeds == are_good_rows(without_empty_rows(grid))
        and if succeeds { is_sheet_of(result, without_empty_rows(grid)) }
    }
  }

  text = input.utf8() else fail Problem.not_utf8
  separator = separator_of(text, "laptop")
  prove if csv.rows(text, separator) returns grid {
    are_rows_of(without_empty_rows(grid), text, separator)
  } by {
    csv_rows.same_rows_are_empty(
      csv.rows(text, separator),
      csv.table_of(csv.without_bom(text, true), separator),
    )
  }

  read_rows(text, separator) catch csv.ParseError(error) { fail Problem.not_csv(error) }
}
