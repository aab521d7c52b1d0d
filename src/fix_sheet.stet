// Reads the technicians' CSV file of fixes, in which each row says one thing that a fix mends.
import csv
import ./csv_rows { hides_a_row, next_filled_row, separator_of }
import ./fixes { Fix, Target }
import ./naming { has_key, name_key, shown_key, tidy }

pub type Problem =
  | not_utf8
  | not_csv(csv.ParseError)
  | wrong_headings(line: Size)
  | blank_fix(line: Size)
  | joined_rows(line: Size)
  | unknown_check(line: Size, cell: Text)

pub fn Problem.message(self) -> Text {
  match self {
    :not_utf8 => "the file isn't UTF-8 text"
    :not_csv(error) => "{error}"
    :wrong_headings(line) => "line {line}: the headings must be just fix, check and model"
    :blank_fix(line) => "line {line}: the fix is blank"
    :joined_rows(line) => "line {line}: a cell has other rows inside it, so look for a stray quote"
    :unknown_check(line, cell) => "line {line}: the results have no check named '{cell}'"
  }
}

// Where each thing is in a row.
type Columns { fix: Size, check: Size, model: Size }

// One row, with the fix's name as it's shown and as it's matched.
type Entry { name: Text, key: Text, target: Target }

fn find_columns(headings: [Text]) -> Columns? {
  claim if result is some(columns) {
    headings.size == 3
      and has_key(headings[columns.fix], "fix")
      and has_key(headings[columns.check], "check")
      and has_key(headings[columns.model], "model")
  }

  if headings.size != 3 { return none }
  Columns {
    fix: try headings.find_where(heading => name_key(heading) == "fix"),
    check: try headings.find_where(heading => name_key(heading) == "check"),
    model: try headings.find_where(heading => name_key(heading) == "model"),
  }
}

// Returns the model as the laptops spell it, or as it's written if none has it. Blank is none.
fn read_model(cell: Str, spellings: Map<Text, Text>) -> Text? {
  if name_key(cell).is_empty() { return none }
  spellings.get(shown_key(cell)) else tidy(cell)
}

fn read_entry(
  row: [Text],
  line: Size,
  columns: Columns,
  check_keys: [Text],
  spellings: Map<Text, Text>,
) -> Entry {
  proved require every key, spelling in spellings { has_key(spelling, key) }
  claim if succeeds {
    has_key(row[columns.fix], result.key)
      and not result.key.is_empty()
      and has_key(row[columns.check], check_keys[result.target.check])
  }

  // A row that names a model never becomes a fix for another, or for all.
  claim if succeeds {
    if result.target.model is some(model) {
      has_key(model, shown_key(row[columns.model]))
    } else {
      has_key(row[columns.model], "")
    }
  }

  if row.size != 3 {
    fail Problem.not_csv(csv.ParseError { line, kind: :wrong_cell_count })
  }

  if row.any(cell => hides_a_row(cell, row.size)) { fail Problem.joined_rows(line) }

  key = name_key(row[columns.fix])
  if key.is_empty() { fail Problem.blank_fix(line) }

  check = check_keys.find(name_key(row[columns.check]))
    else fail Problem.unknown_check(line, tidy(row[columns.check]))
  model = read_model(row[columns.model], spellings)
  Entry { name: tidy(row[columns.fix]), key, target: Target { check, model } }
}

fn read_entries(text: Str, checks: [Text], models: [Text]) -> List<Entry> {
  var reader = csv.reader(text, separator_of(text, "fix"))
  if not next_filled_row(edit reader) { fail Problem.wrong_headings(1) }
  columns = find_columns(reader.row) else fail Problem.wrong_headings(reader.line)

  check_keys = checks.map(check => name_key(check))
  spellings = Map.of(models, model => (name_key(model), model))
  var entries = List<Entry>()
  while next_filled_row(edit reader) {
    entries.push(read_entry(reader.row, reader.line, columns, check_keys, spellings))
  }

  entries
}

// Rows of one fix add up, and the first gives its spelling and its place.
fn gather(entries: [Entry]) -> List<Fix> {
  // A fix mends nothing that no row gives it, and no row is lost.
  claim every fix in result {
    any first in entries {
      fix.name == first.name
        and fix.targets
          == entries.filter(entry => entry.key == first.key).map(entry => entry.target)
    }
  }

  claim every entry in entries {
    any fix in result { fix.targets.has(entry.target) }
  }

  entries
    .group_by(entry => entry.key)
    .values()
    .map(rows => Fix { name: rows[0].name, targets: rows.map(row => row.target) })
}

// `checks` and `models` are those of the results.
pub fn parse(input: [u8], checks: [Text], models: [Text]) -> List<Fix> {
  text = input.utf8() else fail Problem.not_utf8
  entries = read_entries(text, checks, models) catch csv.ParseError(error) {
    fail Problem.not_csv(error)
  }

  gather(entries)
}
