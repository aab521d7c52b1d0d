// What the results and the fixes have in common as CSV: the separator, empty rows and stray quotes.
import csv
import ./naming

// Two stray quotes in one column, such as ditto marks, make one cell of all that's between them.
// That's valid CSV, but the cell then has a line break and a whole row's separators.
pub fn hides_a_row(cell: Str, column_count: Int) -> Bool {
  cell.has('\n') and cell.bytes.count(byte => byte is ',' | ';' | '\t' | '|') >= column_count - 1
}

// Moves to the next row that has anything in it, and returns false if there's none. A spreadsheet
// saves an emptied row as a line of separators.
pub fn next_filled_row(edit reader: csv.Reader) -> Bool {
  proved require not reader.is_exact() and not reader.has_failed() and reader.names.size == 0
  proved require reader.max_cells >= 1
  spec separator = (old reader).separator_byte()
  spec before = filled_rows((old reader).remaining(), separator)
  claim reader.separator_byte() == separator and not reader.is_exact() and reader.names.size == 0
  claim if succeeds {
    not reader.has_failed() and reader.max_cells == (old reader).max_cells
  }

  claim if succeeds { result == (before.size > 0) }
  claim is_well_formed(old reader) == (succeeds and (not result or is_well_formed(reader)))
  claim if succeeds and result {
    is_same_row(reader.row, before[0]) and filled_rows(reader.remaining(), separator) == before[1..]
  }

  while reader.next() {
    invariant reader.separator_byte() == separator
      and not reader.is_exact()
      and reader.names.size == 0
    invariant filled_rows(reader.remaining(), separator) == before
    invariant is_well_formed(reader) == is_well_formed(old reader)

    if not reader.row.all(cell => cell.is_blank()) { return true }
  }

  false
}

fn has_column(text: Str, separator: csv.Separator, column: Str) -> Bool {
  var reader = csv.reader(text, separator)
  has_headings = next_filled_row(edit reader) catch csv.ParseError(_) { false }
  has_headings and reader.row.any(heading => naming.name_key(heading) == column)
}

// Commas in names can mislead the guess, so the headings have to bear it out by having `column`.
pub fn separator_of(text: Str, column: Str) -> csv.Separator {
  guess = csv.guess_separator(text)
  candidates: List<csv.Separator> = [guess, ',', ';', '\t', '|']
  candidates.first_where(separator => has_column(text, separator, column)) else guess
}

// The rest is for claims, and is never run.

spec fn is_empty_row(row: [List<u8>]) -> Bool {
  every cell in row {
    every code in utf8_chars(cell) { is_blank_char(code) }
  }
}

// The cells of each row that has anything in it, by the csv library's definition of the format.
pub spec fn filled_rows(text: [u8], separator: u8) -> List<List<List<u8>>> {
  csv.table_of(text, separator).filter(row => not is_empty_row(row))
}

spec fn is_same_row(row: [Text], cells: [List<u8>]) -> Bool {
  row.size == cells.size and every at in 0..row.size { row[at] == cells[at] }
}

pub spec fn are_rows_of(rows: [List<Text>], text: [u8], separator: u8) -> Bool {
  cells = filled_rows(csv.without_bom(text, true), separator)
  rows.size == cells.size and every i in 0..rows.size { is_same_row(rows[i], cells[i]) }
}

// The claim lets these cells be passed to ordinary functions, whose strings have a limit.
pub spec fn without_empty_rows(grid: [List<Text>]) -> List<List<Text>> {
  decreases grid.size
  claim every row in result {
    every cell in row { cell.size <= Size.max_items() }
  }

  if grid.size == 0 { return [] }
  row = grid[grid.size - 1]
  earlier = without_empty_rows(grid[..grid.size - 1])
  if any cell in row { not cell.is_blank() } { earlier + [row] } else { earlier }
}

// The same rows are empty, whether their cells are read as text or as bytes.
pub proof fn same_rows_are_empty(grid: [List<Text>], cells: [List<List<u8>>]) {
  require csv.has_same_cells(grid, cells)

  spec kept = without_empty_rows(grid)
  spec kept_cells = cells.filter(row => not is_empty_row(row))
  claim kept.size == kept_cells.size
    and every i in 0..kept.size { is_same_row(kept[i], kept_cells[i]) }

  if grid.size > 0 {
    last = grid.size - 1
    same_rows_are_empty(grid[..last], cells[..last])
    prove is_empty_row(cells[last]) == every cell in grid[last] { cell.is_blank() }
  }
}

// Whether the reader has no error ahead of it.
pub spec fn is_well_formed(reader: csv.Reader) -> Bool {
  csv.is_table(reader.remaining(), reader.separator_byte(), reader.max_cells)
}

proof fn same_cells_make_one_row(one: [Text], other: [Text], cells: [List<u8>]) {
  about is_same_row(one, cells), is_same_row(other, cells)
  claim if is_same_row(one, cells) and is_same_row(other, cells) { one == other }
}
