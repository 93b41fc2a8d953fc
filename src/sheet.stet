// Reads the rows of a CSV file that a person keeps, and says where a mistake is.
import csv
import unicode
import ./headings { Columns, Heading }
import ./names { Name, NameKind, Names, matching_key }

pub data Mistake { line: Int, message: Text }

// Separates the items that are listed in one cell.
pub const item_separators = ascii_set(";\r\n")
const line_breaks = ascii_set("\r\n")

// Each is written as its `matching_key`.
const ditto_marks: List<Text> = ["\"", "“", "”", "\u{3003}", "''"]

pub type Row { reader: read csv.Reader, headings: [Heading] }

// Calls `handle` for each row below the headings that isn't blank.
pub fn each_row(text: Str, columns: Columns, handle: fn(Row) fails Mistake) {
  {
    separator = find_separator(text, columns)
    var reader = csv.reader(text, separator)
    keys = if next_filled_row(edit reader, separator) { matching_keys(reader.row) } else { [] }
    headings = columns.headings(keys, reader.line)
    while next_filled_row(edit reader, separator) {
      row = Row { reader, headings }
      row.check_cells(columns)
      handle(row)
    }
  } catch csv.ParseError(e) {
    fail Mistake { line: e.line, message: "{e.kind.message()}" }
  }
}

// Refuses a row whose cells can't be taken as they stand.
fn Row.check_cells(self, columns: Columns) {
  if @reader.row.size != @headings.size {
    fail @mistake("a row has a different number of cells than the header")
  }

  keys = matching_keys(@reader.row)

  // Two files were joined. Skipping the row isn't safe, since their columns may differ.
  if columns.count_named(keys) == columns.required.size {
    fail @mistake("these are headings again, and a file can only have one set")
  }

  if find_unheaded_text(keys, @headings) is some(at) {
    fail @mistake("column {at + 1} has text but no heading, so move the text or name the column")
  }

  for at, heading in @headings {
    if heading is :column(column) and ditto_marks.has(keys[at]) {
      fail @mistake("the cell under {column} is only a ditto mark, so write out what it stands for")
    }
  }
}

// Moves to the next row that isn't blank, or returns false if there's none. csv.named_reader won't
// do, since it takes a line of spaces for a short row, or for the headings.
fn next_filled_row(edit reader: csv.Reader, separator: csv.Separator) -> Bool {
  while reader.next() {
    // This comes first, since rows that were joined can also pass for headings or a blank row.
    if reader.row.any(cell => looks_like_joined_rows(cell, separator)) {
      fail Mistake {
        line: reader.line,
        message: "a cell looks like rows joined by ditto marks, so write out what they stand for",
      }
    }

    if not is_blank(reader.row) { return true }
  }

  false
}

fn matching_keys(cells: [Text]) -> List<Text> { cells.map(cell => matching_key(cell)) }

fn is_blank(cells: [Text]) -> Bool { cells.all(cell => unicode.trim(cell).is_empty()) }

// CSV takes two ditto marks (") for the quotes around one cell. That cell holds the end of one row
// and the start of another, so it begins and ends where the marks' own cells did.
fn looks_like_joined_rows(cell: [u8], separator: csv.Separator) -> Bool {
  if cell.is_empty() { return false }

  [cell[0], cell[cell.size - 1]].all(end => end == separator or line_breaks.has(end))
    and cell.has(separator)
    and cell.find_in(line_breaks) is not none
}

// Such text may have spilled from the cell before it. Columns before the first heading don't count,
// since exports put row numbers there.
fn find_unheaded_text(keys: [Text], headings: [Heading]) -> Int? {
  first = try headings.find_where(heading => heading is not :blank)
  for at in first..headings.size {
    if headings[at] is :blank and not keys[at].is_empty() { return at }
  }

  none
}

// Returns the separator that reveals the most of these columns. Only the headings are looked at,
// since the lines of a long list of items can pass for rows with another separator.
fn find_separator(text: Str, columns: Columns) -> csv.Separator {
  separators: [csv.Separator; 4] = [',', ';', '\t', '|']
  separators.max_by(separator => count_columns(text, separator, columns))
    else panic("there are separators")
}

fn count_columns(text: Str, separator: csv.Separator, columns: Columns) -> Int {
  var reader = csv.reader(text, separator)

  // Quoted headings can't be read with the wrong separator. If none works, each_row says why.
  while (reader.next() catch _ { return -1 }) {
    if not is_blank(reader.row) { return columns.count_named(matching_keys(reader.row)) }
  }

  0
}

pub fn Row.line(self) -> Int { @reader.line }

pub fn Row.mistake(self, message: Str) -> Mistake { Mistake { line: @line(), message } }

pub fn Row.cell(self, column: Str) -> Str {
  @optional_cell(column) else panic("the column is a required one")
}

// Returns none if the file has no such column.
pub fn Row.optional_cell(self, column: Str) -> Str? {
  at = try @headings.find_where(heading => heading is :column(name) and name == column)
  unicode.trim(@reader.row[at])
}

// Returns the name in the column that's called after its kind, or none if the cell is blank.
pub fn Row.name(self, edit names: Names, kind: NameKind) -> Name? {
  names.intern(kind, @cell(kind.name))
}

pub fn Row.required_name(self, edit names: Names, kind: NameKind) -> Name {
  @name(edit names, kind) else fail @mistake("the {kind.name} is blank")
}

pub fn Row.items(self, edit names: Names, column: Str) -> Set<Name> {
  var items = Set<Name>()
  for typed in @cell(column).split_in(item_separators) {
    if names.intern(:item, typed) is some(item) { items.add(item) }
  }

  items
}
