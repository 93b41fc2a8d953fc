// Reads the rows of a CSV file that a person keeps, and says where a mistake is.
//
// A heading or a cell is blank if its `matching_key` is empty, so it may hold spaces and invisible
// marks. The test for skipping a row is stricter, and allows only spaces.
import csv
import unicode
import ./ditto
import ./headings { Columns, Heading }
import ./names { Name, NameKind, Names, matching_key }

pub data Mistake { line: Int, message: Text }

// Separates the items that are listed in one cell.
pub const item_separators = ascii_set(";\r\n")

pub type Row { reader: read csv.Reader, headings: [Heading] }

// Calls `handle` for each row below the headings that isn't skipped.
pub fn each_row(text: Str, columns: Columns, handle: fn(Row) fails Mistake) {
  {
    separator = find_separator(text, columns)
    var reader = csv.reader(text, separator)
    keys = if next_filled_row(edit reader, separator) { matching_keys(reader.row) } else { [] }
    headings = columns.headings(keys, reader.line)
    while next_filled_row(edit reader, separator) {
      row = Row { reader, headings }
      row.check_cells(columns)
      handle(row)
    }
  } catch csv.ParseError(e) {
    fail Mistake { line: e.line, message: "{e.kind.message()}" }
  }
}

// Returns the separator that reveals the most of the required columns. Only the headings are looked
// at, since the lines of a long list of items can pass for rows with another separator.
fn find_separator(text: Str, columns: Columns) -> csv.Separator {
  separators: [csv.Separator; 4] = [',', ';', '\t', '|']
  separators.max_by(separator => count_columns(text, separator, columns))
    else panic("there are separators")
}

fn count_columns(text: Str, separator: csv.Separator, columns: Columns) -> Int {
  var reader = csv.reader(text, separator)

  // Quoted headings can't be read with the wrong separator. If none works, each_row says why.
  while (reader.next() catch _ { return -1 }) {
    if not has_only_spaces(reader.row) { return columns.count_named(matching_keys(reader.row)) }
  }

  0
}

// Skips rows that have only spaces, and returns false if there's no other. csv.named_reader won't
// do, since it takes a line of spaces for a short row, or for the headings.
fn next_filled_row(edit reader: csv.Reader, separator: csv.Separator) -> Bool {
  while reader.next() {
    // This comes first, since rows that were joined can also pass for headings or for spaces.
    if reader.row.any(cell => ditto.looks_like_joined_rows(cell, separator)) {
      fail Mistake {
        line: reader.line,
        message: "a cell looks like rows joined by ditto marks, so write out what they stand for",
      }
    }

    if not has_only_spaces(reader.row) { return true }
  }

  false
}

// An invisible mark isn't a space, so a row of blank cells that has one is still read.
fn has_only_spaces(cells: [Text]) -> Bool { cells.all(cell => unicode.trim(cell).is_empty()) }

fn matching_keys(cells: [Text]) -> List<Text> { cells.map(cell => matching_key(cell)) }

// Refuses a row whose cells can't be taken as they stand.
fn Row.check_cells(self, columns: Columns) {
  if @reader.row.size != @headings.size {
    fail @mistake("a row has a different number of cells than the header")
  }

  keys = matching_keys(@reader.row)

  // Two files were joined. Skipping the row isn't safe, since their columns may differ.
  if columns.are_all_named(keys) {
    fail @mistake("these are headings again, and a file can only have one set")
  }

  if @find_unheaded_text(keys) is some(at) {
    fail @mistake("column {at + 1} has text but no heading, so move the text or name the column")
  }

  if @column_with_ditto_mark(keys) is some(column) {
    fail @mistake("the cell under {column} is only a ditto mark, so write out what it stands for")
  }
}

// Finds a cell that isn't blank under a heading that is. It may have spilled from the cell before
// it. Columns before the first heading don't count, since exports put row numbers there.
fn Row.find_unheaded_text(self, keys: [Text]) -> Int? {
  first = try @headings.find_where(heading => heading is not :blank)
  for at in first..@headings.size {
    if @headings[at] is :blank and not keys[at].is_empty() { return at }
  }

  none
}

// A mark does no harm in a column that isn't read.
fn Row.column_with_ditto_mark(self, keys: [Text]) -> Text? {
  for at, heading in @headings {
    if heading is :column(column) and ditto.is_lone_mark(keys[at]) { return column }
  }

  none
}

pub fn Row.line(self) -> Int { @reader.line }

pub fn Row.mistake(self, message: Str) -> Mistake { Mistake { line: @line(), message } }

pub fn Row.cell(self, column: Str) -> Str {
  @optional_cell(column) else panic("the column is a required one")
}

// Returns none if the file has no such column.
pub fn Row.optional_cell(self, column: Str) -> Str? {
  at = try @headings.find_where(heading => heading is :column(name) and name == column)
  unicode.trim(@reader.row[at])
}

// Returns the name in the column that's called after its kind, or none if the cell is blank.
pub fn Row.name(self, edit names: Names, kind: NameKind) -> Name? {
  names.intern(kind, @cell(kind.name))
}

pub fn Row.required_name(self, edit names: Names, kind: NameKind) -> Name {
  @name(edit names, kind) else fail @mistake("the {kind.name} is blank")
}

pub fn Row.items(self, edit names: Names, column: Str) -> Set<Name> {
  var items = Set<Name>()
  for typed in @cell(column).split_in(item_separators) {
    if names.intern(:item, typed) is some(item) { items.add(item) }
  }

  items
}
