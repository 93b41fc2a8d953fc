// Recognizes ditto marks, which stand for the cell above, and so would be misread.
import csv

const line_breaks = ascii_set("\r\n")

// Each is written as its `matching_key`.
const marks: List<Text> = ["\"", "“", "”", "\u{3003}", "''"]

// Whether the cell with this `matching_key` holds only a mark, which would be taken for a name.
pub fn is_lone_mark(key: Str) -> Bool { marks.has(key) }

// CSV takes two bare marks (") for the quotes around one cell. That cell holds the end of one row
// and the start of another, so it begins and ends where the marks' own cells did.
pub fn looks_like_joined_rows(cell: [u8], separator: csv.Separator) -> Bool {
  if cell.is_empty() { return false }

  [cell[0], cell[cell.size - 1]].all(end => end == separator or line_breaks.has(end))
    and cell.has(separator)
    and cell.find_in(line_breaks) is not none
}
