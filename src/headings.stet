// Matches a file's headings to the columns that are read from it.
import ./sheet { Mistake }

// The columns that are read. A file may have others too, and all may come in any order.
pub data Columns { required: [Str], optional: [Str] = [] }

pub type Heading =
  | column(Text)  // a column that's read, by its name in `Columns`, however it was typed
  | ignored
  | blank

// These don't matter in a heading.
const joints = ascii_set(" -_")

// Returns what each heading stands for, given its `matching_key`. Refuses a file that lacks a
// required column, or repeats one that's read.
pub fn Columns.headings(self, keys: [Text], line: Int) -> List<Heading> {
  for column in @required + @optional {
    is_required = @required.has(column)
    count = keys.count(key => is_heading_of(key, column))
    if count == 0 and is_required {
      fail Mistake { line, message: "there's no column \"{column}\"" }
    }

    if count > 1 {
      message: Text = if is_required {
        "two columns have the same name"
      } else {
        "two columns are named {column}"
      }

      fail Mistake { line, message }
    }
  }

  keys.map(key => @heading(key))
}

fn Columns.heading(self, key: Str) -> Heading {
  if key.is_empty() { return :blank }

  column =
    (@required + @optional).first_where(column => is_heading_of(key, column)) else return :ignored
  :column(column)
}

// Returns how many of the required columns have their heading among the keys of a row's cells.
pub fn Columns.count_named(self, keys: [Text]) -> Int {
  @required.count(column => is_named(column, keys))
}

// This is asked of every row, so it stops at the first column that isn't named.
pub fn Columns.are_all_named(self, keys: [Text]) -> Bool {
  @required.all(column => is_named(column, keys))
}

fn is_named(column: Str, keys: [Text]) -> Bool { keys.any(key => is_heading_of(key, column)) }

// Compares the two without their joints. It copies nothing, since it runs on every cell of a file.
fn is_heading_of(key: [u8], column: [u8]) -> Bool {
  var at = key.skip(0, joints)
  for letter in column {
    if joints.has(letter) { continue }
    if key.get(at) != letter { return false }
    at = key.skip(at + 1, joints)
  }

  at == key.size
}
