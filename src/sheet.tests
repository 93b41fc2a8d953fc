import ./names { Space, Unseen }
import ./people { requests_in, setups_in }
import ./samples { joined_rows_message, lone_ditto_message, setup_heading, unheaded_message }

const columns: [Str; 3] = ["person", "role", "items"]

fn rows_in(text: Str) -> List<Text> {
  var rows = List<Text>()
  each_row(
    text,
    Columns { required: columns },
    row => rows.push(columns.map(column => row.cell(column)).join(" ")),
  )
  rows
}

fn mistake_in(text: Str) -> Text {
  _ = rows_in(text) catch e { return "line {e.line}: {e.message}" }
  "no mistake"
}

// Some cells look like a heading, but no row has them all.
type Cell = ann | role | items
type Position = Int where 0 <= it <= 3

// An export has these columns in any order, and one that isn't used.
data Export {
  order: [Position; 4],
  has_byte_order_mark: Bool,
  in_capitals: Bool,
  rows: List<[Cell; 3]>,
}

fn Export.lines(self, separator: Str) -> List<Text> {
  order = [0, 1, 2, 3].sorted_by(column => @order[column])
  headings = order.map(column => columns.get(column) else "note").join(separator)
  mark = if @has_byte_order_mark { "\u{feff}" } else { "" }
  var lines: List<Text> = [mark + if @in_capitals { headings.upper_ascii() } else { headings }]
  for row in @rows {
    lines.push(order.map(column => row.get(column)?.name else "").join(separator))
  }

  lines
}

fn Export.expected(self) -> List<Text> { @rows.map(row => row.map(cell => cell.name).join(" ")) }

// Exports and their separators

test "an export is read, but two in one file are refused" (first: Export, second: Export) {
  separator = each(",", ";", "\t", "|")
  expect rows_in(first.lines(separator).join("\n")) == first.expected()

  joined = (first.lines(separator) + second.lines(separator)).join("\n")
  expect mistake_in(joined)
    == "line {first.rows.size + 2}: these are headings again, and a file can only have one set"
}

test "a spreadsheet's export is read" {
  text = "\u{feff}Items;Note; Person ;Role;Team;Site;First day\r\n"
    + "\"laptop;vpn\r\ndock\";hi;Ng, Al;dev;web;Oslo;2027-01-18\r\n;;;;;;\r\n"
  expect requests_in(text) == ["2027-01-18 Ng, Al: laptop+vpn+dock"]
}

test "many items in a cell don't make the semicolon a separator of cells" {
  expect setups_in(setup_heading + "Ann,a,b,c,1;2;3;4;5;6;7\nBo,a,b,c,1;2;3;4;5;6;7\n").size == 2
}

test "a cell's lines aren't mistaken for rows with another separator" {
  expect setups_in(setup_heading + "Ann,a,b,c,\"1;2\n3;4\n5;6\n7;8\"\n") == ["Ann: 1+2+3+4+5+6+7+8"]
  expect setups_in("person;role;team;site;items\nAnn;a;b;c;\"1, big\n2, big\n3, big\n4, big\"\n")
    == ["Ann: 1, big+2, big+3, big+4, big"]
}

// Some of the names hold what could be a separator or a quote.
table Item | spelling: Str {
  plain    | "vpn"
  comma    | "dock, big"
  bar      | "usb|hub"
  quote    | "27\" screen"
}

table Gap    | typed: Str {
  semicolon  | ";"
  line_break | "\n"
  both       | " ;\r\n"
}

test "setups are read as they were written, with any separator" (held: List<List<(Item, Gap)>>) {
  separator = each(",", ";", "\t", "|")
  var text = ["role", "items", "team", "person", "site"].join(separator) + "\n"
  var expected = List<Text>()
  for at, items in held {
    cell = items.map(((item, gap)) => item.spelling + gap.typed).join("").replace("\"", "\"\"")
    text += "a{separator}\"{cell}\"{separator}b{separator}p{at}{separator}c\n"

    var spellings = List<Text>()
    for (item, _) in items { spellings.push_unique(item.spelling) }
    expected.push("p{at}: {spellings.join("+")}")
  }

  expect setups_in(text) == expected
}

// Headings

test "a missing column is named, whatever the cells hold" {
  expect setups_in("person,role,team,items\nAnn,a,b,\"1;2\n3;4\n5;6\n7;8\"\n") fails Mistake {
    line: 1,
    message: "there's no column \"site\"",
  }
}

test "a missing column is reported at the line of the headings" {
  expect setups_in("\n\nperson,role,team,items\n") fails Mistake {
    line: 3,
    message: "there's no column \"site\"",
  }
}

test "headings may be quoted, but not repeated" {
  expect setups_in("\"person\";\"role\";\"team\";\"site\";\"items\"\nAnn;a;b;c;1\n") == ["Ann: 1"]
  expect setups_in("person;role;team;site;items;Items\nAnn;a;b;c;1;2\n") fails Mistake {
    line: 1,
    message: "two columns have the same name",
  }

  expect setups_in("person,role,team,site,\"items\n") fails Mistake {
    line: 1,
    message: "a quote isn't closed",
  }
}

test "columns that aren't used may share a heading" {
  expect setups_in("person,Note,role,team,site,items,Note\nAnn,x,a,b,c,vpn,y\n") == ["Ann: vpn"]
}

type AddedHeading = blank | note | cost | role

test "only a needed column can't be repeated" (export: Export, added: List<AddedHeading>) {
  var text = ""
  for at, line in export.lines(",") {
    cells = added.map(heading => if heading is :blank {
      " "
    } else if at > 0 {
      "x"
    } else {
      heading.name
    })

    text += ([line] + cells).join(",") + "\n"
  }

  if added.has(:role) {
    expect mistake_in(text) == "line 1: two columns have the same name"
  } else {
    expect rows_in(text) == export.expected()
  }
}

test "a heading is found however it's spaced" (space: Space, unseen: Unseen) {
  heading = "person,role,team,site,FIRST{space.typed}day{unseen.typed},items\n"
  expect requests_in(heading + "Cy,a,b,c,2027-01-18,vpn\n") == ["2027-01-18 Cy: vpn"]
}

table Joint  | typed: Str {
  space      | " "
  no_break   | "\u{a0}"
  hyphen     | "-"
  underscore | "_"
}

// Each joint goes before the letter at its place, or at the end.
type Place = Int where 0 <= it <= 9
data Spelling { joints: List<(Place, Joint)>, in_capitals: Bool }

fn Spelling.of(self, letters: Str) -> Text {
  var typed = ""
  for at in 0..=letters.size {
    for (place, joint) in @joints {
      if min(place, letters.size) == at { typed += joint.typed }
    }

    if letters.get(at) is some(letter) { typed.push_char(Char(letter)) }
  }

  if @in_capitals { typed.upper_ascii() } else { typed }
}

fn days_and_marks(text: Str) -> List<Text> {
  var rows = List<Text>()
  each_row(text, Columns { required: ["item", "first_day"], optional: ["goes_with"] }, row => {
    rows.push("{row.cell("first_day")} {row.optional_cell("goes_with") else "unmarked"}")
  })

  rows
}

test "spaces, hyphens and underscores never matter in a heading" (ours: Spelling, other: Spelling) {
  separator = each(",", ";", "\t", "|")
  letters: List<Text> = ["item", "firstday", "goeswith"]
  headings = letters.map(word => ours.of(word)).join(separator)
  row = ["key", "today", "site"].join(separator)
  expect days_and_marks("{headings}\n{row}\n") == ["today site"]

  // Another spelling is the same heading, whether it's beside the first or below it.
  expect days_and_marks("{headings}{separator}{other.of("firstday")}\n") fails Mistake {
    line: 1,
    message: "two columns have the same name",
  }

  expect days_and_marks("{headings}{separator}{other.of("goeswith")}\n") fails Mistake {
    line: 1,
    message: "two columns are named goes_with",
  }

  expect days_and_marks(
    "{headings}\n{letters.map(word => other.of(word)).join(separator)}\n"
  ) fails Mistake { line: 2, message: "these are headings again, and a file can only have one set" }

  // The column is still one that's read.
  expect days_and_marks("{headings}\n{row.replace("site", "”")}\n") fails Mistake {
    line: 2,
    message: "the cell under goes_with {lone_ditto_message}",
  }
}

test "any other misspelling is a column that's ignored" {
  heading = each("go_with", "goes.with", "goes\u{2013}with", "with_goes", "goes", "goes_with_2")
  expect days_and_marks("item,first_day,{heading}\nkey,today,site\n") == ["today unmarked"]
}

// Blank lines and blank headings

test "a line of spaces is blank, and so is an empty row above the headings" {
  expect setups_in(setup_heading + "Ann,a,b,c,vpn\n  \n") == ["Ann: vpn"]
  expect setups_in(",,,,\n" + setup_heading + "Ann,a,b,c,vpn\n") == ["Ann: vpn"]
}

type Blank = empty | spaces | empty_cells | cells_of_spaces
type Flaw = nothing | missing_column | short_row | long_row

fn Blank.line(self, separator: Str) -> Text {
  match self {
    :empty => ""
    :spaces => " \t\u{a0}"
    :empty_cells => separator.repeat(3)
    :cells_of_spaces => " {separator} "
  }
}

test "blank lines change nothing but the line of a mistake" (
  export: Export,
  blanks: List<(Position, Blank)>,
  flaw: Flaw,
) {
  separator = each(",", ";", "\t", "|")
  var lines = export.lines(separator)
  match flaw {
    :nothing => {}
    :missing_column => lines[0] = lines[0].lower_ascii().replace("role", "job")
    :short_row => lines.push("ann{separator}ann{separator}ann")
    :long_row => lines.push("ann{separator}".repeat(4) + "ann")
  }

  // Each blank goes before the line at its position, or at the end.
  var padded = List<Text>(), numbers = List<Int>()
  for at, line in lines + [""] {
    for (before, blank) in blanks {
      if min(before, lines.size) == at { padded.push(blank.line(separator)) }
    }

    padded.push(line)
    numbers.push(padded.size)
  }

  text = padded.join("\n")
  if flaw is :nothing {
    expect rows_in(text) == export.expected()
  } else if flaw is :missing_column {
    expect mistake_in(text) == "line {numbers[0]}: there's no column \"role\""
  } else {
    expect mistake_in(text)
      == "line {numbers[lines.size - 1]}: a row has a different number of cells than the header"
  }
}

table Title   | typed: Str | is_blank: Bool {
  empty       | ""         | true
  spaces      | " \u{a0}"  | true
  unseen      | "\u{200b}" | true
  note        | "note"     | false
  hyphen      | "-"        | false
  underscores | "_ _"      | false
}

table Filling | typed: Str | is_text: Bool {
  empty       | ""         | false
  spaces      | " \u{a0}"  | false
  unseen      | "\u{200b}" | false
  word        | " CAD"     | true
  number      | "0"        | true
  saved_ditto | "\"\"\"\"" | true
}

// A column that isn't read. It goes before the needed column at its position, or at the end.
data Extra { position: Position, title: Title, cells: [Filling; 2] }
type Extras = List<Extra> where it.size <= 4

test "text is only ignored under a heading, or before the first one" (extras: Extras) {
  separator = each(",", ";", "\t", "|")
  var lines: List<List<Text>> = [[], [], []], has_begun = false
  var unheaded = List<(Int, Int)>()  // The line and the column of each text that would be lost.
  for position in 0..=columns.size {
    for extra in extras.filter(extra => extra.position == position) {
      lines[0].push(extra.title.typed)
      if not extra.title.is_blank { has_begun = true }
      for row, cell in extra.cells {
        lines[row + 1].push(cell.typed)
        if has_begun and extra.title.is_blank and cell.is_text {
          unheaded.push((row + 2, lines[0].size))
        }
      }
    }

    if columns.get(position) is some(column) {
      for at, cell in [column, "ann", "bo"] { lines[at].push(cell) }
      has_begun = true
    }
  }

  text = lines.map(cells => cells.join(separator)).join("\n")
  if unheaded.min() is some((line, column)) {
    expect mistake_in(text) == "line {line}: column {column} {unheaded_message}"
  } else {
    expect rows_in(text) == ["ann ann ann", "bo bo bo"]
  }
}

// Ditto marks

test "a pair of ditto marks in any two rows refuses the file" (
  export: Export,
  between: List<[Cell; 3]>,
  upper: Position,
  lower: Position,
) {
  separator = each(",", ";", "\t", "|")
  plain: List<[Cell; 3]> = [[:ann, :ann, :ann]]
  rows = export.rows + plain + between + plain + export.rows
  var lines = Export { ..export, rows }.lines(separator)
  first = export.rows.size + 1
  for (at, column) in [(first, upper), (first + between.size + 1, lower)] {
    var cells: List<Text> = lines[at].split_text(separator).map(cell => "{cell}")
    cells[column] = "\""
    lines[at] = cells.join(separator)
  }

  // Marks on either side of one line break enclose no separator, but leave too many cells.
  message = if upper == 3 and lower == 0 and between.is_empty() {
    "a row has a different number of cells than the header"
  } else {
    joined_rows_message
  }

  expect mistake_in(lines.join(each("\n", "\r\n"))) == "line {first + 1}: {message}"
}

test "ditto marks can't hide a row in the headings, or in a row that looks blank" {
  expect mistake_in("person;role;items;\"\nann;ann;ann;\"\n") == "line 1: {joined_rows_message}"
  expect mistake_in("person\trole\titems\n\"\t\t\n\"\t\t\n") == "line 2: {joined_rows_message}"
}

type Piece = word | space | quote | other_separator | separator | line_feed | carriage_return

fn Piece.typed(self, separator: Str) -> Text {
  match self {
    :word => "é"
    :space => " "
    :quote => "\"\""
    :other_separator => if separator == "," { ";" } else { "," }
    :separator => separator
    :line_feed => "\n"
    :carriage_return => "\r"
  }
}

test "a quoted cell is read as it's written, unless it's a ditto mark or looks like joined rows" (
  pieces: List<Piece>,
) {
  separator = each(",", ";", "\t", "|")
  cell = pieces.map(piece => piece.typed(separator)).join("")
  text = "{columns.join(separator)}\nann{separator}ann{separator}\"{cell}\"\n"
  is_joined = pieces.has(:separator)
    and (pieces.has(:line_feed) or pieces.has(:carriage_return))
    and [pieces[0], pieces[pieces.size - 1]].all(end => {
      end is :separator | :line_feed | :carriage_return
    })

  if is_joined {
    expect mistake_in(text) == "line 2: {joined_rows_message}"
  } else if cell.trim() == Piece.quote.typed(separator) {
    expect mistake_in(text) == "line 2: the cell under items {lone_ditto_message}"
  } else {
    expect rows_in(text) == ["ann ann {cell.replace("\"\"", "\"").trim()}"]
  }
}

// `seen` is what's left when the apostrophes are one mark, and invisible marks don't matter.
table Stroke     | typed: Str | seen: Str {
  straight       | "\"\""     | "\""
  opening        | "“"        | "“"
  closing        | "”"        | "”"
  ditto          | "\u{3003}" | "\u{3003}"
  apostrophe     | "'"        | "'"
  opening_single | "‘"        | "'"
  closing_single | "’"        | "'"
  modifier       | "ʼ"        | "'"
  space          | " "        | " "
  no_break       | "\u{a0}"   | " "
  line_break     | "\n"       | " "
  zero_width     | "\u{200b}" | ""
  digit          | "7"        | "7"
}

test "a cell is refused just when all that it holds is a ditto mark" {
  for first in Stroke.all {
    for second in Stroke.all {
      for third in Stroke.all {
        strokes = [first, second, third]
        cell = strokes.map(stroke => stroke.typed).join("")
        seen = strokes.map(stroke => stroke.seen).join("")
        expected = if seen.trim() is "\"" | "“" | "”" | "\u{3003}" | "''" {
          "line 2: the cell under role {lone_ditto_message}"
        } else {
          "no mistake"
        }

        expect mistake_in("person,role,items\nann,\"{cell}\",vpn\n") == expected
      }
    }
  }
}
