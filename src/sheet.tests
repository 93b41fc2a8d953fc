const columns: [Str; 3] = ["person", "role", "items"]

fn rows_in(text: Str) -> List<Text> {
  var rows = List<Text>()
  each_row(text, columns, row => rows.push(columns.map(column => row.cell(column)).join(" ")))
  rows
}

fn mistake_in(text: Str) -> Text {
  _ = rows_in(text) catch e { return "line {e.line}: {e.message}" }
  "no mistake"
}

// Some cells look like a heading, but no row has them all.
type Cell = ann | role | items
type Position = Int where 0 <= it <= 3

// An export has these columns in any order, and one that isn't used.
data Export {
  order: [Position; 4],
  has_byte_order_mark: Bool,
  in_capitals: Bool,
  rows: List<[Cell; 3]>,
}

fn Export.lines(self, separator: Str) -> List<Text> {
  order = [0, 1, 2, 3].sorted_by(column => @order[column])
  headings = order.map(column => columns.get(column) else "note").join(separator)
  mark = if @has_byte_order_mark { "\u{feff}" } else { "" }
  var lines: List<Text> = [mark + if @in_capitals { headings.upper_ascii() } else { headings }]
  for row in @rows {
    lines.push(order.map(column => row.get(column)?.name else "").join(separator))
  }

  lines
}

fn Export.expected(self) -> List<Text> { @rows.map(row => row.map(cell => cell.name).join(" ")) }

test "an export is read, but two in one file are refused" (first: Export, second: Export) {
  separator = each(",", ";", "\t", "|")
  expect rows_in(first.lines(separator).join("\n")) == first.expected()

  joined = (first.lines(separator) + second.lines(separator)).join("\n")
  expect mistake_in(joined)
    == "line {first.rows.size + 2}: these are headings again, and a file can only have one set"
}

type Blank = empty | spaces | empty_cells | cells_of_spaces
type Flaw = nothing | missing_column | short_row | long_row

fn Blank.line(self, separator: Str) -> Text {
  match self {
    :empty => ""
    :spaces => " \t\u{a0}"
    :empty_cells => separator.repeat(3)
    :cells_of_spaces => " {separator} "
  }
}

test "blank lines change nothing but the line of a mistake" (
  export: Export,
  blanks: List<(Position, Blank)>,
  flaw: Flaw,
) {
  separator = each(",", ";", "\t", "|")
  var lines = export.lines(separator)
  match flaw {
    :nothing => {}
    :missing_column => lines[0] = lines[0].lower_ascii().replace("role", "job")
    :short_row => lines.push("ann{separator}ann{separator}ann")
    :long_row => lines.push("ann{separator}".repeat(4) + "ann")
  }

  // Each blank goes before the line at its position, or at the end.
  var padded = List<Text>(), numbers = List<Int>()
  for at, line in lines + [""] {
    for (before, blank) in blanks {
      if min(before, lines.size) == at { padded.push(blank.line(separator)) }
    }

    padded.push(line)
    numbers.push(padded.size)
  }

  text = padded.join("\n")
  if flaw is :nothing {
    expect rows_in(text) == export.expected()
  } else if flaw is :missing_column {
    expect mistake_in(text) == "line {numbers[0]}: there's no column \"role\""
  } else {
    expect mistake_in(text)
      == "line {numbers[lines.size - 1]}: a row has a different number of cells than the header"
  }
}

type Heading = blank | note | cost | role

test "only a needed column can't be repeated" (export: Export, added: List<Heading>) {
  var text = ""
  for at, line in export.lines(",") {
    cells = added.map(heading => if at > 0 {
      "x"
    } else if heading is :blank {
      " "
    } else {
      heading.name
    })

    text += ([line] + cells).join(",") + "\n"
  }

  if added.has(:role) {
    expect mistake_in(text) == "line 1: two columns have the same name"
  } else {
    expect rows_in(text) == export.expected()
  }
}
