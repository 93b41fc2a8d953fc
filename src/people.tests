import ./sheet { Mistake }

const setup_heading = "person,role,team,site,items\n"
const request_heading = "person,role,team,site,first_day,items\n"

fn summary(setup: Setup, names: Names) -> Text {
  "{names.spelling(setup.person)}: {setup.items.map(item => names.spelling(item)).join("+")}"
}

fn setups_in(text: Str) -> List<Text> {
  var names = Names()
  setups = read_setups(text, edit names)
  setups.map(setup => summary(setup, names))
}

fn requests_in(text: Str) -> List<Text> {
  var names = Names()
  requests = read_requests(text, edit names)
  requests.map(request => "{request.first_day} {summary(request.setup, names)}")
}

test "a person's rows are merged, and a repeated item counts once" {
  rows = "Ann,dev,web,Oslo,laptop; Laptop;;vpn\nBo,dev,,,\nANN,Dev,web,oslo,vpn;dock\n"
  expect setups_in(setup_heading + rows) == ["Ann: laptop+vpn+dock", "Bo: "]
  expect requests_in(request_heading + "Cy,a,b,c,2027-01-18,vpn\ncy,a,b,c,2027-01-18,dock\n")
    == ["2027-01-18 Cy: vpn+dock"]
}

test "a spreadsheet's export is read" {
  text = "\u{feff}Items;Note; Person ;Role;Team;Site;First day\r\n"
    + "\"laptop;vpn\r\ndock\";hi;Ng, Al;dev;web;Oslo;2027-01-18\r\n;;;;;;\r\n"
  expect requests_in(text) == ["2027-01-18 Ng, Al: laptop+vpn+dock"]
}

test "many items in a cell don't make the semicolon a separator of cells" {
  expect setups_in(setup_heading + "Ann,a,b,c,1;2;3;4;5;6;7\nBo,a,b,c,1;2;3;4;5;6;7\n").size == 2
}

test "a mistake in the setups is refused, with its line" {
  expect setups_in("") fails Mistake { line: 1, message: "there's no column \"person\"" }
  expect setups_in("person,role,team,items\n") fails Mistake {
    line: 1,
    message: "there's no column \"site\"",
  }

  expect setups_in(setup_heading + " ,dev,web,Oslo,vpn\n") fails Mistake {
    line: 2,
    message: "the person is blank",
  }

  expect setups_in(setup_heading + "Ann,dev,web,Oslo,vpn,dock\n") fails Mistake { line: 2, .. }
  expect setups_in(
    setup_heading + "Ann,dev,web,Oslo,vpn\n\nAnn,dev,web,Rome,dock\n"
  ) fails Mistake { line: 4, message: "Ann has another role, team or site in an earlier row" }
}

test "a request needs one first day, which exists" {
  expect requests_in(
    request_heading + "Cy,a,b,c,{each("", "2027-02-29", "18/1/27")},vpn\n"
  ) fails Mistake { line: 2, message: "first_day has to be a date, written like 2027-01-18" }
  expect requests_in(
    request_heading + "Cy,a,b,c,2027-01-18,vpn\nCy,a,b,c,2027-01-19,dock\n"
  ) fails Mistake { line: 3, message: "Cy has another first day in an earlier row" }
}

test "a cell's lines aren't mistaken for rows with another separator" {
  expect setups_in(setup_heading + "Ann,a,b,c,\"1;2\n3;4\n5;6\n7;8\"\n") == ["Ann: 1+2+3+4+5+6+7+8"]
  expect setups_in("person;role;team;site;items\nAnn;a;b;c;\"1, big\n2, big\n3, big\n4, big\"\n")
    == ["Ann: 1, big+2, big+3, big+4, big"]
}

test "a missing column is named, whatever the cells hold" {
  expect setups_in("person,role,team,items\nAnn,a,b,\"1;2\n3;4\n5;6\n7;8\"\n") fails Mistake {
    line: 1,
    message: "there's no column \"site\"",
  }
}

test "headings may be quoted, but not repeated" {
  expect setups_in("\"person\";\"role\";\"team\";\"site\";\"items\"\nAnn;a;b;c;1\n") == ["Ann: 1"]
  expect setups_in("person;role;team;site;items;Items\nAnn;a;b;c;1;2\n") fails Mistake {
    line: 1,
    message: "two columns have the same name",
  }

  expect setups_in("person,role,team,site,\"items\n") fails Mistake {
    line: 1,
    message: "a quote isn't closed",
  }
}

// Some of the names hold what could be a separator or a quote.
table Item | spelling: Str {
  plain    | "vpn"
  comma    | "dock, big"
  bar      | "usb|hub"
  quote    | "27\" screen"
}

table Gap    | typed: Str {
  semicolon  | ";"
  line_break | "\n"
  both       | " ;\r\n"
}

test "setups are read as they were written, with any separator" (held: List<List<(Item, Gap)>>) {
  separator = each(",", ";", "\t", "|")
  var text = ["role", "items", "team", "person", "site"].join(separator) + "\n"
  var expected = List<Text>()
  for at, items in held {
    cell = items.map(((item, gap)) => item.spelling + gap.typed).join("").replace("\"", "\"\"")
    text += "a{separator}\"{cell}\"{separator}b{separator}p{at}{separator}c\n"

    var spellings = List<Text>()
    for (item, _) in items { spellings.push_unique(item.spelling) }
    expected.push("p{at}: {spellings.join("+")}")
  }

  expect setups_in(text) == expected
}
