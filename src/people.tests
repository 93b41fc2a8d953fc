import ./sheet { Mistake }

const setup_heading = "person,role,team,site,items\n"
const request_heading = "person,role,team,site,first_day,items\n"

fn summary(setup: Setup, names: Names) -> Text {
  "{names.spelling(setup.person)}: {setup.items.map(item => names.spelling(item)).join("+")}"
}

fn setups_in(text: Str) -> List<Text> {
  var names = Names()
  setups = read_setups(text, edit names)
  setups.map(setup => summary(setup, names))
}

fn requests_in(text: Str) -> List<Text> {
  var names = Names()
  requests = read_requests(text, edit names)
  requests.map(request => "{request.first_day} {summary(request.setup, names)}")
}

test "a person's rows are merged, and a repeated item counts once" {
  rows = "Ann,dev,web,Oslo,laptop; Laptop;;vpn\nBo,dev,,,\nANN,Dev,web,oslo,vpn;dock\n"
  expect setups_in(setup_heading + rows) == ["Ann: laptop+vpn+dock", "Bo: "]
  expect requests_in(request_heading + "Cy,a,b,c,2027-01-18,vpn\ncy,a,b,c,2027-01-18,dock\n")
    == ["2027-01-18 Cy: vpn+dock"]
}

test "a spreadsheet's export is read" {
  text = "\u{feff}Items;Note; Person ;Role;Team;Site;First day\r\n"
    + "\"laptop;vpn\r\ndock\";hi;Ng, Al;dev;web;Oslo;2027-01-18\r\n;;;;;;\r\n"
  expect requests_in(text) == ["2027-01-18 Ng, Al: laptop+vpn+dock"]
}

test "many items in a cell don't make the semicolon a separator of cells" {
  expect setups_in(setup_heading + "Ann,a,b,c,1;2;3;4;5;6;7\nBo,a,b,c,1;2;3;4;5;6;7\n").size == 2
}

test "a mistake in the setups is refused, with its line" {
  expect setups_in("") fails Mistake { line: 1, message: "there's no column \"person\"" }
  expect setups_in("person,role,team,items\n") fails Mistake {
    line: 1,
    message: "there's no column \"site\"",
  }

  expect setups_in(setup_heading + " ,dev,web,Oslo,vpn\n") fails Mistake {
    line: 2,
    message: "the person is blank",
  }

  expect setups_in(setup_heading + "Ann,dev,web,Oslo,vpn,dock\n") fails Mistake { line: 2, .. }
  expect setups_in(
    setup_heading + "Ann,dev,web,Oslo,vpn\n\nAnn,dev,web,Rome,dock\n"
  ) fails Mistake { line: 4, message: "Ann has another role, team or site in an earlier row" }
}

test "a request needs one first day, which exists" {
  expect requests_in(
    request_heading + "Cy,a,b,c,{each("", "2027-02-29", "18/1/27")},vpn\n"
  ) fails Mistake { line: 2, message: "first_day has to be a date, written like 2027-01-18" }
  expect requests_in(
    request_heading + "Cy,a,b,c,2027-01-18,vpn\nCy,a,b,c,2027-01-19,dock\n"
  ) fails Mistake { line: 3, message: "Cy has another first day in an earlier row" }
}

test "a cell's lines aren't mistaken for rows with another separator" {
  expect setups_in(setup_heading + "Ann,a,b,c,\"1;2\n3;4\n5;6\n7;8\"\n") == ["Ann: 1+2+3+4+5+6+7+8"]
  expect setups_in("person;role;team;site;items\nAnn;a;b;c;\"1, big\n2, big\n3, big\n4, big\"\n")
    == ["Ann: 1, big+2, big+3, big+4, big"]
}

test "a missing column is named, whatever the cells hold" {
  expect setups_in("person,role,team,items\nAnn,a,b,\"1;2\n3;4\n5;6\n7;8\"\n") fails Mistake {
    line: 1,
    message: "there's no column \"site\"",
  }
}

test "headings may be quoted, but not repeated" {
  expect setups_in("\"person\";\"role\";\"team\";\"site\";\"items\"\nAnn;a;b;c;1\n") == ["Ann: 1"]
  expect setups_in("person;role;team;site;items;Items\nAnn;a;b;c;1;2\n") fails Mistake {
    line: 1,
    message: "two columns have the same name",
  }

  expect setups_in("person,role,team,site,\"items\n") fails Mistake {
    line: 1,
    message: "a quote isn't closed",
  }
}

// Some of the names hold what could be a separator or a quote.
table Item | spelling: Str {
  plain    | "vpn"
  comma    | "dock, big"
  bar      | "usb|hub"
  quote    | "27\" screen"
}

table Gap    | typed: Str {
  semicolon  | ";"
  line_break | "\n"
  both       | " ;\r\n"
}

test "setups are read as they were written, with any separator" (held: List<List<(Item, Gap)>>) {
  separator = each(",", ";", "\t", "|")
  var text = ["role", "items", "team", "person", "site"].join(separator) + "\n"
  var expected = List<Text>()
  for at, items in held {
    cell = items.map(((item, gap)) => item.spelling + gap.typed).join("").replace("\"", "\"\"")
    text += "a{separator}\"{cell}\"{separator}b{separator}p{at}{separator}c\n"

    var spellings = List<Text>()
    for (item, _) in items { spellings.push_unique(item.spelling) }
    expected.push("p{at}: {spellings.join("+")}")
  }

  expect setups_in(text) == expected
}

// Each letter has a plain form and two others.
table Letter | forms: [Str; 3] {
  e          | ["e", "E", "e"]
  e_acute    | ["é", "É", "e\u{301}"]
  i          | ["i", "I", "İ"]
  dotless_i  | ["i", "ı", "I"]
}

table Unseen      | typed: Str {
  nothing         | ""
  zero_width      | "\u{200b}"
  direction_mark  | "\u{200e}"
  soft_hyphen     | "\u{ad}"
  byte_order_mark | "\u{feff}"
}

table Space | typed: Str {
  single    | " "
  double    | "  "
  no_break  | "\u{a0}"
  tab       | "\t"
  marked    | " \u{200b} "
}

type Form = Int where 0 <= it <= 2
data Keystroke { space_before: Space?, letter: Letter, form: Form, after: Unseen }
type Typing = List<Keystroke> where 1 <= it.size <= 3

fn as_typed(typing: Typing) -> Text {
  typing
    .map(key => (key.space_before?.typed else "") + key.letter.forms[key.form] + key.after.typed)
    .join("")
}

fn as_plain(typing: Typing) -> Text {
  typing
    .map(key => (if key.space_before is none { "" } else { " " }) + key.letter.forms[0])
    .join("")
    .trim()
}

// Whether a setup and a request that use these names throughout agree on each kind of name.
fn matches_by_kind(ours: Str, theirs: Str) -> [Bool; 5] {
  var names = Names()
  held = read_setups(setup_heading + "{ours},{ours},{ours},{ours},{ours}\n", edit names)[0]
  row = "{theirs},{theirs},{theirs},{theirs},2027-01-18,{theirs}\n"
  asked = read_requests(request_heading + row, edit names)[0].setup
  [
    held.person == asked.person,
    held.profile.role == asked.profile.role,
    held.profile.team == asked.profile.team,
    held.profile.site == asked.profile.site,
    held.items == asked.items,
  ]
}

test "two names match just when they have the same words" (ours: Typing, theirs: Typing) {
  expect matches_by_kind(as_typed(ours), as_plain(ours)) == [true; 5]
  expect matches_by_kind(as_typed(ours), as_typed(theirs))
    == [as_plain(ours) == as_plain(theirs); 5]
}

// The first four are one mark, and the rest only look like it or stand in its place.
const marks: List<Text> = ["'", "‘", "’", "ʼ", "", "`", "´", "′", "ʻ", "‛", "”", "-"]

test "the four apostrophes are one mark, and no other is" (before: Typing, after: Typing) {
  for ours, our_mark in marks {
    for theirs, their_mark in marks {
      our_name = [as_typed(before), as_typed(after), "s"].join(our_mark)
      their_name = [as_typed(before), as_typed(after), "s"].join(their_mark)
      expect matches_by_kind(our_name, their_name) == [ours == theirs or max(ours, theirs) < 4; 5]
    }
  }
}

test "a heading is found however it's spaced" (space: Space, unseen: Unseen) {
  heading = "person,role,team,site,FIRST{space.typed}day{unseen.typed},items\n"
  expect requests_in(heading + "Cy,a,b,c,2027-01-18,vpn\n") == ["2027-01-18 Cy: vpn"]
}

test "a line of spaces is blank, and so is an empty row above the headings" {
  expect setups_in(setup_heading + "Ann,a,b,c,vpn\n  \n") == ["Ann: vpn"]
  expect setups_in(",,,,\n" + setup_heading + "Ann,a,b,c,vpn\n") == ["Ann: vpn"]
}

test "a missing column is reported at the line of the headings" {
  expect setups_in("\n\nperson,role,team,items\n") fails Mistake {
    line: 3,
    message: "there's no column \"site\"",
  }
}

test "columns that aren't used may share a heading" {
  expect setups_in("person,Note,role,team,site,items,Note\nAnn,x,a,b,c,vpn,y\n") == ["Ann: vpn"]
}
