// Compares the report, from CSV text to printed counts, with a slow model of the spec.
import ./names { Names }
import ./review { Policy }
import ./catalog

// There are few values of everything, so that people often match. The last item isn't catalogued.
// The items are in alphabetical order, but only if case is ignored.
const item_count = 5
const all_items: List<Int> = [0, 1, 2, 3, 4]
const item_names: List<Text> = ["cad", "Dock", "email", "Monitor", "VPN"]

type Small = Int where 0 <= it <= 3
type Label = a | b | blank
type PersonNumber = Int where 0 <= it <= 15
type DaysLeft = Int where -2 <= it <= 8
type Layout = one_row | row_per_item | same_row_twice
data Person { labels: [Label; 3], has: [Bool; item_count], layout: Layout }
data Hire { number: PersonNumber, person: Person, days_left: DaysLeft }

// An item only needs later items, so that there's no circle, which the program would refuse.
data Listing { days: Small, needs: [Bool; 4] }

data World {
  staff: List<Person>,
  hires: [Hire; 3],
  listings: [Listing; 4],
  spare_peers: Small,
  common: Small,
  rare: Small,
}

fn World.min_peers(self) -> Int { @spare_peers + 1 }
fn World.common_percent(self) -> Int { [50, 67, 80, 100][@common] }
fn World.rare_percent(self) -> Int { [0, 20, 33, 49][@rare] }

fn World.distinct_hires(self) -> List<Hire> {
  var hires = List<Hire>()
  for hire in @hires {
    if not hires.any(earlier => earlier.number == hire.number) { hires.push(hire) }
  }

  hires
}

fn World.needs(self, item: Int) -> List<Int> {
  if item >= @listings.size { return [] }
  [0, 1, 2, 3].filter(other => other > item and @listings[item].needs[other])
}

fn World.depends_on(self, item: Int, other: Int) -> Bool {
  @needs(item).any(needed => needed == other or @depends_on(needed, other))
}

fn World.wait(self, item: Int) -> Int {
  @listings[item].days + (@needs(item).map(needed => @wait(needed)).max() else 0)
}

// Each group is the positions of the labels that have to match.
const groups: List<(Text, List<Int>)> = [
  ("same role, team and site", [0, 1, 2]),
  ("same role and team", [0, 1]),
  ("same role and site", [0, 2]),
  ("same role", [0]),
  ("same team and site", [1, 2]),
  ("same team", [1]),
  ("same site", [2]),
  ("whole company", []),
]

fn World.closest_group(self, hire: Person) -> (Text, List<Person>)? {
  var settled = List<Person>()
  for number, person in @staff {
    if not @hires.any(other => other.number == number) { settled.push(person) }
  }

  for (title, positions) in groups {
    members = settled.filter(other => {
      positions.all(at => hire.labels[at] != :blank and hire.labels[at] == other.labels[at])
    })

    if members.size >= @min_peers() { return (title, members) }
  }

  none
}

fn World.expected_lines(self, hire: Hire) -> List<Text> {
  var lines = List<Text>(), members = List<Person>()
  if @closest_group(hire.person) is some((title, found)) {
    members = found
    lines.push("Compared with {members.size.with_noun("peer")}: {title}.")
  }

  for kind in [
    "missing prerequisite",
    "probable omission",
    "rare extra",
    "late",
    "not in catalog",
  ] {
    for item in 0..item_count {
      holders = members.count(member => member.has[item])
      share = if members.is_empty() { none } else { some(F64(holders * 100) / F64(members.size)) }
      is_asked = hire.person.has[item]
      is_needed = [0, 1, 2, 3].any(other => hire.person.has[other] and @depends_on(other, item))
      applies = match kind {
        "missing prerequisite" => is_needed and not is_asked
        "probable omission" => {
          not is_needed and not is_asked and share is some(s) and s >= F64(@common_percent())
        }
        "rare extra" => is_asked and share is some(s) and s <= F64(@rare_percent())
        "late" => is_asked and item < 4 and @wait(item) > hire.days_left
        else => is_asked and item == 4
      }

      if applies {
        lines.push("- {kind} {item_names[item]} {holders} of {members.size}")
      }
    }
  }

  lines
}

// Today is day 0. It's near a month's end, so that dates cross it.
fn date(day: Int) -> Text {
  if 28 + day <= 31 { "2027-01-{28 + day}" } else { "2027-02-{(28 + day - 31).zero_pad(2)}" }
}

fn item_cell(items: [Int]) -> Text { items.map(item => item_names[item]).join(";") }

fn Person.items(self) -> List<Int> { all_items.filter(item => @has[item]) }

// Returns the items that each of this person's rows lists.
fn Person.rows(self) -> List<List<Int>> {
  match @layout {
    :one_row => [@items()]
    :same_row_twice => [@items(), @items()]
    :row_per_item => if @items().is_empty() { [[]] } else { @items().map(item => [item]) }
  }
}

// Each person comes with the cells that start their rows. Everyone's first row is written before
// any later one, which is in capitals.
fn csv_text(heading: Str, people: [(Text, Person)]) -> Text {
  var first_rows = "", later_rows = ""
  for (start, person) in people {
    labels = person.labels.map(label => if label is :blank { "" } else { label.name }).join(",")
    for at, items in person.rows() {
      row = "{start},{labels},{item_cell(items)}\n"
      if at == 0 { first_rows += row } else { later_rows += row.upper_ascii() }
    }
  }

  "{heading},role,team,site,items\n{first_rows}{later_rows}"
}

fn World.report(self) -> Text {
  var items = "item,delivery_days,prerequisites\n"
  for item, listing in @listings {
    items += "{item_names[item]},{listing.days},{item_cell(@needs(item))}\n"
  }

  setups = csv_text("person", List.filled_by(@staff.size, at => ("p{at}", @staff[at])))
  requests = csv_text(
    "person,first_day",
    @distinct_hires().map(hire => ("P{hire.number},{date(hire.days_left)}", hire.person)),
  )

  var names = Names()
  loaded_items = catalog.read_catalog(items, edit names)
  loaded_setups = people.read_setups(setups, edit names)
  loaded_requests = people.read_requests(requests, edit names)
  policy = Policy {
    min_peers: @min_peers(),
    common_percent: @common_percent(),
    rare_percent: @rare_percent(),
  }

  today = time.Date.of(2027, 1, 28) else panic("that's a date")
  desk = Desk(names, loaded_items, loaded_setups, loaded_requests, policy, today)
  as_text(desk, desk.reviews())
}

// Returns a section's peer group and findings, without their padding and notes.
fn conclusions(section: Str) -> List<Text> {
  section.lines().filter_map(line => {
    words = line.words().list().join(" ")
    if words.starts_with("- ") { return words.cut_text(" peer").0 }
    if words.starts_with("Compared with") { words } else { none }
  })
}

test "the report agrees with a plain model" (world: World) {
  report = world.report()
  sections = report.split_text("\n\n").list()
  hires = world.distinct_hires()
  expect sections.size == hires.size + 1
  for at, hire in hires {
    expect conclusions(sections[at]) == world.expected_lines(hire)
  }
}
