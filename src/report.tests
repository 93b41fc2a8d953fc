// Compares the report, from CSV text to printed counts, with a slow model of the spec.
import ./names { Names }
import ./review { Policy }
import ./catalog

// There are few values of everything, so that people often match. The last item isn't catalogued.
const item_count = 5

type Small = Int where 0 <= it <= 3
type Label = a | b | blank
type PersonNumber = Int where 0 <= it <= 15
data Person { labels: [Label; 3], has: [Bool; item_count] }
data Hire { number: PersonNumber, person: Person, days_left: Small }

// An item only needs later items, so that there's no circle, which the program would refuse.
data Listing { days: Small, needs: [Bool; 4] }

data World {
  staff: List<Person>,
  hires: [Hire; 3],
  listings: [Listing; 4],
  spare_peers: Small,
  common: Small,
  rare: Small,
}

fn World.min_peers(self) -> Int { @spare_peers + 1 }
fn World.common_percent(self) -> Int { [50, 67, 80, 100][@common] }
fn World.rare_percent(self) -> Int { [0, 20, 33, 49][@rare] }

fn World.distinct_hires(self) -> List<Hire> {
  var hires = @hires.sorted_by(hire => hire.number)
  hires.dedup_by(hire => hire.number)
  hires
}

fn World.needs(self, item: Int) -> List<Int> {
  if item >= @listings.size { return [] }
  [0, 1, 2, 3].filter(other => other > item and @listings[item].needs[other])
}

fn World.depends_on(self, item: Int, other: Int) -> Bool {
  @needs(item).any(needed => needed == other or @depends_on(needed, other))
}

fn World.wait(self, item: Int) -> Int {
  @listings[item].days + (@needs(item).map(needed => @wait(needed)).max() else 0)
}

// Each group is the positions of the labels that have to match.
const groups: List<(Text, List<Int>)> = [
  ("same role, team and site", [0, 1, 2]),
  ("same role and team", [0, 1]),
  ("same role and site", [0, 2]),
  ("same role", [0]),
  ("same team and site", [1, 2]),
  ("same team", [1]),
  ("same site", [2]),
  ("whole company", []),
]

fn World.closest_group(self, hire: Person) -> (Text, List<Person>)? {
  var settled = List<Person>()
  for number, person in @staff {
    if not @hires.any(other => other.number == number) { settled.push(person) }
  }

  for (title, positions) in groups {
    members = settled.filter(other => {
      positions.all(at => hire.labels[at] != :blank and hire.labels[at] == other.labels[at])
    })

    if members.size >= @min_peers() { return (title, members) }
  }

  none
}

fn World.expected_lines(self, hire: Hire) -> List<Text> {
  var lines = List<Text>(), members = List<Person>()
  if @closest_group(hire.person) is some((title, found)) {
    members = found
    lines.push("Compared with {members.size.with_noun("peer")}: {title}.")
  }

  for kind in [
    "missing prerequisite",
    "probable omission",
    "rare extra",
    "late",
    "not in catalog",
  ] {
    for item in 0..item_count {
      holders = members.count(member => member.has[item])
      share = if members.is_empty() { none } else { some(F64(holders * 100) / F64(members.size)) }
      is_asked = hire.person.has[item]
      is_needed = [0, 1, 2, 3].any(other => hire.person.has[other] and @depends_on(other, item))
      applies = match kind {
        "missing prerequisite" => is_needed and not is_asked
        "probable omission" => {
          not is_needed and not is_asked and share is some(s) and s >= F64(@common_percent())
        }
        "rare extra" => is_asked and share is some(s) and s <= F64(@rare_percent())
        "late" => is_asked and item < 4 and @wait(item) > hire.days_left * 2
        else => is_asked and item == 4
      }

      if applies {
        lines.push("- {kind} item{item} {holders} of {members.size}")
      }
    }
  }

  lines
}

fn item_cell(items: [Int]) -> Text { items.map(item => "item{item}").join(";") }

fn Person.cells(self) -> Text {
  labels = @labels.map(label => if label is :blank { "" } else { label.name }).join(",")
  "{labels},{item_cell([0, 1, 2, 3, 4].filter(item => @has[item]))}"
}

fn World.report(self) -> Text {
  var items = "item,delivery_days,prerequisites\n"
  for item, listing in @listings {
    items += "item{item},{listing.days},{item_cell(@needs(item))}\n"
  }

  var setups = "person,role,team,site,items\n"
  for number, person in @staff { setups += "p{number},{person.cells()}\n" }

  var requests = "person,role,team,site,items,first_day\n"
  for hire in @distinct_hires() {
    requests += "P{hire.number},{hire.person.cells()},2027-01-{10 + hire.days_left * 2}\n"
  }

  var names = Names()
  loaded_items = catalog.read_catalog(items, edit names)
  loaded_setups = people.read_setups(setups, edit names)
  loaded_requests = people.read_requests(requests, edit names)
  policy = Policy {
    min_peers: @min_peers(),
    common_percent: @common_percent(),
    rare_percent: @rare_percent(),
  }

  today = time.Date.of(2027, 1, 10) else panic("that's a date")
  desk = Desk(names, loaded_items, loaded_setups, loaded_requests, policy, today)
  as_text(desk, desk.reviews())
}

// Returns a section's peer group and findings, without their padding and notes.
fn conclusions(section: Str) -> List<Text> {
  section.lines().filter_map(line => {
    words = line.words().list().join(" ")
    if words.starts_with("- ") { return words.cut_text(" peer").0 }
    if words.starts_with("Compared with") { words } else { none }
  })
}

test "the report agrees with a plain model" (world: World) {
  report = world.report()
  sections = report.split_text("\n\n").list()
  hires = world.distinct_hires()
  expect sections.size == hires.size + 1
  for at, hire in hires {
    expect conclusions(sections[at]) == world.expected_lines(hire)
  }
}
