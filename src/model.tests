// A slow, plain model of the spec, which report.tests compares with the program. It imports none of
// the program's code, so that one slip can't change both.
import ./samples { marked_catalog_heading }

// There are few values of everything, so that people often match. The last item isn't catalogued.
// The items are in alphabetical order, but only if case is ignored.
const item_count = 5
const all_items: List<Int> = [0, 1, 2, 3, 4]
const item_names: List<Text> = ["cad", "Dock", "email", "Monitor", "VPN"]

pub type Small = Int where 0 <= it <= 3
pub type Label = a | b | blank
pub type PersonNumber = Int where 0 <= it <= 15
pub type DaysLeft = Int where -2 <= it <= 8
pub type Layout = one_row | row_per_item | same_row_twice
pub data Person { labels: [Label; 3], has: [Bool; item_count], layout: Layout }
pub data Hire { number: PersonNumber, person: Person, days_left: DaysLeft }

// An item only needs later items, so that there's no circle, which the program would refuse.
pub data Listing { days: Small, needs: [Bool; 4] }

// Whether an item goes with the role, the team and the site.
pub type Mark = [Bool; 3]
const label_names: List<Text> = ["role", "team", "site"]

pub data World {
  staff: List<Person>,
  hires: [Hire; 3],
  listings: [Listing; 4],
  marks: [Mark?; 4],
  spare_peers: Small,
  common: Small,
  rare: Small,
}

pub fn World.min_peers(self) -> Int { @spare_peers + 1 }
pub fn World.common_percent(self) -> Int { [50, 67, 80, 100][@common] }
pub fn World.rare_percent(self) -> Int { [0, 20, 33, 49][@rare] }

fn World.distinct_hires(self) -> List<Hire> {
  var hires = List<Hire>()
  for hire in @hires {
    if not hires.any(earlier => earlier.number == hire.number) { hires.push(hire) }
  }

  hires
}

fn World.needs(self, item: Int) -> List<Int> {
  if item >= @listings.size { return [] }
  [0, 1, 2, 3].filter(other => other > item and @listings[item].needs[other])
}

fn World.depends_on(self, item: Int, other: Int) -> Bool {
  @needs(item).any(needed => needed == other or @depends_on(needed, other))
}

fn World.wait(self, item: Int) -> Int {
  @listings[item].days + (@needs(item).map(needed => @wait(needed)).max() else 0)
}

// Returns the positions of the labels that the item goes with.
fn World.goes_with(self, item: Int) -> List<Int> {
  if item >= @listings.size { return [] }
  mark = @marks[item] else return []
  [0, 1, 2].filter(at => mark[at])
}

// Each group is the positions of the labels that have to match.
const groups: List<(Text, List<Int>)> = [
  ("same role, team and site", [0, 1, 2]),
  ("same role and team", [0, 1]),
  ("same role and site", [0, 2]),
  ("same role", [0]),
  ("same team and site", [1, 2]),
  ("same team", [1]),
  ("same site", [2]),
  ("whole company", []),
]

// Returns the staff who have no pending request, each with their number.
fn World.settled(self) -> List<(Int, Person)> {
  var settled = List<(Int, Person)>()
  for number, person in @staff {
    if not @hires.any(other => other.number == number) { settled.push((number, person)) }
  }

  settled
}

fn World.members(self, hire: Person, positions: [Int]) -> List<Person> {
  @settled().map(numbered => numbered.1).filter(other => {
    positions.all(at => hire.labels[at] != :blank and hire.labels[at] == other.labels[at])
  })
}

// Returns the peers, and the lines that say how they were chosen.
fn World.closest_group(self, hire: Person) -> (List<Person>, Text) {
  var too_small = List<Text>()
  for (title, positions) in groups {
    members = @members(hire, positions)
    if members.size >= @min_peers() {
      var lines = "  Compared with {members.size.with_noun("peer")}: {title}.\n"
      if not too_small.is_empty() { lines += "  Widened from: {too_small.join("; ")}.\n" }
      return (members, lines)
    }

    too_small.push("{title} ({members.size})")
  }

  reason = "the whole company has {@settled().size.with_noun("current setup")}, "
    + "and the minimum is {@min_peers()}"
  ([], "  Not compared with peers: {reason}.\n")
}

// Returns the people that an item is counted among, and their group's name unless it's the
// request's.
fn World.item_group(self, hire: Person, item: Int) -> (List<Person>, Text) {
  if @goes_with(item).is_empty() or @settled().size < @min_peers() {
    return (@closest_group(hire).0, "")
  }

  allowed =
    groups.filter(((title, _)) => @goes_with(item).all(at => title.contains(label_names[at])))
  large = groups.filter(((_, positions)) => @members(hire, positions).size >= @min_peers())
  own = allowed.first_where(group => large.has(group)) else allowed[allowed.size - 1]
  (@members(hire, own.1), if own == large[0] { "" } else { own.0 })
}

const kinds: List<Text> = [
  "missing prerequisite",
  "probable omission",
  "rare extra",
  "too few peers",
  "late",
  "not in catalog",
]

// Returns the kind and the item of each finding.
fn World.findings(self, hire: Hire) -> List<(Text, Int)> {
  item_groups = all_items.map(item => @item_group(hire.person, item).0)
  var findings = List<(Text, Int)>()
  for kind in kinds {
    for item in all_items {
      members = item_groups[item]
      holders = members.count(member => member.has[item])
      share = if members.size < @min_peers() {
        none
      } else {
        some(F64(holders * 100) / F64(members.size))
      }

      is_asked = hire.person.has[item]
      is_needed = hire.person.items().any(other => @depends_on(other, item))
      applies = match kind {
        "missing prerequisite" => is_needed and not is_asked
        "probable omission" => {
          not is_needed and not is_asked and share is some(s) and s >= F64(@common_percent())
        }
        "rare extra" => is_asked and share is some(s) and s <= F64(@rare_percent())
        "too few peers" => {
          @settled().size >= @min_peers()
            and share is none
            and (is_asked or (holders > 0 and not is_needed))
        }
        "late" => is_asked and item < 4 and @wait(item) > hire.days_left
        else => is_asked and item == 4
      }

      if applies { findings.push((kind, item)) }
    }
  }

  findings
}

fn World.arrival(self, hire: Hire, item: Int) -> Text {
  if item == 4 { return "delivery time unknown" }

  arrives = "arrives {date(@wait(item))}"
  if @wait(item) <= hire.days_left { return arrives }

  late = "{arrives}, {(@wait(item) - hire.days_left).with_noun("day")} late"
  cause = @needs(item).first_where(needed => {
    @wait(needed) > 0 and @needs(item).all(other => @wait(other) <= @wait(needed))
  }) else return late

  "{late} (waits {@wait(cause).with_noun("day")} for {item_names[cause]})"
}

// Names what needs the item directly: the requested items, and then the missing ones.
fn World.needed_by(self, hire: Hire, item: Int) -> Text {
  var order = hire.person.items(), at = 0
  while at < order.size {
    for needed in @needs(order[at]) { order.push_unique(needed) }
    at += 1
  }

  dependents = order.filter(other => @needs(other).has(item)).map(other => item_names[other])
  if dependents.is_empty() { "" } else { "needed by {dependents.join(", ")}" }
}

fn World.finding_lines(self, hire: Hire) -> Text {
  rows: List<List<Text>> = @findings(hire).map(((kind, item)) => {
    (members, group) = @item_group(hire.person, item)
    rest = match kind {
      "missing prerequisite" => "{@needed_by(hire, item)}; if added, {@arrival(hire, item)}"
      "probable omission" => "if added, {@arrival(hire, item)}"
      "rare extra" => @needed_by(hire, item)
      "too few peers" => if hire.person.has[item] { "requested" } else { "not requested" }
      else => @arrival(hire, item)
    }

    note = if group != "" and rest != "" { "{group}; {rest}" } else { group + rest }
    holders = members.count(member => member.has[item])
    [kind, item_names[item], "{holders} of {members.size.with_noun("peer")}", note]
  })

  var lines = ""
  for row in rows {
    cells = [0, 1, 2, 3].map(at => row[at].pad_end(rows.map(other => other[at].size).max() else 0))
    lines += "  - {cells.join("  ").trim_end()}\n"
  }

  lines
}

fn World.copy_hint(self, hire: Hire) -> Text {
  findings = @findings(hire)
  suspects = @settled().filter(((_, person)) => {
    person.items().any(item => findings.has(("rare extra", item)))
      and person.likeness(hire.person) >= 0.75
  })

  closest = suspects.filter(((_, person)) => {
    suspects.all(((_, other)) => other.likeness(hire.person) <= person.likeness(hire.person))
  })

  (number, source) = closest.first() else return ""
  ties = if closest.size > 1 { " or {(closest.size - 1).with_noun("other")} as close" } else { "" }
  (both, either) = source.overlap(hire.person)
  "  Possibly copied from p{number} ({source.profile()}){ties}: "
    + "{both} of {either.with_noun("item")} in common.\n"
}

// Returns how many items are on both people's lists, and how many are on either.
fn Person.overlap(self, other: Person) -> (Int, Int) {
  both = all_items.count(item => @has[item] and other.has[item])
  (both, all_items.count(item => @has[item] or other.has[item]))
}

fn Person.likeness(self, other: Person) -> F64 {
  (both, either) = @overlap(other)
  F64(both) / F64(either)
}

fn Person.profile(self) -> Text {
  blanks = ["no role", "no team", "no site"]
  [0, 1, 2].map(at => if @labels[at] is :blank { blanks[at] } else { @labels[at].name }).join(", ")
}

fn World.is_clear(self, hire: Hire) -> Bool {
  @settled().size >= @min_peers() and @findings(hire).is_empty()
}

fn World.expected_section(self, hire: Hire) -> Text {
  // A hire who is in the setups too is spelled as they are there.
  name = if hire.number < @staff.size { "p{hire.number}" } else { "P{hire.number}" }
  days = hire.days_left.abs().with_noun("day")
  distance = match hire.days_left.sign() {
    1 => "in {days}"
    0 => "today"
    else => "{days} ago"
  }

  "{name} ({hire.person.profile()}), first day {date(hire.days_left)}, {distance}\n"
    + @closest_group(hire.person).1
    + if @is_clear(hire) { "  Nothing unusual.\n" } else { @finding_lines(hire) + @copy_hint(hire) }
}

pub fn World.expected_report(self, site: Label? = none) -> Text {
  var hires = @distinct_hires()
  if site is some(named) {
    hires.retain(hire => {
      theirs = hire.person.labels[2]
      [named, :blank].has(theirs) or @settled().all(((_, person)) => person.labels[2] != theirs)
    })
  }

  var text = hires.map(hire => @expected_section(hire) + "\n").join("")
  text += "Checked {hires.size.with_noun("request")} as of {date(0)}: "
    + "{hires.count(hire => not @is_clear(hire))} to look at, "
    + "with {hires.sum(hire => @findings(hire).size).with_noun("finding")}.\n"

  skipped = @distinct_hires().size - hires.size
  if skipped > 0 {
    text += "Skipped {skipped.with_noun("request")} for other sites.\n"
  }

  left_out = @distinct_hires().count(hire => hire.number < @staff.size)
  if left_out > 0 {
    text += "Left out {left_out.with_noun("setup")} of people with pending requests.\n"
  }

  holders = @settled().count(((_, person)) => person.has[4])
  uncatalogued: List<Text> = if holders > 0 { ["VPN ({holders})"] } else { [] }
  without_items = @settled().filter(((_, person)) => person.items().is_empty())
  text + last_lines(uncatalogued, without_items.map(((number, _)) => "p{number}"))
}

pub fn last_lines(uncatalogued: List<Text>, without_items: List<Text>) -> Text {
  var text = ""
  for (title, entries) in [
    ("Held by colleagues but not in the catalog", uncatalogued),
    ("Colleagues with no items", without_items),
  ] {
    for at, entry in entries {
      if at == 0 { text += "{title}: {entry}" } else if at < 20 { text += "; {entry}" }
    }

    if entries.size > 20 { text += "; and {entries.size - 20} more" }
    if entries.size > 0 { text += ".\n" }
  }

  text
}

// Returns a line for each role, team or site that fits the item, with its number of exceptions.
// They're in the order that settles a tie.
fn World.fits(self, item: Int) -> List<(Int, Text)> {
  staff = @settled().map(numbered => numbered.1)
  var fits = List<(Int, Text)>()
  for at, label_name in label_names {
    for label in [Label.a, Label.b] {
      inside = staff.filter(person => person.labels[at] == label)
      outside = staff.filter(person => person.labels[at] != label)
      if inside.size < @min_peers() or outside.size < @min_peers() { continue }

      held_inside = inside.count(person => person.has[item])
      held_outside = outside.count(person => person.has[item])
      if F64(held_inside * 100) / F64(inside.size) < F64(@common_percent()) { continue }
      if F64(held_outside * 100) / F64(outside.size) > F64(@rare_percent()) { continue }

      line = "{item_names[item]} may go with {label_name}: {label.name} "
        + "{held_inside} of {inside.size}, others {held_outside} of {outside.size}.\n"
      fits.push((staff.count(person => person.has[item] != (person.labels[at] == label)), line))
    }
  }

  fits
}

pub fn World.expected_suggestions(self) -> Text {
  var text = ""
  for item in 0..@listings.size {
    if not @goes_with(item).is_empty() { continue }
    if @fits(item).min_by(fit => fit.0) is some(best) { text += best.1 }
  }

  if text.is_empty() { "No suggestions.\n" } else { text }
}

// Today is day 0. It's near a month's end, so that dates cross it.
pub fn date(day: Int) -> Text {
  if 28 + day <= 31 { "2027-01-{28 + day}" } else { "2027-02-{(28 + day - 31).zero_pad(2)}" }
}

fn item_cell(items: [Int]) -> Text { items.map(item => item_names[item]).join(";") }

fn Person.items(self) -> List<Int> { all_items.filter(item => @has[item]) }

// Returns the items that each of this person's rows lists.
fn Person.rows(self) -> List<List<Int>> {
  match @layout {
    :one_row => [@items()]
    :same_row_twice => [@items(), @items()]
    :row_per_item => if @items().is_empty() { [[]] } else { @items().map(item => [item]) }
  }
}

// Each person comes with the cells that start their rows. Everyone's first row is written before
// any later one, which is in capitals.
fn csv_text(heading: Str, people: [(Text, Person)]) -> Text {
  var first_rows = "", later_rows = ""
  for (start, person) in people {
    labels = person.labels.map(label => if label is :blank { "" } else { label.name }).join(",")
    for at, items in person.rows() {
      row = "{start},{labels},{item_cell(items)}\n"
      if at == 0 { first_rows += row } else { later_rows += row.upper_ascii() }
    }
  }

  "{heading},role,team,site,items\n{first_rows}{later_rows}"
}

pub fn World.catalog_file(self) -> Text {
  var text: Text = marked_catalog_heading
  for item, listing in @listings {
    mark = @goes_with(item).map(at => label_names[at]).join(";")
    text += "{item_names[item]},{listing.days},{item_cell(@needs(item))},{mark}\n"
  }

  text
}

pub fn World.setups_file(self) -> Text {
  csv_text("person", List.filled_by(@staff.size, at => ("p{at}", @staff[at])))
}

pub fn World.requests_file(self) -> Text {
  csv_text(
    "person,first_day",
    @distinct_hires().map(hire => ("P{hire.number},{date(hire.days_left)}", hire.person)),
  )
}
