// A slow, plain model of the spec, which report.tests compares with the program. It imports none of
// the program's code, so that one slip can't change both.
import ./samples { marked_catalog_heading }

// There are few values of everything, so that people often match. The items are in alphabetical
// order, but only if case is ignored.
table Item | spelling: Str {
  cad      | "cad"
  dock     | "Dock"
  email    | "email"
  monitor  | "Monitor"
  vpn      | "VPN"
}

// An array by item has a place for each in this order. Only the last isn't in the catalog.
const item_count = 5
const catalog_size = 4
const uncatalogued = Item.vpn
const catalogued: List<Item> = Item.all.filter(item => item != uncatalogued)

type Part = role | team | site
pub type Label = a | b | blank
pub data Labels { role: Label, team: Label, site: Label }

fn Labels.get(self, part: Part) -> Label {
  match part {
    :role => @role
    :team => @team
    :site => @site
  }
}

pub type Small = Int where 0 <= it <= 3
pub type PersonNumber = Int where 0 <= it <= 15
pub type DaysLeft = Int where -2 <= it <= 8
pub type Layout = one_row | row_per_item | same_row_twice
pub data Person { labels: Labels, held: [Bool; item_count], layout: Layout }
pub data Hire { number: PersonNumber, person: Person, days_left: DaysLeft }

// Someone on the staff who has no pending request. Their number is their place in the staff.
data Colleague { number: Int, person: Person }

fn Person.has(self, item: Item) -> Bool { @held[Int(item)] }
fn Person.items(self) -> List<Item> { Item.all.filter(item => @has(item)) }

// An item only needs later items, so that there's no circle, which the program would refuse.
pub data Listing { days: Small, needs: [Bool; catalog_size] }

// What an item goes with.
pub data Mark { role: Bool, team: Bool, site: Bool }

fn Mark.has(self, part: Part) -> Bool {
  match part {
    :role => @role
    :team => @team
    :site => @site
  }
}

const common_percents = [50, 67, 80, 100]
const rare_percents = [0, 20, 33, 49]

// `common` and `rare` each choose one of those percentages.
pub data World {
  staff: List<Person>,
  hires: [Hire; 3],
  listings: [Listing; catalog_size],
  marks: [Mark?; catalog_size],
  spare_peers: Small,
  common: Small,
  rare: Small,
}

pub fn World.without_marks(self) -> World { World { ..self, marks: [none; catalog_size] } }

// One peer is enough, and the thresholds are as close as they get.
pub fn World.with_loosest_options(self) -> World {
  World { ..self, spare_peers: 0, common: 0, rare: rare_percents.size - 1 }
}

pub fn World.min_peers(self) -> Int { @spare_peers + 1 }
pub fn World.common_percent(self) -> Int { common_percents[@common] }
pub fn World.rare_percent(self) -> Int { rare_percents[@rare] }

fn World.distinct_hires(self) -> List<Hire> {
  var hires = List<Hire>()
  for hire in @hires {
    if not hires.any(earlier => earlier.number == hire.number) { hires.push(hire) }
  }

  hires
}

fn World.listing(self, item: Item) -> Listing { @listings[Int(item)] }

fn World.needs(self, item: Item) -> List<Item> {
  if item == uncatalogued { return [] }
  catalogued.filter(other => Int(other) > Int(item) and @listing(item).needs[Int(other)])
}

fn World.depends_on(self, item: Item, other: Item) -> Bool {
  @needs(item).any(needed => needed == other or @depends_on(needed, other))
}

fn World.wait(self, item: Item) -> Int {
  @listing(item).days + (@needs(item).map(needed => @wait(needed)).max() else 0)
}

fn World.goes_with(self, item: Item) -> List<Part> {
  if item == uncatalogued { return [] }
  mark = @marks[Int(item)] else return []
  Part.all.filter(part => mark.has(part))
}

// A group's members have the hire's label for each of the `shared` parts.
data Group { title: Text, shared: List<Part> }

const groups: List<Group> = [
  Group { title: "same role, team and site", shared: [:role, :team, :site] },
  Group { title: "same role and team", shared: [:role, :team] },
  Group { title: "same role and site", shared: [:role, :site] },
  Group { title: "same role", shared: [:role] },
  Group { title: "same team and site", shared: [:team, :site] },
  Group { title: "same team", shared: [:team] },
  Group { title: "same site", shared: [:site] },
  Group { title: "whole company", shared: [] },
]

fn World.colleagues(self) -> List<Colleague> {
  var colleagues = List<Colleague>()
  for number, person in @staff {
    if not @hires.any(other => other.number == number) {
      colleagues.push(Colleague { number, person })
    }
  }

  colleagues
}

fn World.members(self, hire: Person, group: Group) -> List<Person> {
  @colleagues().map(colleague => colleague.person).filter(other => {
    group.shared.all(
      part => hire.labels.get(part) != :blank and hire.labels.get(part) == other.labels.get(part)
    )
  })
}

// The people that are compared, and what the report says of them.
data Peers { members: List<Person>, description: Text }

// The description is the lines that say how they were chosen.
fn World.request_peers(self, hire: Person) -> Peers {
  var too_small = List<Text>()
  for group in groups {
    members = @members(hire, group)
    if members.size >= @min_peers() {
      var lines = "  Compared with {members.size.with_noun("peer")}: {group.title}.\n"
      if not too_small.is_empty() { lines += "  Widened from: {too_small.join("; ")}.\n" }
      return Peers { members, description: lines }
    }

    too_small.push("{group.title} ({members.size})")
  }

  reason = "the whole company has {@colleagues().size.with_noun("current setup")}, "
    + "and the minimum is {@min_peers()}"
  Peers { members: [], description: "  Not compared with peers: {reason}.\n" }
}

// The description is their group's title, or empty if that's the request's group.
fn World.item_peers(self, hire: Person, item: Item) -> Peers {
  if @goes_with(item).is_empty() or @colleagues().size < @min_peers() {
    return Peers { ..@request_peers(hire), description: "" }
  }

  allowed = groups.filter(group => @goes_with(item).all(part => group.title.contains(part.name)))
  large = groups.filter(group => @members(hire, group).size >= @min_peers())
  own = allowed.first_where(group => large.has(group)) else allowed[allowed.size - 1]
  Peers { members: @members(hire, own), description: if own == large[0] { "" } else { own.title } }
}

table Kind             | title: Str {
  missing_prerequisite | "missing prerequisite"
  omission             | "probable omission"
  rare_extra           | "rare extra"
  too_few_peers        | "too few peers"
  late                 | "late"
  not_in_catalog       | "not in catalog"
}

data Finding { kind: Kind, item: Item }

fn World.findings(self, hire: Hire) -> List<Finding> {
  peers_by_item = Item.all.map(item => @item_peers(hire.person, item))
  var findings = List<Finding>()
  for kind in Kind.all {
    for item in Item.all {
      members = peers_by_item[Int(item)].members
      holders = members.count(member => member.has(item))
      share = if members.size < @min_peers() {
        none
      } else {
        some(F64(holders * 100) / F64(members.size))
      }

      is_asked = hire.person.has(item)
      is_needed = hire.person.items().any(other => @depends_on(other, item))
      applies = match kind {
        :missing_prerequisite => is_needed and not is_asked
        :omission => {
          not is_needed and not is_asked and share is some(s) and s >= F64(@common_percent())
        }
        :rare_extra => is_asked and share is some(s) and s <= F64(@rare_percent())
        :too_few_peers => {
          @colleagues().size >= @min_peers()
            and share is none
            and (is_asked or (holders > 0 and not is_needed))
        }
        :late => is_asked and item != uncatalogued and @wait(item) > hire.days_left
        :not_in_catalog => is_asked and item == uncatalogued
      }

      if applies { findings.push(Finding { kind, item }) }
    }
  }

  findings
}

fn World.arrival(self, hire: Hire, item: Item) -> Text {
  if item == uncatalogued { return "delivery time unknown" }

  arrives = "arrives {date(@wait(item))}"
  if @wait(item) <= hire.days_left { return arrives }

  late = "{arrives}, {(@wait(item) - hire.days_left).with_noun("day")} late"
  cause = @needs(item).first_where(needed => {
    @wait(needed) > 0 and @needs(item).all(other => @wait(other) <= @wait(needed))
  }) else return late

  "{late} (waits {@wait(cause).with_noun("day")} for {cause.spelling})"
}

// Names what needs the item directly: the requested items, and then the missing ones.
fn World.needed_by(self, hire: Hire, item: Item) -> Text {
  var order = hire.person.items(), at = 0
  while at < order.size {
    for needed in @needs(order[at]) { order.push_unique(needed) }
    at += 1
  }

  dependents = order.filter(other => @needs(other).has(item)).map(other => other.spelling)
  if dependents.is_empty() { "" } else { "needed by {dependents.join(", ")}" }
}

fn World.finding_cells(self, hire: Hire, finding: Finding) -> List<Text> {
  Finding { kind, item } = finding
  Peers { members, description } = @item_peers(hire.person, item)
  rest = match kind {
    :missing_prerequisite => "{@needed_by(hire, item)}; if added, {@arrival(hire, item)}"
    :omission => "if added, {@arrival(hire, item)}"
    :rare_extra => @needed_by(hire, item)
    :too_few_peers => if hire.person.has(item) { "requested" } else { "not requested" }
    :late | :not_in_catalog => @arrival(hire, item)
  }

  note = if description != "" and rest != "" { "{description}; {rest}" } else { description + rest }
  holders = members.count(member => member.has(item))
  [kind.title, item.spelling, "{holders} of {members.size.with_noun("peer")}", note]
}

fn World.finding_lines(self, hire: Hire) -> Text {
  rows = @findings(hire).map(finding => @finding_cells(hire, finding))
  var lines = ""
  for row in rows {
    cells = List.filled_by(
      row.size,
      at => row[at].pad_end(rows.map(other => other[at].size).max() else 0),
    )
    lines += "  - {cells.join("  ").trim_end()}\n"
  }

  lines
}

fn World.copy_hint(self, hire: Hire) -> Text {
  findings = @findings(hire)
  suspects = @colleagues().filter(colleague => {
    colleague.person.items().any(item => findings.has(Finding { kind: :rare_extra, item }))
      and colleague.person.likeness(hire.person) >= 0.75
  })

  closest = suspects.filter(suspect => {
    suspects.all(
      other => other.person.likeness(hire.person) <= suspect.person.likeness(hire.person)
    )
  })

  source = closest.first() else return ""
  ties = if closest.size > 1 { " or {(closest.size - 1).with_noun("other")} as close" } else { "" }
  (both, either) = source.person.overlap(hire.person)
  "  Possibly copied from p{source.number} ({source.person.profile()}){ties}: "
    + "{both} of {either.with_noun("item")} in common.\n"
}

// Returns how many items are on both people's lists, and how many are on either.
fn Person.overlap(self, other: Person) -> (Int, Int) {
  both = Item.all.count(item => @has(item) and other.has(item))
  (both, Item.all.count(item => @has(item) or other.has(item)))
}

fn Person.likeness(self, other: Person) -> F64 {
  (both, either) = @overlap(other)
  F64(both) / F64(either)
}

fn Person.profile(self) -> Text {
  parts = Part.all.map(part => if @labels.get(part) is :blank {
    "no {part.name}"
  } else {
    @labels.get(part).name
  })

  parts.join(", ")
}

fn World.is_clear(self, hire: Hire) -> Bool {
  @colleagues().size >= @min_peers() and @findings(hire).is_empty()
}

fn World.expected_section(self, hire: Hire) -> Text {
  // A hire who is in the setups too is spelled as they are there.
  name = if hire.number < @staff.size { "p{hire.number}" } else { "P{hire.number}" }
  days = hire.days_left.abs().with_noun("day")
  distance = match hire.days_left.sign() {
    1 => "in {days}"
    0 => "today"
    else => "{days} ago"
  }

  "{name} ({hire.person.profile()}), first day {date(hire.days_left)}, {distance}\n"
    + @request_peers(hire.person).description
    + if @is_clear(hire) { "  Nothing unusual.\n" } else { @finding_lines(hire) + @copy_hint(hire) }
}

// Returns the hires whose requests are checked at the site's desk, or all of them if there's no
// site.
fn World.checked_hires(self, site: Label?) -> List<Hire> {
  named = site else return @distinct_hires()
  @distinct_hires().filter(hire => {
    theirs = hire.person.labels.site
    [named, :blank].has(theirs)
      or @colleagues().all(colleague => colleague.person.labels.site != theirs)
  })
}

fn World.expected_summary(self, checked: [Hire]) -> Text {
  var text = "Checked {checked.size.with_noun("request")} as of {date(0)}: "
    + "{checked.count(hire => not @is_clear(hire))} to look at, "
    + "with {checked.sum(hire => @findings(hire).size).with_noun("finding")}.\n"

  skipped = @distinct_hires().size - checked.size
  if skipped > 0 {
    text += "Skipped {skipped.with_noun("request")} for other sites.\n"
  }

  left_out = @distinct_hires().count(hire => hire.number < @staff.size)
  if left_out > 0 {
    text += "Left out {left_out.with_noun("setup")} of people with pending requests.\n"
  }

  text
}

fn World.expected_last_lines(self) -> Text {
  holders = @colleagues().count(colleague => colleague.person.has(uncatalogued))
  held: List<Text> = if holders > 0 { ["{uncatalogued.spelling} ({holders})"] } else { [] }
  without_items = @colleagues().filter(colleague => colleague.person.items().is_empty())
  last_lines(held, without_items.map(colleague => "p{colleague.number}"))
}

pub fn World.expected_report(self, site: Label? = none) -> Text {
  checked = @checked_hires(site)
  sections = checked.map(hire => @expected_section(hire) + "\n").join("")
  sections + @expected_summary(checked) + @expected_last_lines()
}

const max_listed = 20

pub fn last_lines(held: List<Text>, without_items: List<Text>) -> Text {
  var text = ""
  for (title, entries) in [
    ("Held by colleagues but not in the catalog", held),
    ("Colleagues with no items", without_items),
  ] {
    for at, entry in entries {
      if at == 0 { text += "{title}: {entry}" } else if at < max_listed { text += "; {entry}" }
    }

    if entries.size > max_listed { text += "; and {entries.size - max_listed} more" }
    if entries.size > 0 { text += ".\n" }
  }

  text
}

data Fit { exceptions: Int, line: Text }

// Returns each role, team or site that fits the item, in the order that settles a tie.
fn World.fits(self, item: Item) -> List<Fit> {
  staff = @colleagues().map(colleague => colleague.person)
  var fits = List<Fit>()
  for part in Part.all {
    for label in [Label.a, Label.b] {
      inside = staff.filter(person => person.labels.get(part) == label)
      outside = staff.filter(person => person.labels.get(part) != label)
      if inside.size < @min_peers() or outside.size < @min_peers() { continue }

      held_inside = inside.count(person => person.has(item))
      held_outside = outside.count(person => person.has(item))
      if F64(held_inside * 100) / F64(inside.size) < F64(@common_percent()) { continue }
      if F64(held_outside * 100) / F64(outside.size) > F64(@rare_percent()) { continue }

      line = "{item.spelling} may go with {part.name}: {label.name} "
        + "{held_inside} of {inside.size}, others {held_outside} of {outside.size}.\n"
      exceptions = staff.count(person => person.has(item) != (person.labels.get(part) == label))
      fits.push(Fit { exceptions, line })
    }
  }

  fits
}

pub fn World.expected_suggestions(self) -> Text {
  var text = ""
  for item in catalogued {
    if not @goes_with(item).is_empty() { continue }
    if @fits(item).min_by(fit => fit.exceptions) is some(best) { text += best.line }
  }

  if text.is_empty() { "No suggestions.\n" } else { text }
}

// Today is day 0. It's near a month's end, so that dates cross it.
pub fn date(day: Int) -> Text {
  if 28 + day <= 31 { "2027-01-{28 + day}" } else { "2027-02-{(28 + day - 31).zero_pad(2)}" }
}

fn Label.cell(self) -> Text {
  if self is :blank { "" } else { @name }
}

fn item_cell(items: [Item]) -> Text { items.map(item => item.spelling).join(";") }

// Returns the items that each of this person's rows lists.
fn Person.rows(self) -> List<List<Item>> {
  match @layout {
    :one_row => [@items()]
    :same_row_twice => [@items(), @items()]
    :row_per_item => if @items().is_empty() { [[]] } else { @items().map(item => [item]) }
  }
}

// Each person comes with the cells that start their rows. Everyone's first row is written before
// any later one, which is in capitals.
fn csv_text(heading: Str, people: [(Text, Person)]) -> Text {
  var first_rows = "", later_rows = ""
  for (start, person) in people {
    labels = Part.all.map(part => person.labels.get(part).cell()).join(",")
    for at, items in person.rows() {
      row = "{start},{labels},{item_cell(items)}\n"
      if at == 0 { first_rows += row } else { later_rows += row.upper_ascii() }
    }
  }

  "{heading},role,team,site,items\n{first_rows}{later_rows}"
}

pub fn World.catalog_file(self) -> Text {
  var text: Text = marked_catalog_heading
  for item in catalogued {
    mark = @goes_with(item).map(part => part.name).join(";")
    text += "{item.spelling},{@listing(item).days},{item_cell(@needs(item))},{mark}\n"
  }

  text
}

pub fn World.setups_file(self) -> Text {
  csv_text("person", List.filled_by(@staff.size, at => ("p{at}", @staff[at])))
}

pub fn World.requests_file(self) -> Text {
  csv_text(
    "person,first_day",
    @distinct_hires().map(hire => ("P{hire.number},{date(hire.days_left)}", hire.person)),
  )
}
