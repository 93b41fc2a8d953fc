// What each item needs first, how long it takes to arrive, and who it goes with.
import graph
import ./headings { Columns }
import ./names { Name, Names, matching_key }
import ./peers { Mark, unmarked }
import ./people { Facet }
import ./sheet { Mistake, Row }

// The limit is the span of the calendar, from the year 0 to the year 9999.
pub type Days = Int where 0 <= it <= 3_652_424

// `lead_days` is the whole wait: the slowest prerequisite's, and then the item's own delivery.
pub data Entry { delivery_days: Days, prerequisites: List<Name>, lead_days: Days, mark: Mark }

pub type Catalog {
  pub readonly entries: Map<Name, Entry> = Map(),
  // The marks that items have, so that a review only counts the groups that it needs.
  pub readonly marks: Set<Mark> = Set.of([unmarked]),
}
  claim every _, entry in @entries { has_right_lead(entry, @entries) }
  claim @marks.has(unmarked) and every _, entry in @entries { @marks.has(entry.mark) }

// An item waits for every one of its prerequisites, and no longer than for the slowest.
spec fn has_right_lead(entry: Entry, entries: Map<Name, Entry>) -> Bool {
  wait = entry.lead_days - entry.delivery_days
  (every needed in entry.prerequisites { entries.get(needed) is some(e) and e.lead_days <= wait })
    and (wait == 0 or any needed in entry.prerequisites {
      entries.get(needed) is some(e) and e.lead_days == wait
    })
}

spec fn Catalog.lists(
  self,
  item: Name,
  delivery_days: Days,
  prerequisites: [Name],
  mark: Mark,
) -> Bool {
  @entries.get(item) is some(entry)
    and entry.delivery_days == delivery_days
    and entry.prerequisites == prerequisites
    and entry.mark == mark
}

pub fn Catalog.new() -> Catalog { Catalog {} }

// The prerequisites have to be added first. Returns false, and adds nothing, if the whole wait is
// longer than the calendar.
pub fn Catalog.add(
  edit self,
  item: Name,
  delivery_days: Days,
  take prerequisites: List<Name>,
  mark: Mark,
) -> Bool {
  require not @entries.has(item)

  // The item is kept as it's given, and no other item changes.
  claim if result { @lists(item, delivery_days, old prerequisites, mark) }
  claim every other: Name {
    other == item or @entries.get(other) == (old @entries).get(other)
  }

  // Only a wait that's too long is refused.
  claim result == every needed in old prerequisites {
    (old @entries).get(needed) is some(entry) and entry.lead_days + delivery_days <= 3_652_424
  }

  claim if not result { identical(self, old self) }

  wait = if @slowest(prerequisites) is some(slowest) { @entries[slowest].lead_days } else { 0 }
  lead_days = Days.of(wait + delivery_days) else return false
  @entries[item] = Entry { delivery_days, prerequisites, lead_days, mark }
  @marks.add(mark)
  true
}

pub fn Catalog.prerequisites(self, item: Name) -> List<Name> {
  claim if @entries.get(item) is some(entry) {
    result == entry.prerequisites
  } else {
    result.is_empty()
  }

  if @entries.get(item) is some(entry) { entry.prerequisites } else { [] }
}

// An item that isn't in the catalog is unmarked.
pub fn Catalog.mark(self, item: Name) -> Mark {
  claim if @entries.get(item) is some(entry) { result == entry.mark } else { result == unmarked }

  @entries.get(item)?.mark else unmarked
}

// The items have to be in the catalog, as every prerequisite is.
pub fn Catalog.slowest(self, items: [Name]) -> Name? {
  items.max_by(item => @entries[item].lead_days)
}

// Whether these items could be delivered with nothing added.
pub spec fn Catalog.is_complete(self, items: Set<Name>) -> Bool {
  every item in items {
    every needed in @prerequisites(item) { items.has(needed) }
  }
}

// Returns the items and all that they need, however indirectly.
pub fn Catalog.with_prerequisites(self, items: Set<Name>) -> Set<Name> {
  claim result.has_all(items) and @is_complete(result)

  // Nothing is added that the items could do without.
  claim every order: Set<Name> {
    if order.has_all(items) and @is_complete(order) { order.has_all(result) }
  }

  found = graph.reachable(items.keys(), item => @prerequisites(item))
  prove every order: Set<Name> {
    if order.has_all(items) and @is_complete(order) { order.has_all(found) }
  } by {
    search_stays_inside(self, found.keys(), order, found.size)
  }

  found
}

// A search that starts inside a complete order, and only follows prerequisites, never leaves it.
proof fn search_stays_inside(catalog: Catalog, found: [Name], order: Set<Name>, count: Int) {
  require 0 <= count <= found.size, catalog.is_complete(order)
  require every at, item in found {
    order.has(item) or any earlier in 0..at { catalog.prerequisites(found[earlier]).has(item) }
  }

  claim every at in 0..count { order.has(found[at]) }

  if count > 0 { search_stays_inside(catalog, found, order, count - 1) }
}

// For each prerequisite of these items, however indirect, returns the ones that need it directly.
pub fn Catalog.dependents(self, items: Set<Name>) -> Map<Name, List<Name>> {
  var dependents = Map<Name, List<Name>>()
  for item in @with_prerequisites(items) {
    for needed in @prerequisites(item) { dependents.get_or_insert(needed, []).push(item) }
  }

  dependents
}

const columns = Columns {
  required: ["item", "delivery_days", "prerequisites"],
  optional: ["goes_with"],
}

// A row of the file, whose prerequisites may be in later rows.
type Listing { line: Int, delivery_days: Days, prerequisites: List<Name>, mark: Mark }

pub fn read_catalog(text: Str, edit names: Names) -> Catalog {
  from_listings(read_listings(text, edit names), names)
}

fn from_listings(listings: Map<Name, Listing>, names: Names) -> Catalog {
  // Each item has the days, the prerequisites and the mark of its own row.
  claim if succeeds {
    every item, _ in result.entries {
      listings.get(item) is some(row)
        and result.lists(item, row.delivery_days, row.prerequisites, row.mark)
    }
  }

  var catalog = Catalog()
  for item in delivery_order(listings, names) {
    listing = listings[item]
    if not catalog.add(item, listing.delivery_days, listing.prerequisites, listing.mark) {
      fail Mistake {
        line: listing.line,
        message: "with its prerequisites, {names.spelling(item)} takes over 10,000 years",
      }
    }
  }

  catalog
}

fn read_listings(text: Str, edit names: Names) -> Map<Name, Listing> {
  var listings = Map<Name, Listing>()
  sheet.each_row(text, columns, row => {
    item = row.required_name(edit names, :item)
    if row.cell("item").find_in(sheet.item_separators) is not none {
      fail row.mistake("an item's name can't have a semicolon or a line break")
    }

    if listings.get(item) is some(earlier) {
      fail row.mistake("{row.cell("item")} is already listed on line {earlier.line}")
    }

    delivery_days = parse_days(row.cell("delivery_days"))
      else fail row.mistake("delivery_days has to be a whole number of days, under 10,000 years")
    prerequisites = row.items(edit names, "prerequisites").into_list()
    listings[item] = Listing {
      line: row.line(),
      delivery_days,
      prerequisites,
      mark: read_mark(row),
    }
  })

  listings
}

fn read_mark(row: Row) -> Mark {
  cell = row.optional_cell("goes_with") else return unmarked
  var facets = List<Facet>()
  for typed in cell.split_in(sheet.item_separators) {
    word = matching_key(typed)
    if word.is_empty() { continue }

    facet = Facet.from_name(word)
      else fail row.mistake("goes_with can only list role, team and site, separated by semicolons")
    facets.push(facet)
  }

  Mark { role: facets.has(:role), team: facets.has(:team), site: facets.has(:site) }
}

fn parse_days(text: Str) -> Days? { Days.of(try text.to_int()) }

// Puts each item after its prerequisites.
fn delivery_order(listings: Map<Name, Listing>, names: Names) -> List<Name> {
  var edges = List<(Name, Name)>()
  for item, listing in listings {
    for needed in listing.prerequisites {
      if not listings.has(needed) {
        fail Mistake {
          line: listing.line,
          message: "the prerequisite {names.spelling(needed)} isn't in the catalog",
        }
      }

      edges.push((item, needed))
    }
  }

  match graph.dependency_order(listings.keys(), edges) {
    :sorted(order) => order
    :cycle(items) => {
      circle = (items + [items[0]]).map(item => names.spelling(item)).join(" needs ")
      fail Mistake {
        line: listings[items[0]].line,
        message: "the prerequisites go in a circle: {circle}",
      }
    }
  }
}
