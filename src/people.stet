// Current setups and pending requests, and how they're read.
import time
import ./headings { Columns }
import ./names { Name, Names }
import ./sheet { Row }

// A part that was left blank is none.
pub data Profile { role: Name?, team: Name?, site: Name? }

// The parts of a profile that an item can go with, in the order that settles a tie.
pub type Facet = role | team | site

pub fn Profile.get(self, facet: Facet) -> Name? {
  match facet {
    :role => @role
    :team => @team
    :site => @site
  }
}

// What one person has, or has asked for.
pub data Setup { person: Name, profile: Profile, items: Set<Name> }

pub data Request { setup: Setup, first_day: time.Date }

const setup_columns = Columns { required: ["person", "role", "team", "site", "items"] }

const request_columns = Columns {
  required: ["person", "role", "team", "site", "first_day", "items"],
}

pub spec fn has_each_person_once(setups: [Setup]) -> Bool {
  setups.all_distinct(setup => setup.person)
}

// Returns one setup for each person, in the file's order.
pub fn read_setups(text: Str, edit names: Names) -> List<Setup> {
  claim if succeeds { has_each_person_once(result) }

  var setups = Map<Name, Setup>()
  sheet.each_row(text, setup_columns, row => {
    invariant every person, kept in setups { kept.person == person }

    setup = read_setup(row, edit names)
    if edit setups.get(setup.person) is some(earlier) {
      earlier.merge(setup, row)
    } else {
      setups[setup.person] = setup
    }
  })

  setups.values()
}

// Returns one request for each person, in the file's order.
pub fn read_requests(text: Str, edit names: Names) -> List<Request> {
  claim if succeeds { result.all_distinct(request => request.setup.person) }

  var requests = Map<Name, Request>()
  sheet.each_row(text, request_columns, row => {
    invariant every person, kept in requests { kept.setup.person == person }

    setup = read_setup(row, edit names)
    first_day = time.Date.parse(row.cell("first_day"))
      else fail row.mistake("first_day has to be a date, written like 2027-01-18")

    if edit requests.get(setup.person) is some(earlier) {
      if first_day != earlier.first_day {
        fail row.mistake("{row.cell("person")} has another first day in an earlier row")
      }

      earlier.setup.merge(setup, row)
    } else {
      requests[setup.person] = Request { setup, first_day }
    }
  })

  requests.values()
}

fn read_setup(row: Row, edit names: Names) -> Setup {
  Setup {
    person: row.required_name(edit names, :person),
    profile: Profile {
      role: row.name(edit names, :role),
      team: row.name(edit names, :team),
      site: row.name(edit names, :site),
    },
    items: row.items(edit names, "items"),
  }
}

// Asset systems often export a row for each item, and that person still has to count only once.
fn Setup.merge(edit self, later: Setup, row: Row) {
  claim fails == (later.profile != old @profile)
  claim @person == old @person and @profile == old @profile
  claim if succeeds {
    every item: Name {
      @items.has(item) == ((old @items).has(item) or later.items.has(item))
    }
  }

  if later.profile != @profile {
    fail row.mistake("{row.cell("person")} has another role, team or site in an earlier row")
  }

  @items.add_all(later.items)
}
