// Compares the whole report, from the CSV text on, with the slow model in model.tests.
import ./catalog { read_catalog }
import ./desk { Choices, Input }
import ./model { Label, Small, World, date, last_lines }
import ./names { Names }
import ./review { Policy }
import ./samples { catalog_heading, request_heading, setup_heading }

fn desk_of(world: World, site: Label? = none) -> Desk {
  policy = Policy {
    min_peers: world.min_peers(),
    common_percent: world.common_percent(),
    rare_percent: world.rare_percent(),
  }

  desk_for(world.catalog_file(), world.setups_file(), world.requests_file(), policy, site)
}

fn desk_for(
  catalog_file: Str,
  setups_file: Str,
  requests_file: Str,
  policy: Policy,
  site: Label? = none,
) -> Desk {
  var names = Names()
  catalog = read_catalog(catalog_file, edit names)
  setups = people.read_setups(setups_file, edit names)
  requests = people.read_requests(requests_file, edit names)
  today = time.Date.of(2027, 1, 28) else panic("that's a date")
  site_name = if site is some(label) { names.intern(:site, label.name) } else { none }
  Desk(Input { names, catalog, setups, requests }, Choices { policy, today, site: site_name })
}

fn report_on(desk: Desk) -> Text { as_text(desk, desk.reviews()) }

test "the report agrees with a plain model" (world: World) {
  unmarked = world.without_marks()
  expect report_on(desk_of(unmarked)) == unmarked.expected_report()
}

test "the report agrees with a plain model when items are marked" (world: World) {
  expect report_on(desk_of(world)) == world.expected_report()
}

test "one site's report agrees with a plain model" (world: World) {
  site = each(Label.a, Label.b)
  expect report_on(desk_of(world, site)) == world.expected_report(site)
}

test "the suggestions agree with a plain model" (drawn: World) {
  // Fits are scarce in a drawn company, so it's also tried with no marks and the loosest options.
  loose = drawn.without_marks().with_loosest_options()
  for world in [drawn, loose] {
    desk = desk_of(world)
    expect suggestions_as_text(desk, desk.suggestions()) == world.expected_suggestions()
  }
}

// A World has one uncatalogued item and few people, so this tries the order and length of the
// lists. The letters are in alphabetical order, but only if case is ignored.
const letters: List<Text> =
  "a B c D e F g H i J k L m N o P q R s T u V w X".words().map(l => "{l}")

type Spread = Int where 0 <= it <= 4

test "the last lines are in order, and account for all that they leave out" (
  holders: [Small; 24],
  ranks: [Small; 24],
  spread: Spread,
) {
  // Each letter is an item that one to four people hold, and also someone with no items. They're
  // written in any order, and there are about 20 or else just a few.
  count = each(spread, 19 + spread)
  written = List.filled_by(count, at => at).sorted_by(at => ranks[at])
  var setups: Text = setup_heading
  for at in written {
    setups += "{letters[at]},,,,\n"
    for holder in 0..=holders[at] { setups += "p{holder},,,,Dock;{letters[at]}\n" }
  }

  var uncatalogued = List<Text>()
  for held_by in reverse 1..=4 {
    for at in 0..count {
      if holders[at] + 1 == held_by { uncatalogued.push("{letters[at]} ({held_by})") }
    }
  }

  catalog = catalog_heading + "Dock,1,\n"
  desk = desk_for(catalog, setups, request_heading, review.default_policy)
  expect report_on(desk)
    == "Checked 0 requests as of {date(0)}: 0 to look at, with 0 findings.\n"
      + last_lines(uncatalogued, written.map(at => letters[at]))
}
