// hirecheck --requests FILE --setups FILE --catalog FILE [--site NAME | --suggest]
import cli
import io
import system
import time
import zone
import ./catalog { read_catalog }
import ./desk { Choices, Desk, Input }
import ./names { Name, Names, matching_key }
import ./peers { MinPeers }
import ./people
import ./report
import ./review { Percent, Policy, default_policy }
import ./sheet { Mistake }

type SiteName = Text where not matching_key(it).is_empty(), "can't be blank"

// Compares each new hire's requests with what similar colleagues have. Exits with 0 if all is
// clear, 1 if a request needs a look, and 2 if the input can't be used.
data Options {
  requests: cli.File,  // CSV of person, role, team, site, first_day, items
  setups: cli.File,  // CSV of person, role, team, site, items
  catalog: cli.File,  // CSV of item, delivery_days, prerequisites, and optionally goes_with
  site: SiteName?,  // skip the requests for other sites that have colleagues
  today: time.Date?,  // the day that orders are placed, if not today
  min_peers: MinPeers = default_policy.min_peers,  // widen a peer group smaller than this
  common: Percent = default_policy.common_percent,  // expected at or above this share of peers
  rare: Percent = default_policy.rare_percent,  // rare at or below this share of peers
  suggest: Bool,  // in place of the report, suggest what to put in goes_with
}
  where rare < common, "--rare has to be below --common",
    site is none or not suggest,
    "--site can't be used with --suggest, since all sites share the catalog"

Options is cli.Cli {
  site as "--site NAME", common as "--common PERCENT", rare as "--rare PERCENT"
}

table Exit     | code: u8 {
  clear        | 0
  needs_a_look | 1
  bad_input    | 2
  lost_output  | 3
}

type BadInput { message: Text }

fn read_options() -> Options {
  options = cli.read<Options>("hirecheck", reject_repeats: true)

  // `reject_repeats` only covers the options that take a value.
  if Env.args().count(arg => arg == "--suggest") > 1 {
    fail cli.invalid("hirecheck", "--suggest was given twice")
  }

  options
}

fn read_file<T: Owned>(file: cli.File, parse: fn(Str) -> T fails Mistake) -> T {
  text = io.read_text(file.path()) catch e { fail BadInput { message: "{e.unquoted()}" } }
  parse(text) catch e {
    fail BadInput { message: "{file.text()}: line {e.line}: {e.message}" }
  }
}

fn local_today() -> time.Date {
  here = zone.local(system.time_zone()) catch e {
    fail BadInput { message: "{e}, so give the date with --today" }
  }

  here.to_local(Clock.now()).date
}

spec fn has_site(input: Input, site: Name) -> Bool {
  (any setup in input.setups { setup.profile.site == site })
    or any request in input.requests { request.setup.profile.site == site }
}

// Refuses a site that no row has, since a typo would otherwise skip its way to an all clear.
fn find_site(typed: Str, input: Input) -> Name {
  claim succeeds == (input.names.find(:site, typed) is some(site) and has_site(input, site))
  claim if succeeds { input.names.find(:site, typed) == result }

  if input.names.find(:site, typed) is some(site)
      and (input.setups.any(setup => setup.profile.site == site)
        or input.requests.any(request => request.setup.profile.site == site)) {
    return site
  }

  fail BadInput { message: "--site {typed}: no row of the requests or the setups has that site" }
}

fn load(options: Options) -> Desk {
  // The desk is given all that was read, and follows the options.
  claim before Desk.new(input: given) {
    (last read_catalog returned listed and identical(listed, given.catalog))
      and (last people.read_setups returned held and identical(held, given.setups))
      and (last people.read_requests returned asked and identical(asked, given.requests))
  }

  claim if succeeds {
    result.policy.min_peers == options.min_peers
      and result.policy.common_percent == options.common
      and result.policy.rare_percent == options.rare
      and (options.today is none or options.today == result.today)
  }

  // With --site, the desk has the site that was named, and one of the two files has it too.
  claim if succeeds {
    match options.site {
      some(typed) => result.site is not none and result.site == result.names.find(:site, typed)
      none => result.site is none
    }
  }

  claim before Desk.new(given, chosen) {
    if chosen.site is some(named) { has_site(given, named) }
  }

  // The catalog is read first, so that the report spells items as it does.
  var names = Names()
  catalog = read_file(options.catalog, text => read_catalog(text, edit names))
  setups = read_file(options.setups, text => people.read_setups(text, edit names))
  requests = read_file(options.requests, text => people.read_requests(text, edit names))
  input = Input { names, catalog, setups, requests }

  site = options.site.map(typed => find_site(typed, input))
  policy = Policy {
    min_peers: options.min_peers,
    common_percent: options.common,
    rare_percent: options.rare,
  }

  Desk(input, Choices { policy, today: options.today else local_today(), site })
}

// Returns the outcome's exit code, unless the text couldn't be written.
fn print(text: Str, outcome: Exit) -> u8 {
  io.with_stdout(add => add(text)) catch e {
    return io.report(Exit.lost_output.code, "hirecheck: the report is incomplete: {e}")
  }

  outcome.code
}

fn main() -> u8 {
  // The report is made from the desk that was loaded, and from that desk's own reviews.
  claim before report.as_text(shown_desk, shown_reviews) {
    (last load(_) returned loaded and identical(loaded, shown_desk))
      and (last Desk.reviews(reviewed) returned found
        and identical(reviewed, shown_desk)
        and identical(found[..], shown_reviews))
  }

  // So are the suggestions.
  claim before report.suggestions_as_text(shown_desk, shown_fits) {
    (last load(_) returned loaded and identical(loaded, shown_desk))
      and (last Desk.suggestions(asked) returned found
        and identical(asked, shown_desk)
        and identical(found, shown_fits))
  }

  // Unless the input or the output failed, it exits with 0 for --suggest. Otherwise it exits with 0
  // if every request was compared and has no findings, and with 1 if not.
  claim if result <= 1 {
    any load(given) returned _ {
      if given.suggest {
        result == 0
      } else {
        any Desk.reviews(_) returned found {
          (result == 0) == every one in found { one.scope is not none and one.findings.is_empty() }
        }
      }
    }
  }

  options = read_options() catch e { return cli.report(e) }
  desk = load(options) catch e {
    return io.report(Exit.bad_input.code, "hirecheck: {system.unquoted_line(e.message)}")
  }

  if options.suggest {
    return print(report.suggestions_as_text(desk, desk.suggestions()), :clear)
  }

  reviews = desk.reviews()
  outcome: Exit = if reviews.all(review => review.is_clear()) { :clear } else { :needs_a_look }
  print(report.as_text(desk, reviews), outcome)
}
