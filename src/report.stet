// Puts the reviews, or the suggestions, into words.
import printf
import time
import unicode
import ./copying
import ./desk { Desk }
import ./names { Name, matching_key }
import ./peers { Scope }
import ./people { Request, Setup }
import ./review { Finding, Kind, Review }
import ./suggest { Fit }

// How many entries each of the report's last lines may list.
const max_listed = 20

table kind_title(kind: Kind) -> Str {
  :missing_prerequisite => "missing prerequisite"
  :omission             => "probable omission"
  :rare_extra           => "rare extra"
  :too_few_peers        => "too few peers"
  :late                 => "late"
  :not_in_catalog       => "not in catalog"
}

table scope_title(scope: Scope) -> Str {
  :role_team_site => "same role, team and site"
  :role_team      => "same role and team"
  :role_site      => "same role and site"
  :role           => "same role"
  :team_site      => "same team and site"
  :team           => "same team"
  :site           => "same site"
  :everyone       => "whole company"
}

pub fn as_text(desk: Desk, reviews: [Review]) -> Text {
  var text = ""
  for review in reviews { text += section(desk, review) + "\n" }

  text + summary(desk, reviews) + doubtful_setups(desk)
}

pub fn suggestions_as_text(desk: Desk, fits: Map<Name, Fit>) -> Text {
  if fits.is_empty() { return "No suggestions.\n" }

  var text = ""
  for item in fits.keys().sorted_by(item => matching_key(desk.names.spelling(item))) {
    fit = fits[item]
    name = printf.replace_control_chars(desk.names.spelling(fit.name))
    text += "{item_title(desk, item)} may go with {fit.facet.name}: "
      + "{name} {fit.holders.with_commas()} of {fit.members.with_commas()}, "
      + "others {fit.other_holders.with_commas()} of {fit.others.with_commas()}.\n"
  }

  text
}

// An item goes through a table, as a finding's does, which drops its direction marks.
fn item_title(desk: Desk, item: Name) -> Text {
  unicode.format_table([[desk.names.spelling(item)]], []).trim_end()
}

fn section(desk: Desk, review: Review) -> Text {
  var text = printf.replace_control_chars(heading(desk, review.request)) + "\n"
  text += "  {comparison(desk, review)}\n"
  if review.scope is some(scope) and scope != :role_team_site {
    text += "  Widened from: {narrower_groups(desk, review.request, scope)}.\n"
  }

  if review.is_clear() { return text + "  Nothing unusual.\n" }

  rows: List<List<Text>> = explain(desk, review).map(((finding, note)) => {
    counts = "{finding.count.holders.with_commas()} of {finding.count.compared.with_noun("peer")}"
    [kind_title(finding.kind), desk.names.spelling(finding.item), counts, note]
  })

  for line in unicode.format_table(rows, []).lines() { text += "  - {line.trim_end()}\n" }

  if copy_hint(desk, review) is some(hint) { text += "  {printf.replace_control_chars(hint)}\n" }

  text
}

fn introduce(desk: Desk, setup: Setup) -> Text {
  profile = setup.profile
  parts = [(profile.role, "no role"), (profile.team, "no team"), (profile.site, "no site")].map(
    ((part, blank)) => if part is some(name) { desk.names.spelling(name) } else { blank }
  )
  "{desk.names.spelling(setup.person)} ({parts.join(", ")})"
}

fn heading(desk: Desk, request: Request) -> Text {
  days_left = time.days_between(desk.today, request.first_day)
  distance = match days_left {
    0 => "today"
    1.. => "in {days_left.with_noun("day")}"
    else => "{(-days_left).with_noun("day")} ago"
  }

  "{introduce(desk, request.setup)}, first day {request.first_day}, {distance}"
}

fn comparison(desk: Desk, review: Review) -> Text {
  match review.scope {
    some(scope) => "Compared with {review.compared.with_noun("peer")}: {scope_title(scope)}."
    none => "Not compared with peers: {too_few_colleagues(desk)}."
  }
}

fn too_few_colleagues(desk: Desk) -> Text {
  setups = desk.colleagues.setups.size.with_noun("current setup")
  "the whole company has {setups}, and the minimum is {desk.policy.min_peers}"
}

fn narrower_groups(desk: Desk, request: Request, chosen: Scope) -> Text {
  groups = Scope.all[..Int(chosen)].map(scope => {
    "{scope_title(scope)} ({desk.colleagues.count_in(scope, request.setup.profile).with_commas()})"
  })

  groups.join("; ")
}

fn copy_hint(desk: Desk, review: Review) -> Text? {
  extras = review.findings.filter(finding => finding.kind is :rare_extra).map(extra => extra.item)
  source = try copying.likely_source(review.request.setup.items, extras, desk.colleagues.setups)
  others = if source.ties > 0 { " or {source.ties.with_noun("other")} as close" } else { "" }
  "Possibly copied from {introduce(desk, source.setup)}{others}: "
    + "{source.shared} of {source.combined.with_noun("item")} in common."
}

fn summary(desk: Desk, reviews: [Review]) -> Text {
  var text = "Checked {reviews.size.with_noun("request")} as of {desk.today}: "
    + "{reviews.count(review => not review.is_clear()).with_commas()} to look at, "
    + "with {reviews.sum(review => review.findings.size).with_noun("finding")}.\n"
  skipped = desk.skipped_count()
  if skipped > 0 {
    text += "Skipped {skipped.with_noun("request")} for other sites.\n"
  }

  if desk.left_out > 0 {
    text += "Left out {desk.left_out.with_noun("setup")} of people with pending requests.\n"
  }

  text
}

// Lists what may be mistakes in the setups, since they lower counts and so can hide an omission.
fn doubtful_setups(desk: Desk) -> Text {
  items = desk.uncatalogued_items()
    .entry_list()
    .sorted_by(held => { (-held.value, matching_key(desk.names.spelling(held.key))) })

  item_line = list_line("Held by colleagues but not in the catalog", items, held => {
    "{item_title(desk, held.key)} ({held.value.with_commas()})"
  })

  people_line = list_line("Colleagues with no items", desk.colleagues_with_no_items(), person => {
    printf.replace_control_chars(desk.names.spelling(person))
  })

  item_line + people_line
}

// Returns no line if there's nothing to list.
fn list_line<T>(title: Str, entries: [T], describe: fn(T) -> Text) -> Text {
  if entries.is_empty() { return "" }

  var parts = entries.first_items(max_listed).map(entry => describe(entry))
  if entries.size > max_listed {
    parts.push("and {(entries.size - max_listed).with_commas()} more")
  }

  "{title}: {parts.join("; ")}.\n"
}

// Returns the findings by kind and then by item, each with a note that may be empty.
fn explain(desk: Desk, review: Review) -> List<(Finding, Text)> {
  dependents = desk.catalog.dependents(review.request.setup.items)
  findings = review.findings.sorted_by(finding => {
    (Int(finding.kind), matching_key(desk.names.spelling(finding.item)))
  })

  findings.map(finding => {
    parts = [own_group(review, finding), note(desk, review.request, finding, dependents)]
    (finding, parts.filter(text => not text.is_empty()).join("; "))
  })
}

// Names the group that a finding's counts are of, unless it's the request's.
fn own_group(review: Review, finding: Finding) -> Text {
  if finding.count.scope != review.scope and finding.count.scope is some(scope) {
    scope_title(scope)
  } else {
    ""
  }
}

fn note(desk: Desk, request: Request, finding: Finding, dependents: Map<Name, List<Name>>) -> Text {
  needed_by = dependents.get(finding.item).map(items => {
    "needed by {items.map(item => desk.names.spelling(item)).join(", ")}"
  })

  arrives = arrival(desk, request, finding.item)
  match finding.kind {
    :missing_prerequisite => {
      "{needed_by else panic("something needs a prerequisite")}; if added, {arrives}"
    }
    :omission => "if added, {arrives}"
    :rare_extra => needed_by else ""
    :too_few_peers => if request.setup.items.has(finding.item) {
      "requested"
    } else {
      "not requested"
    }
    :late | :not_in_catalog => arrives
  }
}

fn arrival(desk: Desk, request: Request, item: Name) -> Text {
  entry = desk.catalog.entries.get(item) else return "delivery time unknown"
  var text = match desk.today.plus_days(entry.lead_days) {
    some(date) => "arrives {date}"
    none => "arrives after the year 9999"
  }

  days_late = review.days_late(entry.lead_days, desk.today, request.first_day)
  if days_late <= 0 { return text }

  text += ", {days_late.with_noun("day")} late"
  wait = entry.lead_days - entry.delivery_days
  if wait > 0 and desk.catalog.slowest(entry.prerequisites) is some(slowest) {
    text += " (waits {wait.with_noun("day")} for {desk.names.spelling(slowest)})"
  }

  text
}
