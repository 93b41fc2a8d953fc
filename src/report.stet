// Puts the reviews, or the suggestions, into words. Functions here return lines, and a `Page` makes
// them safe to print.
import time
import unicode
import ./copying
import ./desk { Desk }
import ./names { Name }
import ./page { Page }
import ./peers { Scope }
import ./people { Request, Setup }
import ./review { Finding, Kind, Review }
import ./suggest { Fit }

// How many entries each of the report's last lines may list.
const max_listed = 20

const direction_marks: List<Text> = ["\u{200e}", "\u{200f}", "\u{61c}"]

table kind_title(kind: Kind) -> Str {
  :missing_prerequisite => "missing prerequisite"
  :omission             => "probable omission"
  :rare_extra           => "rare extra"
  :too_few_peers        => "too few peers"
  :late                 => "late"
  :not_in_catalog       => "not in catalog"
}

table scope_title(scope: Scope) -> Str {
  :role_team_site => "same role, team and site"
  :role_team      => "same role and team"
  :role_site      => "same role and site"
  :role           => "same role"
  :team_site      => "same team and site"
  :team           => "same team"
  :site           => "same site"
  :everyone       => "whole company"
}

pub fn as_text(desk: Desk, reviews: [Review]) -> Text {
  var page = Page()
  for review in reviews {
    page.add_lines(section(desk, review))
    page.add_line("")
  }

  page.add_lines(summary(desk, reviews) + doubtful_setups(desk))
  page.into_text()
}

pub fn suggestions_as_text(desk: Desk, fits: Map<Name, Fit>) -> Text {
  var page = Page()
  if fits.is_empty() { page.add_line("No suggestions.") }

  for item in fits.keys().sorted_by(item => desk.names.sort_key(item)) {
    page.add_line(suggestion(desk, item, fits[item]))
  }

  page.into_text()
}

fn suggestion(desk: Desk, item: Name, fit: Fit) -> Text {
  "{item_title(desk, item)} may go with {fit.facet.name}: {desk.names.spelling(fit.name)} "
    + "{fit.holders.with_commas()} of {fit.members.with_commas()}, "
    + "others {fit.other_holders.with_commas()} of {fit.others.with_commas()}."
}

// The table of findings leaves out direction marks, so other lines do too, for an item to look the
// same in both.
fn item_title(desk: Desk, item: Name) -> Text {
  var title: Text = desk.names.spelling(item)
  for mark in direction_marks {
    if title.contains(mark) { title = title.replace(mark, "") }
  }

  title.trim_end_chars(" ")
}

fn section(desk: Desk, review: Review) -> List<Text> {
  var lines: List<Text> = [heading(desk, review.request), "  {comparison(desk, review)}"]
  if review.scope is some(scope) and scope != :role_team_site {
    lines.push("  Widened from: {narrower_groups(desk, review.request, scope)}.")
  }

  if review.is_clear() {
    lines.push("  Nothing unusual.")
  } else {
    lines.append(findings_table(desk, review))
    if copy_hint(desk, review) is some(hint) { lines.push("  {hint}") }
  }

  lines
}

fn findings_table(desk: Desk, review: Review) -> List<Text> {
  rows: List<List<Text>> = explain(desk, review).map(((finding, note)) => {
    counts = "{finding.count.holders.with_commas()} of {finding.count.compared.with_noun("peer")}"
    [kind_title(finding.kind), desk.names.spelling(finding.item), counts, note]
  })

  unicode.format_table(rows, []).lines().map(line => "  - {line.trim_end()}")
}

fn introduce(desk: Desk, setup: Setup) -> Text {
  profile = setup.profile
  parts = [(profile.role, "no role"), (profile.team, "no team"), (profile.site, "no site")].map(
    ((part, blank)) => if part is some(name) { desk.names.spelling(name) } else { blank }
  )
  "{desk.names.spelling(setup.person)} ({parts.join(", ")})"
}

fn heading(desk: Desk, request: Request) -> Text {
  days_left = time.days_between(desk.today, request.first_day)
  distance = match days_left {
    0 => "today"
    1.. => "in {days_left.with_noun("day")}"
    else => "{(-days_left).with_noun("day")} ago"
  }

  "{introduce(desk, request.setup)}, first day {request.first_day}, {distance}"
}

fn comparison(desk: Desk, review: Review) -> Text {
  match review.scope {
    some(scope) => "Compared with {review.compared.with_noun("peer")}: {scope_title(scope)}."
    none => "Not compared with peers: {why_not_compared(desk)}."
  }
}

fn why_not_compared(desk: Desk) -> Text {
  setups = desk.colleagues.setups.size.with_noun("current setup")
  "the whole company has {setups}, and the minimum is {desk.policy.min_peers}"
}

fn narrower_groups(desk: Desk, request: Request, chosen: Scope) -> Text {
  groups = Scope.all[..Int(chosen)].map(scope => {
    "{scope_title(scope)} ({desk.colleagues.count_in(scope, request.setup.profile).with_commas()})"
  })

  groups.join("; ")
}

fn copy_hint(desk: Desk, review: Review) -> Text? {
  extras = review.findings.filter(finding => finding.kind is :rare_extra).map(extra => extra.item)
  source = try copying.likely_source(review.request.setup.items, extras, desk.colleagues.setups)
  others = if source.ties > 0 { " or {source.ties.with_noun("other")} as close" } else { "" }
  "Possibly copied from {introduce(desk, source.setup)}{others}: "
    + "{source.shared} of {source.combined.with_noun("item")} in common."
}

fn summary(desk: Desk, reviews: [Review]) -> List<Text> {
  checked = "Checked {reviews.size.with_noun("request")} as of {desk.today}: "
    + "{reviews.count(review => not review.is_clear()).with_commas()} to look at, "
    + "with {reviews.sum(review => review.findings.size).with_noun("finding")}."
  var lines: List<Text> = [checked]
  skipped = desk.skipped_count()
  if skipped > 0 {
    lines.push("Skipped {skipped.with_noun("request")} for other sites.")
  }

  if desk.left_out > 0 {
    lines.push("Left out {desk.left_out.with_noun("setup")} of people with pending requests.")
  }

  lines
}

// Lists what may be mistakes in the setups, since they lower counts and so can hide an omission.
fn doubtful_setups(desk: Desk) -> List<Text> {
  items = desk.uncatalogued_items()
    .entry_list()
    .sorted_by(held => (-held.value, desk.names.sort_key(held.key)))

  item_line = list_line("Held by colleagues but not in the catalog", items, held => {
    "{item_title(desk, held.key)} ({held.value.with_commas()})"
  })

  people_line = list_line("Colleagues with no items", desk.colleagues_with_no_items(), person => {
    desk.names.spelling(person)
  })

  item_line + people_line
}

// Returns no line if there's nothing to list.
fn list_line<T>(title: Str, entries: [T], describe: fn(T) -> Text) -> List<Text> {
  if entries.is_empty() { return [] }

  var parts = entries.first_items(max_listed).map(entry => describe(entry))
  if entries.size > max_listed {
    parts.push("and {(entries.size - max_listed).with_commas()} more")
  }

  ["{title}: {parts.join("; ")}."]
}

// Returns the findings by kind and then by item, each with a note that may be empty.
fn explain(desk: Desk, review: Review) -> List<(Finding, Text)> {
  dependents = desk.catalog.dependents(review.request.setup.items)
  findings =
    review.findings.sorted_by(finding => { (Int(finding.kind), desk.names.sort_key(finding.item)) })

  findings.map(finding => {
    parts = [own_group(review, finding), note(desk, review.request, finding, dependents)]
    (finding, parts.filter(text => not text.is_empty()).join("; "))
  })
}

// Names the group that a finding's counts are of, unless it's the request's.
fn own_group(review: Review, finding: Finding) -> Text {
  if finding.count.scope != review.scope and finding.count.scope is some(scope) {
    scope_title(scope)
  } else {
    ""
  }
}

fn note(desk: Desk, request: Request, finding: Finding, dependents: Map<Name, List<Name>>) -> Text {
  item = finding.item
  match finding.kind {
    :missing_prerequisite => {
      "{needed_by(desk, dependents[item])}; if added, {arrival(desk, request, item)}"
    }
    :omission => "if added, {arrival(desk, request, item)}"
    :rare_extra => if dependents.get(item) is some(items) { needed_by(desk, items) } else { "" }
    :too_few_peers => if request.setup.items.has(item) { "requested" } else { "not requested" }
    :late | :not_in_catalog => arrival(desk, request, item)
  }
}

fn needed_by(desk: Desk, dependents: [Name]) -> Text {
  "needed by {dependents.map(item => desk.names.spelling(item)).join(", ")}"
}

fn arrival(desk: Desk, request: Request, item: Name) -> Text {
  entry = desk.catalog.entries.get(item) else return "delivery time unknown"
  var text = match desk.today.plus_days(entry.lead_days) {
    some(date) => "arrives {date}"
    none => "arrives after the year 9999"
  }

  days_late = review.days_late(entry.lead_days, desk.today, request.first_day)
  if days_late <= 0 { return text }

  text += ", {days_late.with_noun("day")} late"
  wait = entry.lead_days - entry.delivery_days
  if wait > 0 and desk.catalog.slowest(entry.prerequisites) is some(slowest) {
    text += " (waits {wait.with_noun("day")} for {desk.names.spelling(slowest)})"
  }

  text
}
