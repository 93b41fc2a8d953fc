# Notes

## Open questions about the spec
There are none.

## Rules that must always hold
1. An item is an omission or a rare extra exactly when it has at least the minimum of peers, and either
   most of them have it and the request lacks it, or few of them have it and it's requested. A missing
   prerequisite isn't also an omission.
2. A new hire is compared with the closest group that is large enough. A marked item, which goes with
   a role, team or site, is only ever judged or counted among people who share those with the hire: in
   the closest such group that is large enough, or else the widest. An item's peers, in these rules,
   are the people in its group.
3. A pending request is never evidence, for itself or for another request. Nor is a hire's own setup,
   whichever of the four apostrophes is typed, and even if `--site` skips their request. A colleague,
   in these rules, is someone with a setup and no pending request.
4. Each finding says exactly how many peers have the item, and how many were compared. A person counts
   once, however many rows they have. A suggestion's counts are exact too, and are only of colleagues.
5. A requested item that can't arrive by the first day is always reported, even if a prerequisite is
   the cause.
6. A prerequisite that the request lacks is always reported, and nothing else is called one.
7. A requested item that can't be judged never passes in silence: it's reported as having too few
   peers, or the whole request as not compared.
8. A request counts as skipped exactly when `--site` is given, and the request's site is another that
   some colleague has. Every other request gets its own review, in which no finding is listed twice.
9. A site that's in neither the requests nor the setups never gets an all clear.
10. The report's last two lines account for exactly the colleagues' uncatalogued items and the
    colleagues with no items, and change no finding.
11. A ditto mark that's alone in its cell is never taken for a name, and a pair of bare ones never makes
    a row vanish. The file is refused for one in a column that's read, and for such a pair in any column.
12. Text under a blank heading that follows a filled one never leads to a report.
13. No option is dropped in silence: one that's given twice is refused, even with the same value.

## Other rules
### Files
- A file's cells may be separated by commas, semicolons, tabs or bars. Its headings decide which.
- Quotes follow CSV's rules. So an unquoted inch mark, as in 27" monitor, or a single bare ditto mark
  refuses the file with CSV's own message, except when they come together as in README.md's limits.
- The ditto marks are `"` (which a spreadsheet saves as `""""`), `“`, `”`, `〃` and two apostrophes,
  matched as names are. One that's part of a name, or in a list as in `Laptop;”`, isn't alone in its
  cell, so it's read as it's written. The rule for a pair of bare marks covers the headings too.
- Headings are matched as names are, and spaces, hyphens and underscores don't matter in them.
- A heading or a cell of only spaces or invisible marks is blank. A heading of only hyphens or
  underscores is filled. Columns before the first filled heading are ignored, as row numbers.
- A line with only spaces or empty cells is skipped, even above the headings. One with an invisible mark
  isn't.
- A file is refused if it has a second row of headings, as when two exports are joined, or repeats a
  column that's read.
- A person's rows have to agree on role, team, site and first day, or the file is refused.
- The catalog is refused if it repeats an item, names a prerequisite that it doesn't list, has a
  circle of prerequisites, or has a wait of 10,000 years or more.
- A `goes_with` cell lists any of `role`, `team` and `site`, separated and matched as items are. Any
  other word refuses the file. Prerequisites don't pass marks on, in either direction.

### Names
- Invisible marks don't matter in a name, and the apostrophes ' ‘ ’ and ʼ are one mark. Accents and
  other punctuation do matter. The Turkish i and ı count as one letter, since both can be written I.
- A name is printed as it was first typed, in the catalog, the setups or the requests, in that order.
  Control characters and direction marks become U+FFFD, but an item's invisible direction marks are left
  out.

### Peers and findings
- A blank role, team or site matches nobody, not even another blank.
- A hire's request is checked as it's written, whatever their early setup has.
- Someone with no items counts as a peer, and an item that isn't in the catalog counts as evidence.
- A marked item whose group is too small has "too few peers" if it's requested, or if someone in the
  group has it and it isn't a missing prerequisite. That counts like any finding. If the whole company is
  too small, marks change nothing.
- Waits add up along prerequisites from the day of the check, and a missing prerequisite is timed as if
  it were ordered then. If the first day has passed, all of a request's catalog items are late.

### The report
- Requests come in the file's order, and findings by kind and then by item.
- "Compared with" and "Widened from" describe the request's group. A finding's note begins with its
  item's group if that's another.
- The note on an item to add says when it would arrive. "Needed by" names what needs the item directly:
  the requested items in their order, and then the missing ones. "Waits for" names the slowest direct
  prerequisite, or in a tie the first listed.
- The copy hint names the closest setup in the whole company that has one of the rare extras, if at
  least 75% of the items on either list are on both. In a tie, it names the first in the file.
- The "Checked" line and the choice between exit codes 0 and 1 cover only the checked requests. The
  "Skipped" line comes next. The "Left out" line and the last two cover the whole company.
- In the last two lines, the most held item comes first, ties go by item, and people come in the order
  of their first rows. Each lists 20 at most, and then ends like `; and 2 more.`

### Options
- `--site` is matched like any name, and goes by the site in a hire's request, even if their early setup
  has another. It's refused if it's blank, if no row of the requests or the setups has it, or with
  `--suggest`. A bad row refuses its file, whatever its site.
- `--suggest` loads its input as the report does, so it too needs `--today` if the local time zone
  can't be found. It then exits with 0, and prints `No suggestions.` if nothing fits.
- One role, team or site, never a blank or a combination, fits an unmarked catalog item if it has at
  least `--min-peers` colleagues, and so do all the others together, blanks included. At least `--common`
  percent of its colleagues must have the item, and at most `--rare` percent of the others.
- The suggested fit has the fewest exceptions, which are its colleagues without the item plus the others
  with it. Ties go to role, then team, then site, and then by name.
- `--help` prints the help as soon as it's reached, whatever follows it, even a repeated option.
