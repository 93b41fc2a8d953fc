# Notes

## Open questions about the spec
There are none.

## Rules that must always hold
1. An item is an omission or a rare extra exactly when it has at least the minimum of peers, and either
   most of them have it and the request lacks it, or few of them have it and it's requested. A missing
   prerequisite isn't also an omission.
2. A new hire is compared with the closest group that is large enough. A marked item, which goes with
   a role, team or site, is only ever judged or counted among people who share those with the hire: in
   the closest such group that is large enough, or else the widest. An item's peers, in these rules,
   are the people in its group.
3. A pending request is never evidence, for itself or for another request. Nor is a hire's own setup,
   whichever of the four apostrophes is typed, and even if `--site` skips their request. A colleague,
   in these rules, is someone with a setup and no pending request.
4. Each finding says exactly how many peers have the item, and how many were compared. A person counts
   once, however many rows they have. A suggestion's counts are exact too, and are only of colleagues.
5. A requested item that can't arrive by the first day is always reported, even if a prerequisite is
   the cause.
6. A prerequisite that the request lacks is always reported, and nothing else is called one.
7. A requested item that can't be judged never passes in silence: it's reported as having too few
   peers, or the whole request as not compared.
8. A request counts as skipped exactly when `--site` is given, and the request's site is another that
   some colleague has. Every other request gets its own review, in which no finding is listed twice.
9. A site that's in neither the requests nor the setups never gets an all clear.
10. The report's last two lines account for exactly the colleagues' uncatalogued items and the
    colleagues with no items, and change no finding.
11. A ditto mark that's alone in its cell is never taken for a name, and a pair of bare ones never makes
    a row vanish. The file is refused for one in a column that's read, and for such a pair in any column.
12. Text under a blank heading that follows a filled one never leads to a report.
13. No option is dropped in silence: one that's given twice is refused.

## Other rules
- A file's cells may be separated by commas, semicolons, tabs or bars. Its headings decide which.
- Quotes follow CSV's rules. So an unquoted inch mark, as in 27" monitor, refuses the file, and so does
  a single bare ditto mark, each with CSV's own message. But when the ditto mark comes first and the
  inch mark ends a cell of a later row, CSV reads them as the quotes around one cell, and a row can be
  lost. The owner has accepted that limit.
- The rule for a pair of bare ditto marks covers the headings too.
- A ditto mark in a list of items, as in `Laptop;”`, isn't alone in its cell, so it's an item's name.
- Lines with only spaces or empty cells are skipped, even above the headings.
- A heading of only spaces or invisible marks is blank, and a cell like that under it isn't text.
  A heading of only hyphens or underscores is filled.
- A file with a second row of headings, as when two exports are joined, is refused.
- A file with two columns of the same name is refused if that column is a needed one, or is the
  catalog's `goes_with`.
- Since case doesn't matter, the Turkish i and ı count as one letter: both can be written I.
- People are matched by `person` alone. Zoe and Zoë are two people, so a hire's early setup under the
  other spelling counts as evidence.
- A blank role, team or site matches nobody, not even another blank. So a hire with no site has no
  peers for an item that goes with the site, and it's only reported if the request has or needs it.
- A person's rows have to agree on role, team, site and first day, or the file is refused.
- The catalog is refused if it repeats an item, names a prerequisite that it doesn't list, has a
  circle of prerequisites, or has a wait of 10,000 years or more.
- Role matters most, then team, then site. Once the role has to be dropped, the hire is compared with
  people in other jobs, so expect more rare extras.
- A wider group needn't keep the closer peers. Going from "same role and team" to "same role and site"
  drops teammates at other sites, so an item that all four of them have can be a rare extra.
- A pending hire's setup is left out altogether, since it may only be the request, entered early.
  Their request is checked as it's written.
- Someone with no items counts as a peer, so an item that five people have, beside two blanks, is
  only 5 of 7.
- Setups may hold items that aren't in the catalog. They count as evidence like any other.
- An item that's both a missing prerequisite and a probable omission is reported once, as the first.
- "Pending" means that nothing has been ordered, so waits are counted from the day of the check. They
  add up along prerequisites, even for items that could be ordered side by side.
- Only requested items are reported as late. For an item to add, the note says when it would arrive.
- A missing prerequisite is timed as if it were ordered today.
- "Needed by" names what needs the item directly: the requested items in their order, and then the
  missing ones. "Waits for" names the slowest direct prerequisite, or in a tie the first listed.
- Nothing can arrive by a first day that has passed, so all of that request's catalog items are late.
- The copy hint names the closest setup in the whole company that has one of the rare extras, if at
  least 75% of the items on either list are on both. In a tie, it names the first in the file.
- Requests are reported in the file's order, and findings by kind and then by item.
- `--site` goes by the site in a hire's request, even if their early setup has another. A site that's
  only in such a setup can still be named.
- The "Left out" line covers the whole company, even with `--site`, and comes after the "Skipped" line.
- `--help` prints the help as soon as it's reached, whatever follows it, even a repeated option.
- A suggestion names one role, team or site, and never a combination such as "role;site".
- `--suggest` loads its input as the report does, so it too needs `--today` if the local time zone
  can't be found.
