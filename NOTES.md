# Notes

## Open questions about the spec
- **Which peer group is closest?** We take role to matter most, then team, then site. Once the role
  has to be dropped, the hire is compared with people in other jobs, so expect more rare extras.
- **What are "large enough", "probable" and "rare"?** By default 5 peers, at least 80% of them, and
  at most 20% of them. With those, an oddity that only one veteran has is always rare.
- **Do delivery times add up along prerequisites?** We assume so: an item's delivery starts when the
  last of its prerequisites has arrived. If they're ordered side by side, we warn too often.
- **Are they calendar days or working days, and from when?** Calendar days, from the day of the
  check, since we take "pending" to mean that nothing has been ordered.
- **What if a new hire is also among the current setups?** That setup may only be the request,
  entered early, so it's left out altogether. Their request is checked as it's written.
- **Should a wider group keep the closer peers?** It doesn't always. Going from "same role and team"
  to "same role and site" drops teammates at other sites, so an item that all four of them have can
  be a rare extra, "0 of 5 peers". Groups that only grow would keep them, but would be larger.
- **Is someone with no items a peer?** We count them. If a blank means "not recorded", they hide
  omissions: an item that five people have, beside two blanks, is only 5 of 7.
- **Will thousands of hires be compared with a very large group at once?** We assume not. Each is
  counted afresh, so 3,000 hires against all of 100,000 colleagues take a minute. Hires with the same
  role, team and site could share one count.

## Rules that must always hold
1. Nothing is called an omission or a rare extra on the word of fewer peers than the minimum.
2. A new hire is compared with the closest group that is large enough.
3. A pending request is never evidence, for itself or for another request. Nor is a hire's own setup,
   whichever of the four apostrophes is typed.
4. Each finding says exactly how many peers have the item, and how many were compared. A person counts
   once, however many rows they have.
5. Every item that most peers have and the request lacks is reported, and so is every requested item
   that few have. Nothing else is called an omission or a rare extra.
6. A requested item that can't arrive by the first day is always reported, even if a prerequisite is
   the cause.
7. A prerequisite that the request lacks is always reported, and nothing else is called one.
8. Every request gets its own review, in which no finding is listed twice.
9. A pair of ditto marks, each alone in its cell, never makes a row vanish: the file is refused.
10. The report's last two lines account for exactly the colleagues' uncatalogued items and the
    colleagues with no items, and change no finding.

## Other rules
- A file's cells may be separated by commas, semicolons, tabs or bars. Its headings decide which.
- Quotes follow CSV's rules, so an unquoted inch mark, as in 27" monitor, refuses the file.
- The rule for ditto marks covers every cell, even in the headings or an unused column. Marks that
  break another of CSV's rules instead, as a single one does, are refused with that rule's message.
- Lines with only spaces or empty cells are skipped, even above the headings.
- A file with a second row of headings, as when two exports are joined, is refused.
- A file with two columns of the same name is refused if that column is a needed one.
- Since case doesn't matter, the Turkish i and ı count as one letter: both can be written I.
- People are matched by `person` alone. Zoe and Zoë are two people, so a hire's early setup under the
  other spelling counts as evidence.
- A blank role, team or site matches nobody, not even another blank.
- A person's rows have to agree on role, team, site and first day, or the file is refused.
- The catalog is refused if it repeats an item, names a prerequisite that it doesn't list, has a
  circle of prerequisites, or has a wait of 10,000 years or more.
- Setups may hold items that aren't in the catalog. They count as evidence like any other.
- An item that's both a missing prerequisite and a probable omission is reported once, as the first.
- Only requested items are reported as late. For an item to add, the note says when it would arrive.
- A missing prerequisite is timed as if it were ordered today.
- "Needed by" names what needs the item directly: the requested items in their order, and then the
  missing ones. "Waits for" names the slowest direct prerequisite, or in a tie the first listed.
- Nothing can arrive by a first day that has passed, so all of that request's catalog items are late.
- The copy hint names the closest setup in the whole company that has one of the rare extras, if at
  least 75% of the items on either list are on both. In a tie, it names the first in the file.
- Requests are reported in the file's order, and findings by kind and then by item.
