# Reviews

## 2027-01-09, at 907345a
**No bug found.**

### What I tried
- 4,000 generated companies against a model of my own, which agreed on every group, finding, count,
  arrival date, suggestion and exit code. They had up to 60 colleagues, marks, prerequisites, blanks,
  early setups, split rows, all four separators, varied spellings, extreme thresholds and `--site`.
- Odd files: a byte-order mark, other line ends and encodings, control characters, ditto marks, and
  files that were empty, cut short, swapped, linked or piped. Also the report as its own input.
- Odd values for `--site`, dates and delivery days, nine settings of the time zone, and lost output.
- Size: 500 requests against 100,000 colleagues with every kind of mark took 13 s, and 2 million setup
  rows 3.5 s. A chain of 100,000 prerequisites, and a file with 16,000 columns, took under a second.

### For the owner to decide
These follow the rules as they're written, but in each a request that needs a look gets exit code 0.
The worst comes first. Setups and catalog are the example's, with `--today 2027-01-08`, unless given.

1. **A request with a mistyped site falls between the desks.** Bo's request,
   `Bo,Engineer,Platform,Lisboa,2027-01-09,Laptop`, has 7 findings. `--site Lisbon` and `--site Oslo`
   both count it as "for other sites", and exit with 0. So does `--site Lisbon` if a site is `TBD` or
   a curly ditto mark (”). Should the "Skipped" line name the sites, or should every desk check a
   request whose site no colleague has, as it does a blank one?
2. **A misspelled `goes_with` heading turns every mark off in silence,** since other columns are
   ignored. Five Oslo engineers have an Oslo badge and five Lisbon sellers a Lisbon badge, both marked
   `site`. A Lisbon engineer who asks for the Oslo badge gets 2 findings, but "Nothing unusual." if the
   heading is `goes-with` or `GoesWith`. Should a near miss refuse the file?
3. **A second `--site` replaces the first.** With only Priya's Oslo request, `--site Oslo --site Lisbon`
   skips it and exits with 0. The report doesn't say which site it checked. Should that be refused?
4. **One typo in the setups makes a mistyped `--site` pass.** If a colleague's site is `Lisboa`, then
   `--site Lisboa` skips Quinn's Lisbon request, checks 0 requests, and exits with 0.
5. **A hire with no site is never told of a missing item that goes with the site.** With the badges
   in 2, an engineer with a blank site who asks for no badge gets "Nothing unusual.", though every
   colleague has one. Should the report say that those items weren't judged?
6. **The accepted limit for ditto marks also covers one ditto mark and an inch mark.** If Bo's `note`
   is `"` and Cy's, on the next line, is `wants a 27"`, then Cy's request vanishes. NOTES.md says that
   a single mark and an unquoted inch mark each refuse the file, but together they don't. A space after
   the first of two ditto marks loses the row too, as README.md says.

I also saw these limits, which README.md or NOTES.md already gives as settled. Two hires with the same
name, profile and first day become one request, so one's items hide the other's omissions. A colleague
with a hire's name is left out. Zoë's early setup is evidence for Zoe. An item that all four teammates
have isn't missed once widening drops them.

## 2027-01-09, second review, at b2992dc
**No bug found.**

### What I tried
- The parts of the report that the first review doesn't name: the copy hint and its ties, "needed by",
  "waits for", the layout and the last two lines. On 3,000 generated companies, every character agreed
  with a model of my own. They had up to 70 items and 150 colleagues, names in five scripts, accents
  typed both ways, shuffled columns, and items named like headings or holding quotes and separators.
- 20,000 randomly damaged copies of the example's files. None panicked, each refusal named its file,
  and Python's CSV reader found no ragged row or lost request in those that were accepted.
- Every way to put one, two or three bare ditto marks in three rows, with each separator. All 6,244
  files were refused.
- Files in the shapes that a spreadsheet saves, which I wrote by script. Odd file names, misused
  options, one file given as both requests and setups, and setups replaced during a run.
- Other shapes of large input: 100,000 requests against 50 colleagues took 2 s, 2 million rows in
  Cyrillic 6 s, and a catalog with 2 million prerequisites under a second. The slowest was 26 s, for 500
  requests against 100,000 colleagues who each had three items of their own.

### For the owner to decide
The first review's six gaps are still open. These four also follow the written rules, and give exit
code 0 where a request needs a look. The worst comes first, and the defaults are as above.

7. **Items that spill into columns with no heading are dropped in silence,** since other columns are
   ignored. Under the headings `person,role,team,site,first_day,items,,` give Bo, a Platform engineer in
   Lisbon who starts on 2027-01-18, Rui's items and then `,GPU workstation,CAD license`. He gets "Nothing
   unusual.", but 4 findings if they're in the `items` cell. A spreadsheet that splits at both commas and
   semicolons does this to every row. With the example's requests and setups split that way, only Badge
   is read, and 10 findings become none. Should text under a blank heading refuse the file?
8. **A ditto mark that a spreadsheet saved is taken for a name.** It's saved as `""""`, which is good
   CSV. README.md says that ditto marks refuse a file, and neither of its two limits covers this one.
   - Five engineers each have a row like `A,Engineer,Core,Oslo,Laptop`, and under it
     `"""",Engineer,Core,Oslo,VPN`. A request for just a laptop is "Compared with 6 peers" and gets
     "Nothing unusual.", with no hint. With the names written out, VPN is an omission at 5 of 5.
   - A request with that mark for its role, team and site is compared with the whole company. Under a
     Platform engineer in Lisbon, `Badge;Email;Chat;Laptop` then passes, in place of 3 omissions.

   Should a person, role, team or site that's only a ditto mark refuse the file?
9. **A request with no items can pass.** If three peers have only a MacBook and three only a ThinkPad,
   no item is common. So `Bo,Engineer,Core,Oslo,2027-01-09,` gets "Nothing unusual.", though he starts
   the next day with nothing. Colleagues with no items are listed. Should such a request be flagged too?
10. **A second `--requests` replaces the first,** as `--site` does in 3. With Priya's request in one file
    and Rui's in another, only Rui is checked, and nothing says that a file wasn't read. Should any
    repeated option be refused?
