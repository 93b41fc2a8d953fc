# Reviews

## 2027-01-09, at 907345a
**No bug found.**

### What I tried
- 4,000 generated companies against a model of my own, which agreed on every group, finding, count,
  arrival date, suggestion and exit code. They had up to 60 colleagues, marks, prerequisites, blanks,
  early setups, split rows, all four separators, varied spellings, extreme thresholds and `--site`.
- Odd files: a byte-order mark, other line ends and encodings, control characters, ditto marks, and
  files that were empty, cut short, swapped, linked or piped. Also the report as its own input.
- Odd values for `--site`, dates and delivery days, nine settings of the time zone, and lost output.
- Size: 500 requests against 100,000 colleagues with every kind of mark took 13 s, and 2 million setup
  rows 3.5 s. A chain of 100,000 prerequisites, and a file with 16,000 columns, took under a second.

### For the owner to decide
These follow the rules as they're written, but in each a request that needs a look gets exit code 0.
The worst comes first. Setups and catalog are the example's, with `--today 2027-01-08`, unless given.

1. **A request with a mistyped site falls between the desks.** Bo's request,
   `Bo,Engineer,Platform,Lisboa,2027-01-09,Laptop`, has 7 findings. `--site Lisbon` and `--site Oslo`
   both count it as "for other sites", and exit with 0. So does `--site Lisbon` if a site is `TBD` or
   a curly ditto mark (”). Should the "Skipped" line name the sites, or should every desk check a
   request whose site no colleague has, as it does a blank one?
2. **A misspelled `goes_with` heading turns every mark off in silence,** since other columns are
   ignored. Five Oslo engineers have an Oslo badge and five Lisbon sellers a Lisbon badge, both marked
   `site`. A Lisbon engineer who asks for the Oslo badge gets 2 findings, but "Nothing unusual." if the
   heading is `goes-with` or `GoesWith`. Should a near miss refuse the file?
3. **A second `--site` replaces the first.** With only Priya's Oslo request, `--site Oslo --site Lisbon`
   skips it and exits with 0. The report doesn't say which site it checked. Should that be refused?
4. **One typo in the setups makes a mistyped `--site` pass.** If a colleague's site is `Lisboa`, then
   `--site Lisboa` skips Quinn's Lisbon request, checks 0 requests, and exits with 0.
5. **A hire with no site is never told of a missing item that goes with the site.** With the badges
   in 2, an engineer with a blank site who asks for no badge gets "Nothing unusual.", though every
   colleague has one. Should the report say that those items weren't judged?
6. **The accepted limit for ditto marks also covers one ditto mark and an inch mark.** If Bo's `note`
   is `"` and Cy's, on the next line, is `wants a 27"`, then Cy's request vanishes. NOTES.md says that
   a single mark and an unquoted inch mark each refuse the file, but together they don't. A space after
   the first of two ditto marks loses the row too, as README.md says.

I also saw these limits, which README.md or NOTES.md already gives as settled. Two hires with the same
name, profile and first day become one request, so one's items hide the other's omissions. A colleague
with a hire's name is left out. Zoë's early setup is evidence for Zoe. An item that all four teammates
have isn't missed once widening drops them.
