# hirecheck

Compares each new hire's equipment and account requests with what similar colleagues have. It reports
probable omissions, rare extras, missing prerequisites and items that can't arrive by the first day,
each with how many peers have the item and how many were compared.

## Running it

    stet build
    tmp/main --requests example/requests.csv --setups example/setups.csv \
      --catalog example/catalog.csv --today 2027-01-08

The [report](example/report.txt) begins:

    Priya Nair (Engineer, Platform, Oslo), first day 2027-01-18, in 10 days
      Compared with 6 peers: same role and team.
      Widened from: same role, team and site (2).
      - probable omission  Monitor          5 of 6 peers  if added, arrives 2027-01-11
      - rare extra         CAD license      1 of 6 peers
      - rare extra         GPU workstation  1 of 6 peers  needed by CAD license
      - late               CAD license      1 of 6 peers  arrives 2027-01-22, 4 days late (waits 12 days for GPU workstation)
      - late               GPU workstation  1 of 6 peers  arrives 2027-01-20, 2 days late
      Possibly copied from Dana Whitfield (Engineer, Platform, Oslo): 9 of 9 items in common.

| Option | Default | Meaning |
|-|-|-|
| `--site NAME` | every site | skip the requests for [other sites](#checking-one-site) that have colleagues |
| `--today DATE` | the local date | the day that orders are placed |
| `--min-peers N` | 5 | a smaller peer group is widened |
| `--common PERCENT` | 80 | an item is a probable omission if at least this share of peers have it |
| `--rare PERCENT` | 20 | an item is a rare extra if at most this share of peers have it |
| `--suggest` | | print [suggestions for `goes_with`](#suggesting-marks) in place of the report |

An option that's given twice is refused, even with the same value.

It exits with 0 if all is clear, 1 if a request has findings or couldn't be compared, 2 if the input
can't be used, and 3 if the report couldn't be written. It changes no files.

### Checking one site
`--site NAME` checks that site's requests, and skips those for other sites. A request whose site is
blank, or is one that no colleague has, is checked whichever site is named. The setup of someone with
a pending request doesn't count for that. With `--site Lisbon`, the example's report leaves out Priya,
and ends:

    Checked 2 requests as of 2027-01-08: 1 to look at, with 5 findings.
    Skipped 1 request for other sites.

The "Checked" line and the choice between exit codes 0 and 1 cover only the checked requests. The
evidence is the same as without the option: colleagues at other sites can be peers, and skipped hires
can't. The lines about the setups still cover the whole company, and a bad row still refuses its file,
whatever its site.

NAME is matched like any name in the files. There's no report, and the exit code is 2, if it's blank,
if no row of the requests or the setups has that site, or if `--suggest` is given too.

The input can't tell a typo from a new site. So a mistyped site that a colleague shares passes as a
real one, and a new site's first hires show at every desk.

## The input
Three UTF-8 CSV files with headings. Columns may come in any order, and others are ignored. In a
heading, case, spaces, hyphens (-) and underscores don't matter, so `goes-with` and `GoesWith` are both
`goes_with`. Any other misspelling of it is an ignored column, which leaves every item unmarked.

| File | Columns |
|-|-|
| `--requests` | `person`, `role`, `team`, `site`, `first_day` (as 2027-01-18), `items` |
| `--setups` | `person`, `role`, `team`, `site`, `items` |
| `--catalog` | `item`, `delivery_days`, `prerequisites`, and optionally `goes_with` |

Separate the items in a cell with semicolons or line breaks. In any name, case, extra spaces and
invisible marks don't matter, and the apostrophes ' ‘ ’ and ʼ are one mark. Accents and other
punctuation do matter. A person may have several rows, such as one for each item, so **`person` has to
tell people apart**: use an e-mail address or a staff number if two share a name.

**Text under a blank heading refuses a file,** since it may be items that a spreadsheet split off at a
semicolon. Empty cells are fine there, and columns before the first filled heading are ignored, since
exports put row numbers in them. Items that spill under a named column, such as `note`, are ignored
with no warning.

**A cell that holds only a ditto mark refuses a file,** if it's in one of the columns above. The marks
are `"` (which a spreadsheet saves as `""""`), `“`, `”`, `〃` and two apostrophes, matched as names are.
A name that merely contains one, such as `27" monitor`, is fine.

**Bare ditto marks (") refuse a file in any column,** since CSV takes a pair of them for the quotes
around one long cell, and a row would be lost. The rule is that a cell is refused if its text holds
both a line break and the file's separator, and also both begins and ends with one or the other. Other
cells of several lines are read. The input can't always settle what was meant, so the rule has a limit
each way:
- A real list or note of that shape is refused too. Begin or end it with a word.
- A mark is only recognized if it's alone in its cell. With a space or other text after the first
  mark, or before the second, the rows can still be read as one, with no warning.

## How it decides
The peers are the first of these groups that has enough people:

1. same role, team and site
2. same role and team
3. same role and site
4. same role
5. same team and site
6. same team
7. same site
8. the whole company

Nobody with a pending request is a peer. If even the whole company is too small, the report says so,
and checks only the catalog.

An item's delivery starts when its last prerequisite has arrived, and takes `delivery_days` calendar
days. Arriving on the first day is on time. A requested item that isn't in the catalog is reported,
since its delivery time is unknown.

A typo or an empty cell in the setups lowers a count, and so can hide an omission. The checker doesn't
guess what was meant, but ends the report with each of these lines that has something to list:

    Held by colleagues but not in the catalog: Pager (3); Laptop, VPN (1); VNP (1).
    Colleagues with no items: Ida; Hal.

They cover the whole company, except the setups of people with pending requests, and change no finding
or exit code. The number is how many people hold the item. The most held comes first, ties go by item,
and people come in the order of their first rows. A line lists 20 at most, and then ends like
`; and 2 more.`

## Items that go with a role, team or site
Widening can misjudge an item: the first engineer in Lisbon is compared with engineers in Oslo, who
all have an Oslo badge. To prevent that, mark the item in the catalog's `goes_with` column:

    item,delivery_days,prerequisites,goes_with
    Laptop,3,,
    Lisbon badge,2,,site
    Core drive,4,,team
    Lab key,1,,role;site

A cell lists any of `role`, `team` and `site`, separated and matched as items are. Any other word, or
a second such column, refuses the file. Prerequisites don't pass marks on, in either direction.

A marked item has its own group: the first of the eight that's large enough and whose name includes
everything in the cell. For `site`, those are groups 1, 3, 5 and 7. If none is large enough, it's the
widest of them. Every finding about the item gives that group's counts, and its note begins with the
group's name unless that's the request's group:

    - probable omission  Lisbon badge  5 of 5 peers  same site; if added, arrives 2027-01-10
    - too few peers      Core drive    4 of 4 peers  same team; requested
    - too few peers      Core pager    1 of 4 peers  same team; not requested

If the group is too small, the item is neither an omission nor a rare extra. It's reported as `too few
peers` if it's requested, or if someone in the group has it and it isn't a missing prerequisite. That
counts in the summary and the exit code like any finding. "Compared with" and "Widened from" still
describe the request's group. If the whole company is too small, marks change nothing.

### Suggesting marks
`--suggest` reads and checks the same three files, prints suggestions in place of the report, and exits
with 0 if that succeeds. For the example above, it prints:

    Code repository may go with role: Engineer 6 of 6, others 0 of 5.
    CRM may go with role: Account manager 5 of 5, others 0 of 6.
    Headset may go with role: Account manager 4 of 5, others 1 of 6.
    Monitor may go with role: Engineer 5 of 6, others 1 of 5.
    VPN may go with role: Engineer 6 of 6, others 0 of 5.

One role, team or site, never a blank, fits an unmarked catalog item if:
- it has at least `--min-peers` colleagues, and there are at least that many others, blanks included
- at least `--common` percent of its colleagues have the item, and at most `--rare` percent of the
  others do

Each item's line gives the fit with the fewest exceptions: its colleagues without the item, plus the
others with it. Ties go to role, then team, then site, and then by name. Pending hires aren't counted.
If nothing fits, it prints `No suggestions.`

## What's proved, and what's tested
The proofs cover what the checker decides, for any people and catalog items once they've been read.
Reading the files and printing the report are only tested. The proofs also don't rule out a crash, or
good input being refused.

Proved about the peers:
- Each of the eight groups has exactly the colleagues that its name says, and a blank matches nobody.
- A request's group is the closest one with at least the minimum, and unmarked items are judged in it.
  It has no other jobs in it while enough colleagues have the hire's role.
- A marked item's group is the closest large enough one whose people all share what the item goes
  with, or else the widest such group.
- Anyone with a pending request is left out of the evidence, and nobody else is. So a request's
  findings don't depend on `--site`, or on what the other requests ask for.

Proved about the findings:
- Each finding's two counts are exact for its item's group. No person is counted twice, and no request
  gets the same finding twice.
- An item is a rare extra or an omission exactly when it meets the threshold in a group with at least
  the minimum, except that a missing prerequisite isn't also an omission. With the default options, a
  requested item that at most one person in such a group has is always a rare extra.
- An item has "too few peers" exactly when its group is too small, and either it's requested, or
  someone in the group has it and it isn't a missing prerequisite. If the whole company is too small,
  the request is "not compared" instead.
- An item's days, prerequisites and mark are those that were read from its own row. Its wait is its
  own delivery time plus its slowest prerequisite's wait.
- A requested item is late exactly when its wait ends after the first day, and "not in catalog" exactly
  when the catalog lacks it.
- The missing prerequisites are exactly those that a request needs and lacks, however indirect.

Proved about a run:
- With `--site`, a request is counted as skipped exactly when its site is another that some colleague
  has, and every other is checked. So a skipped request is checked by the desk of a site where a
  colleague works. Without the option, all are checked.
- If `--site` names a site that's in neither the requests nor the setups, there's no report, and never
  an exit code of 0 or 1.
- Each checked request gets its own findings, under the options' thresholds and any `--today`.
- After a check, exit code 0 means that every checked request was compared and has no findings, and 1
  means that at least one wasn't compared, or has some. With `--suggest`, it's never 1.
- The lists behind "Held by colleagues but not in the catalog" and "Colleagues with no items" have
  exactly those items and people, once each, and each item's number of holders is exact.
- Exactly the unmarked catalog items that have a fit get a suggestion. Its four counts are exact and
  leave out pending hires, and no other fit has fewer exceptions.

Only tested:
- Reading the files and options, and finding the local date. That includes that each file is used for
  what its option says, that every row reaches its person or the catalog, that a `goes_with` cell
  becomes the right mark, which spellings are the same heading, and that ditto marks, text under a
  blank heading and repeated options are refused.
- Which spellings are the same name, in the files or after `--site`. To the proofs, a name that's
  spelled in two ways is two names. So a hire's own setup can still count as evidence, and can then
  make a mistyped site pass as a real one.
- That every checked request and finding is printed, in order, under the right name and with the right
  counts. The same goes for the suggestions.
- The rest of the report: arrival dates, days late and other notes, the "Widened from" counts, the copy
  hint, the "Checked", "Skipped" and "Left out" lines, and sorting the last two lines and cutting them
  short at 20.
- Which of two equally good fits is suggested.
- The exit codes 2 and 3.

Tests run generated companies from CSV text to the report and the suggestions, and compare every
character with a plain model's. They're small, with up to three requests and five items, and include
marked items, people with several rows, first days that have passed and reports for one site.

The time grows with requests times setups. Comparing each of 500 requests with all of 100,000
colleagues takes about 15 seconds and 250 MB, and 3,000 requests take a minute or more. Suggestions
for 100,000 colleagues, 2,000 items and 1,000 teams take about a second if each person has 20 items,
and about 6 seconds and 1.7 GB if each has 200.
