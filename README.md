# hirecheck

Managers often request a new hire's equipment and accounts by copying a veteran's setup, oddities
included. hirecheck helps the onboarding desk catch that. It compares each request with what similar
colleagues have, and reports what's probably missing, what's unusual and what can't arrive by the first
day. It changes no files.

## Checking the requests
Build the program, and run it on the example's three files:

    stet build
    tmp/main --requests example/requests.csv --setups example/setups.csv \
      --catalog example/catalog.csv --today 2027-01-08

The [report](example/report.txt) has a section for each hire. This is the first:

    Priya Nair (Engineer, Platform, Oslo), first day 2027-01-18, in 10 days
      Compared with 6 peers: same role and team.
      Widened from: same role, team and site (2).
      - probable omission  Monitor          5 of 6 peers  if added, arrives 2027-01-11
      - rare extra         CAD license      1 of 6 peers
      - rare extra         GPU workstation  1 of 6 peers  needed by CAD license
      - late               CAD license      1 of 6 peers  arrives 2027-01-22, 4 days late (waits 12 days for GPU workstation)
      - late               GPU workstation  1 of 6 peers  arrives 2027-01-20, 2 days late
      Possibly copied from Dana Whitfield (Engineer, Platform, Oslo): 9 of 9 items in common.

Each finding says how many of the hire's [peers](#who-the-peers-are) have the item, and how many were
compared. The last line is only a hint at whose setup the rare extras came from.

| Finding | What it means |
|-|-|
| missing prerequisite | A requested item needs this one, directly or not, and the request lacks it. |
| probable omission | At least 80% of the peers have the item, and the request lacks it. |
| rare extra | The item is requested, and at most 20% of the peers have it. |
| too few peers | The item [goes with a role, team or site](#items-that-go-with-a-role-team-or-site) that too few colleagues share, so check it by hand. |
| late | The item is requested, and would arrive after the first day even if it were ordered today. |
| not in catalog | The item is requested, but the catalog lacks it, so its delivery time is unknown. |

The report ends with a summary. It then lists any uncatalogued items that colleagues hold, and any
colleagues with no items, since those may be mistakes in the setups.

The program exits with 0 if all is clear, 1 if a request has findings or couldn't be compared, 2 if the
input can't be used, and 3 if the report couldn't be written.

## The three files
Each is a UTF-8 CSV file with headings. Columns may come in any order, and other columns are ignored.
The **requests** say what each new hire is to get:

    person,role,team,site,first_day,items
    Quinn Berg,Account manager,Sales,Lisbon,2027-01-13,Badge;Chat;Laptop;CRM;Company phone;Standing desk
    Rui Costa,Engineer,Platform,Lisbon,2027-02-01,Badge;Email;Chat;Laptop;Monitor;VPN;Code repository

The **setups** say what current colleagues have:

    person,role,team,site,items
    Erik Lund,Engineer,Platform,Oslo,Badge;Email;Chat;Laptop;Monitor;VPN;Code repository
    Kemi Obi,Account manager,Sales,Lisbon,Badge;Email;Chat;Laptop;CRM;Headset

The **catalog** says how many calendar days each item takes, counted from when its last prerequisite
arrives:

    item,delivery_days,prerequisites
    Email,0,
    Laptop,5,
    VPN,1,Laptop
    Code repository,1,Email;VPN

Separate the items in a cell with semicolons or line breaks. Case and extra spaces don't matter in a
name. A person may have several rows, such as one for each item.

If a file has a mistake, the program names its line and prints no report. That includes text under a
blank heading, and a ditto mark in place of a value.

## Who the peers are
The peers are the first of these groups that has at least five people:

1. same role, team and site
2. same role and team
3. same role and site
4. same role
5. same team and site
6. same team
7. same site
8. the whole company

The report's "Widened from" line gives the sizes of the groups that were too small. If even the whole
company is too small, the report says so, and the request is only checked against the catalog.

Nobody with a pending request is a peer, since their setup may only be that request, entered early. The
summary says how many such setups were left out.

### Items that go with a role, team or site
A wider group can misjudge an item: the first engineer in Lisbon is compared with engineers in Oslo, who
all have an Oslo badge. To prevent that, mark the item in the catalog's optional `goes_with` column:

    item,delivery_days,prerequisites,goes_with
    Laptop,3,,
    Oslo badge,2,,site
    Lab key,1,,role;site

A marked item is only judged among people who share those things with the hire. For `site`, its peers
are the first of groups 1, 3, 5 and 7 that's large enough.

To find items that are worth marking, add `--suggest`. For the example, its first line is:

    Code repository may go with role: Engineer 6 of 6, others 0 of 5.

## Options
| Option | What it does |
|-|-|
| `--today DATE` | Sets the day that orders are placed. The default is the local date. |
| `--min-peers N` | Sets how many people a group needs. The default is 5. |
| `--common PERCENT` | Sets the share of peers for a probable omission. The default is 80. |
| `--rare PERCENT` | Sets the share of peers for a rare extra. The default is 20. |
| `--site NAME` | Skips the requests for other sites, whose colleagues can still be peers. |
| `--suggest` | Prints suggestions for `goes_with` in place of the report. |

A request whose site is blank, or is one that no colleague has, is checked whichever site is named. With
`--site Lisbon`, the example's report leaves out Priya, and ends:

    Checked 2 requests as of 2027-01-08: 1 to look at, with 5 findings.
    Skipped 1 request for other sites.

[NOTES.md](NOTES.md) has the finer rules.

## Known limits
- People are matched by `person` alone, so two with one name are taken for one, and Zoe and Zoë for two.
  A hire's early setup under another spelling then counts as evidence. Use an e-mail address or a staff
  number if names can't tell people apart.
- A typo or an empty cell in the setups lowers a count, and so can hide an omission.
- A hire with no site isn't told of a missing item that goes with the site, unless it's a prerequisite.
- A request with no items passes if no one item is common among its peers.
- A wider group needn't keep the closer peers. Group 3 drops teammates at other sites, so an item that
  all four of them have can be a rare extra.
- `--site` can't tell a typo from a new site. A mistyped site that a colleague shares passes as a real
  one, and a new site's first hires show at every desk.
- A misspelled `goes_with` heading is an ignored column, which leaves every item unmarked.
- Items that spill into a column with another heading, such as `note`, are ignored with no warning.
- One bare ditto mark (`"`), with an inch mark ending a cell of a later row, can lose a row with no
  warning. So can two bare ditto marks, if a space or other text follows the first or precedes the second.
- A real list or note is refused as ditto marks if it holds both a line break and the file's separator,
  and also begins and ends with one or the other. Begin or end it with a word.
- The time grows with requests times setups. Comparing 500 requests with 100,000 colleagues takes about
  15 seconds and 250 MB. Suggestions for that many take about a second if each has 20 items, and about 6
  seconds and 1.7 GB if each has 200.

## What's proved, and what's only tested
The proofs cover what the program decides, for any people and items once they've been read. They don't
rule out a crash, or good input being refused. These things are proved:

- Each group has exactly the colleagues that its name says, and a blank matches nobody. A request's group
  is the closest that's large enough. A marked item's is the closest such group that shares what it goes
  with, or else the widest that does.
- Exactly the people with pending requests are left out of the evidence. So a request's findings don't
  depend on `--site`, or on what the other requests ask for.
- Each of the six kinds of finding is made exactly when its rule applies, and only once. Nothing is an
  omission or a rare extra on the word of too few peers.
- Each finding's two counts are exact, and no person is counted twice.
- An item's wait is its own delivery time plus its slowest prerequisite's wait.
- A request is skipped exactly when `--site` is given and its site is another that some colleague has, so
  that site's desk checks it. Every other is checked, under the options' thresholds and any `--today`.
- After a check, exit code 0 means that every checked request was compared and has no findings, and 1
  means that at least one wasn't, or has some. A `--site` that's in neither file never gets 0 or 1.
- The lists of uncatalogued items and of colleagues with no items are exact before they're printed.
- Exactly the unmarked catalog items that fit a role, team or site get a suggestion. Its counts are
  exact, and no other fit has fewer exceptions.

These things are only tested:

- Reading the files and options is only tested. That includes refusing bad input, getting each row to its
  person or item, reading marks and finding the local date.
- So is which spellings are the same name. To the proofs, a name that's spelled in two ways is two names.
- So is all the printing: that each request, finding and suggestion appears, in order, with the right
  names and counts. That includes arrival dates, notes, the copy hint and the summary.
- So are the choice between two equally good suggestions, and the exit codes 2 and 3.

Tests also run small generated companies from CSV text to the report and the suggestions, and compare
every character with a plain model's. To check it all, run `stet prove --thorough`, and then
`stet test --thorough --scripts`.
