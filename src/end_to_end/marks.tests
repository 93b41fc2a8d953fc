// Items that the catalog marks as going with a role, team or site.
import server/scenarios { CommandResult }
import ../samples { marked_catalog_heading, request_heading, setup_heading }
import ./harness { Files, refusal, run_check, two_sites }

with scenarios

test "a badge is judged among the people at the hire's site" {
  requests = request_heading
    + "Ann,Engineer,Core,Lisbon,2027-02-01,Laptop;VPN;Lisbon badge\n"
    + "Bo,Engineer,Core,Lisbon,2027-02-01,Laptop;VPN;Oslo badge\n"
    + "Cy,Engineer,Core,Oslo,2027-02-01,Laptop;VPN\n"
  expected = """
    Ann (Engineer, Core, Lisbon), first day 2027-02-01, in 24 days
      Compared with 5 peers: same role and team.
      Widened from: same role, team and site (0).
      Nothing unusual.

    Bo (Engineer, Core, Lisbon), first day 2027-02-01, in 24 days
      Compared with 5 peers: same role and team.
      Widened from: same role, team and site (0).
      - probable omission  Lisbon badge  5 of 5 peers  same site; if added, arrives 2027-01-10
      - rare extra         Oslo badge    0 of 5 peers  same site
      Possibly copied from Dana (Engineer, Core, Oslo) or 4 others as close: 3 of 3 items in common.

    Cy (Engineer, Core, Oslo), first day 2027-02-01, in 24 days
      Compared with 5 peers: same role, team and site.
      - probable omission  Oslo badge  5 of 5 peers  if added, arrives 2027-01-10

    Checked 3 requests as of 2027-01-08: 2 to look at, with 3 findings.

    """
  expect run_check(Files { ..two_sites, requests })
    == CommandResult { exit_code: 1, stdout: expected }
}

test "an item whose own group is too small is reported, but isn't judged" {
  items = """
    Laptop,3,,
    Core login,1,,team
    Core drive,4,Core login,team
    Core pager,2,,team
    Web drive,1,,team

    """
  setups = """
    Dana,Engineer,Core,Lisbon,Laptop;Core drive;Core login;Core pager
    Erik,Engineer,Core,Lisbon,Laptop;Core drive;Core login
    Farah,Engineer,Core,Lisbon,Laptop;Core drive;Core login
    Gil,Engineer,Core,Lisbon,Laptop;Core drive;Core login
    Ivo,Engineer,Web,Oslo,Laptop;Web drive
    Jo,Engineer,Web,Oslo,Laptop;Web drive
    Kemi,Engineer,Web,Oslo,Laptop;Web drive
    Luis,Engineer,Web,Oslo,Laptop;Web drive
    Mei,Engineer,Web,Oslo,Laptop;Web drive
    Ann,Engineer,Core,Oslo,Laptop;Core drive

    """
  files = Files {
    catalog: marked_catalog_heading + items,
    setups: setup_heading + setups,
    requests: request_heading + "Ann,Engineer,Core,Oslo,2027-01-11,Laptop;Core drive\n",
  }

  expected = """
    Ann (Engineer, Core, Oslo), first day 2027-01-11, in 3 days
      Compared with 5 peers: same role and site.
      Widened from: same role, team and site (0); same role and team (4).
      - missing prerequisite  Core login  4 of 4 peers  same team; needed by Core drive; if added, arrives 2027-01-09
      - too few peers         Core drive  4 of 4 peers  same team; requested
      - too few peers         Core pager  1 of 4 peers  same team; not requested
      - late                  Core drive  4 of 4 peers  same team; arrives 2027-01-13, 2 days late (waits 1 day for Core login)

    Checked 1 request as of 2027-01-08: 1 to look at, with 4 findings.
    Left out 1 setup of people with pending requests.

    """
  expect run_check(files) == CommandResult { exit_code: 1, stdout: expected }
}

test "each mark has its own group, which a prerequisite doesn't share" {
  catalog = """
    Goes With,item,delivery_days,prerequisites
    ,Laptop,3,
     Site ; ROLE;site;,Lab key,1,
    site,Lisbon badge,2,
    site,Parking,1,Permit
    ,Permit,2,
    ,Locker,1,Lisbon badge

    """
  setups = """
    Dana,Engineer,Core,Oslo,Laptop
    Erik,Engineer,Core,Oslo,Laptop
    Farah,Engineer,Core,Oslo,Laptop
    Gil,Tester,Core,Lisbon,Laptop;Lisbon badge;Locker
    Hana,Tester,Core,Lisbon,Laptop;Lisbon badge;Locker
    Ida,Tester,Core,Lisbon,Laptop;Lisbon badge;Locker;Parking
    Ivo,Engineer,Web,Lisbon,Laptop;Lab key;Parking
    Jo,Engineer,Web,Lisbon,Laptop;Lab key;Parking
    Kemi,Seller,Sales,Lisbon,Laptop;Parking
    Luis,Seller,Sales,Lisbon,Laptop;Parking

    """
  files = Files {
    catalog,
    setups: setup_heading + setups,
    requests: request_heading + "Ann,Engineer,Core,Lisbon,2027-02-01,Laptop;Lab key;Parking\n",
  }

  expected = """
    Ann (Engineer, Core, Lisbon), first day 2027-02-01, in 24 days
      Compared with 3 peers: same role and team.
      Widened from: same role, team and site (0).
      - missing prerequisite  Permit        0 of 3 peers  needed by Parking; if added, arrives 2027-01-10
      - probable omission     Lisbon badge  3 of 3 peers  same team and site; if added, arrives 2027-01-10
      - rare extra            Parking       1 of 3 peers  same team and site
      - too few peers         Lab key       2 of 2 peers  same role and site; requested
      Possibly copied from Ivo (Engineer, Web, Lisbon) or 1 other as close: 3 of 3 items in common.

    Checked 1 request as of 2027-01-08: 1 to look at, with 4 findings.

    """
  expect run_check(files, "--min-peers 3 --rare 35")
    == CommandResult { exit_code: 1, stdout: expected }
}

test "a hire with no site has no peers for a badge" {
  setups = """
    Noor,Seller,Sales,,Laptop;Oslo badge
    Omar,Seller,Sales,,Laptop;Oslo badge
    Pia,Seller,Sales,,Laptop;Oslo badge
    Rui,Seller,Sales,,Laptop;Oslo badge
    Sam,Seller,Sales,,Laptop;Oslo badge

    """
  requests = request_heading
    + "Ann,Engineer,Core,,2027-02-01,Laptop;VPN;Oslo badge\n"
    + "Bo,Engineer,Core,,2027-02-01,Laptop;VPN\n"
  files = Files { ..two_sites, setups: two_sites.setups + setups, requests }
  expected = """
    Ann (Engineer, Core, no site), first day 2027-02-01, in 24 days
      Compared with 5 peers: same role and team.
      Widened from: same role, team and site (0).
      - too few peers  Oslo badge  0 of 0 peers  same site; requested

    Bo (Engineer, Core, no site), first day 2027-02-01, in 24 days
      Compared with 5 peers: same role and team.
      Widened from: same role, team and site (0).
      Nothing unusual.

    Checked 2 requests as of 2027-01-08: 1 to look at, with 1 finding.

    """
  expect run_check(files) == CommandResult { exit_code: 1, stdout: expected }
}

test "marks change nothing if the whole company is too small" {
  requests = request_heading + "Ann,Engineer,Core,Oslo,2027-01-09,Oslo badge\n"
  files = Files { ..two_sites, requests }
  expected = """
    Ann (Engineer, Core, Oslo), first day 2027-01-09, in 1 day
      Not compared with peers: the whole company has 10 current setups, and the minimum is 11.
      - late  Oslo badge  0 of 0 peers  arrives 2027-01-10, 1 day late

    Checked 1 request as of 2027-01-08: 1 to look at, with 1 finding.

    """
  expect run_check(files, "--min-peers 11") == CommandResult { exit_code: 1, stdout: expected }
}

test "a comma between marks refuses the catalog" {
  catalog =
    marked_catalog_heading + "Laptop,3,,\nOslo badge,2,,site\nLisbon badge,2,,\"team, site\"\n"
  expect run_check(Files { ..two_sites, catalog }) == refusal(
    "catalog: line 4: goes_with can only list role, team and site, separated by semicolons"
  )
}

test "a hyphen or a missing underscore in a heading doesn't turn the marks off" {
  request = "Bo,Engineer,Core,Lisbon,2027-02-01,Laptop;VPN;Oslo badge\n"
  expected = """
    Bo (Engineer, Core, Lisbon), first day 2027-02-01, in 24 days
      Compared with 5 peers: same role and team.
      Widened from: same role, team and site (0).
      - probable omission  Lisbon badge  5 of 5 peers  same site; if added, arrives 2027-01-10
      - rare extra         Oslo badge    0 of 5 peers  same site
      Possibly copied from Dana (Engineer, Core, Oslo) or 4 others as close: 3 of 3 items in common.

    Checked 1 request as of 2027-01-08: 1 to look at, with 2 findings.

    """
  catalog = two_sites.catalog.replace("goes_with", each("goes-with", "GoesWith"))
  expect run_check(Files { ..two_sites, catalog, requests: request_heading + request })
    == CommandResult { exit_code: 1, stdout: expected }

  respelled = Files {
    ..two_sites,
    catalog: two_sites.catalog.replace("delivery_days", "Delivery-Days").replace("_", "-"),
    requests: "person,role,team,site,FirstDay,items\n{request}",
  }

  expect run_check(respelled) == CommandResult { exit_code: 1, stdout: expected }
}
