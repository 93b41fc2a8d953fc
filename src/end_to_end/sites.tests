// Checking one site's requests with --site.
import server/scenarios { CommandResult }
import ../samples { request_heading }
import ./harness { Files, example, one_site, refusal, run_check, two_sites }

with scenarios

const clear_in_lisbon = "Ann,Seller,Sales,Lisbon,2027-02-01,Laptop;Lisbon badge\n"
const late_in_oslo = "Bo,Engineer,Core,Oslo,2027-01-10,Laptop;Oslo badge\n"
const one_request_each = request_heading + clear_in_lisbon + late_in_oslo

test "the example gives the summary for one site in README.md" {
  expect run_check(example, "--site Lisbon").stdout.ends_with(
    "Checked 2 requests as of 2027-01-08: 1 to look at, with 5 findings.\n"
      + "Skipped 1 request for other sites.\n"
  )
}

test "another site's findings don't reach this site's report or exit code" {
  files = Files { ..two_sites, requests: one_request_each }
  expected = """
    Ann (Seller, Sales, Lisbon), first day 2027-02-01, in 24 days
      Compared with 5 peers: same role, team and site.
      Nothing unusual.

    Checked 1 request as of 2027-01-08: 0 to look at, with 0 findings.
    Skipped 1 request for other sites.

    """
  expect run_check(files, "--site Lisbon") == CommandResult { stdout: expected }
}

test "--site is matched as a name, and a person's rows are skipped as one request" {
  more = "Ann,Seller,Sales,Lisbon,2027-02-01,VPN\nCy,Seller,Sales,Austin,2027-02-01,Laptop\n"
  files = Files { ..two_sites, requests: one_request_each + more }
  expected = """
    Bo (Engineer, Core, Oslo), first day 2027-01-10, in 2 days
      Compared with 5 peers: same role, team and site.
      - probable omission  VPN     5 of 5 peers  if added, arrives 2027-01-12, 2 days late (waits 3 days for Laptop)
      - late               Laptop  5 of 5 peers  arrives 2027-01-11, 1 day late

    Cy (Seller, Sales, Austin), first day 2027-02-01, in 24 days
      Compared with 5 peers: same role and team.
      Widened from: same role, team and site (0).
      Nothing unusual.

    Checked 2 requests as of 2027-01-08: 1 to look at, with 2 findings.
    Skipped 1 request for other sites.

    """
  typed = each(" OSLO ", "\u{200e}oslo\u{a0}")
  expect run_check(files, "--site '{typed}'") == CommandResult { exit_code: 1, stdout: expected }
}

test "a request with no site is checked too, and peers may be at other sites" {
  requests = request_heading
    + "Di,Engineer,Core,,2027-02-01,Laptop;VPN\n"
    + late_in_oslo
    + "Cy,Engineer,Core,Lisbon,2027-02-01,Laptop\n"
  files = Files { ..two_sites, requests }
  expected = """
    Di (Engineer, Core, no site), first day 2027-02-01, in 24 days
      Compared with 5 peers: same role and team.
      Widened from: same role, team and site (0).
      Nothing unusual.

    Cy (Engineer, Core, Lisbon), first day 2027-02-01, in 24 days
      Compared with 5 peers: same role and team.
      Widened from: same role, team and site (0).
      - probable omission  Lisbon badge  5 of 5 peers  same site; if added, arrives 2027-01-10
      - probable omission  VPN           5 of 5 peers  if added, arrives 2027-01-12

    Checked 2 requests as of 2027-01-08: 1 to look at, with 2 findings.
    Skipped 1 request for other sites.

    """
  expect run_check(files, "--site Lisbon") == CommandResult { exit_code: 1, stdout: expected }
}

test "every desk checks a mistyped site, even if the hire's early setup has it" {
  setups = two_sites.setups + "Bo,Engineer,Core,Lisboa,Laptop\n"
  requests = request_heading
    + clear_in_lisbon
    + "Bo,Engineer,Core,Lisboa,2027-01-10,Laptop\nCy,Engineer,Core,Oslo,2027-01-10,Laptop\n"
  files = Files { ..two_sites, setups, requests }
  mistyped = """
    Bo (Engineer, Core, Lisboa), first day 2027-01-10, in 2 days
      Compared with 5 peers: same role and team.
      Widened from: same role, team and site (0).
      - probable omission  VPN     5 of 5 peers  if added, arrives 2027-01-12, 2 days late (waits 3 days for Laptop)
      - late               Laptop  5 of 5 peers  arrives 2027-01-11, 1 day late

    """
  expected = """
    Ann (Seller, Sales, Lisbon), first day 2027-02-01, in 24 days
      Compared with 5 peers: same role, team and site.
      Nothing unusual.

    {mistyped}
    Checked 2 requests as of 2027-01-08: 1 to look at, with 2 findings.
    Skipped 1 request for other sites.
    Left out 1 setup of people with pending requests.

    """
  expect run_check(files, "--site Lisbon") == CommandResult { exit_code: 1, stdout: expected }
  expect run_check(files, each("--site Oslo", "--site Lisboa", "")).stdout.contains(mistyped)
}

test "a site may have no requests, and the last lines still cover the company" {
  setups = two_sites.setups + "Noor,Seller,Sales,Oslo,Pager\nOla,Seller,Sales,Oslo,\n"
  files = Files { ..two_sites, setups, requests: request_heading + late_in_oslo }
  expected = """
    Checked 0 requests as of 2027-01-08: 0 to look at, with 0 findings.
    Skipped 1 request for other sites.
    Held by colleagues but not in the catalog: Pager (1).
    Colleagues with no items: Ola.

    """
  expect run_check(files, "--site Lisbon") == CommandResult { stdout: expected }
}

test "a site may have no colleagues, and no line says that none were skipped" {
  requests = request_heading + "Cy,Engineer,Core,Austin,2027-02-01,Laptop;VPN\n"
  files = Files { ..two_sites, setups: one_site.setups, requests }
  expected = """
    Cy (Engineer, Core, Austin), first day 2027-02-01, in 24 days
      Compared with 5 peers: same role and team.
      Widened from: same role, team and site (0).
      Nothing unusual.

    Checked 1 request as of 2027-01-08: 0 to look at, with 0 findings.

    """
  expect run_check(files, "--site Austin") == CommandResult { stdout: expected }
}

test "a skipped hire's early setup isn't evidence, even if it has this site" {
  setups = two_sites.setups + "Bo,Seller,Sales,Lisbon,Pager\n"
  files = Files { ..two_sites, setups, requests: one_request_each }
  expected = """
    Ann (Seller, Sales, Lisbon), first day 2027-02-01, in 24 days
      Compared with 5 peers: same role, team and site.
      Nothing unusual.

    Checked 1 request as of 2027-01-08: 0 to look at, with 0 findings.
    Skipped 1 request for other sites.
    Left out 1 setup of people with pending requests.

    """
  expect run_check(files, "--site Lisbon") == CommandResult { stdout: expected }
}

test "a site that's only in a hire's early setup can be named" {
  setups = two_sites.setups + "Bo,Engineer,Core,Rome,Laptop\n"
  files = Files { ..two_sites, setups, requests: one_request_each }
  expected = """
    Checked 0 requests as of 2027-01-08: 0 to look at, with 0 findings.
    Skipped 2 requests for other sites.
    Left out 1 setup of people with pending requests.

    """
  expect run_check(files, "--site Rome") == CommandResult { stdout: expected }
}

test "a site that no row has is refused, even if it names something else" {
  typed = each("Sales", "Lisboa", "Ann", "Laptop", "site")
  expect run_check(Files { ..two_sites, requests: one_request_each }, "--site {typed}")
    == refusal("--site {typed}: no row of the requests or the setups has that site")
}

test "a bad row for another site still refuses its file" {
  requests = request_heading + clear_in_lisbon + "Bo,Engineer,Core,Oslo,soon,Laptop\n"
  expect run_check(Files { ..two_sites, requests }, "--site Lisbon")
    == refusal("requests: line 3: first_day has to be a date, written like 2027-01-18")
}

test "--site is refused if it's blank, or comes with --suggest" {
  files = Files { ..two_sites, requests: one_request_each }
  blank = each("", " ", "\u{a0}\u{200b}")
  expect run_check(files, "--site '{blank}'") == refusal("--site: can't be blank (see --help)")
  expect run_check(files, "--site Lisbon --suggest") == refusal(
    "--site can't be used with --suggest, since all sites share the catalog (see --help)"
  )
}
