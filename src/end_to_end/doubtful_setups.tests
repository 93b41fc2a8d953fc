// The report's last lines, which list what may be mistakes in the setups.
import server/scenarios { CommandResult }
import ../samples { request_heading, setup_heading }
import ./harness { Files, engineers_in_oslo, one_site, run_check }

with scenarios

test "colleagues' items that aren't in the catalog are listed, and change nothing" {
  setups = """
    Dana,Engineer,Core,Oslo,Laptop;VPN;Pager
    Erik,Engineer,Core,Oslo,Laptop;VPN;Pager
    Farah,Engineer,Core,Oslo,Laptop;VPN;Pager
    Gil,Engineer,Core,Oslo,Laptop;VNP
    Hana,Engineer,Core,Oslo,"Laptop, VPN"
    Dana,Engineer,Core,Oslo,pager

    """
  requests = request_heading + "Ann,Engineer,Core,Oslo,2027-02-01,Laptop\n"
  files = Files { ..one_site, setups: setup_heading + setups, requests }
  expected = """
    Ann (Engineer, Core, Oslo), first day 2027-02-01, in 24 days
      Compared with 5 peers: same role, team and site.
      Nothing unusual.

    Checked 1 request as of 2027-01-08: 0 to look at, with 0 findings.
    Held by colleagues but not in the catalog: Pager (3); Laptop, VPN (1); VNP (1).

    """
  expect run_check(files) == CommandResult { stdout: expected }
}

test "the last lines cover the whole company, but not a pending hire's setup" {
  setups = setup_heading
    + "Ida,Engineer,Core,Oslo,\nDana,Engineer,Core,Oslo,\n"
    + engineers_in_oslo("Laptop;VPN")
    + "Hal,Engineer,Core,Oslo,\nAnn,Engineer,Core,Oslo,Fax\nBo,Engineer,Core,Oslo,\n"
    + "Kemi,Buyer,Finance,Rome,Laptop;Telex\n"
  requests = request_heading
    + "Ann,Engineer,Core,Oslo,2027-02-01,Laptop\n"
    + "Bo,Engineer,Core,Oslo,2027-02-01,VPN;Laptop\n"
  expected = """
    Ann (Engineer, Core, Oslo), first day 2027-02-01, in 24 days
      Compared with 7 peers: same role, team and site.
      Nothing unusual.

    Bo (Engineer, Core, Oslo), first day 2027-02-01, in 24 days
      Compared with 7 peers: same role, team and site.
      Nothing unusual.

    Checked 2 requests as of 2027-01-08: 0 to look at, with 0 findings.
    Left out 2 setups of people with pending requests.
    Held by colleagues but not in the catalog: Telex (1).
    Colleagues with no items: Ida; Hal.

    """
  expect run_check(Files { ..one_site, setups, requests }) == CommandResult { stdout: expected }
}

test "a list stops at 20, and is there even with no requests" {
  items = List.filled_by(22, at => "Old {(22 - at).zero_pad(2)}").join(";")
  setups = setup_heading + "Dana,Engineer,Core,Oslo,{items}\nErik,Engineer,Core,Oslo,Old 22\n"
  listed = List.filled_by(19, at => "Old {(at + 1).zero_pad(2)} (1)").join("; ")
  expect run_check(Files { ..one_site, setups }) == CommandResult {
    stdout: "Checked 0 requests as of 2027-01-08: 0 to look at, with 0 findings.\n"
      + "Held by colleagues but not in the catalog: Old 22 (2); {listed}; and 2 more.\n",
  }
}
