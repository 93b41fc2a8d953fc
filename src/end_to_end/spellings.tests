// How names are matched across the files, and how they're printed.
import server/scenarios { CommandResult }
import ../samples { request_heading, setup_heading }
import ./harness { Files, example, one_site, run_check }

with scenarios

test "a hire's early setup is left out, however their name was typed there" {
  typed = each("İpek  Işık", "İpek\u{a0}Işık", "\u{200e}İpek Işık", "İPEK IŞIK")
  setups = setup_heading + "Al,Chef,Food,Oslo,Email\n{typed},Chef,Food,Oslo,Email;CRM\n"
  requests = request_heading + "İpek Işık,Chef,Food,Oslo,2027-02-01,Email;CRM\n"
  report = run_check(Files { ..example, setups, requests }, "--min-peers 1").stdout
  expect report.contains("rare extra  CRM  0 of 1 peer\n")
  expect report.ends_with("Left out 1 setup of people with pending requests.\n")
}

test "a hire's early setup is left out, even with another apostrophe" {
  setups = one_site.setups + "Sean O'Neil,Engineer,Core,Oslo,Laptop;VPN;CAD\n"
  requests = request_heading + "Sean O’Neil,Engineer,Core,Oslo,2027-02-01,Laptop;VPN;CAD\n"
  expected = """
    Sean O'Neil (Engineer, Core, Oslo), first day 2027-02-01, in 24 days
      Compared with 5 peers: same role, team and site.
      - rare extra  CAD  0 of 5 peers

    Checked 1 request as of 2027-01-08: 1 to look at, with 1 finding.
    Left out 1 setup of people with pending requests.

    """
  expect run_check(Files { ..one_site, setups, requests })
    == CommandResult { exit_code: 1, stdout: expected }
}

test "a difference that can't be seen doesn't hide an omission" {
  typed = each("Company  phone", "Company\u{a0}phone", "Company phone\u{200b}")
  setups = setup_heading + "Al,Chef,Food,Oslo,Company phone\nBo,Chef,Food,Oslo,{typed}\n"
  requests = request_heading + "Cy,Chef,Food,Oslo,2027-02-01,\n"
  report = run_check(Files { ..example, setups, requests }, "--min-peers 2").stdout
  expect report.contains("omission  Company phone  2 of 2 peers")
}

test "teams and items match with any apostrophe, but an accent still matters" {
  var setups: Text = setup_heading
  for person in ["Dana", "Erik", "Farah", "Gil"] {
    setups += "{person},Engineer,CTO's office,Oslo,Laptop;Visitor’s pass\n"
  }

  files = Files {
    catalog: one_site.catalog + "Visitor's pass,1,\n",
    setups: setups + "Zoe,Engineer,CTO‘s office,Oslo,Laptop\n",
    requests: request_heading + "Zoë,Engineer,CTO’s office,Oslo,2027-02-01,Laptop;Visitorʼs pass\n",
  }

  expected = """
    Zoë (Engineer, CTO's office, Oslo), first day 2027-02-01, in 24 days
      Compared with 5 peers: same role, team and site.
      Nothing unusual.

    Checked 1 request as of 2027-01-08: 0 to look at, with 0 findings.

    """
  expect run_check(files) == CommandResult { stdout: expected }
}

test "a name can't send escapes to the terminal" {
  requests = request_heading + "\"A\u{1b}[2J\nl\",Chef,Food,Oslo,2027-02-01,x\u{1b}y\n"
  report = run_check(Files { ..example, requests }).stdout
  expect report.starts_with("A\u{fffd}[2J\u{fffd}l (Chef") and not report.contains("\u{1b}")
}

test "a direction mark is left out of an item's name, but replaced in a person's" {
  fax = "\u{200e}Fax\u{1b}[2J"
  setups = one_site.setups + "Ivo,Seller,Sales,Rome,{fax}\n\u{200e}Jo\u{1b}[2J,Seller,Sales,Rome,\n"
  requests =
    request_heading + "\u{200e}Al\u{1b}[2J,Engineer,Core,Oslo,2027-02-01,Laptop;VPN;{fax}\n"
  expected = """
    \u{fffd}Al\u{fffd}[2J (Engineer, Core, Oslo), first day 2027-02-01, in 24 days
      Compared with 5 peers: same role, team and site.
      - rare extra      Fax\u{fffd}[2J  0 of 5 peers
      - not in catalog  Fax\u{fffd}[2J  0 of 5 peers  delivery time unknown

    Checked 1 request as of 2027-01-08: 1 to look at, with 2 findings.
    Held by colleagues but not in the catalog: Fax\u{fffd}[2J (1).
    Colleagues with no items: \u{fffd}Jo\u{fffd}[2J.

    """
  expect run_check(Files { ..one_site, setups, requests })
    == CommandResult { exit_code: 1, stdout: expected }
}

test "spaces before an item's final direction mark go with it, but a tab doesn't" {
  mark = each("\u{200e}", "\u{200f}", "\u{61c}")
  setups = setup_heading + "Al,a,b,c,Fax  {mark};Telex\t{mark}\n"
  expect run_check(Files { ..one_site, setups }).stdout.ends_with(": Fax (1); Telex\u{fffd} (1).\n")
}

test "the copy hint can't send escapes to the terminal" {
  setups = one_site.setups + "\u{200e}Jo\u{1b}[2J,\"Sel\nler\",Sales,Rome,CAD\n"
  requests = request_heading + "Al,Engineer,Core,Oslo,2027-02-01,CAD\n"
  expect run_check(Files { ..one_site, setups, requests }).stdout.contains(
    "  Possibly copied from \u{fffd}Jo\u{fffd}[2J (Sel\u{fffd}ler, Sales, Rome): 1 of 1 item in common.\n"
  )
}

test "the last lines write names as findings and headings do" {
  item = "\u{200e}x\u{1b}[2J\ty"
  setups = setup_heading + "Al,a,b,c,{item}\n\"B\u{1b}[2J\no\",a,b,c,\n"
  requests = request_heading + "Cy,a,b,c,2027-02-01,{item}\n"
  report = run_check(Files { ..one_site, setups, requests }).stdout
  shown = "x\u{fffd}[2J\u{fffd}y"
  expect report.contains("not in catalog  {shown}  0 of 0 peers")
  expect report.ends_with(
    "Held by colleagues but not in the catalog: {shown} (1).\n"
      + "Colleagues with no items: B\u{fffd}[2J\u{fffd}o.\n"
  )
}

test "a suggestion writes names as findings and headings do" {
  item = "\u{200e}x\u{1b}[2J\ty"
  catalog = one_site.catalog + "{item},1,\n"
  setups = setup_heading + "Al,,\"A\u{1b}[2J\nb\",,{item.upper_ascii()}\nBo,,,,\n"
  expect run_check(Files { ..one_site, catalog, setups }, "--suggest --min-peers 1")
    == CommandResult {
      stdout: "x\u{fffd}[2J\u{fffd}y may go with team: A\u{fffd}[2J\u{fffd}b 1 of 1, others 0 of 1.\n",
    }
}
