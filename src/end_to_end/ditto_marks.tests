// Ditto marks, whether they're bare or were saved by a spreadsheet.
import server/scenarios { CommandResult, run_command, write_file }
import ../samples { joined_rows_message, lone_ditto_message, request_heading, setup_heading }
import ./harness { Files, one_site, refusal, run_check, usual_arguments, with_files }

with scenarios

const noted_request_heading = "person,role,team,site,first_day,items,note\n"
const saved_ditto = `""""`

test "ditto marks refuse any of the three files, so that no row is lost" {
  requests = noted_request_heading
    + "Ann,Engineer,Core,Oslo,2027-02-01,Laptop;VPN,rush\n"
    + "Bo,Engineer,Core,Oslo,2027-02-01,Laptop;VPN,\"\n"
    + "Cy,Engineer,Core,Oslo,2027-01-09,Laptop,\"\n"
  expect run_check(Files { ..one_site, requests })
    == refusal("requests: line 3: {joined_rows_message}")

  setups = one_site.setups + "Ivo,\",\",\",Laptop;VPN\nJo,\",\",\",Laptop;CAD\n"
  expect run_check(Files { ..one_site, setups, requests })
    == refusal("setups: line 7: {joined_rows_message}")

  catalog = one_site.catalog + "Dock,\",\nMonitor,\",\n"
  expect run_check(Files { catalog, setups, requests })
    == refusal("catalog: line 5: {joined_rows_message}")
}

test "a bare ditto mark or an inch mark is refused alone, but together they lose a row" {
  ditto = "Bo,Engineer,Core,Oslo,2027-02-01,Laptop;VPN,\"\n"
  inch = "Cy,Engineer,Core,Oslo,2027-01-09,Laptop,wants a 27\"\n"
  expect run_check(Files {
    ..one_site,
    requests: noted_request_heading + each(ditto, inch),
  }).exit_code == 2

  // This is one of README.md's known limits.
  both = run_check(Files { ..one_site, requests: noted_request_heading + ditto + inch })
  expect both.exit_code == 0 and both.stdout.contains("Checked 1 request ")
}

test "lists and notes of several lines are read, and so are quoted ditto marks" {
  requests = noted_request_heading
    + "Ann,Engineer,Core,Oslo,2027-02-01,\"\nLaptop\nVPN\n\","
    + "\"Rush, please,\nand ring Dana, Erik, Farah, Gil, Hana, or Ivo,\"\n"
    + "Bo,Engineer,Core,Oslo,2027-02-01,Laptop;VPN,{saved_ditto}\n"
    + "Cy,Engineer,Core,Oslo,2027-01-09,Laptop,{saved_ditto}\n"
  expected = """
    Ann (Engineer, Core, Oslo), first day 2027-02-01, in 24 days
      Compared with 5 peers: same role, team and site.
      Nothing unusual.

    Bo (Engineer, Core, Oslo), first day 2027-02-01, in 24 days
      Compared with 5 peers: same role, team and site.
      Nothing unusual.

    Cy (Engineer, Core, Oslo), first day 2027-01-09, in 1 day
      Compared with 5 peers: same role, team and site.
      - probable omission  VPN     5 of 5 peers  if added, arrives 2027-01-09
      - late               Laptop  5 of 5 peers  arrives 2027-01-11, 2 days late

    Checked 3 requests as of 2027-01-08: 1 to look at, with 2 findings.

    """
  expect run_check(Files { ..one_site, requests })
    == CommandResult { exit_code: 1, stdout: expected }
}

test "a ditto mark that a spreadsheet saved isn't taken for a name" {
  marked = request_heading
    + "Ann,Engineer,Core,Oslo,2027-02-01,Laptop;VPN\nBo, ” ,\u{3003},’’,2027-02-01,Laptop\n"
  expect run_check(Files { ..one_site, requests: marked })
    == refusal("requests: line 3: the cell under role {lone_ditto_message}")

  var setups: Text = setup_heading
  for person in ["Dana", "Erik", "Farah", "Gil", "Hana"] {
    setups += "{person},Engineer,Core,Oslo,Laptop\n{saved_ditto},Engineer,Core,Oslo,VPN\n"
  }

  requests = request_heading + "Ann,Engineer,Core,Oslo,2027-02-01,Laptop\n"
  expect run_check(Files { ..one_site, setups, requests })
    == refusal("setups: line 3: the cell under person {lone_ditto_message}")
}

test "row numbers, an inch mark and a saved ditto mark in a note are all fine" {
  catalog = one_site.catalog + "\"27\"\" monitor\",2,\n"
  requests = ",person,role,team,site,first_day,items,note, ,\n"
    + "0,Ann,Engineer,Core,Oslo,2027-01-18,\"Laptop;VPN;27\"\" monitor\",rush,,\n"
    + "1,Bo,Engineer,Core,Oslo,2027-01-18,Laptop,{saved_ditto}, ,\n"
  expected = """
    Ann (Engineer, Core, Oslo), first day 2027-01-18, in 10 days
      Compared with 5 peers: same role, team and site.
      - rare extra  27" monitor  0 of 5 peers

    Bo (Engineer, Core, Oslo), first day 2027-01-18, in 10 days
      Compared with 5 peers: same role, team and site.
      - probable omission  VPN  5 of 5 peers  if added, arrives 2027-01-09

    Checked 2 requests as of 2027-01-08: 2 to look at, with 2 findings.

    """
  expect run_check(Files { ..one_site, catalog, requests })
    == CommandResult { exit_code: 1, stdout: expected }
}

// Each file has a row that's fine, and every column that's read.
table Sample | headings: Str                                | cells: Str {
  requests   | "person,role,team,site,first_day,items"      | "Ann,Engineer,Core,Oslo,2027-02-01,Laptop"
  setups     | "person,role,team,site,items"                | "Dana,Engineer,Core,Oslo,Laptop"
  catalog    | "item,delivery_days,prerequisites,goes_with" | "Laptop,3,,site"
}

test "a lone ditto mark is refused in every column that's read, and in no other" {
  with_files(one_site, () => {
    sample = each(Sample.all)
    options = each("", "--site Oslo", "--suggest")
    lines = ",{sample.headings},note\n{saved_ditto},{sample.cells},{saved_ditto}\n"
    write_file(sample.name, lines)
    expect run_command(usual_arguments).stderr == ""

    for at, heading in sample.headings.split_text(",") {
      var cells = sample.cells.split_text(",")
      cells[at] = saved_ditto
      write_file(sample.name, lines + ",{cells.join(",")},\n")
      expect run_command("{usual_arguments} {options}")
        == refusal("{sample.name}: line 3: the cell under {heading} {lone_ditto_message}")
    }
  })
}
