// The main job, the options and the exit codes. src/end_to_end has a file for each other topic.
import server/scenarios { CommandResult, run_command, write_file }
import ./end_to_end/harness {
  Files, example, one_site, refusal, run_check, two_sites, usual_arguments, with_files,
}
import ./samples { catalog_heading, request_heading, setup_heading, unheaded_message }

with scenarios

const example_report: Str = embed "../example/report.txt"

// The report

test "the example gives its report" {
  expect run_check(example) == CommandResult { exit_code: 1, stdout: example_report }
}

test "it exits with 0 when there's nothing to look at" {
  expect run_check(Files { ..example, requests: request_heading }) == CommandResult {
    stdout: "Checked 0 requests as of 2027-01-08: 0 to look at, with 0 findings.\n",
  }

  requests = request_heading
    + "Al,account manager,SALES,Lisbon,2027-02-01,badge;email;chat;laptop;crm;headset\n"
  expect run_check(Files { ..example, requests }).exit_code == 0
}

test "a request that can't be compared isn't called clear" {
  files = Files { ..example, requests: request_heading + "Al,Chef,,Oslo,2027-01-08,Email\n" }
  expected = """
    Al (Chef, no team, Oslo), first day 2027-01-08, today
      Not compared with peers: the whole company has 11 current setups, and the minimum is 12.

    Checked 1 request as of 2027-01-08: 1 to look at, with 0 findings.

    """
  expect run_check(files, "--min-peers 12") == CommandResult { exit_code: 1, stdout: expected }
}

test "a hire who's like nobody is compared with the whole company" {
  catalog = catalog_heading + "Laptop,3,\nVPN,1,Laptop\nDatabase,2,VPN\n"
  requests = request_heading + "Bo,Chef,Food,Rome,2027-01-06,Database;Apron\n"
  expected = """
    Bo (Chef, Food, Rome), first day 2027-01-06, 2 days ago
      Compared with 5 peers: whole company.
      Widened from: same role, team and site (0); same role and team (0); same role and site (0); same role (0); same team and site (0); same team (0); same site (0).
      - missing prerequisite  Laptop    5 of 5 peers  needed by VPN; if added, arrives 2027-01-11, 5 days late
      - missing prerequisite  VPN       5 of 5 peers  needed by Database; if added, arrives 2027-01-12, 6 days late (waits 3 days for Laptop)
      - rare extra            Apron     0 of 5 peers
      - rare extra            Database  0 of 5 peers
      - late                  Database  0 of 5 peers  arrives 2027-01-14, 8 days late (waits 4 days for VPN)
      - not in catalog        Apron     0 of 5 peers  delivery time unknown

    Checked 1 request as of 2027-01-08: 1 to look at, with 6 findings.

    """
  expect run_check(Files { ..one_site, catalog, requests })
    == CommandResult { exit_code: 1, stdout: expected }
}

test "hires with the same oddity don't vouch for each other, even if they're in the setups" {
  var requests: Text = request_heading, setups: Text = setup_heading
  for n in 0..5 {
    requests += "New {n},Chef,Food,Oslo,2027-02-01,Email;Headset\n"
    setups += "NEW {n},Chef,Food,Oslo,Email;Headset\nOld {n},Chef,Food,Rome,Email\n"
  }

  report = run_check(Files { ..example, setups, requests }).stdout
  expect report.count("Widened from: same role, team and site (0).") == 5
  expect report.count("rare extra  Headset  0 of 5 peers") == 5
  expect report.ends_with("Left out 5 setups of people with pending requests.\n")
}

test "a copy from another team is traced, and a tie is admitted" {
  setups = setup_heading
    + "Al,Chef,Food,Oslo,Email\nBo,Rep,Sales,Oslo,Email;CRM\nCy,Rep,Sales,,Email;CRM\n"
  requests = request_heading + "Di,Chef,Food,Oslo,2027-02-01,Email;CRM\n"
  report = run_check(Files { ..example, setups, requests }, "--min-peers 1").stdout
  expect report.contains("rare extra  CRM  0 of 1 peer\n")
  expect report.contains(
    "Possibly copied from Bo (Rep, Sales, Oslo) or 1 other as close: 2 of 2 items in common."
  )
}

test "dates at the ends of the calendar are reported" {
  catalog = catalog_heading + "Email,3652424,\n"
  requests = request_heading + "Al,Chef,Food,Oslo,0000-01-01,Email\n"
  report = run_check(Files { ..example, catalog, requests }).stdout
  expect report.contains("first day 0000-01-01, 740,354 days ago")
  expect report.contains("arrives after the year 9999, 4,392,778 days late")
}

// The options

test "each threshold follows its option" {
  // Four of Quinn's five peers have a headset, and three have a company phone.
  headset = "probable omission     Headset        4 of 5 peers"
  expect run_check(example, "--common 80").stdout.contains(headset)
  expect not run_check(example, "--common 81").stdout.contains(headset)

  phone = "rare extra            Company phone  3 of 5 peers"
  expect run_check(example, "--rare 60").stdout.contains(phone)
  expect not run_check(example, "--rare 59").stdout.contains(phone)
}

test "two of three peers are enough for 66 percent, and one is too many for 33" {
  files = Files {
    catalog: catalog_heading + "Laptop,0,\nDock,1,\nchat,0,\n",
    setups: setup_heading
      + "Dana,Engineer,Core,Oslo,Laptop;chat;Dock\n"
      + "Erik,Engineer,Core,Oslo,chat;Dock\n"
      + "Farah,Engineer,Core,Oslo,Dock\n",
    requests: request_heading + "Ann,Engineer,Core,Oslo,2027-01-08,Laptop\n",
  }

  expected = """
    Ann (Engineer, Core, Oslo), first day 2027-01-08, today
      Compared with 3 peers: same role, team and site.
      - probable omission  chat  2 of 3 peers  if added, arrives 2027-01-08
      - probable omission  Dock  3 of 3 peers  if added, arrives 2027-01-09, 1 day late

    Checked 1 request as of 2027-01-08: 1 to look at, with 2 findings.

    """
  expect run_check(files, "--min-peers 3 --common 66 --rare 33")
    == CommandResult { exit_code: 1, stdout: expected }
}

test "thresholds that make no sense are refused" {
  options = each("--min-peers 0", "--common 101", "--rare -1", "--rare 80", "--common 0")
  outcome = run_check(example, options)
  expect outcome.exit_code == 2 and outcome.stdout == ""
}

test "a second file or site doesn't replace the first" {
  with_files(two_sites, () => {
    write_file("more", request_heading + "Ann,Seller,Sales,Lisbon,2027-02-01,Laptop;Lisbon badge\n")
    expect run_command("{usual_arguments} --requests more")
      == refusal("--requests was given twice (see --help)")
    expect run_command("{usual_arguments} --site Oslo --site Lisbon")
      == refusal("--site was given twice (see --help)")
  })
}

test "every option is refused if it's given twice, even with the same value" {
  with_files(two_sites, () => {
    needed: List<Text> = ["--requests requests", "--setups setups", "--catalog catalog"]
    others: List<Text> = [
      "--site Oslo", "--today 2027-01-08", "--min-peers 5", "--common 80", "--rare 20", "--suggest",
    ]
    for option in needed + others {
      rest = needed.filter(other => other != option).join(" ")
      for again in [option, option.replace(" ", "=")] {
        expect run_command("{option} {rest} {again}")
          == refusal("{option.cut(' ').0} was given twice (see --help)")
      }
    }
  })
}

test "--help shows --site" {
  with_files(example, () => { expect run_command("--help").stdout.contains("--site NAME") })
}

// The files

test "each file may have its own separator and layout" {
  setups = "  \n" + one_site.setups.trim_suffix(";VPN\n") + "\nHANA,engineer,core,oslo,vpn\n"
  files = Files {
    catalog: "item|delivery_days|prerequisites\nLaptop|3|\nVPN|1|Laptop\n",
    setups: setups.replace(",", "\t"),
    requests: "\u{feff}Items;Person;Role;Team;Site;First day;-\r\n"
      + "VPN;Ng, Al;Engineer;Core;Oslo;2027-01-18;rush\r\n;;;;;;\r\n",
  }

  expected = """
    Ng, Al (Engineer, Core, Oslo), first day 2027-01-18, in 10 days
      Compared with 5 peers: same role, team and site.
      - missing prerequisite  Laptop  5 of 5 peers  needed by VPN; if added, arrives 2027-01-11

    Checked 1 request as of 2027-01-08: 1 to look at, with 1 finding.

    """
  expect run_check(files) == CommandResult { exit_code: 1, stdout: expected }
}

test "bad input is refused, with the file's name and no report" {
  with_files(
    Files { ..example, requests: request_heading + "Al,Chef,Food,Oslo,soon,Email\n" },
    () => {
      expect run_command(usual_arguments)
        == refusal("requests: line 2: first_day has to be a date, written like 2027-01-18")
      write_file("setups", [0xff])
      expect run_command(usual_arguments) == refusal("setups: it isn't UTF-8 text")
      expect run_command("--requests requests --setups setups --catalog nowhere")
        == refusal("nowhere: no such file or folder")
    },
  )
}

test "the headings of a second export aren't counted as a colleague" {
  first = setup_heading + "Al,Rep,Sales,Rome,Email\nBo,Rep,Sales,Rome,Email\n"
  second = setup_heading + "Cy,Rep,Sales,Rome,Email\nDi,Rep,Sales,Rome,Email\n"
  requests = request_heading + "Ed,Chef,Food,Oslo,2027-02-01,CRM\n"
  expect run_check(Files { ..example, setups: first + second, requests })
    == refusal("setups: line 4: these are headings again, and a file can only have one set")
}

test "items that spilled under a blank heading refuse the file" {
  requests = """
    person,role,team,site,first_day,items,,
    Ann,Engineer,Core,Oslo,2027-01-18,Laptop;VPN,,
    Bo,Engineer,Core,Oslo,2027-01-18,Laptop;VPN,CAD,

    """
  expect run_check(Files { ..one_site, requests })
    == refusal("requests: line 3: column 7 {unheaded_message}")

  setups = "person,role,team,site,items,\nDana,Engineer,Core,Oslo,Laptop,VPN\n"
  expect run_check(Files { ..one_site, setups, requests })
    == refusal("setups: line 2: column 6 {unheaded_message}")

  catalog = "item,delivery_days,prerequisites,,goes_with\nCAD,2,Laptop,VPN,\n"
  expect run_check(Files { catalog, setups, requests })
    == refusal("catalog: line 2: column 4 {unheaded_message}")
}

test "a second column of marks refuses the catalog, however it's spelled" {
  catalog =
    "item,delivery_days,prerequisites,goes_with,Goes-With\nLaptop,3,,,\nVPN,1,Laptop,,site\n"
  expect run_check(Files { ..one_site, catalog })
    == refusal("catalog: line 1: two columns are named goes_with")
}

test "a row with only an invisible mark isn't skipped, though its person is blank" {
  expect run_check(Files { ..one_site, setups: one_site.setups + "\u{200b},,,,\n" })
    == refusal("setups: line 7: the person is blank")
}
