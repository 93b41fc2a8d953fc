// These tests run the real main on a simulated machine.
import server/scenarios { CommandResult, run_command, write_file }
import ./samples { marked_catalog_heading }

const example_catalog: [u8] = embed "../example/catalog.csv"
const example_setups: [u8] = embed "../example/setups.csv"
const example_requests: [u8] = embed "../example/requests.csv"
const example_report: [u8] = embed "../example/report.txt"

const setup_heading = "person,role,team,site,items\n"
const request_heading = "person,role,team,site,first_day,items\n"

fn with_example(scene: fn()) {
  scenarios.run(
    main,
    autostart: false,
    files: [
      ("catalog", example_catalog),
      ("setups", example_setups),
      ("requests", example_requests),
    ],
    scene,
  )
}

fn run_check(options: Str = "") -> CommandResult {
  run_command("--requests requests --setups setups --catalog catalog --today 2027-01-08 {options}")
}

fn refusal(message: Str) -> CommandResult {
  CommandResult { exit_code: 2, stderr: "hirecheck: {message}\n" }
}

test "the example gives its report" with scenarios {
  with_example(() => {
    expect run_check() == CommandResult { exit_code: 1, stdout: example_report.utf8_lossy() }
  })
}

test "it exits with 0 when there's nothing to look at" with scenarios {
  with_example(() => {
    write_file("requests", request_heading)
    expect run_check() == CommandResult {
      stdout: "Checked 0 requests as of 2027-01-08: 0 to look at, with 0 findings.\n",
    }

    write_file(
      "requests",
      request_heading
        + "Al,account manager,SALES,Lisbon,2027-02-01,badge;email;chat;laptop;crm;headset\n",
    )
    expect run_check().exit_code == 0
  })
}

test "a request that can't be compared isn't called clear" with scenarios {
  with_example(() => {
    write_file("requests", request_heading + "Al,Chef,,Oslo,2027-01-08,Email\n")
    expected = """
      Al (Chef, no team, Oslo), first day 2027-01-08, today
        Not compared with peers: the whole company has 11 current setups, and the minimum is 12.

      Checked 1 request as of 2027-01-08: 1 to look at, with 0 findings.

      """
    expect run_check("--min-peers 12") == CommandResult { exit_code: 1, stdout: expected }
  })
}

test "hires with the same oddity don't vouch for each other, even if they're in the setups"
    with scenarios {
  with_example(() => {
    var requests: Text = request_heading, setups: Text = setup_heading
    for n in 0..5 {
      requests += "New {n},Chef,Food,Oslo,2027-02-01,Email;Headset\n"
      setups += "NEW {n},Chef,Food,Oslo,Email;Headset\nOld {n},Chef,Food,Rome,Email\n"
    }

    write_file("requests", requests)
    write_file("setups", setups)
    report = run_check().stdout
    expect report.count("Widened from: same role, team and site (0).") == 5
    expect report.count("rare extra  Headset  0 of 5 peers") == 5
    expect report.ends_with("Left out 5 setups of people with pending requests.\n")
  })
}

test "dates at the ends of the calendar are reported" with scenarios {
  with_example(() => {
    write_file("catalog", "item,delivery_days,prerequisites\nEmail,3652424,\n")
    write_file("requests", request_heading + "Al,Chef,Food,Oslo,0000-01-01,Email\n")
    report = run_check().stdout
    expect report.contains("first day 0000-01-01, 740,354 days ago")
    expect report.contains("arrives after the year 9999, 4,392,778 days late")
  })
}

test "bad input is refused, with the file's name and no report" with scenarios {
  with_example(() => {
    write_file("requests", request_heading + "Al,Chef,Food,Oslo,soon,Email\n")
    expect run_check()
      == refusal("requests: line 2: first_day has to be a date, written like 2027-01-18")
    write_file("setups", [0xff])
    expect run_check() == refusal("setups: it isn't UTF-8 text")
    expect run_command("--requests requests --setups setups --catalog nowhere")
      == refusal("nowhere: no such file or folder")
  })
}

test "each threshold follows its option" with scenarios {
  with_example(() => {
    // Four of Quinn's five peers have a headset, and three have a company phone.
    headset = "probable omission     Headset        4 of 5 peers"
    expect run_check("--common 80").stdout.contains(headset)
    expect not run_check("--common 81").stdout.contains(headset)

    phone = "rare extra            Company phone  3 of 5 peers"
    expect run_check("--rare 60").stdout.contains(phone)
    expect not run_check("--rare 59").stdout.contains(phone)
  })
}

test "thresholds that make no sense are refused" with scenarios {
  with_example(() => {
    outcome =
      run_check(each("--min-peers 0", "--common 101", "--rare -1", "--rare 80", "--common 0"))
    expect outcome.exit_code == 2 and outcome.stdout == ""
  })
}

test "a copy from another team is traced, and a tie is admitted" with scenarios {
  with_example(() => {
    write_file(
      "setups",
      setup_heading
        + "Al,Chef,Food,Oslo,Email\nBo,Rep,Sales,Oslo,Email;CRM\nCy,Rep,Sales,,Email;CRM\n",
    )
    write_file("requests", request_heading + "Di,Chef,Food,Oslo,2027-02-01,Email;CRM\n")
    report = run_check("--min-peers 1").stdout
    expect report.contains("rare extra  CRM  0 of 1 peer\n")
    expect report.contains(
      "Possibly copied from Bo (Rep, Sales, Oslo) or 1 other as close: 2 of 2 items in common."
    )
  })
}

test "the headings of a second export aren't counted as a colleague" with scenarios {
  with_example(() => {
    first = setup_heading + "Al,Rep,Sales,Rome,Email\nBo,Rep,Sales,Rome,Email\n"
    second = setup_heading + "Cy,Rep,Sales,Rome,Email\nDi,Rep,Sales,Rome,Email\n"
    write_file("setups", first + second)
    write_file("requests", request_heading + "Ed,Chef,Food,Oslo,2027-02-01,CRM\n")
    expect run_check()
      == refusal("setups: line 4: these are headings again, and a file can only have one set")
  })
}

const five_engineers = """
  Dana,Engineer,Core,Oslo,Laptop;VPN
  Erik,Engineer,Core,Oslo,Laptop;VPN
  Farah,Engineer,Core,Oslo,Laptop;VPN
  Gil,Engineer,Core,Oslo,Laptop;VPN
  Hana,Engineer,Core,Oslo,Laptop;VPN

  """

const five_sellers = """
  Ivo,Seller,Sales,Lisbon,Laptop;Lisbon badge
  Jo,Seller,Sales,Lisbon,Laptop;Lisbon badge
  Kemi,Seller,Sales,Lisbon,Laptop;Lisbon badge
  Luis,Seller,Sales,Lisbon,Laptop;Lisbon badge
  Mei,Seller,Sales,Lisbon,Laptop;Lisbon badge

  """
const clear_in_lisbon = "Ann,Seller,Sales,Lisbon,2027-02-01,Laptop;Lisbon badge\n"
const late_in_oslo = "Bo,Engineer,Core,Oslo,2027-01-10,Laptop\n"

// Oslo and Lisbon each have five colleagues and one request. Only Oslo's has findings.
fn with_two_desks(scene: fn()) {
  with_example(() => {
    write_file(
      "catalog",
      marked_catalog_heading + "Laptop,3,,\nVPN,1,Laptop,\nLisbon badge,2,,site\n",
    )
    write_file("setups", setup_heading + five_engineers + five_sellers)
    write_file("requests", request_heading + clear_in_lisbon + late_in_oslo)
    scene()
  })
}

test "--help shows --site" with scenarios {
  with_example(() => { expect run_command("--help").stdout.contains("--site NAME") })
}

const unheaded_message = "has text but no heading, so move the text or name the column"

test "items that spilled under a blank heading refuse the file" with scenarios {
  with_two_desks(() => {
    requests = """
      person,role,team,site,first_day,items,,
      Ann,Engineer,Core,Oslo,2027-01-18,Laptop;VPN,,
      Bo,Engineer,Core,Oslo,2027-01-18,Laptop;VPN,CAD,

      """
    write_file("requests", requests)
    expect run_check() == refusal("requests: line 3: column 7 {unheaded_message}")

    write_file("setups", "person,role,team,site,items,\nDana,Engineer,Core,Oslo,Laptop,VPN\n")
    expect run_check() == refusal("setups: line 2: column 6 {unheaded_message}")

    write_file("catalog", "item,delivery_days,prerequisites,,goes_with\nCAD,2,Laptop,VPN,\n")
    expect run_check() == refusal("catalog: line 2: column 4 {unheaded_message}")
  })
}

test "a second file or site doesn't replace the first" with scenarios {
  with_two_desks(() => {
    write_file("more", request_heading + clear_in_lisbon)
    expect run_check("--requests more") == refusal("--requests was given twice (see --help)")
    expect run_check("--site Oslo --site Lisbon") == refusal("--site was given twice (see --help)")
  })
}

test "every option is refused if it's given twice, even with the same value" with scenarios {
  with_two_desks(() => {
    needed: List<Text> = ["--requests requests", "--setups setups", "--catalog catalog"]
    others: List<Text> = [
      "--site Oslo", "--today 2027-01-08", "--min-peers 5", "--common 80", "--rare 20", "--suggest",
    ]
    for option in needed + others {
      rest = needed.filter(other => other != option).join(" ")
      for again in [option, option.replace(" ", "=")] {
        expect run_command("{option} {rest} {again}")
          == refusal("{option.cut(' ').0} was given twice (see --help)")
      }
    }
  })
}
