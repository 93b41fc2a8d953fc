import ./samples { request_heading, setup_heading }
import ./sheet { Mistake }

fn summary(setup: Setup, names: Names) -> Text {
  "{names.spelling(setup.person)}: {setup.items.map(item => names.spelling(item)).join("+")}"
}

pub fn setups_in(text: Str) -> List<Text> {
  var names = Names()
  setups = read_setups(text, edit names)
  setups.map(setup => summary(setup, names))
}

pub fn requests_in(text: Str) -> List<Text> {
  var names = Names()
  requests = read_requests(text, edit names)
  requests.map(request => "{request.first_day} {summary(request.setup, names)}")
}

test "a person's rows are merged, and a repeated item counts once" {
  rows = "Ann,dev,web,Oslo,laptop; Laptop;;vpn\nBo,dev,,,\nANN,Dev,web,oslo,vpn;dock\n"
  expect setups_in(setup_heading + rows) == ["Ann: laptop+vpn+dock", "Bo: "]
  expect requests_in(request_heading + "Cy,a,b,c,2027-01-18,vpn\ncy,a,b,c,2027-01-18,dock\n")
    == ["2027-01-18 Cy: vpn+dock"]
}

test "a mistake in the setups is refused, with its line" {
  expect setups_in("") fails Mistake { line: 1, message: "there's no column \"person\"" }
  expect setups_in("person,role,team,items\n") fails Mistake {
    line: 1,
    message: "there's no column \"site\"",
  }

  expect setups_in(setup_heading + " ,dev,web,Oslo,vpn\n") fails Mistake {
    line: 2,
    message: "the person is blank",
  }

  expect setups_in(setup_heading + "Ann,dev,web,Oslo,vpn,dock\n") fails Mistake { line: 2, .. }
  expect setups_in(
    setup_heading + "Ann,dev,web,Oslo,vpn\n\nAnn,dev,web,Rome,dock\n"
  ) fails Mistake { line: 4, message: "Ann has another role, team or site in an earlier row" }
}

test "a request needs one first day, which exists" {
  expect requests_in(
    request_heading + "Cy,a,b,c,{each("", "2027-02-29", "18/1/27")},vpn\n"
  ) fails Mistake { line: 2, message: "first_day has to be a date, written like 2027-01-18" }
  expect requests_in(
    request_heading + "Cy,a,b,c,2027-01-18,vpn\nCy,a,b,c,2027-01-19,dock\n"
  ) fails Mistake { line: 3, message: "Cy has another first day in an earlier row" }
}
