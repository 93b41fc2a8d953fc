import ./catalog { read_catalog }
import ./names { Names }
import ./samples { request_heading, setup_heading }

const catalog_text = """
  item,delivery_days,prerequisites
  laptop,5,
  vpn,2,laptop
  database,3,vpn
  chat,0,
  tablet,11,
  """

// Each peer is a list of items. They all share the hire's role, team and site, and there are ten
// days until the first day unless it's given.
fn findings_for(
  asked: Str,
  peer_items: [Str],
  policy: Policy = default_policy,
  first_day: Str = "2027-01-18",
) -> List<Text> {
  var names = Names(), rows: Text = setup_heading
  for at, items in peer_items { rows += "peer {at},dev,web,Oslo,{items}\n" }

  catalog = read_catalog(catalog_text, edit names)
  setups = people.read_setups(rows, edit names)
  requests =
    people.read_requests(request_heading + "hire,dev,web,Oslo,{first_day},{asked}\n", edit names)

  today = time.Date.of(2027, 1, 8) else panic("that's a date")
  review = review_request(requests[0], Colleagues(setups, requests), catalog, policy, today)
  review.findings.map(
    f => "{f.kind.name} {names.spelling(f.item)} {f.count.holders}/{f.count.compared}"
  )
}

test "an item that four of five peers have is an omission, and one that three have isn't" {
  expect findings_for("", ["chat;laptop", "chat;laptop", "chat;laptop", "chat", ""])
    == ["omission chat 4/5"]
}

test "an item that one of five peers has is a rare extra, and one that two have isn't" {
  expect findings_for("chat;laptop", ["chat;laptop", "laptop", "", "", ""])
    == ["rare_extra chat 1/5"]
}

test "shares aren't rounded" {
  peers = ["chat;laptop", "chat", ""]
  expect findings_for("laptop", peers, Policy {
    min_peers: 3,
    common_percent: 67,
    rare_percent: 33,
  }).is_empty()

  expect findings_for("laptop", peers, Policy {
    min_peers: 3,
    common_percent: 66,
    rare_percent: 34,
  }) == ["rare_extra laptop 1/3", "omission chat 2/3"]
}

test "with too few colleagues, only the catalog is checked" {
  expect findings_for("vpn;tablet;yacht", ["chat", "chat", "chat", "chat"])
    == ["late tablet 0/0", "not_in_catalog yacht 0/0", "missing_prerequisite laptop 0/0"]
}

test "a missing prerequisite isn't reported again as an omission" {
  all_three = "laptop;vpn;database"
  expect findings_for("database", [all_three, all_three, all_three, all_three, "laptop"])
    == ["missing_prerequisite vpn 4/5", "missing_prerequisite laptop 5/5"]
}

test "an item is on time on the first day, and late if its prerequisites take it past that" {
  expect findings_for("laptop;vpn;database", []).is_empty()
  expect findings_for("laptop;vpn;database", [], first_day: "2027-01-17") == ["late database 0/0"]
}

test "nothing can arrive by a first day that has passed" {
  expect findings_for("chat", [], first_day: "2027-01-08").is_empty()
  expect findings_for("chat", [], first_day: each("2027-01-07", "0000-01-01")) == ["late chat 0/0"]
  expect findings_for("tablet", [], first_day: "9999-12-31").is_empty()
}
