import ./catalog { read_catalog }
import ./people
import ./samples { catalog_heading, setup_heading }

// Each row of `staff` is a role, a team and a site, and then "key" or nothing. Returns the key's
// best fit.
fn fit_among(staff: Str, min_peers: Int = 2, common: Int = 80, rare: Int = 20) -> Text {
  var names = Names(), rows: Text = setup_heading
  for at, row in staff.words().list() { rows += "p{at},{row}\n" }

  catalog = read_catalog(catalog_heading + "key,1,\n", edit names)
  colleagues = Colleagues(people.read_setups(rows, edit names), [])
  policy = Policy { min_peers, common_percent: common, rare_percent: rare }
  [fit] = best_fits(colleagues, catalog, policy, names).values() else return "none"
  "{fit.facet.name} {names.spelling(fit.name)} {fit.holders}/{fit.members} "
    + "{fit.other_holders}/{fit.others}"
}

test "both sides need the minimum, and blanks count among the others" {
  expect fit_among(",,a,key ,,a,key ,,b, ,,,") == "site a 2/2 0/2"
  expect fit_among(",,a,key ,,a,key ,,b,") == "none"
  expect fit_among(",,a,key ,,b, ,,b,") == "none"
  expect fit_among("") == "none"
}

test "a blank never fits" { expect fit_among(",,,key ,,,key a,a,a, a,a,a,") == "none" }

test "the shares may be met exactly, and aren't rounded" {
  staff = ",a,,key ".repeat(4) + ",a,, ,b,,key " + ",b,, ".repeat(4)
  expect fit_among(staff) == "team a 4/5 1/5"
  expect fit_among(staff, common: 81) == "none"
  expect fit_among(staff, rare: 19) == "none"
  expect fit_among(",a,,key ,a,,key ,a,, ,b,, ,b,,", common: 67) == "none"
}

test "exceptions on either side count against a fit" {
  outsiders = "z,z,z, ".repeat(5)
  expect fit_among("a,b,c,key ".repeat(4) + "a,y,y, y,y,c, " + outsiders) == "team b 4/4 0/7"
  expect fit_among("a,b,c,key ".repeat(4) + "y,y,c,key " + outsiders) == "site c 5/5 0/5"
}

test "a tie goes to the role, then the team, then the site, and then by name" {
  expect fit_among("c,b,a,key c,b,a,key ,,, ,,,") == "role c 2/2 0/2"
  expect fit_among(",b,a,key ,b,a,key ,,, ,,,") == "team b 2/2 0/2"

  sites = each(",,B,key ,,a,key ", ",,a,key ,,B,key ")
  expect fit_among(sites + ",,, ".repeat(4), min_peers: 1) == "site a 1/1 1/5"
}
