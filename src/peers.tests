import time

// The names are numbers here, and the new hire's role, team and site are all 1.
fn profile(role: Int, team: Int, site: Int) -> Profile {
  Profile { role: Name(role), team: Name(team), site: Name(site) }
}

fn setup(person: Int, profile: Profile, items: [Int] = []) -> Setup {
  Setup { person: Name(person), profile, items: Set.of(items.map(item => Name(item))) }
}

fn colleagues_with(profiles: [Profile]) -> Colleagues {
  Colleagues(List.filled_by(profiles.size, at => setup(at, profiles[at])), [])
}

// A colleague for each group, who isn't in any closer one.
const ladder = [
  (profile(1, 1, 1), Scope.role_team_site),
  (profile(1, 1, 2), Scope.role_team),
  (profile(1, 2, 1), Scope.role_site),
  (profile(1, 2, 2), Scope.role),
  (profile(2, 1, 1), Scope.team_site),
  (profile(2, 1, 2), Scope.team),
  (profile(2, 2, 1), Scope.site),
  (profile(2, 2, 2), Scope.everyone),
]

test "each group is chosen when it's the closest one with enough people" {
  for at, (_, scope) in ladder {
    colleagues = colleagues_with(ladder[at..].map(step => step.0))
    expect colleagues.closest_scope(profile(1, 1, 1), 1) == scope
  }
}

test "an item that goes with the site is judged in group 1, 3, 5 or 7" {
  mark = Mark { ..unmarked, site: true }
  numbers = List.filled_by(ladder.size, at => {
    colleagues = colleagues_with(ladder[at..].map(step => step.0))
    colleagues.closest_scope(profile(1, 1, 1), 1, mark).map(scope => Int(scope) + 1) else 0
  })

  expect numbers == [1, 3, 3, 5, 5, 7, 7, 7]
}

test "a marked item's group stops widening at its mark, however small it is" {
  colleagues = colleagues_with(ladder.map(step => step.0))
  widest = each(Scope.all)
  mark = Mark { role: widest.same_role, team: widest.same_team, site: widest.same_site }
  expect colleagues.closest_scope(profile(1, 1, 1), 8, mark) == widest
  expect colleagues.closest_scope(profile(1, 1, 1), 9, mark) is none
}

test "a group of exactly the minimum is kept, and a smaller one is widened" {
  colleagues = colleagues_with([profile(1, 1, 1), profile(1, 1, 1), profile(1, 2, 2)])
  expect colleagues.closest_scope(profile(1, 1, 1), 2) == :role_team_site
  expect colleagues.closest_scope(profile(1, 1, 1), 3) == :role
  expect colleagues.closest_scope(profile(1, 1, 1), 4) is none
}

test "two blank teams aren't the same team" {
  no_team = Profile { ..profile(1, 1, 1), team: none }
  expect colleagues_with([no_team]).closest_scope(no_team, 1) == :role_site
}

test "only the group's settled members are counted" {
  hire = profile(1, 1, 1)
  first_day = time.Date.of(2027, 1, 18) else panic("that's a date")
  colleagues = Colleagues(
    [
      setup(1, hire, [7, 8]),
      setup(2, hire, [7]),
      setup(3, hire, [9]),
      setup(4, profile(2, 1, 1), [7]),
    ],
    [Request { setup: setup(3, hire, [9]), first_day }],
  )

  tally = colleagues.tally(:role, hire)
  expect tally.compared == 2
  expect [7, 8, 9].map(item => tally.holders_of(Name(item))) == [2, 1, 0]
}
