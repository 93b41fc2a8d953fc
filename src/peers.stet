// Chooses who a new hire is compared with, and counts what those people have.
import ./names { Name }
import ./people { Facet, Profile, Request, Setup, has_each_person_once }

pub type MinPeers = Int where it >= 1

// What a peer has to share with the new hire, from the closest group to the widest.
pub table Scope  | same_role: Bool | same_team: Bool | same_site: Bool {
  role_team_site | true            | true            | true
  role_team      | true            | true            | false
  role_site      | true            | false           | true
  role           | true            | false           | false
  team_site      | false           | true            | true
  team           | false           | true            | false
  site           | false           | false           | true
  everyone       | false           | false           | false
}

// Sharing the role outweighs the team and the site together, and the team outweighs the site.
claim every a: Scope, b: Scope {
  (Int(a) < Int(b))
    == ((a.same_role, a.same_team, a.same_site) > (b.same_role, b.same_team, b.same_site))
}

// Who is in each group. The claims count by this, so it's kept apart from the table's columns and
// from `Scope.includes`: one slip mustn't change both the code and what it's judged by.
pub spec fn belongs(scope: Scope, hire: Profile, other: Profile) -> Bool {
  role = hire.role is some(ours) and other.role is some(theirs) and ours == theirs
  team = hire.team is some(ours) and other.team is some(theirs) and ours == theirs
  site = hire.site is some(ours) and other.site is some(theirs) and ours == theirs
  match scope {
    :role_team_site => role and team and site
    :role_team => role and team
    :role_site => role and site
    :role => role
    :team_site => team and site
    :team => team
    :site => site
    :everyone => true
  }
}

// Two blanks don't match, since they say nothing about how alike two people are.
fn is_shared(ours: Name?, theirs: Name?) -> Bool { ours is not none and ours == theirs }

pub fn Scope.includes(self, hire: Profile, other: Profile) -> Bool {
  claim result == belongs(self, hire, other)

  (not @same_role or is_shared(hire.role, other.role))
    and (not @same_team or is_shared(hire.team, other.team))
    and (not @same_site or is_shared(hire.site, other.site))
}

// What an item goes with, and so what its peers have to share with the new hire.
pub data Mark { role: Bool, team: Bool, site: Bool }

pub const unmarked = Mark { role: false, team: false, site: false }

fn Mark.allows(self, scope: Scope) -> Bool {
  (scope.same_role or not @role)
    and (scope.same_team or not @team)
    and (scope.same_site or not @site)
}

fn Mark.widest_scope(self) -> Scope {
  Scope.all.last_where(scope => @allows(scope)) else panic("every mark allows the closest group")
}

// The only setups that count as evidence. Other modules can't add to them.
pub type Colleagues { pub readonly setups: List<Setup> }
  // So a count of setups is a count of people.
  claim has_each_person_once(@setups)

pub spec fn is_pending(person: Name, requests: [Request]) -> Bool {
  any request in requests { request.setup.person == person }
}

// Leaves out everyone with a pending request, whose setup may be that request entered early.
pub fn Colleagues.new(take setups: List<Setup>, requests: [Request]) -> Colleagues {
  proved require has_each_person_once(setups)
  claim every setup in result.setups { not is_pending(setup.person, requests) }
  claim identical(
    result.setups,
    (old setups).filter(setup => not is_pending(setup.person, requests)),
  )

  pending = Set.of(requests.map(request => request.setup.person))
  prove every person: Name { pending.has(person) == is_pending(person, requests) }
  setups.retain(setup => not pending.has(setup.person))
  Colleagues { setups }
}

pub fn Colleagues.sites(self) -> Set<Name> {
  claim every site: Name {
    result.has(site) == any setup in @setups { setup.profile.site == site }
  }

  Set.of(@setups.filter_map(setup => setup.profile.site))
}

pub spec fn group_size(setups: [Setup], scope: Scope, hire: Profile) -> Int {
  setups.count(setup => belongs(scope, hire, setup.profile))
}

pub spec fn holder_count(setups: [Setup], scope: Scope, hire: Profile, item: Name) -> Int {
  setups.count(setup => belongs(scope, hire, setup.profile) and setup.items.has(item))
}

pub fn Colleagues.count_in(self, scope: Scope, hire: Profile) -> Size {
  claim result == group_size(@setups, scope, hire)

  @setups.count(setup => scope.includes(hire, setup.profile))
}

// The groups whose names include everything in a mark, from the closest to the widest. Like
// `belongs`, this is kept apart from the code that it judges.
spec fn allowed_groups(mark: Mark) -> [Scope] {
  match (mark.role, mark.team, mark.site) {
    (true, true, true) => [:role_team_site]
    (true, true, false) => [:role_team_site, :role_team]
    (true, false, true) => [:role_team_site, :role_site]
    (true, false, false) => [:role_team_site, :role_team, :role_site, :role]
    (false, true, true) => [:role_team_site, :team_site]
    (false, true, false) => [:role_team_site, :role_team, :team_site, :team]
    (false, false, true) => [:role_team_site, :role_site, :team_site, :site]
    (false, false, false) => Scope.all
  }
}

// The group of all who share what an item goes with.
pub spec fn widest_group(mark: Mark) -> Scope {
  allowed = allowed_groups(mark)
  allowed[allowed.size - 1]
}

// The group for an item with this mark. Nobody is compared if the whole company is too small.
pub spec fn group_for(setups: [Setup], mark: Mark, hire: Profile, min_peers: Int) -> Scope? {
  if setups.size < min_peers { return none }

  allowed_groups(mark).first_where(scope => group_size(setups, scope, hire) >= min_peers)
    else widest_group(mark)
}

pub proof fn group_is_within_mark(setups: [Setup], mark: Mark, hire: Profile, min_peers: Int) {
  claim if group_for(setups, mark, hire, min_peers) is some(chosen) {
    group_size(setups, chosen, hire) <= group_size(setups, widest_group(mark), hire)
  }
}

// Returns the closest group that the mark allows and that's large enough, or else the widest. With
// no mark, that's the request's own group. Returns none if even the whole company is too small.
pub fn Colleagues.closest_scope(
  self,
  hire: Profile,
  min_peers: MinPeers,
  mark: Mark = unmarked,
) -> Scope? {
  claim result == group_for(@setups, mark, hire, min_peers)
  claim (result is none) == (@setups.size < min_peers)
  claim if mark == unmarked and result is some(chosen) {
    group_size(@setups, chosen, hire) >= min_peers and every scope: Scope {
      if Int(scope) < Int(chosen) { group_size(@setups, scope, hire) < min_peers }
    }
  }

  // Nobody is compared with people in other jobs while enough colleagues have the same job.
  claim if mark == unmarked and group_size(@setups, :role, hire) >= min_peers {
    result is some(chosen) and every setup in @setups {
      if belongs(chosen, hire, setup.profile) { setup.profile.role == hire.role }
    }
  }

  // However few people share what an item goes with, nobody else is brought in.
  claim if result is some(chosen) {
    every other: Profile {
      if belongs(chosen, hire, other) { belongs(widest_group(mark), hire, other) }
    }
  }

  if @setups.size < min_peers { return none }

  for scope in Scope.all {
    if mark.allows(scope) and @count_in(scope, hire) >= min_peers { return scope }
  }

  mark.widest_scope()
}

// How many people were compared, and how many of them have each item.
pub data Tally { compared: Size = 0, holders: Map<Name, Size> = Map() }

pub fn Tally.holders_of(self, item: Name) -> Size { @holders.get(item) else 0 }

spec fn Tally.is_exact(self, setups: [Setup], scope: Scope, hire: Profile) -> Bool {
  @compared == group_size(setups, scope, hire)
    and every item: Name { @holders_of(item) == holder_count(setups, scope, hire, item) }
}

pub fn Colleagues.tally(self, scope: Scope, hire: Profile) -> Tally {
  claim result.is_exact(@setups, scope, hire)
  claim every _, holders in result.holders { holders > 0 }

  var tally = Tally {}
  for setup in @setups {
    if scope.includes(hire, setup.profile) { tally.add(setup) }
  }

  tally
}

pub fn Colleagues.company_tally(self) -> Tally {
  claim result.compared == @setups.size
  claim every item: Name {
    result.holders_of(item) == @setups.count(setup => setup.items.has(item))
  }

  claim every _, holders in result.holders { holders > 0 }

  @tally(:everyone, Profile { role: none, team: none, site: none })
}

// Like `belongs`, this is kept apart from the code that it judges.
pub spec fn is_in(setup: Setup, facet: Facet, name: Name) -> Bool {
  (facet is :role and setup.profile.role == name)
    or (facet is :team and setup.profile.team == name)
    or (facet is :site and setup.profile.site == name)
}

// Tallies every role, every team or every site in one pass. A blank isn't one.
pub fn Colleagues.tallies_by(self, facet: Facet) -> Map<Name, Tally> {
  claim every setup in @setups {
    every name: Name {
      if is_in(setup, facet, name) { result.has(name) }
    }
  }

  claim every name, tally in result {
    tally.compared == @setups.count(setup => is_in(setup, facet, name)) and every item: Name {
      tally.holders_of(item)
        == @setups.count(setup => is_in(setup, facet, name) and setup.items.has(item))
    }
  }

  var tallies = Map<Name, Tally>()
  for setup in @setups {
    if setup.profile.get(facet) is some(name) { tallies.get_or_insert(name, Tally {}).add(setup) }
  }

  tallies
}

fn Tally.add(edit self, peer: Setup) {
  claim @compared == old @compared + 1
  claim every item: Name {
    @holders_of(item) == (old self).holders_of(item) + if peer.items.has(item) { 1 } else { 0 }
  }

  for item in peer.items {
    invariant every other: Name {
      @holders_of(other)
        == (old self).holders_of(other)
          + if peer.items.has(other) and not _rest.has(other) { 1 } else { 0 }
    }

    @holders.get_or_insert(item, 0) += 1
  }

  @compared += 1
}

// Who one hire's items are judged among: the group for each mark, and each of those groups' tally.
// It's empty if nobody is compared.
pub type Groups { scopes: Map<Mark, Scope>, tallies: Map<Scope, Tally> }
  claim every _, scope in @scopes { @tallies.has(scope) }

// How many people in a group have an item. `scope` is none if nobody was compared.
pub data Count { scope: Scope?, holders: Size, compared: Size }

pub spec fn Count.is_exact(self, setups: [Setup], hire: Profile, item: Name) -> Bool {
  match @scope {
    some(scope) => {
      @compared == group_size(setups, scope, hire)
        and @holders == holder_count(setups, scope, hire, item)
    }
    none => @holders == 0 and @compared == 0
  }
}

pub fn Colleagues.groups(self, hire: Profile, min_peers: MinPeers, marks: Set<Mark>) -> Groups {
  claim every mark in marks {
    result.scope_for(mark) == group_for(@setups, mark, hire, min_peers)
  }

  claim every scope, tally in result.tallies { tally.is_exact(@setups, scope, hire) }

  var scopes = Map<Mark, Scope>(), tallies = Map<Scope, Tally>()
  for mark in marks {
    scope = @closest_scope(hire, min_peers, mark) else continue
    scopes[mark] = scope
    if not tallies.has(scope) { tallies[scope] = @tally(scope, hire) }
  }

  Groups { scopes, tallies }
}

fn Groups.scope_for(self, mark: Mark) -> Scope? { @scopes.get(mark) }

// The request's own group is the one that its unmarked items are judged in.
pub fn Groups.request_scope(self) -> Scope? { @scope_for(unmarked) }

pub fn Groups.request_group_size(self) -> Size {
  if @request_scope() is some(scope) { @tallies[scope].compared } else { 0 }
}

pub fn Groups.count(self, mark: Mark, item: Name) -> Count {
  scope = @scope_for(mark) else return Count { scope: none, holders: 0, compared: 0 }
  tally = @tallies[scope]
  Count { scope, holders: tally.holders_of(item), compared: tally.compared }
}

// Returns the items that anyone in any of the groups has.
pub fn Groups.held_items(self) -> Set<Name> {
  claim every mark: Mark, item: Name {
    if @count(mark, item).holders > 0 { result.has(item) }
  }

  var items = Set<Name>()
  for _, tally in @tallies { items.extend(tally.holders.keys()) }
  items
}
