// Finds the role, team or site that an unmarked item seems to go with.
import ./catalog { Catalog }
import ./names { Name, Names }
import ./peers { Colleagues, Tally, is_in, unmarked }
import ./people { Facet, Setup }
import ./review { Policy }

// Splits the company in two: the `members` of one role, team or site, and all the `others`.
// `holders` and `other_holders` count those on each side who have an item.
pub data Fit {
  facet: Facet,
  name: Name,
  holders: Size,
  members: Size,
  other_holders: Size,
  others: Size,
}

fn Fit.new(facet: Facet, name: Name, tally: Tally, company: Tally, item: Name) -> Fit {
  Fit {
    facet,
    name,
    holders: tally.holders_of(item),
    members: tally.compared,
    other_holders: company.holders_of(item) - tally.holders_of(item),
    others: company.compared - tally.compared,
  }
}

spec fn Fit.is_exact(self, staff: [Setup], item: Name) -> Bool {
  @members == staff.count(setup => is_in(setup, @facet, @name))
    and @holders == staff.count(setup => is_in(setup, @facet, @name) and setup.items.has(item))
    and @others == staff.count(setup => not is_in(setup, @facet, @name))
    and @other_holders
      == staff.count(setup => not is_in(setup, @facet, @name) and setup.items.has(item))
}

// The others are counted by taking the members from the whole company.
proof fn counts_split(staff: [Setup], facet: Facet, name: Name, item: Name) {
  claim staff.count(setup => not is_in(setup, facet, name))
    == staff.size - staff.count(setup => is_in(setup, facet, name))
  claim staff.count(setup => not is_in(setup, facet, name) and setup.items.has(item))
    == staff.count(setup => setup.items.has(item))
      - staff.count(setup => is_in(setup, facet, name) and setup.items.has(item))
}

fn Fit.is_good(self, policy: Policy) -> Bool {
  claim result
    == (@members >= policy.min_peers
      and @others >= policy.min_peers
      and @holders * 100 >= @members * policy.common_percent
      and @other_holders * 100 <= @others * policy.rare_percent)

  min(@members, @others) >= policy.min_peers
    and policy.is_common(@holders, @members)
    and policy.is_rare(@other_holders, @others)
}

fn Fit.exceptions(self) -> Int {
  claim result == (@members - @holders) + @other_holders

  @members - @holders + @other_holders
}

fn Fit.is_better_than(self, other: Fit, names: Names) -> Bool {
  if @exceptions() != other.exceptions() { return @exceptions() < other.exceptions() }

  @tie_order(names) < other.tie_order(names)
}

fn Fit.tie_order(self, names: Names) -> (Int, Text) { (Int(@facet), names.sort_key(@name)) }

fn is_unmarked(catalog: Catalog, item: Name) -> Bool {
  claim result == (catalog.entries.get(item) is some(entry) and entry.mark == unmarked)

  catalog.entries.has(item) and catalog.mark(item) == unmarked
}

// What may be suggested for an item.
spec fn Fit.suits(self, item: Name, staff: [Setup], catalog: Catalog, policy: Policy) -> Bool {
  is_unmarked(catalog, item) and @is_exact(staff, item) and @is_good(policy)
}

spec fn has_as_good(best: Map<Name, Fit>, item: Name, fit: Fit) -> Bool {
  best.get(item) is some(kept) and kept.exceptions() <= fit.exceptions()
}

// Returns the best fit of each unmarked catalog item that has one.
pub fn best_fits(
  colleagues: Colleagues,
  catalog: Catalog,
  policy: Policy,
  names: Names,
) -> Map<Name, Fit> {
  spec staff = colleagues.setups

  claim every item, fit in result { fit.suits(item, staff, catalog, policy) }
  claim every item: Name, fit: Fit {
    if fit.suits(item, staff, catalog, policy) { has_as_good(result, item, fit) }
  }

  company = colleagues.company_tally()
  var best = Map<Name, Fit>()
  for at, facet in Facet.all {
    invariant every item, fit in best { fit.suits(item, staff, catalog, policy) }
    invariant every item: Name, fit: Fit {
      if fit.suits(item, staff, catalog, policy) and Int(fit.facet) < at {
        has_as_good(best, item, fit)
      }
    }

    tallies = colleagues.tallies_by(facet)
    for name, tally in tallies {
      invariant every item, fit in best { fit.suits(item, staff, catalog, policy) }
      invariant every item: Name, fit: Fit {
        if fit.suits(item, staff, catalog, policy)
            and (Int(fit.facet) < at or (fit.facet == facet and not _rest.has(fit.name))) {
          has_as_good(best, item, fit)
        }
      }

      fits = good_fits(facet, name, tally, company, catalog, policy)
      prove every item, fit in fits { fit.is_exact(staff, item) } by {
        counts_split(staff, facet, name, item)
      }

      prove every item, fit in fits { fit.suits(item, staff, catalog, policy) }
      keep_better(edit best, fits, names)
    }
  }

  best
}

// Returns the unmarked items that one role, team or site fits. `tally` is that of its members.
fn good_fits(
  facet: Facet,
  name: Name,
  tally: Tally,
  company: Tally,
  catalog: Catalog,
  policy: Policy,
) -> Map<Name, Fit> {
  claim every item: Name {
    result.get(item)
      == if tally.holders.has(item)
          and is_unmarked(catalog, item)
          and Fit(facet, name, tally, company, item).is_good(policy) {
            some(Fit(facet, name, tally, company, item))
          } else {
            none
          }
  }

  var fits = Map<Name, Fit>()

  // An item that no member has can't be common among them.
  for item, _ in tally.holders {
    fit = Fit(facet, name, tally, company, item)
    if fit.is_good(policy) and is_unmarked(catalog, item) { fits[item] = fit }
  }

  fits
}

fn keep_better(edit best: Map<Name, Fit>, fits: Map<Name, Fit>, names: Names) {
  claim every item, kept in best { fits.get(item) == kept or (old best).get(item) == kept }
  claim every item, fit in fits { has_as_good(best, item, fit) }
  claim every item, fit in old best { has_as_good(best, item, fit) }

  for item, fit in fits {
    if best.get(item) is some(earlier) and not fit.is_better_than(earlier, names) { continue }

    best[item] = fit
  }
}
