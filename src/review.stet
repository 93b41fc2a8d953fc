// Compares one request with its peers and the catalog.
import time
import ./catalog { Catalog, Days }
import ./names { Name }
import ./peers {
  Colleagues, Count, Groups, MinPeers, Scope, belongs, group_size, holder_count, unmarked,
  widest_group,
}
import ./people { Profile, Request, Setup }

pub type Percent = Int where 0 <= it <= 100

pub data Policy { min_peers: MinPeers, common_percent: Percent, rare_percent: Percent }
  where rare_percent < common_percent

pub const default_policy = Policy { min_peers: 5, common_percent: 80, rare_percent: 20 }

// Both tests multiply out, so that rounding can't move an item across a threshold.
pub fn Policy.is_common(self, holders: Size, compared: Size) -> Bool {
  holders * 100 >= compared * @common_percent
}

pub fn Policy.is_rare(self, holders: Size, compared: Size) -> Bool {
  holders * 100 <= compared * @rare_percent
}

// The cases are in the order of the report.
pub type Kind = missing_prerequisite | omission | rare_extra | too_few_peers | late | not_in_catalog

// The count is of the item's own group, which needn't be the request's if it's marked.
pub data Finding { kind: Kind, item: Name, count: Count }

// `scope` is the request's own group. It's none if no group was large enough, and then nobody was
// compared.
pub data Review { request: Request, scope: Scope?, compared: Size, findings: List<Finding> }

// A request that couldn't be compared with anyone isn't clear, even with no findings.
pub fn Review.is_clear(self) -> Bool { @scope is not none and @findings.is_empty() }

spec fn reports(findings: [Finding], kind: Kind, item: Name) -> Bool {
  any finding in findings { finding.kind == kind and finding.item == item }
}

spec fn has_no_repeats(findings: [Finding]) -> Bool {
  findings.all_distinct(finding => (finding.kind, finding.item))
}

spec fn item_group(
  staff: [Setup],
  hire: Profile,
  catalog: Catalog,
  policy: Policy,
  item: Name,
) -> Scope? {
  peers.group_for(staff, catalog.mark(item), hire, policy.min_peers)
}

// An item that arrives on the first day is on time, so it's late if this is above 0.
pub fn days_late(lead_days: Days, today: time.Date, first_day: time.Date) -> Int {
  claim result == today.day_number() + lead_days - first_day.day_number()

  lead_days - time.days_between(today, first_day)
}

pub fn review_request(
  request: Request,
  colleagues: Colleagues,
  catalog: Catalog,
  policy: Policy,
  today: time.Date,
) -> Review {
  spec hire = request.setup.profile
  spec asked = request.setup.items
  spec staff = colleagues.setups

  claim identical(result.request, request)

  // The group is the closest one that is large enough.
  claim (result.scope is none) == (staff.size < policy.min_peers)
  claim if result.scope is some(chosen) {
    result.compared == group_size(staff, chosen, hire)
      and result.compared >= policy.min_peers
      and every scope: Scope {
        if Int(scope) < Int(chosen) { group_size(staff, scope, hire) < policy.min_peers }
      }
  }

  claim has_no_repeats(result.findings)

  // The counts are exact, and are of the item's own group. With no mark, that's the request's.
  claim every finding in result.findings {
    finding.count.scope == item_group(staff, hire, catalog, policy, finding.item)
      and finding.count.is_exact(staff, hire, finding.item)
  }

  claim every item: Name {
    if catalog.mark(item) == unmarked {
      item_group(staff, hire, catalog, policy, item) == result.scope
    }
  }

  // Nobody is counted who doesn't share what the item goes with.
  claim every finding in result.findings {
    if finding.count.scope is some(scope) {
      every other: Profile {
        if belongs(scope, hire, other) {
          belongs(widest_group(catalog.mark(finding.item)), hire, other)
        }
      }
    }
  }

  // A requested item never passes in silence for want of colleagues who share what it goes with.
  claim every item in asked {
    if group_size(staff, widest_group(catalog.mark(item)), hire) < policy.min_peers {
      result.scope is none or reports(result.findings, :too_few_peers, item)
    }
  } by {
    peers.group_is_within_mark(staff, catalog.mark(item), hire, policy.min_peers)
  }

  // Nobody is told to add or drop an item on the word of too few peers.
  claim every finding in result.findings {
    if finding.kind is :omission | :rare_extra { finding.count.compared >= policy.min_peers }
  }

  // By default, a veteran's oddity can't pass as normal just because the veteran is one of the
  // peers. A marked item may be reported as having too few of them instead.
  claim if policy == default_policy {
    every item in asked {
      if item_group(staff, hire, catalog, policy, item) is some(scope)
          and holder_count(staff, scope, hire, item) <= 1 {
        reports(result.findings, :rare_extra, item)
          or (catalog.mark(item) != unmarked and reports(result.findings, :too_few_peers, item))
      }
    }
  }

  // Omissions and extras are all reported, and nothing else is called one.
  claim every item: Name {
    reports(result.findings, :rare_extra, item)
      == (item_group(staff, hire, catalog, policy, item) is some(scope)
        and group_size(staff, scope, hire) >= policy.min_peers
        and asked.has(item)
        and holder_count(staff, scope, hire, item) * 100
          <= group_size(staff, scope, hire) * policy.rare_percent)
  }

  claim every item: Name {
    reports(result.findings, :omission, item)
      == (item_group(staff, hire, catalog, policy, item) is some(scope)
        and group_size(staff, scope, hire) >= policy.min_peers
        and not asked.has(item)
        and not reports(result.findings, :missing_prerequisite, item)
        and holder_count(staff, scope, hire, item) * 100
          >= group_size(staff, scope, hire) * policy.common_percent)
  }

  // So are the items whose own group is too small to say.
  claim every item: Name {
    reports(result.findings, :too_few_peers, item)
      == (item_group(staff, hire, catalog, policy, item) is some(scope)
        and group_size(staff, scope, hire) < policy.min_peers
        and (asked.has(item)
          or (holder_count(staff, scope, hire, item) > 0
            and not reports(result.findings, :missing_prerequisite, item))))
  }

  // So are the items that can't arrive in time, and those whose delivery time is unknown.
  claim every item: Name {
    reports(result.findings, :late, item)
      == (asked.has(item)
        and catalog.entries.get(item) is some(entry)
        and today.day_number() + entry.lead_days > request.first_day.day_number())
  }

  claim every item: Name {
    reports(result.findings, :not_in_catalog, item)
      == (asked.has(item) and not catalog.entries.has(item))
  }

  // A desk that adds the missing prerequisites isn't left with another one missing.
  claim every item: Name {
    if asked.has(item) or reports(result.findings, :missing_prerequisite, item) {
      every needed in catalog.prerequisites(item) {
        asked.has(needed) or reports(result.findings, :missing_prerequisite, needed)
      }
    }
  }

  // Nor is it told to add one that the request has, or that a complete order could do without.
  claim every item: Name {
    if reports(result.findings, :missing_prerequisite, item) {
      not asked.has(item) and every order: Set<Name> {
        if order.has_all(asked) and catalog.is_complete(order) { order.has(item) }
      }
    }
  }

  groups = colleagues.groups(request.setup.profile, policy.min_peers, catalog.marks)
  needed = catalog.with_prerequisites(request.setup.items)
  evidence = Evidence { request, needed, groups, catalog, policy, today }
  prove every item: Name {
    evidence.count(item).scope == item_group(staff, hire, catalog, policy, item)
      and evidence.count(item).is_exact(staff, hire, item)
  }

  findings = evidence.findings()
  prove every kind: Kind, item: Name {
    reports(findings, kind, item) == evidence.supports(kind, item, evidence.count(item))
  }

  Review { request, scope: groups.request_scope(), compared: groups.request_group_size(), findings }
}

// All that a request is judged by. `needed` is the requested items with their prerequisites.
type Evidence {
  request: read Request,
  needed: Set<Name>,
  groups: read Groups,
  catalog: read Catalog,
  policy: Policy,
  today: time.Date,
}

fn Evidence.count(self, item: Name) -> Count { @groups.count(@catalog.mark(item), item) }

fn Evidence.supports(self, kind: Kind, item: Name, count: Count) -> Bool {
  is_requested = @request.setup.items.has(item)
  has_peers = count.compared >= @policy.min_peers
  match kind {
    :missing_prerequisite => @needed.has(item) and not is_requested
    // A missing prerequisite isn't reported a second time, on weaker grounds.
    :omission =>
      not @needed.has(item) and has_peers and @policy.is_common(count.holders, count.compared)
    :rare_extra => is_requested and has_peers and @policy.is_rare(count.holders, count.compared)
    :too_few_peers => {
      count.scope is not none
        and not has_peers
        and (is_requested or (count.holders > 0 and not @needed.has(item)))
    }
    :late => is_requested and @is_late(item)
    :not_in_catalog => is_requested and not @catalog.entries.has(item)
  }
}

fn Evidence.is_late(self, item: Name) -> Bool {
  entry = @catalog.entries.get(item) else return false
  days_late(entry.lead_days, @today, @request.first_day) > 0
}

spec fn Evidence.is_accurate(self, finding: Finding) -> Bool {
  finding.count == @count(finding.item) and @supports(finding.kind, finding.item, finding.count)
}

fn Evidence.findings(self) -> List<Finding> {
  proved require @needed.has_all(@request.setup.items)
  claim has_no_repeats(result)
  claim every finding in result { @is_accurate(finding) }
  claim every kind: Kind, item: Name {
    if @supports(kind, item, @count(item)) { reports(result, kind, item) }
  }

  var candidates = copy @needed
  candidates.add_all(@groups.held_items())

  var findings = List<Finding>()
  for item in candidates {
    invariant every finding in findings { not _rest.has(finding.item) }
    invariant every kind: Kind, done: Name {
      if candidates.has(done) and not _rest.has(done) and @supports(kind, done, @count(done)) {
        reports(findings, kind, done)
      }
    }

    findings.append(@findings_on(item))
  }

  findings
}

fn Evidence.findings_on(self, item: Name) -> List<Finding> {
  claim has_no_repeats(result)
  claim every finding in result { finding.item == item and @is_accurate(finding) }
  claim every kind: Kind {
    if @supports(kind, item, @count(item)) { reports(result, kind, item) }
  }

  count = @count(item)
  kinds = Kind.all.filter(kind => @supports(kind, item, count))
  kinds.map(kind => Finding { kind, item, count })
}
