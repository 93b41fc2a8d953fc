// Brings the three inputs together, and reviews the requests against the same evidence.
import time
import ./catalog { Catalog }
import ./names { Name, Names }
import ./peers { Colleagues }
import ./people { Request, Setup }
import ./review { Policy, Review }
import ./suggest { Fit }

// What was read from the three files.
pub data Input { names: Names, catalog: Catalog, setups: List<Setup>, requests: List<Request> }

// What the options ask for. `site` is the one whose requests are checked, or none to check them
// all.
pub data Choices { policy: Policy, today: time.Date, site: Name? }

pub type Desk {
  pub readonly names: Names,
  pub readonly catalog: Catalog,
  pub readonly colleagues: Colleagues,
  // All the pending requests, including any that are skipped.
  pub readonly requests: List<Request>,
  pub readonly policy: Policy,
  pub readonly today: time.Date,
  pub readonly site: Name?,
  // How many setups were left out because their owners have pending requests.
  pub readonly left_out: Int,
  // The sites where colleagues work.
  known_sites: Set<Name>,
}
  // No pending hire is ever among the colleagues that requests are compared with.
  claim every setup in @colleagues.setups { not peers.is_pending(setup.person, @requests) }
  claim every place: Name {
    @known_sites.has(place) == any setup in @colleagues.setups { setup.profile.site == place }
  }

pub fn Desk.new(take input: Input, choices: Choices) -> Desk {
  proved require people.has_each_person_once(input.setups)
  spec given = old input

  // Every settled colleague is kept, and the rest of the input is kept as it's given.
  claim identical(
    result.colleagues.setups,
    given.setups.filter(setup => not peers.is_pending(setup.person, given.requests)),
  )
  claim result.left_out
    == given.setups.count(setup => peers.is_pending(setup.person, given.requests))
  claim identical(result.requests, given.requests)
  claim identical(result.catalog, given.catalog) and identical(result.names, given.names)
  claim result.policy == choices.policy
    and result.today == choices.today
    and result.site == choices.site

  Input { names, catalog, setups, requests } = take input
  Choices { policy, today, site } = choices
  setup_count = setups.size
  colleagues = Colleagues(setups, requests)
  left_out = setup_count - colleagues.setups.size
  known_sites = colleagues.sites()
  Desk { names, catalog, colleagues, requests, policy, today, site, left_out, known_sites }
}

// A request is every desk's if its site is blank or no colleague's, so that it doesn't fall between
// them.
fn Desk.checks(self, request: Request) -> Bool {
  theirs = request.setup.profile.site else return true
  @site is none or @site == theirs or not @known_sites.has(theirs)
}

// The claims go by this, so it's kept apart from `Desk.checks`.
spec fn Desk.is_for_another_site(self, request: Request) -> Bool {
  @site is some(ours)
    and request.setup.profile.site is some(theirs)
    and ours != theirs
    and any colleague in @colleagues.setups { colleague.profile.site == theirs }
}

pub fn Desk.checked_requests(self) -> List<Request> {
  claim identical(result, @requests.filter(request => not @is_for_another_site(request)))
  claim if @site is none { identical(result, @requests) }

  @requests.filter(request => @checks(request))
}

pub fn Desk.skipped_count(self) -> Size {
  claim result == @requests.count(request => @is_for_another_site(request))

  // No request is dropped in silence.
  claim @checked_requests().size + result == @requests.size

  @requests.count(request => not @checks(request))
}

// Returns a review for each checked request, in the same order.
pub fn Desk.reviews(self) -> List<Review> {
  claim result.size == @checked_requests().size
  claim every at, request in @checked_requests() {
    identical(result[at], review.review_request(request, @colleagues, @catalog, @policy, @today))
  }

  @checked_requests()
    .map(request => review.review_request(request, @colleagues, @catalog, @policy, @today))
}

// Returns what each unmarked item may go with, by the same evidence and thresholds as the reviews.
pub fn Desk.suggestions(self) -> Map<Name, Fit> {
  claim identical(result, suggest.best_fits(@colleagues, @catalog, @policy, @names))

  suggest.best_fits(@colleagues, @catalog, @policy, @names)
}

// Returns how many colleagues hold each item that the catalog lacks, which may be a typo.
pub fn Desk.uncatalogued_items(self) -> Map<Name, Size> {
  claim every item: Name {
    result.has(item)
      == (not @catalog.entries.has(item)
        and any setup in @colleagues.setups { setup.items.has(item) })
  }

  claim every item, holders in result {
    holders == @colleagues.setups.count(setup => setup.items.has(item))
  }

  @colleagues.company_tally().holders.filter((item, _) => not @catalog.entries.has(item))
}

// Returns them in the order of the setups. Their items may just not have been recorded.
pub fn Desk.colleagues_with_no_items(self) -> List<Name> {
  claim result.all_distinct(person => person)
  claim every person: Name {
    result.has(person)
      == any setup in @colleagues.setups { setup.person == person and setup.items.size == 0 }
  }

  @colleagues.setups.filter(setup => setup.items.is_empty()).map(setup => setup.person)
}

// No request falls between the desks. One that this desk skips is checked by the desk of a site
// where someone without a pending request works.
pub proof fn a_skipped_request_has_a_desk(desk: Desk, request: Request) {
  require desk.requests.has(request)

  claim if not desk.checked_requests().has(request) {
    any colleague in desk.colleagues.setups {
      colleague.profile.site is not none
        and not peers.is_pending(colleague.person, desk.requests)
        and Desk { ..desk, site: colleague.profile.site }.checked_requests().has(request)
    }
  }
}

// One pending request can't change another's review. A request that's in two lists gets the same
// review in both, whatever the other requests say, and whichever site's desk checks it. All that
// matters is whose setups are left out.
pub proof fn requests_are_not_evidence(
  input: Input,
  choices: Choices,
  other_requests: List<Request>,
  other_site: Name?,
) {
  require people.has_each_person_once(input.setups)
  require every setup in input.setups {
    peers.is_pending(setup.person, input.requests) == peers.is_pending(setup.person, other_requests)
  }

  claim if Desk(input, choices) returns desk
      and Desk(
        Input { ..input, requests: other_requests },
        Choices { ..choices, site: other_site },
      ) returns other_desk
      and desk.reviews() returns reviews
      and other_desk.reviews() returns others {
    every at, request in desk.checked_requests() {
      every other_at, other in other_desk.checked_requests() {
        if identical(request, other) { reviews[at] == others[other_at] }
      }
    }
  }
}
