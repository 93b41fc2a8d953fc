// Guesses whose setup a request was copied from. It's only a hint, and changes no finding.
import ./names { Name }
import ./people { Setup }

// Of the items on either list, this share has to be on both.
const min_overlap_percent = 75

// `shared` items are on both lists, and `combined` items are on either. `ties` counts the other
// people who match just as well.
pub data Source { setup: read Setup, shared: Int, combined: Int, ties: Int = 0 }

// Returns the setup that's most like the request, among those that have one of its rare extras.
// Anyone in the company may have been copied, so this looks beyond the peer group.
pub fn likely_source(requested: Set<Name>, extras: [Name], setups: [Setup]) -> Source? {
  var best: Source? = none
  for setup in setups {
    if not extras.any(extra => setup.items.has(extra)) { continue }

    shared = setup.items.count(item => requested.has(item))
    combined = requested.size + setup.items.size - shared
    if shared * 100 < combined * min_overlap_percent { continue }

    if edit best is some(earlier) and shared * earlier.combined <= earlier.shared * combined {
      if shared * earlier.combined == earlier.shared * combined { earlier.ties += 1 }
    } else {
      best = Source { setup, shared, combined }
    }
  }

  best
}
