import ./people { Profile }

fn item_set(items: [Int]) -> Set<Name> { Set.of(items.map(item => Name(item))) }

// The request is for the items 1 to 4, and 4 is its rare extra. People are numbered from 0.
fn source_among(held: [List<Int>]) -> Text {
  profile = Profile { role: none, team: none, site: none }
  setups =
    List.filled_by(held.size, at => Setup { person: Name(at), profile, items: item_set(held[at]) })
  source = likely_source(item_set([1, 2, 3, 4]), [Name(4)], setups) else return "nobody"
  "person {Int(source.setup.person)}, {source.shared} of {source.combined}, ties {source.ties}"
}

test "three quarters of the items have to match" {
  expect source_among([[2, 3, 4]]) == "person 0, 3 of 4, ties 0"
  expect source_among([[2, 3, 4, 5], [4], []]) == "nobody"
}

test "a setup with none of the extras doesn't explain them" {
  expect source_among([[1, 2, 3]]) == "nobody"
}

test "the closest match wins, and only its own ties are counted" {
  expect source_among([[2, 3, 4], [1, 3, 4], [1, 2, 3, 4], [1, 2, 3, 4, 5], [4, 3, 2, 1]])
    == "person 2, 4 of 4, ties 1"
}
