import ./people { read_requests, read_setups }
import ./samples { request_heading, setup_heading }

// Each letter has a plain form and two others.
table Letter | forms: [Str; 3] {
  e          | ["e", "E", "e"]
  e_acute    | ["é", "É", "e\u{301}"]
  i          | ["i", "I", "İ"]
  dotless_i  | ["i", "ı", "I"]
}

pub table Unseen  | typed: Str {
  nothing         | ""
  zero_width      | "\u{200b}"
  direction_mark  | "\u{200e}"
  soft_hyphen     | "\u{ad}"
  byte_order_mark | "\u{feff}"
}

pub table Space | typed: Str {
  single        | " "
  double        | "  "
  no_break      | "\u{a0}"
  tab           | "\t"
  marked        | " \u{200b} "
}

type Form = Int where 0 <= it <= 2
data Keystroke { space_before: Space?, letter: Letter, form: Form, after: Unseen }
type Typing = List<Keystroke> where 1 <= it.size <= 3

fn as_typed(typing: Typing) -> Text {
  typing
    .map(key => (key.space_before?.typed else "") + key.letter.forms[key.form] + key.after.typed)
    .join("")
}

fn as_plain(typing: Typing) -> Text {
  typing
    .map(key => (if key.space_before is none { "" } else { " " }) + key.letter.forms[0])
    .join("")
    .trim()
}

// Whether a setup and a request that use these names throughout agree on each kind of name.
fn matches_by_kind(ours: Str, theirs: Str) -> [Bool; 5] {
  var names = Names()
  held = read_setups(setup_heading + "{ours},{ours},{ours},{ours},{ours}\n", edit names)[0]
  row = "{theirs},{theirs},{theirs},{theirs},2027-01-18,{theirs}\n"
  asked = read_requests(request_heading + row, edit names)[0].setup
  [
    held.person == asked.person,
    held.profile.role == asked.profile.role,
    held.profile.team == asked.profile.team,
    held.profile.site == asked.profile.site,
    held.items == asked.items,
  ]
}

test "two names match just when they have the same words" (ours: Typing, theirs: Typing) {
  expect matches_by_kind(as_typed(ours), as_plain(ours)) == [true; 5]
  expect matches_by_kind(as_typed(ours), as_typed(theirs))
    == [as_plain(ours) == as_plain(theirs); 5]
}

// The first four are one mark, and the rest only look like it or stand in its place.
const marks: List<Text> = ["'", "‘", "’", "ʼ", "", "`", "´", "′", "ʻ", "‛", "”", "-"]

test "the four apostrophes are one mark, and no other is" (before: Typing, after: Typing) {
  for ours, our_mark in marks {
    for theirs, their_mark in marks {
      our_name = [as_typed(before), as_typed(after), "s"].join(our_mark)
      their_name = [as_typed(before), as_typed(after), "s"].join(their_mark)
      expect matches_by_kind(our_name, their_name) == [ours == theirs or max(ours, theirs) < 4; 5]
    }
  }
}
