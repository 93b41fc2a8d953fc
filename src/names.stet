// Gives a number to each name in the input, so that the rules never depend on how it was typed.
import unicode

// Two names of one kind are equal if they have the same `matching_key`.
pub type Name = distinct Int

// Each kind has its own names, so the team "Design" doesn't lend its spelling to the role "design".
pub type NameKind = person | role | team | site | item

pub type Names { numbers: Map<(NameKind, Text), Name> = Map(), spellings: List<Text> = [] }

pub fn Names.new() -> Names { Names {} }

// Returns what's left of a name when case, invisible marks, the kind of apostrophe and the kind and
// number of its spaces are ignored.
pub fn matching_key(typed: Str) -> Text {
  if typed.is_ascii() { return unicode.words(typed).join(" ").lower_ascii() }  // This is for speed.

  var visible = ""
  for char in typed.chars {
    if not unicode.is_default_ignorable(char) { visible.push_char(char) }
  }

  var key = unicode.name_key(unicode.words(visible).join(" "))
  for apostrophe in ["\u{2018}", "\u{2019}", "\u{2bc}"] {
    if key.contains(apostrophe) { key = key.replace(apostrophe, "'") }
  }

  // I is the capital of i, but in Turkish of ı, while İ is that of i. So all four are one letter.
  key.replace("ı", "i").replace("i\u{307}", "i")
}

// Returns none if the text is blank.
pub fn Names.intern(edit self, kind: NameKind, typed: Str) -> Name? {
  key = (kind, matching_key(typed))
  if key.1.is_empty() { return none }
  if @numbers.get(key) is some(known) { return known }

  name = Name(@spellings.size)
  @numbers[key] = name
  @spellings.push(unicode.trim(typed))
  name
}

pub fn Names.find(self, kind: NameKind, typed: Str) -> Name? {
  @numbers.get((kind, matching_key(typed)))
}

// Returns the name as it was first typed.
pub fn Names.spelling(self, name: Name) -> Str { @spellings[Int(name)] }

// Names are sorted by this, so that their order doesn't depend on how they were typed.
pub fn Names.sort_key(self, name: Name) -> Text { matching_key(@spelling(name)) }

test "case and surrounding spaces don't matter, and the first spelling is kept" {
  var names = Names()
  first = names.intern(:item, " Écran ") else panic("it isn't blank")
  expect names.intern(:item, "éCRAN\u{a0}") == first
  expect names.intern(:item, "Ecran") != first
  expect names.intern(:team, "Écran") != first
  expect names.spelling(first) == "Écran"
}

// Ignoring case turns this one letter into an apostrophe and an n.
expect matching_key("\u{149}") == matching_key("\u{2bc}n")

test "blank text isn't a name" {
  var names = Names()
  expect names.intern(:team, each("", " \t", "\u{200b}")) is none
}
