import ./samples { catalog_heading, marked_catalog_heading }

// A diamond, listed from the top down.
const diamond = "cad,3,vpn;gpu\nvpn,1,laptop\ngpu,10,laptop\nlaptop,5,\nbadge,0,\n"

fn leads(rows: Str) -> List<Text> {
  var names = Names()
  catalog = read_catalog(catalog_heading + rows, edit names)
  catalog.entries.map((item, entry) => "{names.spelling(item)} {entry.lead_days}").sorted()
}

test "an item waits for its slowest prerequisite" {
  expect leads(diamond) == ["badge 0", "cad 18", "gpu 15", "laptop 5", "vpn 6"]
  expect leads("").is_empty()
}

test "prerequisites are followed all the way down" {
  var names = Names()
  catalog = read_catalog(catalog_heading + diamond, edit names)
  cad = names.intern(:item, "cad") else panic("it isn't blank")
  expect catalog.with_prerequisites(Set.of([cad])).map(item => names.spelling(item)).join(" ")
    == "cad vpn gpu laptop"
  expect catalog.slowest(catalog.prerequisites(cad)) is some(slowest)
    and names.spelling(slowest) == "gpu"
}

test "a catalog that gives no clear delivery time is refused" {
  expect leads("vpn,1,\nVPN,2,\n") fails Mistake {
    line: 3,
    message: "VPN is already listed on line 2",
  }

  expect leads("vpn,1,laptop\n") fails Mistake {
    line: 2,
    message: "the prerequisite laptop isn't in the catalog",
  }

  expect leads("a,1,a\n") fails Mistake {
    line: 2,
    message: "the prerequisites go in a circle: a needs a",
  }

  expect leads("c,1,\na,1,b\nb,1,c;a\n") fails Mistake {
    line: 3,
    message: "the prerequisites go in a circle: a needs b needs a",
  }

  expect leads("a;b,1,\n") fails Mistake {
    line: 2,
    message: "an item's name can't have a semicolon or a line break",
  }
}

test "a delivery time has to fit the calendar" {
  expect leads(
    "vpn,{each("", "-1", "1.5", "soon", "3652425", "99999999999999999999")},\n"
  ) fails Mistake {
    line: 2,
    message: "delivery_days has to be a whole number of days, under 10,000 years",
  }

  expect leads("a,3652424,\nb,0,a\n") == ["a 3652424", "b 3652424"]
  expect leads("a,3652424,\nb,1,a\n") fails Mistake {
    line: 3,
    message: "with its prerequisites, b takes over 10,000 years",
  }
}

fn describe(mark: Mark) -> Text {
  words =
    [(mark.role, "role"), (mark.team, "team"), (mark.site, "site")].filter(((is_set, _)) => is_set)
  if words.is_empty() { "unmarked" } else { words.map(((_, word)) => word).join("_") }
}

fn marks(text: Str) -> List<Text> {
  var names = Names()
  catalog = read_catalog(text, edit names)
  catalog.entries.map((item, entry) => "{names.spelling(item)} {describe(entry.mark)}").sorted()
}

test "a mark is the words in its cell, in any order and however often" (words: List<Facet>) {
  cell = words.map(word => word.name).join(each(";", "\n", " ;; ", "\r\n"))
  listed = ["role", "team", "site"].filter(word => cell.contains(word))
  expected = if listed.is_empty() { "unmarked" } else { listed.join("_") }
  expect marks(marked_catalog_heading + "key,1,,\"{cell}\"\n") == ["key {expected}"]
}

test "the column and its words are matched as other names are" {
  cell = each(" Site ; ROLE;site;", "r\u{200b}ole;\u{a0}SİTE;\u{200b}")
  expect marks("Goes With,{catalog_heading}{cell},key,1,\n") == ["key role_site"]
}

test "an item is unmarked if there's no such column" {
  expect marks(catalog_heading + "key,1,\n") == ["key unmarked"]
}

test "prerequisites don't pass marks on" {
  expect marks(marked_catalog_heading + "locker,1,badge,\nbadge,1,photo,site\nphoto,1,,\n")
    == ["badge site", "locker unmarked", "photo unmarked"]
}

test "a mark doesn't decide how an item is spelled" {
  expect marks(marked_catalog_heading + "badge,1,,site\nSITE,1,,\n")
    == ["SITE unmarked", "badge site"]
}

test "any other word, or a second column of marks, is refused" {
  word = each("Oslo", "sites", "role site", "site;person", "everyone", "role_team", "-")
  expect marks(marked_catalog_heading + "badge,1,,site\nkey,1,,{word}\n") fails Mistake {
    line: 3,
    message: "goes_with can only list role, team and site, separated by semicolons",
  }

  expect marks(
    "\nGoes with," + marked_catalog_heading + each("", "site,key,1,,site\n")
  ) fails Mistake { line: 2, message: "two columns are named goes_with" }
}
