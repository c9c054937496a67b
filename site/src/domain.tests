// The build can't work out whether a literal is a Domain, so this leaves that to the run.
fn named(name: Text) -> Reading { :name(name) }

test "the ways of writing one name all read as that name" {
  typed = each(
    "acme.com",
    "ACME.Com",
    "www.acme.com",
    "WWW.Acme.com",
    "www.www.acme.com",
    "www acme",
    "  acme  ",
    "ac me",
    "acme.com. ",
    "https://www.acme.com/about",
    "w w w . acme",
    "www . acme",
    "\twww.acme",
    "ＡＣＭＥ",
  )
  expect parse(typed, "com") == named("acme.com")
}

test "any kind of space sets a www apart from the name" {
  space = each(" ", "\t", "\u{a0}", "\u{3000}")
  for typed in ["www{space}acme", "{space}www acme", "{space}https://acme", "ＷＷＷ{space}acme"] {
    expect parse(typed, "com") == named("acme.com")
  }

  expect parse("https://www{space}acme/", "com") == named("acme.com")
}

test "different names stay apart" {
  typed = each("wwwacme.com", "ww.acme.com", "acme.www.com", "ac-me.com", "acme.co", "acmé.com")
  expect parse(typed, "com") == :name(typed)
}

test "capitals outside ASCII share a row with their small letters" {
  expect parse(each("CAFÉ", "café", "CAFE\u{301}"), "fr") == named("café.fr")
  expect parse("ΟΔΟΣ", "gr") == parse("οδος", "gr")
}

// Unicode pairs i with I, which leaves out Turkish's İ and ı.
test "every letter that Unicode pairs with a capital shares a row with it" {
  for code in unicode.case_pairs() {
    letter = Char(u32(code))
    (small, capital) = (unicode.lower_char(letter), unicode.upper_char(letter))

    // Catalan's ŀ is an l and a raised dot, which isn't a letter.
    expect (parse("a{small}", "com") is :name(_)) == (small != 'ŀ')
    expect parse("A{capital}", "com") == parse("a{small}", "com")
  }
}

test "a name with no ending gets the site's" {
  expect parse("akmee", ending("acme.co.uk")) == named("akmee.co.uk")
}

test "what can't be a domain is refused, with the reason" {
  expect parse(each("", "  ", "www", "www.", "https://", "."), "com") == :refused(:blank)
  expect parse("salt&pepper", "com") == :refused(:bad_character('&'))
  expect parse(each("acme..com", ".com"), "com") == :refused(:stray_dot)
  expect parse(each("-acme", "acme-.com"), "com") == :refused(:stray_hyphen)
  expect parse("a".repeat(63), "com") is :name(_)
  expect parse("a".repeat(64), "com") == :refused(:too_long)
  expect parse("a.".repeat(125) + "com", "com") is :name(_)
  expect parse("a.".repeat(125) + "info", "com") == :refused(:too_long)
}

test "typing a row's own name finds that row" (picks: List<u8>) {
  pieces = ["www", "WWW.", "w", ".", " ", "a", "É", "-", "/", "http://", "com"]
  typed = picks.map(pick => pieces[pick % 11]).join("")
  expect parse(typed, "com") != :refused(:other)
  if parse(typed, "com") is :name(name) { expect parse(name, "com") == :name(name) }
}

test "any text is refused, or read as a name that finds its own row" (typed: Text) {
  expect parse(typed, "com") != :refused(:other)
  if parse(typed, "com") is :name(name) { expect parse(name, "org") == :name(name) }
}

test "a paste with a very long lead is still read" {
  expect parse(each(" ", "www.").repeat(100_000) + "acme", "com") == named("acme.com")
}

test "a slash in a spelling doesn't cut it short" {
  expect parse(each("24/7 plumbing", "24/7plumbing.com"), "com") == :refused(:bad_character('/'))
}

test "a name that's accepted has every letter and digit that was typed before its ending" {
  (lead, ending) = (each("", "www.", "https://www.", "w w w . "), each("", ".com", ".com/about"))
  for code in 0..0x180 {
    for start in ["24", "24."] {
      if parse("{lead}{start}{Char(u32(code))}7{ending}", "com") is :name(name) {
        expect name.starts_with("24") and name.has('7')
      }
    }
  }

  expect parse("{lead}24-7{ending}", "com") == named("24-7.com")
}

test "a www is dropped when two spaces come before its dot" {
  expect parse("www  .acme", "com") == named("acme.com")
}

test "a leading www is dropped, whatever spaces stand round it and its dot" {
  gaps = ["", " ", "  ", "\t", " \u{a0}", "\u{3000} "]
  (lead, www) = (each("", " ", "\t", "https://"), each("www", "WWW", "ＷＷＷ"))
  for before in gaps {
    for after in gaps {
      expect parse("{lead}{www}{before}.{after}acme", "com") == named("acme.com")
      expect parse("{lead}{www}{before} {after}acme", "com") == named("acme.com")
    }
  }
}
