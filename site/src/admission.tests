// A name's shape. The xn-- rule is tested in encoded.tests.

test "a site can have two parts, or three if the last two are short" {
  name = each("a.b", "acme.museum", "acme.co.uk", "acme.com.au", "a.b.cd", "ww.abc.io", "я.орг.рф")
  expect parse_site("WWW.{name}.") == :name(name)
}

test "a site that can't be registered by itself is refused as part of its parent" {
  (name, owner) = each(
    ("shop.acme.com", "acme.com"),
    ("ww.acme.io", "acme.io"),
    ("a.co.com", "co.com"),
    ("a.co.é", "co.é"),
    ("acme.school.nz", "school.nz"),
    ("ww.acme.co.uk", "acme.co.uk"),
    ("a.b.c.d.ef", "c.d.ef"),
    ("a.b.c.d.efg", "d.efg"),
  )
  :refused(problem) = parse_site("WWW.{name}") else panic("{name} was accepted")
  expect problem.message() == "{name} can’t be registered by itself. It’s part of {owner}."
}

test "a malformed site is refused as malformed, even if it's also under another name" {
  expect parse_site("a..b.com") == :refused(:stray_dot)
  expect parse_site("a.b-.com") == :refused(:stray_hyphen)
  expect parse_site("a.b&c.com") == :refused(:bad_character('&'))
  expect parse_site("a.".repeat(125) + "info") == :refused(:too_long)
}
