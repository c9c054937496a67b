// Wrong letters are in brackets, and a caret is a gap.
fn marked(spelling: Str, site: Str) -> Text {
  mark_up(spelling, site)
    .map(piece => match piece {
      :right(letter) => "{letter}"
      :wrong(letter) => "[{letter}]"
      :gap => "^"
    })
    .join("")
}

test "wrong, extra and missing letters are marked" {
  expect marked("acme.com", "acme.com") == "acme.com"
  expect marked("akme.com", "acme.com") == "a[k]me.com"
  expect marked("ac-me.com", "acme.com") == "ac[-]me.com"
  expect marked("me.co", "acme.com") == "^me.co^"
  expect marked("cafe.fr", "café.fr") == "caf[e].fr"
}

test "marking never changes the spelling" (one: List<u8>, other: List<u8>) {
  (spelling, site) = (one.map(n => "{n % 4}").join(""), other.map(n => "{n % 4}").join(""))
  expect marked(spelling, site).replace("[", "").replace("]", "").replace("^", "") == spelling
}
