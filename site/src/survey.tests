import ./helpers { tallied }
import ./stored { Row, Stored }

test "a spelling gets one row, however often it's heard" {
  survey = tallied([("akme.com", 2), ("acme.com", 1), ("acmy.com", 1), ("akme.com", 1)])
  expect survey.variants.keys() == ["akme.com", "acmy.com"]
  expect ["acme.com", "akme.com", "acmy.com"].map(name => survey.count(name)) == [1, 3, 1]
}

test "undoing a row's only stroke keeps its price and tick" {
  var survey = tallied([("akme.com", 1)])
  survey.set_price("akme.com", 12.50)
  survey.set_ticked("akme.com", true)
  expect survey.undo() == Undone { name: "akme.com", is_row_removed: false }
  expect survey.undo() is none
  expect survey.variants.get("akme.com") == Variant { price: 12.50, mark: :ticked }
}

test "a fee is the name's own price, even 0, or else the list price of its whole ending" {
  names = ["own.uk", "free.uk", "listed.uk", "other.co.uk", "akme.com"]
  var survey = tallied(names.map(name => (name, 1)))
  survey.set_price("own.uk", 20)
  survey.set_price("free.uk", 0)
  survey.set_list_price("uk", 5)
  survey.set_list_price("com", 0)
  expect names.map(name => survey.fee(name)) == [some(20), some(0), some(5), none, some(0)]
  survey.set_list_price("uk", none)
  expect names.map(name => survey.fee(name)) == [some(20), some(0), none, none, some(0)]
}

test "a form with only a list price isn't blank, until that's cleared" {
  var survey = tallied([])
  survey.set_list_price("io", 0)
  expect not survey.is_blank()
  survey.set_list_price("io", none)
  expect survey.is_blank()
}

test "a name with an owner loses its tick, and can't get another" {
  owner = each(Mark.ours, Mark.taken)
  var survey = tallied([("akme.com", 1)])
  survey.set_ticked("akme.com", true)
  survey.set_owner("akme.com", owner)
  survey.set_ticked("akme.com", each(true, false))
  expect survey.is_marked("akme.com", owner)
  survey.set_owner("akme.com", :open)
  expect survey.is_marked("akme.com", :open)
}

test "correcting or removing a row leaves the others in their order" {
  var survey = tallied([("a.com", 1), ("b.com", 1), ("c.com", 1), ("d.com", 1)])
  meant: Text = "e.com"
  survey.respell("a.com", meant)
  expect survey.variants.keys() == ["b.com", "c.com", "d.com", "e.com"]
  for name in ["b.com", "c.com", "d.com"] { survey.set_ticked(name, true) }
  for _ in 0..3 { _ = survey.undo() }
  for name in ["b.com", "e.com", "acme.com", "unheard.com"] { survey.remove_if_empty(name) }
  expect survey.variants.keys() == ["c.com", "d.com", "e.com"]
}

test "saved text with a listener in no row isn't accepted" {
  expect Stored { site: "a.com", strokes: ["a.com"] }.can_be_read()
  expect not Stored { site: "a.com", strokes: ["b.com"] }.can_be_read()
}

test "saved text is accepted only if its names are as typing would give them" {
  for good in ["akme.com", "wwwacme.com", "café.fr", "ac-me.co.uk"] {
    expect Stored { site: "acme.com", rows: [Row { name: good }] }.can_be_read()
    expect Stored { site: good, rows: [Row { name: "acme.com" }] }.can_be_read()
  }

  bad = each(
    "WWW.Acme.com",
    "www.acme.com",
    "Acme.com",
    "cafÉ.fr",
    "cafe\u{301}.fr",
    "acme",
    "acme.com.",
    "ac me.com",
    "salt&pepper.com",
    "",
  )
  expect not Stored { site: "acme.com", rows: [Row { name: bad }] }.can_be_read()
  expect not Stored { site: bad, rows: [Row { name: "acme.com" }] }.can_be_read()
}

const plain_characters = "abcdefghijklmnopqrstuvwxyz0123456789-"

fn expect_read_exactly(survey: Survey, typed: Str, ending: Str) {
  is_name = 1 <= typed.size <= 63
    and typed != "www"
    and not typed.starts_with("-")
    and not typed.ends_with("-")
    and not typed.starts_with("xn--")
  match survey.parse(typed) {
    :name(name) => expect is_name and name == "{typed}.{ending}" and domain.is_plain(typed)
    :refused(_) => expect not is_name
  }
}

test "every short spelling in a to z, digits and hyphens reads as itself and the site's ending" {
  set_time_limit(2m)
  survey = tallied([])
  (characters, longest) = each((plain_characters, 3), ("aw0-", 7))
  var spellings: List<Text> = [""]
  for _ in 0..longest {
    spellings = spellings.flat_map(start => characters.char_list().map(next => "{start}{next}"))
    for typed in spellings { expect_read_exactly(survey, typed, "com") }
  }
}

test "no run of one letter, digit or hyphen is shortened, however long" {
  survey = tallied([])
  for character in plain_characters.chars {
    for length in 1..=62 {
      expect_read_exactly(survey, "x{"{character}".repeat(length)}y", "com")
    }
  }
}

test "a plain spelling reads as itself, even if it looks like an address" (picks: List<u8>) {
  pieces = plain_characters.char_list().map(character => "{character}")
    + ["www", "www-", "http", "https", "dot", "com", "-com", "uk", "acme", "--", "xn--"]
  typed = picks.map(pick => pieces[Int(pick) % pieces.size]).join("")
  for ending in ["com", "io", "co.uk"] {
    expect_read_exactly(Survey("acme.{ending}"), typed, ending)
  }
}
