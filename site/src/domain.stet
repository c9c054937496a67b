// Turns what was typed into the one name that its row goes by. admission.stet says which of those
// names may start a row.
import unicode

// These limits are the Domain Name System's.
const max_name_length = 253
const max_label_length = 63

// A name as `parse` gives it: in small letters, with an ending, and with no leading www. Only a
// Domain can start a row. Saved names are tested too, so a stricter rule would need an upgrade.
pub type Domain = Text where is_domain(it)

pub fn is_domain(name: Str) -> Bool {
  name.lower_ascii() == name
    and without_lead(name) == name
    and tidy(name) == name
    and name.has('.')
    and find_problem(name) is none
}

// This goes by the name's shape, so that it needs no list of the world's endings.
pub fn has_registrable_shape(name: Str) -> Bool {
  match name.split('.').list() {
    [_, _] => true
    [_, middle, last] => middle.char_count() <= 3 and last.char_count() == 2
    else => false
  }
}

// The name that has to be registered to own this one, which may be the name itself.
pub fn parent(name: Str) -> Text {
  last_three = last_parts(name, 3)
  if has_registrable_shape(last_three) { last_three } else { last_parts(name, 2) }
}

fn last_parts(name: Str, count: Size) -> Text {
  parts = name.split('.').list()
  parts[max(parts.size - count, 0)..].join(".")
}

// `other` is for a name that tidying would change a second time. No spelling is known to give it.
pub type Problem =
  | blank
  | bad_character(Char)
  | stray_dot
  | stray_hyphen
  | too_long
  | other
  | under_another(Text)
  | encoded

pub fn Problem.message(self) -> Text {
  match self {
    :blank => "Type a name first."
    :bad_character(character) => "A domain name can’t have “{character}” in it."
    :stray_dot => "A dot needs letters on both sides."
    :stray_hyphen => "A hyphen needs letters on both sides."
    :too_long => "That’s too long for a domain name."
    :other => "That can’t be read as a domain name."
    :under_another(name) => "{name} can’t be registered by itself. It’s part of {parent(name)}."
    :encoded => "Type this name in its own letters, such as müller.de, and not in its xn-- form."
  }
}

pub type Reading = name(Domain) | refused(Problem)

// A name that's typed with no ending gets `usual_ending`, such as "com".
pub fn parse(typed: Str, usual_ending: Str) -> Reading {
  bare = bare_name(typed)
  if bare is "" | "www" { return :refused(:blank) }

  name = if bare.has('.') { bare } else { "{bare}.{usual_ending}" }
  if find_problem(name) is some(problem) { return :refused(problem) }
  if Domain.of(name) is some(domain) { :name(domain) } else { :refused(:other) }
}

// The name as it was typed, once it's tidied. It may have no ending.
pub fn bare_name(typed: Str) -> Text { tidy(without_lead(typed.lower_ascii())) }

pub proof fn capitals_share_a_row(one: Str, other: Str, usual_ending: Str) {
  require one.lower_ascii() == other.lower_ascii()
  claim parse(one, usual_ending) == parse(other, usual_ending)
}

pub proof fn www_shares_a_row(plain: Str, with_www: Str, usual_ending: Str) {
  require with_www.lower_ascii() == "www.{plain.lower_ascii()}"
  claim parse(with_www, usual_ending) == parse(plain, usual_ending)
}

pub proof fn a_name_reads_as_itself(name: Domain, usual_ending: Str) {
  claim parse(name, usual_ending) == :name(name)
}

// Unless `typed` is empty, the last three conditions follow from the first. The prover can't show
// that of the unicode library, so it's tested in survey.tests.
pub fn is_plain(typed: Str) -> Bool {
  typed.bytes.all(byte => byte is 'a'..='z' | '0'..='9' | '-')
    and unicode.words(typed) == [typed]
    and unicode.nfkc(typed) == typed
    and unicode.fold_simple(typed) == typed
}

pub proof fn a_plain_spelling_reads_as_itself(typed: Str, usual_ending: Str) {
  require is_plain(typed)
  claim if parse(typed, usual_ending) is :name(name) { name == "{typed}.{usual_ending}" }

  a_plain_spelling_is_tidy(typed)
}

proof fn a_plain_spelling_is_tidy(typed: Str) {
  require is_plain(typed)
  claim typed.lower_ascii() == typed and without_lead(typed) == typed and not typed.has('.')
  claim tidy(typed) == typed

  prove typed.replace(" ", "") == typed
}

// Everything after the first dot, as in "co.uk".
pub fn ending(name: Str) -> Str {
  claim if name.find('.') is some(first_dot) { result.bytes == name.bytes[first_dot + 1..] }

  name.cut('.').1 else ""
}

// Drops whatever comes before the name itself. A www that runs into the name stays, since
// wwwacme.com is a domain of its own.
fn without_lead(text: Str) -> Str {
  claim result == after_every_lead(text)

  var rest = text
  loop {
    // Dropping one lead doesn't change what's left after all of them.
    invariant after_every_lead(rest) == after_every_lead(text)
    decreases rest.size

    rest = after_one_lead(rest) else return rest
  }
}

spec fn after_every_lead(text: Str) -> Str {
  claim not result.starts_with("www.")
  decreases text.size

  if after_one_lead(text) is some(rest) { after_every_lead(rest) } else { text }
}

fn after_one_lead(text: Str) -> Str? {
  if text.strip_prefix("www.") is some(rest) { return rest }
  if text.strip_prefix("www ") is some(rest) {
    return unicode.trim(rest).strip_prefix(".") else rest
  }

  if text.strip_prefix("https://") is some(rest) { return rest }
  if text.strip_prefix("http://") is some(rest) { return rest }
  text.strip_prefix(" ")
}

// Drops a path, and the spaces and the full stop that a phone's keyboard slips in.
fn tidy(text: Str) -> Text {
  // Pasted text can have any kind of space after its www, and some keyboards type wide letters.
  address =
    unicode.words(text).map(word => if fold(word) == "www" { "www" } else { word }).join(" ")
  (before_slash, after_slash) = without_lead(address).cut('/')
  host = fold(before_slash.replace(" ", ""))

  // Closing up the spaces can bring another www to the front, as in "w w w . acme".
  name = without_lead(host).trim_suffix(".")

  // A path comes after an ending. In "24/7 plumbing" the slash is part of the spelling.
  if after_slash is some(rest) and rest != "" and not name.has('.') {
    "{name}/{rest}"
  } else {
    name
  }
}

// Gives letters outside ASCII one form, whatever their case.
fn fold(text: Str) -> Text { unicode.nfc(unicode.fold_simple(unicode.nfkc(text))) }

fn find_problem(name: Str) -> Problem? {
  for character in name.chars {
    if not is_allowed(character) { return :bad_character(character) }
  }

  for label in name.split('.') {
    if label.is_empty() { return :stray_dot }
    if label.starts_with("-") or label.ends_with("-") { return :stray_hyphen }
    if label.char_count() > max_label_length { return :too_long }
  }

  if name.char_count() > max_name_length { :too_long } else { none }
}

fn is_allowed(character: Char) -> Bool {
  if unicode.is_default_ignorable(character) { return false }

  character is '0'..='9' | '-' | '.'
    or unicode.is_letter(character)
    or unicode.mark_category(character) is not none
}
