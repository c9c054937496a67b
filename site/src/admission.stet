// Which names may start a row or a survey, and which refusal the others get.
import ./domain { Domain, Problem, Reading, has_registrable_shape }

// A name that a registrar sells by itself, in its own letters. An older survey may have others.
pub type Registrable = Domain where is_registrable(it)

pub fn is_registrable(name: Str) -> Bool { has_registrable_shape(name) and not is_encoded(name) }

// Whether any part is in the xn-- form, which is a second way to write a name such as müller.de.
pub fn is_encoded(name: Str) -> Bool {
  name.split('.').list().any(part => part.starts_with("xn--"))
}

// Reads whatever is typed in a field for a name. The first arm that fits decides.
pub fn parse(typed: Str, usual_ending: Str, has_row: fn(Str) -> Bool) -> Reading {
  match domain.parse(typed, usual_ending) {
    :name(name) if has_row(name) => :name(name)
    // This goes by the typed text, which may be malformed, and has no ending but its own.
    _ if is_encoded(domain.bare_name(typed)) => :refused(:encoded)
    :refused(malformed) => :refused(malformed)
    :name(name) if objection(name, usual_ending) is some(problem) => :refused(problem)
    :name(name) => :name(name)
  }
}

// Reads the name for a new survey.
pub fn parse_site(typed: Str) -> Reading {
  claim if result is :name(name) { has_registrable_shape(name) and not is_encoded(name) }

  parse(typed, "com", _ => false)
}

// Why a name can't start a row, or none if it can.
pub fn objection(name: Str, usual_ending: Str) -> Problem? {
  match (has_registrable_shape(name), is_encoded(name)) {
    (true, false) => none
    (false, false) => :under_another(name)
    // An older site's ending may be in the xn-- form, and a spelling with no ending still gets it.
    (true, true) if not is_encoded(name.trim_suffix(".{usual_ending}")) => none
    (_, true) => :encoded
  }
}
