import ./survey { Survey }

// A survey for acme.com, with this many strokes for each name.
pub fn tallied(counts: [(Str, Int)]) -> Survey {
  var made = Survey("acme.com")
  for (name, count) in counts {
    for _ in 0..count { made.add_stroke(name) }
  }

  made
}
