import ./survey { Survey }

// A survey for acme.com, with this many strokes for each name.
pub fn tallied(counts: [(Str, Int)]) -> Survey {
  site: Text = "acme.com"
  var made = Survey(site)
  for (name, count) in counts {
    for _ in 0..count { made.add_stroke(name) }
  }

  made
}
