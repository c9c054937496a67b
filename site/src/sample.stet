// The survey that a first visit shows, for a made-up bakery.
import ./survey { Survey }

pub fn filled_in() -> Survey {
  site: Text = "flourandthyme.com"
  var sample = Survey(site)
  counts = [
    ("flowerandtime.com", 7),
    ("flourandtime.com", 6),
    ("flowerandthyme.com", 4),
    ("flournthyme.com", 2),
    (site[..], 11),
  ]
  for (name, count) in counts {
    for _ in 0..count { sample.add_stroke(name) }
  }

  sample.set_price("flowerandtime.com", 45)
  sample.set_price("flourandtime.com", 12)
  sample.set_owner("flowerandthyme.com", :taken)
  sample.set_price("flournthyme.com", 9.50)
  sample.set_ticked("flourandtime.com", true)
  sample
}
