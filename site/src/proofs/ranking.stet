// Why sorting by `is_better_value` gives one consistent order.
part of ranking

proof fn value_is_an_order(listed: [Offer]) {
  require every offer in listed { offer.listeners > 0 }
  claim is_strict_weak_order(listed, is_better_value)

  prove every a in listed {
    every b in listed {
      every c in listed {
        if may_come_before(a, b) and may_come_before(b, c) { may_come_before(a, c) }
      }
    }
  } by {
    value_is_transitive(a, b, c)
  }
}

proof fn value_is_transitive(a: Offer, b: Offer, c: Offer) {
  require a.listeners > 0 and b.listeners > 0 and c.listeners > 0
  claim if may_come_before(a, b) and may_come_before(b, c) { may_come_before(a, c) }

  if a.price is some(x) and b.price is some(y) and c.price is some(z) {
    rates_are_transitive(x.units, a.listeners, y.units, b.listeners, z.units, c.listeners)
  }
}

// If x/a <= y/b <= z/c, then x/a <= z/c, and those are equal only if all three are.
proof fn rates_are_transitive(x: Int, a: Int, y: Int, b: Int, z: Int, c: Int) {
  require a > 0 and b > 0 and c > 0
  claim if x * b <= y * a and y * c <= z * b { x * c <= z * a }
  claim if x * b < y * a and y * c <= z * b { x * c < z * a }
  claim if x * b <= y * a and y * c < z * b { x * c < z * a }
}
