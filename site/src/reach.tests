import ./helpers { tallied }

test "listeners are split by their row's mark, and only ticked names are billed" {
  var survey = tallied([("acme.com", 1), ("a.com", 2), ("b.com", 4), ("c.com", 8), ("d.com", 16)])
  for name in ["a.com", "b.com", "c.com"] { survey.set_ticked(name, true) }
  survey.set_price("a.com", 10.25)
  survey.set_price("c.com", 500)
  survey.set_owner("c.com", :taken)
  survey.set_price("d.com", 30)
  expect Reach.of(survey) == Reach { right: 1, ours: 0, caught: 6, lost: 16, taken: 8 }
  expect Bill.of(survey) == Bill { names: 2, unpriced: 1, total: 10.25 }
  survey.set_owner("a.com", :ours)
  expect Reach.of(survey) == Reach { right: 1, ours: 2, caught: 4, lost: 16, taken: 8 }
  expect Bill.of(survey) == Bill { names: 1, unpriced: 1, total: 0 }
}

test "the bill takes the list price of a ticked name that has none of its own" {
  var survey = tallied([("a.com", 1), ("b.com", 1), ("c.com", 1), ("d.io", 1)])
  survey.tick_only(["a.com", "b.com", "d.io"])
  survey.set_price("a.com", 1)
  survey.set_list_price("com", 10)
  expect Bill.of(survey) == Bill { names: 3, unpriced: 1, total: 11 }
}

test "a share is rounded, but never to nobody or everybody" {
  expect [percent(0, 0), percent(1, 3), percent(2, 3), percent(1, 8)] == [0, 33, 67, 13]
  expect [percent(1, 1000), percent(999, 1000), percent(7, 7)] == [1, 99, 100]
}
