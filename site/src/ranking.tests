import ./helpers { tallied }
import ./survey { Mark }

test "ties go to the larger crowd, and unpriced names come last" {
  var survey = tallied([
    ("rare.com", 1), ("common.com", 9), ("small.com", 1), ("large.com", 3), ("free.com", 1),
  ])
  survey.set_price("small.com", 10)
  survey.set_price("large.com", 30)
  survey.set_price("free.com", 0)
  expect steps(survey).map(step => step.offer.name)
    == ["free.com", "large.com", "small.com", "common.com", "rare.com"]
  expect steps(survey).map(step => step.percent_reached) == [7, 27, 33, 93, 100]
}

test "rates that round to the same cent are still told apart" {
  var survey = tallied([("dearer.com", 3), ("cheaper.com", 1)])
  survey.set_price("dearer.com", 10)
  survey.set_price("cheaper.com", 3.33)
  expect steps(survey)[0].offer.name == "cheaper.com"
}

test "a name with an owner and an empty row aren't on offer" {
  var survey = tallied([("taken.com", 5), ("undone.com", 1)])
  survey.set_price("taken.com", 1)
  survey.set_owner("taken.com", each(Mark.ours, Mark.taken))
  survey.set_price("undone.com", 1)
  _ = survey.undo()
  expect steps(survey).is_empty()
}

test "list prices are ranked and added up with the names' own" {
  var survey = tallied([("dear.com", 1), ("listed.com", 1), ("cheap.com", 1), ("unpriced.io", 1)])
  survey.set_price("dear.com", 20)
  survey.set_price("cheap.com", 1)
  survey.set_list_price("com", 10)
  expect steps(survey).map(step => "{step.offer.name} {step.cost else -1}")
    == ["cheap.com 1.00", "listed.com 11.00", "dear.com 31.00", "unpriced.io -1.00"]
}
