import ./helpers { tallied }

test "a spelling gets one row, however often it's heard" {
  survey = tallied([("akme.com", 2), ("acme.com", 1), ("acmy.com", 1), ("akme.com", 1)])
  expect survey.variants.keys() == ["akme.com", "acmy.com"]
  expect ["acme.com", "akme.com", "acmy.com"].map(name => survey.count(name)) == [1, 3, 1]
}

test "undoing a row's only stroke keeps its price and tick" {
  var survey = tallied([("akme.com", 1)])
  survey.set_terms("akme.com", 12.50, false)
  survey.set_ticked("akme.com", true)
  expect survey.undo() == "akme.com"
  expect survey.undo() is none
  expect survey.variants.get("akme.com") == Variant { price: 12.50, mark: :ticked }
}

test "a taken name loses its tick, and can't get another" {
  var survey = tallied([("akme.com", 1)])
  survey.set_ticked("akme.com", true)
  survey.set_terms("akme.com", none, true)
  survey.set_ticked("akme.com", each(true, false))
  expect survey.is_marked("akme.com", :taken)
  survey.set_terms("akme.com", none, false)
  expect survey.is_marked("akme.com", :open)
}

test "saved text with a listener in no row isn't accepted" {
  expect json.try_decode<Survey>(`{"site":"a.com","variants":{},"strokes":["a.com"]}`) is not none
  expect json.try_decode<Survey>(`{"site":"a.com","variants":{},"strokes":["b.com"]}`) is none
}
