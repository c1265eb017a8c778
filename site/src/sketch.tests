fn across(from: Int, to: Int, y: Int) -> List<Spot> { [Spot { x: from, y }, Spot { x: to, y }] }

fn hung() -> Sketch {
  Sketch {}.redrawn(:rail, across(200, 800, 100)).redrawn(:hem, across(200, 800, 500))
}

test "lines that can't hold cloth are refused" {
  expect hung().redrawn(:rail, [Spot { x: 5, y: 5 }]) fails Refusal.short_rail
  expect hung().redrawn(:rail, across(200, 249, 100)) fails Refusal.short_rail
  expect hung().redrawn(:hem, across(200, 249, 500)) fails Refusal.short_hem
  expect hung().redrawn(:hem, across(200, 800, 140)) fails Refusal.high_hem
  expect Sketch {}.redrawn(:hem, across(200, 800, 500)) fails Refusal.no_rail
  expect Sketch {}.redrawn(:draft, across(200, 800, 500)) fails Refusal.no_cloth
  expect hung().redrawn(:draft, across(200, 239, 500)) fails Refusal.short_draft
}

test "a new rail keeps the hem, unless it's drawn below it" {
  expect hung().redrawn(:rail, across(300, 400, 300)).hem == hung().hem
  expect hung().redrawn(:rail, across(300, 400, 600)).hem is none
}

test "a rail that removes the hem removes the draft too" {
  blown = hung().redrawn(:draft, across(200, 800, 400))
  expect blown.redrawn(:rail, across(300, 400, 300)).draft == blown.draft
  expect blown.redrawn(:rail, across(300, 400, 600)).draft is none
}

test "a new line has new folds, so none of them starts out turned" {
  turned = Sketch { ..hung(), turned: [0] }
  expect turned.redrawn(each(Part.rail, Part.hem), across(200, 700, 300)).turned.is_empty()
}
