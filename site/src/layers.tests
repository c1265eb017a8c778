import ./helpers { no_covers }

test "cloth with no turn is one layer" { expect back_to_front([], no_covers(1), [0]) == [0] }

test "a pleat is painted from the side that's tucked under" {
  expect back_to_front([:later, :later], no_covers(3), [0, 0, 0]) == [0, 1, 2]
  expect back_to_front([:earlier, :earlier], no_covers(3), [0, 0, 0]) == [2, 1, 0]
}

test "a loop that stands out from the cloth is painted after both of its sides" {
  expect back_to_front([:later, :earlier], no_covers(3), [0, 0, 0]) == [0, 2, 1]
}

test "what the fronts leave open goes by the guesses" {
  expect back_to_front([:later, :earlier], no_covers(3), [5, 9, 1]) == [2, 0, 1]
}

test "a wrong guess gives way to the fronts and the covers" {
  expect back_to_front([:later, :earlier], no_covers(3), [5, -9, 1]) == [2, 0, 1]
  var covers = no_covers(3)
  covers[2][0] = true
  expect back_to_front([:later, :earlier], covers, [5, 9, 1]) == [0, 2, 1]
}

test "a stripe that goes round a turn is shared between the two layers" {
  stripes = [Strip { first: 10, last: 30 }, Strip { first: 50, last: 70 }]
  expect parts_on(Strip { first: 0, last: 20 }, stripes) == [Strip { first: 10, last: 20 }]
  expect parts_on(Strip { first: 20, last: 50 }, stripes) == [Strip { first: 20, last: 30 }]
}
