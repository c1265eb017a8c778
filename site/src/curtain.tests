import ./strokes { Spot, Stroke }

fn across(from: Int, to: Int, y: Int) -> Stroke? {
  Stroke.of([Spot { x: from, y }, Spot { x: to, y }])
}

test "there's no curtain until there are both a rail and a hem" {
  (rail, hem) = (across(200, 800, 100), across(200, 800, 500))
  expect hang(Sketch {}) is none and hang(Sketch { rail }) is none and hang(Sketch { hem }) is none
  expect hang(Sketch { rail, hem }) is not none
}

test "a hem that's half drawn takes half of the rail, at the end where it began" {
  (from, left) = each((200, 200.0), (800, 500.0))
  sketch = Sketch { rail: across(200, 800, 100), hem: across(from, 500, 500) }
  curtain = hang(sketch, is_hem_finished: false) else panic("it has both lines")
  (start, end) = line.extent(curtain.cloth().rail)
  expect start.is_near(left, 10.0) and end.is_near(left + 300.0, 10.0)
}
