import ./helpers { no_covers }

test "a pleat's stripes are shared among its layers, which come back to front" {
  runs = [(0, 300), (300, 500), (500, 720)].map(((first, last)) => Run {
    strip: Strip { first: Thread(first), last: Thread(last) },
    is_doubled_back: first == 300,
  })

  layers = plan(runs, [:earlier, :earlier], no_covers(3), [0, 0, 0], 4)
  expect layers.map(layer => layer.number) == [2, 1, 0]
  parts = layers.map(layer => layer.stripes.map(part => "{part.first}-{part.last}").join(" "))
  expect parts == ["585-675", "300-315 405-495", "45-135 225-300"]
}
