import ./curtain { hang }
import ./sweeps

test "every example is a sketch that someone could have drawn, and has folds" {
  sketch = each(Example.all).sketch()
  (some(rail), some(hem)) = (sketch.rail, sketch.hem) else panic("a line is missing")
  expect sketch.redrawn(:rail, rail).redrawn(:hem, hem) == sketch
  expect (hang(sketch)?.cloth().fold_count() else 0) >= 4
}

test "no example's hem goes a long way back, so its layers are ordered by their hems alone" {
  curtain = hang(each(Example.all).sketch()) else panic("a line is missing")
  expect sweeps.heights(curtain.cloth()).all(height => height == 0)
}
