import test_tabs { TestColor, wait }
import ./captions { summary }
import ./colors { colors_at, is_paper, is_red }
import ./gestures { one_pleat, open_with_hem, straight_hem }

with test_tabs

fn brightness(color: TestColor) -> Int { color.r + color.g + color.b }

test "the count, the pattern and the palette all reach the cloth" {
  set_time_limit(2m)
  tab = open_with_hem(straight_hem)
  tab.click("Pause")
  tab.type("Repeats", "4")
  wait(200ms)

  // Four stripes over 600 pixels are 150 apart, and so are the bands of checks.
  expect summary(tab) == "0 folds, 4 stripes"
  spots = [(275, 175), (350, 175), (275, 265), (350, 265)]
  expect colors_at(tab, spots).map(is_red) == [true, false, true, false]

  tab.click("Dots")
  wait(200ms)
  expect colors_at(tab, spots).map(is_red) == [true, false, false, false]

  tab.click("Checks")
  wait(200ms)
  [both, band, stripe, neither] = colors_at(tab, spots).map(brightness) else panic("four spots")
  expect both + 40 < band and (band - stripe).abs() < 6 and stripe + 40 < neither

  tab.click("Harbor")
  wait(200ms)
  expect colors_at(tab, spots[..1]).all(color => color.b > color.r + 60)
}

test "the cloth's shadow falls away from the light" {
  tab = open_with_hem(straight_hem)
  tab.click("Pause")
  beside = [(188, 560), (812, 560)]
  wait(200ms)
  expect tab.is_visible("35° from the left")
    and colors_at(tab, beside).map(is_paper) == [true, false]
  tab.type("Light", "50")
  wait(200ms)
  expect tab.is_visible("50° from the right")
    and colors_at(tab, beside).map(is_paper) == [false, true]
}

test "from below the hem's turns show, and from above the front layer hides them" {
  tab = open_with_hem(one_pleat)
  tab.click("Pause")
  is_inked = [(500, 580), (500, 540)]
  wait(200ms)
  expect colors_at(tab, is_inked).all(color => brightness(color) < 190)
  tab.click("From above")
  wait(200ms)
  expect colors_at(tab, is_inked).all(color => brightness(color) > 250)
}

test "the shadows between layers don't spill onto the wall" {
  tab = open_with_hem(straight_hem)
  tab.click("Pause")
  wait(200ms)

  // Only the wall's own shadow is here, which is three washes of 5% over the paper's 726.
  expect colors_at(tab, [(500, 606)]).all(color => (brightness(color) - 639).abs() < 8)
}
