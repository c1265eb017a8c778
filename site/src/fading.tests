// These pull Opacity, and look at what shows through the cloth on the page.
import test_tabs { TestColor, wait }
import ./captions { shows_opacity, summary }
import ./colors { colors_at, expect_near, rgb }
import ./gestures { draw, one_pleat, open_page, open_with_hem, slide_to }
import ./sample_panels { flat_png, gray, green, open_panel, open_with_panel }

with test_tabs

fn over(front: TestColor, back: TestColor, percent: Int) -> TestColor {
  rgb(
    (front.r * percent + back.r * (100 - percent)) / 100,
    (front.g * percent + back.g * (100 - percent)) / 100,
    (front.b * percent + back.b * (100 - percent)) / 100,
  )
}

test "the panel shows through the print and the ground, and is untouched beside them" {
  set_time_limit(2m)
  expect shows_opacity(open_page(), 100)
  tab = open_with_panel()
  expect_near(colors_at(tab, [(410, 300), (420, 300)]), [rgb(224, 76, 57), rgb(246, 234, 217)])
  slide_to(tab, "Opacity", 50)
  expect_near(colors_at(tab, [(410, 300), (420, 300), (610, 500)]), [
    rgb(132, 123, 69), rgb(143, 202, 149), rgb(176, 102, 93),
  ])
  expect colors_at(tab, [(400, 100)]) == [green]
  expect shows_opacity(tab, 50) and summary(tab) == "0 folds, 20 stripes"
  slide_to(tab, "Opacity", 20)
  expect_near(colors_at(tab, [(410, 300)]), [rgb(77, 151, 75)])
}

test "in every print, a pleat's layers, shadows and ink fade as one sheet" {
  set_time_limit(3m)
  tab = open_with_hem(one_pleat)
  tab.click("Pause")
  open_panel(tab, flat_png(40, 30))
  tab.click(each("Stripes", "Dots", "Checks"))
  tab.click("From above")
  wait(200ms)

  // These go across one layer and then three, and the last is on the hem's ink.
  spots = List.filled_by(20, i => (350 + 14 * i, 530)) + [(300, 620)]
  solid = colors_at(tab, spots)
  expect not solid.has(gray)
  for percent in [20, 55, 95] {
    slide_to(tab, "Opacity", percent)
    expect_near(colors_at(tab, spots), solid.map(color => over(color, gray, percent)))
  }

  slide_to(tab, "Opacity", 100)
  expect colors_at(tab, spots) == solid
}

test "faded cloth still goes behind an outline, whose pencil doesn't fade" {
  set_time_limit(2m)
  tab = open_with_panel()
  slide_to(tab, "Opacity", 50)
  tab.click("In front")
  draw(tab, [(450, 300), (550, 300), (550, 700), (450, 700)])
  wait(200ms)
  expect colors_at(tab, [(475, 340), (550, 450)]) == [green, rgb(18, 135, 214)]
  expect_near(colors_at(tab, [(410, 300)]), [rgb(132, 123, 69)])
}

test "with no panel, the paper and the shadow on the wall show through, and the rod stays" {
  set_time_limit(2m)
  tab = open_with_panel()
  slide_to(tab, "Opacity", 50)
  tab.click("Remove panel")
  wait(200ms)
  expect shows_opacity(tab, 50)

  // The paper is (251, 245, 230), and the shadow is three washes of ink at 5%.
  shaded_paper = rgb(221, 214, 204)
  expect_near(colors_at(tab, [(410, 300)]), [over(rgb(224, 76, 57), shaded_paper, 50)])

  // These are the rod, and the part of a ring that's over the cloth.
  hanging = [(410, 183), (310, 203)]
  faded = colors_at(tab, hanging)
  slide_to(tab, "Opacity", 100)
  expect faded == colors_at(tab, hanging)
}

test "the bathroom and the bather show through blowing cloth, and are as solid as before" {
  set_time_limit(2m)
  tab = open_with_panel()
  slide_to(tab, "Opacity", 50)
  tab.click("Remove panel")
  draw(tab, [(300, 400), (900, 400)])
  tab.click("Play")
  wait(1s)
  tab.click("Pause")

  // The cloth is over the dark green band, which is in its shadow, and a corner of the towel.
  (covered, uncovered) = ([(500, 437), (827, 503)], [(920, 470), (893, 640)])
  (through, bather) = (colors_at(tab, covered), colors_at(tab, uncovered))
  (band, towel, skin) = (rgb(57, 127, 127), rgb(255, 253, 246), rgb(233, 168, 124))
  expect bather == [towel, skin]
  slide_to(tab, "Opacity", 100)
  solid = colors_at(tab, covered)
  expect solid[1] != towel and colors_at(tab, uncovered) == bather
  expect_near(through, [over(solid[0], band, 50), over(solid[1], towel, 50)])
}
