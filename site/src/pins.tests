import test_tabs { css, wait }
import ./captions { summary }
import ./colors { colors_at, is_paper }
import ./gestures { begin_line, draw, one_pleat, open_page, open_with_hem }
import ./helpers { Jot, level_rail, scribble }

with test_tabs

test "there's a pin for each fold, while the Folds tool is in hand" {
  tab = open_page()
  expect tab.count(css(".pin")) == 0
  tab.click("Folds")
  expect tab.texts(css(".pin")) == ["1", "2", "3", "4", "5", "6", "7", "8"]
  tab.click("Turn fold 3")
  expect tab.texts(css(".pin[aria-pressed=true]")) == ["3"]
  tab.click("Turn fold 3")
  expect tab.count(css(".pin[aria-pressed=true]")) == 0
}

test "turning a fold brings its other side to the front" {
  set_time_limit(2m)
  tab = open_with_hem(one_pleat)
  tab.click("Pause")

  // The middle layer's hem is inked at 580. Once the fold is turned, the longest layer covers it.
  wait(200ms)
  expect colors_at(tab, [(500, 580)]).all(color => color.r < 70)
  tab.click("Folds")
  tab.click("Turn fold 1")
  tab.click("Hem")
  wait(200ms)
  expect colors_at(tab, [(500, 580)]).all(color => color.r > 150)
  draw(tab, one_pleat)
  wait(200ms)
  expect colors_at(tab, [(500, 580)]).all(color => color.r < 70)
}

test "the hidden hem is penciled in" {
  set_time_limit(2m)
  tab = open_with_hem(one_pleat)
  tab.click("Pause")
  tab.click("From above")
  along_hem = List.filled_by(14, i => (490 + i, 580))
  wait(200ms)
  expect not colors_at(tab, along_hem).any(color => color.b > color.r + 60)
  tab.click("Folds")
  wait(200ms)
  expect colors_at(tab, along_hem).any(color => color.b > color.r + 60)
}

test "dragging with the Folds tool ruffles the cloth, and draws nothing" {
  set_time_limit(2m)
  tab = open_with_hem(one_pleat)
  tab.click("Folds")
  wait(6s)
  expect colors_at(tab, [(185, 560)]).all(is_paper)
  begin_line(tab, [(380, 560), (300, 560), (220, 560)])
  tab.pointer_up()
  wait(300ms)
  expect not colors_at(tab, [(185, 560)]).any(is_paper)
  expect summary(tab) == "1 fold, 20 stripes"
}

test "a pin sits under its fold" {
  tab = open_with_hem(one_pleat)
  tab.click("Folds")
  (canvas, pin) = (tab.bounding_box(css("canvas")), tab.bounding_box("Turn fold 1"))
  scale = 1000.0 / canvas.width
  expect ((pin.x + pin.width / 2.0 - canvas.x) * scale).is_near(500.0, 5.0)
  expect ((pin.y + pin.height / 2.0 - canvas.y) * scale).is_near(642.0, 8.0)
}

test "folds that are stacked at the foot of the picture each have a pin to press" {
  stacked = [
    (200, 690), (450, 690), (600, 692), (450, 700), (400, 705), (450, 708), (600, 715), (450, 722),
    (400, 728), (450, 732), (800, 740),
  ]
  tab = open_with_hem(stacked)
  tab.click("Folds")
  pin = tab.bounding_box("Turn fold 1")
  tab.point_at("Turn fold 1", pin.width / 2.0, pin.height / 2.0)
  tab.pointer_down()
  tab.pointer_up()
  expect tab.texts(css(".pin[aria-pressed=true]")) == ["1"]
}

type Jots = List<Jot> where it.size <= 60

test "on any hem, each pin is in the picture, and has its middle clear on a phone" (
  a: Jot,
  b: Jot,
  rest: Jots,
) {
  cloth = Cloth(level_rail, scribble(a, b, rest))
  pins = places(cloth)
  expect pins.size == cloth.fold_count()

  // A pin is 26 of the screen's pixels across, and a phone's picture is 326.
  for i, pin in pins {
    expect 20.0 <= pin.x <= 980.0 and 20.0 <= pin.y <= 730.0
    expect pins[..i].all(other => other.distance_to(pin) * 0.326 > 13.0)
  }
}

test "pins are numbered along the hem, as the folds are" {
  tab = open_page()
  tab.click("Folds")
  xs = tab.bounding_boxes(css(".pin")).map(pin => pin.x)
  expect xs.size == 8 and xs == xs.sorted()
}

test "a turned fold stays turned while a draft is being drawn" {
  set_time_limit(2m)
  tab = open_with_hem(one_pleat)
  tab.click("Pause")
  tab.click("Folds")
  tab.click("Turn fold 1")
  tab.click("Draft")

  // Whether the stroke is a draft yet or not, the middle layer's hem is covered.
  begin_line(tab, [(500, 300), (each(490, 450), 300)])
  wait(200ms)
  expect colors_at(tab, List.filled_by(21, i => (500, 570 + i))).all(color => color.r > 120)
}

test "the Folds tool shows the cloth in still air, and keeps the draft" {
  set_time_limit(2m)
  tab = open_page()
  tab.click("Pause")
  tab.click("Folds")
  wait(200ms)
  expect colors_at(tab, [(690, 540)]).all(is_paper) and tab.is_enabled("Still the air")
  tab.click("Draft")
  wait(200ms)
  expect not colors_at(tab, [(690, 540)]).any(is_paper)
}
