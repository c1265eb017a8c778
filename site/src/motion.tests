import test_tabs { BrowserTab, TestColor, open_blank_tab, wait }
import ./captions { hint, tool }
import ./colors { colors_at, is_paper, is_red }
import ./downloaded { download_svg }
import ./gestures {
  begin_line, draft_to_the_left, draw, make_plain_drawing, open_page, open_with_hem, slide_to,
  straight_hem,
}

with test_tabs

fn row_of(tab: BrowserTab, y: Int) -> List<Bool> {
  colors_at(tab, List.filled_by(30, i => (200 + 7 * i, y))).map(is_red)
}

test "the third line is a draft, which moves the cloth until the air is stilled" {
  set_time_limit(2m)
  tab = open_with_hem(straight_hem)
  expect tool(tab) == "Draft" and tab.is_disabled("Still the air")
  wait(6s)
  at_rest = row_of(tab, 560)
  draw(tab, draft_to_the_left)
  wait(3s)
  expect row_of(tab, 560) != at_rest
  tab.click("Still the air")
  wait(8s)
  expect row_of(tab, 560) == at_rest and colors_at(tab, [(185, 560)]).all(is_paper)
}

test "a draft has to go somewhere" {
  tab = open_with_hem(straight_hem)
  draw(tab, [(500, 500), (510, 500)])
  expect hint(tab) == "That's hardly a breath. Draw a longer stroke for the draft."
  expect tab.is_disabled("Still the air")
}

test "Pause holds the cloth where it is, and Play lets it go" {
  set_time_limit(2m)
  tab = open_with_hem(straight_hem)
  draw(tab, draft_to_the_left)
  wait(1s)
  moving = row_of(tab, 560)
  tab.click("Pause")
  wait(2s)
  expect row_of(tab, 560) == moving
  tab.click("Play")
  wait(2s)
  expect row_of(tab, 560) != moving
}

test "a paused pose is still there after a look at the folds" {
  set_time_limit(2m)
  tab = open_page()
  wait(1200ms)
  tab.click("Pause")
  chosen = row_of(tab, 560)
  for next in ["Folds", "Hem"] {
    tab.click(next)
    wait(200ms)
  }

  expect row_of(tab, 560) == chosen
}

test "paused cloth isn't ruffled, and has no push stored up for Play" {
  set_time_limit(2m)
  tab = open_page()
  tab.click("Pause")
  make_plain_drawing(tab)
  tab.click("Folds")
  wait(200ms)
  across = List.filled_by(30, i => (285 + 7 * i, 560))
  still = colors_at(tab, across)
  draw(tab, [(480, 560), (400, 560), (320, 560)])
  wait(400ms)
  expect colors_at(tab, across) == still
  tab.click("Play")
  wait(400ms)
  expect colors_at(tab, across) == still
}

test "pulling Opacity leaves a paused pose as it is" {
  set_time_limit(2m)
  tab = open_page()
  wait(1200ms)
  tab.click("Pause")
  pose = download_svg(tab).layer_edges()
  slide_to(tab, "Opacity", 40)
  expect download_svg(tab).layer_edges() == pose and tab.is_visible("Play")
}

// Ways to change what's shown, and end with the sketch as it was.
type Detour = folds | dropped_line(tool: Text) | undone(button: Text) | undone_line(tool: Text)

fn make_detour(tab: BrowserTab, detour: Detour) {
  match detour {
    :folds => tab.click("Folds")
    :undone(button) => tab.click(button)
    :dropped_line(name) | :undone_line(name) => {
      tab.click(name)
      begin_line(tab, [(600, 300), (200, 300)])
    }
  }

  wait(200ms)
  if detour is :dropped_line(_) { tab.press("escape") }
  if detour is :dropped_line(_) | :undone_line(_) { tab.pointer_up() }
  if detour is :undone(_) | :undone_line(_) { tab.click("Undo") }
  tab.click("Hem")
  wait(200ms)
}

test "whatever is tried and taken back, a paused picture comes back as it was" {
  set_time_limit(3m)
  tab = open_page()
  wait(1200ms)
  tab.click("Pause")
  chosen = row_of(tab, 560)
  var detours: List<Detour> = [:folds]
  for name in ["Rail", "Hem", "Draft"] { detours.append([:dropped_line(name), :undone_line(name)]) }
  for name in ["Still the air", "Blank page", "Skirt", "Dots"] { detours.push(:undone(name)) }

  for detour in detours {
    make_detour(tab, detour)
    expect (detour, row_of(tab, 560)) == (detour, chosen)
  }
}

test "someone who asks for less motion gets a still picture" {
  set_time_limit(2m)
  tab = open_blank_tab()
  tab.set_reduced_motion(true)
  tab.visit("/")
  wait(200ms)
  first = row_of(tab, 500)
  wait(1s)
  expect tab.is_visible("Play") and row_of(tab, 500) == first
}

test "the bather stands on the side that the draft blows toward" {
  set_time_limit(2m)
  (stroke, shin, empty) =
    each(([(500, 500), (790, 500)], 785, 215), ([(500, 500), (210, 500)], 215, 785))
  tab = open_page()
  tab.click("Pause")
  tab.click("Blank page")
  draw(tab, [(350, 100), (650, 100)])
  draw(tab, [(350, 560), (650, 560)])
  draw(tab, stroke)
  wait(200ms)
  skin = TestColor { r: 233, g: 168, b: 124, a: 255 }
  expect colors_at(tab, [(shin, 640), (empty, 640)]).map(color => color == skin) == [true, false]

  // The cloth has crossed most of the 140 pixels to the leg, and hides the green tiles there.
  beside = if shin > 500 { 740 } else { 260 }
  expect colors_at(tab, [(beside, 470), (1000 - beside, 470)]).map(color => color.r > color.g)
    == [true, false]
}
