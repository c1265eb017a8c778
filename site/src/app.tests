import test_tabs { css, wait }
import ./captions { hint, summary, tool }
import ./colors { colors_at, is_paper, is_red }
import ./gestures {
  begin_line, draw, make_plain_drawing, one_pleat, open_page, open_with_hem, straight_hem,
  straight_rail,
}
import ./stored { saved_lines }

with test_tabs

test "the page opens with a curtain, ready for a new hem" {
  tab = open_page()
  expect summary(tab) == "8 folds, 20 stripes" and tool(tab) == "Hem"
  draw(tab, one_pleat)
  expect summary(tab) == "1 fold, 20 stripes"
}

test "a blank page asks for a rail and then a hem" {
  tab = open_page()
  tab.click("Blank page")
  expect summary(tab) == "A blank page" and tool(tab) == "Rail" and tab.is_disabled("Hem")
  draw(tab, straight_rail)
  expect summary(tab) == "A bare rail" and tool(tab) == "Hem"
  draw(tab, straight_hem)
  expect summary(tab) == "0 folds, 20 stripes"
}

test "a blank page keeps the fabric" {
  tab = open_page()
  for choice in ["Skirt", "Blank page"] { tab.click(choice) }
  draw(tab, straight_rail)
  draw(tab, straight_hem)
  expect summary(tab) == "0 folds, 30 columns of dots"
}

test "the cloth hangs between the two lines, with its stripes where they belong" {
  set_time_limit(2m)
  tab = open_with_hem(straight_hem)
  wait(6s)
  expect colors_at(tab, [(180, 300), (860, 300), (500, 50), (500, 650)]).all(is_paper)

  // Twenty stripes over 600 pixels are 30 apart, and the first has its middle at 215.
  for y in [125, 590] {
    expect colors_at(tab, [(215, y), (485, y), (785, y)]).all(is_red)
    expect not colors_at(tab, [(230, y), (500, y), (770, y)]).any(is_red)
  }
}

test "the cloth follows the pen, and Escape takes the line back" {
  tab = open_with_hem(straight_hem)
  tab.click("Hem")
  begin_line(tab, one_pleat)
  expect summary(tab) == "1 fold, 20 stripes"
  tab.press("escape")
  tab.pointer_up()
  expect summary(tab) == "0 folds, 20 stripes"
}

test "a line that won't do is explained, and changes nothing" {
  tab = open_with_hem(one_pleat)
  tab.click("Hem")
  draw(tab, [(500, 500)])
  expect hint(tab) == "That hem is too narrow. Drag further across the picture."
  draw(tab, [(200, 40), (800, 40)])
  expect hint(tab) == "Cloth hangs down, so draw the hem well below the rail."
  expect summary(tab) == "1 fold, 20 stripes"
  draw(tab, straight_hem)
  expect hint(tab).starts_with("Drag across the picture to draw a new hem.")
}

test "a hem that the cloth can't reach is refused when the pen lifts, with advice" {
  tab = open_page()
  tab.click("Blank page")
  draw(tab, [(200, 450), (500, 100), (800, 450)])
  begin_line(tab, [(350, 350), (650, 350)])
  expect summary(tab) == "0 folds, 20 stripes"
  tab.pointer_up()
  expect summary(tab) == "A bare rail"
  expect hint(tab)
    == "Part of that hem is too high. Draw it lower or smoother, or the rail shorter."
  draw(tab, [(200, 650), (800, 650)])
  expect summary(tab) == "0 folds, 20 stripes"
}

test "a rail that can't hold the hem removes it and says so, and Undo brings it back" {
  (hem, draft) = ([(150, 400), (450, 400)], [(300, 300), (700, 300)])
  tab = open_with_hem(hem)
  draw(tab, draft)
  tab.click("Rail")
  draw(tab, each([(200, 100), (800, 500)], [(200, 600), (800, 600)]))
  expect summary(tab) == "A bare rail" and tab.is_disabled("Still the air")
  expect hint(tab)
    == "That rail is too low, so the hem was removed, along with any draft. Undo brings them back."
  tab.click("Undo")
  expect saved_lines(tab) == [straight_rail, hem, draft]
  expect hint(tab).starts_with("Drag across the picture to draw a new hem.")
}

test "the page speaks of a removed hem only while Undo would bring it back" {
  tab = open_with_hem(straight_hem)
  tab.click("Rail")
  draw(tab, [(200, 100), (800, 700)])
  expect hint(tab).contains("removed")
  tab.type("Repeats", "4")
  expect hint(tab).starts_with("Now draw a wavy hem")

  // This rail has no hem to remove.
  tab.click("Rail")
  draw(tab, straight_rail)
  expect hint(tab).starts_with("Now draw a wavy hem")
}

test "each example opens" {
  tab = open_page()
  tab.click("Cascade")
  expect summary(tab) == "4 folds, 20 checks across"
  tab.click("Skirt")
  expect summary(tab) == "10 folds, 30 columns of dots"
}

test "a new rail keeps the hem, and its cloth hangs from there" {
  tab = open_with_hem(one_pleat)
  tab.click("Pause")
  tab.press("1")
  draw(tab, [(200, 300), (800, 300)])
  wait(200ms)
  expect summary(tab) == "1 fold, 20 stripes" and tool(tab) == "Hem"
  expect colors_at(tab, [(300, 200), (300, 400)]).map(is_paper) == [true, false]
}

test "a tool's key does nothing until the tool can be used" {
  tab = open_page()
  tab.click("Blank page")
  tab.press("4")
  draw(tab, straight_rail)
  expect tool(tab) == "Hem"
}

test "P pauses and plays, and Ctrl+Z and Ctrl+Shift+Z undo and redo" {
  tab = open_page()
  make_plain_drawing(tab)
  for (offered, gone) in [("Play", "Pause"), ("Pause", "Play")] {
    tab.press("p")
    expect tab.is_visible(offered) and not tab.is_visible(gone)
  }

  tab.press("ctrl+z")
  expect summary(tab) == "A bare rail"
  tab.press("ctrl+shift+z")
  expect summary(tab) == "0 folds, 20 stripes"
}

test "pressing things at random breaks nothing" {
  set_time_limit(3m)
  tab = open_page()
  tab.run_random_steps(40)
  expect tab.count(css("canvas")) == 1
}

test "leaving the window in the middle of a line drops the line" {
  tab = open_page()
  begin_line(tab, one_pleat)
  tab.hide()
  tab.show()
  tab.pointer_up()
  expect summary(tab) == "8 folds, 20 stripes"
}
