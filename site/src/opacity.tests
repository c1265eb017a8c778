// These follow the opacity as a part of the sketch, through Undo, examples, reloads and tabs.
import test_tabs { wait }
import ./captions { shows_opacity }
import ./colors { colors_at, expect_near, rgb }
import ./gestures { draw, open_page, slide_to }
import ./sample_panels { flat_png, open_panel, open_with_panel }
import ./stored { saved_lines, saved_sketch }

with test_tabs

test "a drawing is put by with its opacity, which outlasts a reload and shows in every tab" {
  set_time_limit(2m)
  tab = open_with_panel()
  slide_to(tab, "Opacity", 50)
  drawing = saved_sketch(tab)
  tab.click("Theater")
  expect shows_opacity(tab, 100)
  tab.reload()
  tab.click("My drawing")
  second = open_page()
  wait(400ms)
  for it in [tab, second] {
    expect saved_sketch(it) == drawing and shows_opacity(it, 50)
    expect_near(colors_at(it, [(410, 300)]), [rgb(132, 123, 69)])
  }

  tab.click("Blank page")
  expect shows_opacity(tab, 50)
  slide_to(second, "Opacity", 75)
  expect shows_opacity(tab, 75)
}

test "new lines and a new panel keep the opacity" {
  set_time_limit(2m)
  tab = open_page()
  slide_to(tab, "Opacity", 45)
  lines = [[(200, 100), (800, 100)], [(200, 600), (800, 600)], [(700, 500), (100, 500)]]
  for i, line in lines {
    tab.press("{i + 1}")
    draw(tab, line)
  }

  open_panel(tab, flat_png(40, 30))
  expect saved_lines(tab).map(line => line[0]) == lines.map(line => line[0])
  expect shows_opacity(tab, 45)
}

test "an example opens at 100%, and isn't my own for being faded" {
  tab = open_page()
  for example in ["Shower", "Skirt", "Cascade", "Theater", "Theater"] {
    slide_to(tab, "Opacity", 60)
    expect shows_opacity(tab, 60)
    tab.click(example)
    expect shows_opacity(tab, 100) and tab.is_disabled("My drawing")
  }
}

test "a sketch that was saved before there was a slider opens at 100%, and so does one put by" {
  set_time_limit(2m)
  tab = open_with_panel()
  id = saved_sketch(tab).panel?.id else panic("it has a panel")
  place = `"place":{"zoom":100,"across":0.5,"down":0.5},"outlines":[]`
  panel = each("null", `{"id":"` + id + `","width":1000,"height":1500,` + place + "}")
  earlier = `{"rail":[{"x":300,"y":200},{"x":700,"y":200}],`
    + `"hem":[{"x":300,"y":600},{"x":700,"y":600}],"draft":null,"viewpoint":"below","turned":[],`
    + `"pattern":"stripes","palette":"tomato","stripe_count":20,"light":-35,"panel":`
    + panel
    + "}"
  for key in ["sketch", "put-by"] { tab.store(:local, key, earlier) }
  tab.reload()
  tab.click("Pause")
  for buttons in [List<Text>(), ["Blank page", "Skirt", "My drawing"]] {
    for button in buttons { tab.click(button) }
    wait(400ms)
    expect shows_opacity(tab, 100) and tab.is_disabled("Remove panel") == (panel == "null")
    expect saved_lines(tab) == [[(300, 200), (700, 200)], [(300, 600), (700, 600)]]
    expect_near(colors_at(tab, [(410, 210)]), [rgb(224, 76, 57)])
  }
}
