// These pull the sliders with a real pointer, and follow Undo and Redo.
import random
import test_tabs { BrowserTab, wait }
import ./captions { reading, shows_opacity, summary }
import ./colors { colors_at }
import ./gestures { open_page, slide_to }
import ./sample_panels { green, open_panel, open_with_panel, test_panel }
import ./sketch { Sketch }
import ./stored { saved_lines, saved_sketch }

with test_tabs

fn point_along(tab: BrowserTab, slider: Str, share: F64) {
  box = tab.bounding_box(slider)
  tab.point_at(slider, share * box.width, box.height / 2.0)
}

// One pull, through points that are given as shares of the slider's width.
fn pull(tab: BrowserTab, slider: Str, shares: [F64]) {
  point_along(tab, slider, shares[0])
  tab.pointer_down()
  for share in shares[1..] { point_along(tab, slider, share) }
  tab.pointer_up()
}

test "each pull of a slider is undone in one step" {
  tab = open_page()
  for shares in [[0.6, 0.8, 0.99], [0.4, 0.2, 0.01]] { pull(tab, "Repeats", shares) }
  expect summary(tab) == "8 folds, 4 stripes"
  tab.click("Undo")
  expect summary(tab) == "8 folds, 36 stripes" and tab.value("Repeats") == "36"
  tab.click("Undo")
  expect summary(tab) == "8 folds, 20 stripes"
}

test "one pull of Zoom is one step" {
  tab = open_with_panel()
  pull(tab, "Zoom", [0.2, 0.6, 0.99])
  expect reading(tab, "Zoom") == "800%"
  tab.click("Undo")
  expect reading(tab, "Zoom") == "100%" and saved_lines(tab).size == 2
}

test "one pull of Opacity is one step, and goes no lower than 20%" {
  set_time_limit(2m)
  tab = open_with_panel()
  slide_to(tab, "Opacity", 50)
  pull(tab, "Opacity", [0.38, 0.25, 0.1, -0.2])
  expect shows_opacity(tab, 20)
  for percent in [50, 100] {
    tab.click("Undo")
    expect shows_opacity(tab, percent) and summary(tab) == "0 folds, 20 stripes"
  }
}

test "a peek with any slider leaves Undo and Redo as they were" {
  set_time_limit(3m)
  (slider, home) = each(("Opacity", 0.99), ("Zoom", 0.01), ("Repeats", 0.5), ("Light", 0.26))
  tab = open_with_panel()
  drawing = saved_sketch(tab)
  pull(tab, slider, [home, 0.38, home])
  tab.click("Undo")
  expect summary(tab) == "A bare rail"
  pull(tab, slider, [home, 0.38, home])
  tab.click("Redo")
  expect saved_sketch(tab) == drawing

  // A pull that ends elsewhere is still one step, and empties Redo.
  tab.click("Undo")
  bare = saved_sketch(tab)
  pull(tab, slider, [home, 0.7, home, 0.38])
  expect tab.is_disabled("Redo") and saved_sketch(tab) != bare
  tab.click("Undo")
  expect saved_sketch(tab) == bare
}

test "after a peek and an Undo, each pull is still a step of its own" {
  set_time_limit(2m)
  tab = open_page()
  for shares in [[0.99, 0.7, 0.38], [0.38, 0.7, 0.38]] { pull(tab, "Opacity", shares) }
  tab.click("Undo")
  for shares in [[0.99, 0.38], [0.38, 0.01]] { pull(tab, "Opacity", shares) }
  for percent in [50, 100] {
    tab.click("Undo")
    expect shows_opacity(tab, percent)
  }

  expect tab.is_disabled("Undo")
}

test "a peek keeps the panel that only Redo can bring back" {
  set_time_limit(2m)
  tab = open_page()
  open_panel(tab, test_panel)
  tab.click("Undo")
  point_along(tab, "Opacity", 0.5)
  tab.pointer_down()
  wait(6s)
  point_along(tab, "Opacity", 1.0)
  tab.pointer_up()
  tab.click("Redo")
  wait(400ms)
  expect colors_at(tab, [(400, 20)]) == [green]
}

test "each repeat of a held arrow key is a step" {
  tab = open_page()
  tab.focus("Opacity")
  tab.key_down("left")
  tab.key_repeat("left")
  tab.key_up("left")
  for percent in [95, 100] {
    tab.click("Undo")
    expect shows_opacity(tab, percent)
  }
}

test "Undo keeps 200 steps" {
  set_time_limit(5m)
  tab = open_with_panel()
  tab.reload()
  tab.click("Pause")
  tab.focus("Zoom")
  for _ in 0..205 { tab.press("right") }
  expect reading(tab, "Zoom") == "305%"
  for _ in 0..199 { tab.press("ctrl+z") }
  expect reading(tab, "Zoom") == "106%"
  tab.click("Undo")
  expect tab.is_disabled("Undo") and reading(tab, "Zoom") == "105%"
}

test "Light goes from 70° on the left to 70° on the right, in steps of 5" {
  tab = open_page()
  tab.press_in("Light", "home")
  expect reading(tab, "Light") == "70° from the left"
  for _ in 0..14 { tab.press_in("Light", "right") }
  expect tab.value("Light") == "0" and reading(tab, "Light") == "from the front"
  tab.press_in("Light", "end")
  expect reading(tab, "Light") == "70° from the right"
}

type Move = pull(slider: Text, shares: List<F64>) | key(slider: Text) | press(Text)

// Each pull stops at one end of its slider, so about half of them stop where they began.
fn shuffled_moves(seed: Int) -> List<Move> {
  var rng = random.new(seed), moves = List<Move>()
  for slider in ["Opacity", "Zoom", "Repeats", "Light"] {
    for _ in 0..4 {
      on_the_way = List.filled_by(1 + rng.below(3), _ => [0.01, 0.3, 0.6, 0.99][rng.below(4)])
      moves.push(:pull(slider, on_the_way + [if rng.chance(0.5) { 0.01 } else { 0.99 }]))
    }

    moves.push(:key(slider))
    for label in ["Undo", "Undo", "Undo", "Redo"] { moves.push(:press(label)) }
  }

  for label in ["Dots", "Harbor", "Skirt"] { moves.push(:press(label)) }
  rng.shuffle(edit moves)
  moves
}

test "in any run of pulls and presses, Undo and Redo go through just the sketches that were left" {
  set_time_limit(3m)
  tab = open_with_panel()
  tab.reload()
  tab.click("Pause")
  var sketches: List<Sketch> = [saved_sketch(tab)], shown = 0
  for move in shuffled_moves(each(0..2)) {
    match move {
      :pull(slider, shares) => pull(tab, slider, shares)
      :key(slider) => tab.press_in(slider, "home")
      :press(label) => if tab.is_enabled(label) { tab.click(label) } else { continue }
    }

    if move == :press("Undo") {
      shown -= 1
    } else if move == :press("Redo") {
      shown += 1
    } else if saved_sketch(tab) != sketches[shown] {
      sketches = sketches[..shown + 1] + [saved_sketch(tab)]
      shown += 1
    }

    expect saved_sketch(tab) == sketches[shown]
    expect tab.is_enabled("Undo") == (shown > 0)
    expect tab.is_enabled("Redo") == (shown < sketches.size - 1)
  }

  for earlier in reverse sketches[..shown] {
    tab.click("Undo")
    expect saved_sketch(tab) == earlier
  }
}
