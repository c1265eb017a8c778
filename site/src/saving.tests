import json
import random
import test_tabs { BrowserTab, wait }
import ./captions { summary }
import ./gestures { draw, one_pleat, open_page, open_with_hem, straight_hem, straight_rail }
import ./stored { saved_lines, saved_sketch }

with test_tabs

test "the sketch is still there after a reload" {
  tab = open_with_hem(one_pleat)
  tab.click("Dots")
  tab.reload()
  expect summary(tab) == "1 fold, 20 columns of dots"
}

test "a saved sketch that's damaged gives way to the example" {
  tab = open_page()
  tab.store(:local, "sketch", each(`{"rail":[{"x":1,"y":1}]}`, `{"stripe_count":0}`, "nonsense"))
  tab.reload()
  expect summary(tab) == "8 folds, 20 stripes"
}

test "drawing goes on when nothing can be saved" {
  tab = open_page()
  tab.set_storage_full(true)
  draw(tab, one_pleat)
  expect summary(tab) == "1 fold, 20 stripes"
}

fn click_each(tab: BrowserTab, buttons: [Str]) {
  for button in buttons { tab.click(button) }
}

test "an example isn't put by, even in another fabric" {
  tab = open_page()
  expect tab.is_disabled("My drawing")
  click_each(tab, ["Skirt", "Checks", "Blank page"])
  expect tab.is_disabled("My drawing")
}

test "my drawing outlasts the examples and a reload, and changes places with my next one" {
  tab = open_with_hem(straight_hem)
  click_each(tab, ["Dots", "Theater", "Checks", "Blank page", "Cascade"])
  tab.reload()
  tab.click("My drawing")
  expect summary(tab) == "0 folds, 20 columns of dots"
  expect saved_lines(tab) == [straight_rail, straight_hem]
  tab.click("Undo")
  expect summary(tab) == "4 folds, 20 checks across"

  short_hem = [(300, 500), (700, 500)]
  click_each(tab, ["Redo", "Blank page"])
  draw(tab, straight_rail)
  draw(tab, short_hem)
  tab.click("My drawing")
  expect saved_lines(tab) == [straight_rail, straight_hem]
  tab.click("My drawing")
  expect saved_lines(tab) == [straight_rail, short_hem]
}

// What's left on the easel. The lines are borrowed, so it's someone's own if they don't match.
data Work { rail: Example, hem: Example?, has_draft: Bool, pin: Int }

fn Work.is_own(self) -> Bool { @hem is some(hem) and hem != @rail }

fn Work.sketch(self) -> Sketch {
  Sketch {
    ..@rail.sketch(),
    hem: @hem?.sketch().hem,
    draft: if @has_draft and @hem is not none { Example.shower.sketch().draft } else { none },
    viewpoint: :above,
    turned: [@pin],
    opacity: 35,
    light: 60,
  }
}

type Button = example(Example) | blank_page | my_drawing
type Sequel = nothing | reload | change_tabs | undo | undo_and_redo
data Round { work: Work?, button: Button, sequel: Sequel }

// Each button with each sequel: as things stand, after some work, and on a bare rail.
fn shuffled_rounds(seed: Int) -> List<Round> {
  var rng = random.new(seed), rounds = List<Round>()
  for sequel in Sequel.all {
    [rail, hem, shown] = List.filled_by(3, _ => Example.all[rng.below(4)]) else panic("three")
    work = Work { rail, hem, has_draft: rng.chance(0.5), pin: rng.below(4) }
    for button in [Button.example(shown), :blank_page, :my_drawing] {
      for done in [none, some(work), some(Work { ..work, hem: none })] {
        rounds.push(Round { work: done, button, sequel })
      }
    }
  }

  rng.shuffle(edit rounds)
  rounds
}

test "whatever is opened, in either tab, the last drawing that it replaced comes back whole" {
  set_time_limit(3m)
  var tab = open_page(), other = open_page()
  var kept: Sketch? = none, is_mine = false
  for round in shuffled_rounds(each(0..3)) {
    if round.work is some(work) {
      for it in [tab, other] { it.store(:local, "sketch", json.encode(work.sketch())) }
      is_mine = work.is_own()
      wait(1ms)
    }

    before = saved_sketch(tab)
    (label, opened) = match round.button {
      :example(example) => (example.label, example.sketch())
      :blank_page =>
        ("Blank page", Sketch { ..before, rail: none, hem: none, draft: none, turned: [] })
      :my_drawing => ("My drawing", copy kept else continue)
    }

    if opened == before { continue }
    tab.click(label)
    expect saved_sketch(tab) == opened
    was_mine = is_mine
    if was_mine { kept = before }
    is_mine = round.button == :my_drawing

    match round.sequel {
      :nothing => {}
      :reload => tab.reload()
      :change_tabs => (tab, other) = (other, tab)
      :undo_and_redo => click_each(tab, ["Undo", "Redo"])
      :undo => {
        tab.click("Undo")
        expect saved_sketch(tab) == before

        // Undo mustn't lose the drawing that it takes away.
        if is_mine { kept = opened }
        is_mine = was_mine
      }
    }

    wait(1ms)
    expect [tab, other].all(it => it.is_disabled("My drawing") == (kept is none))
  }

  tab.reload()
  tab.click("My drawing")
  expect saved_sketch(tab) == kept
}

test "Undo swaps two drawings back, and Redo of an example puts a drawing by again" {
  tab = open_with_hem(straight_hem)
  tab.click("Blank page")
  draw(tab, straight_rail)
  draw(tab, one_pleat)
  click_each(tab, ["My drawing", "Theater", "Undo", "Undo"])
  expect summary(tab) == "1 fold, 20 stripes"
  click_each(tab, ["Redo", "Redo", "My drawing"])
  expect summary(tab) == "0 folds, 20 stripes"
}

test "an example doesn't overwrite a saved drawing while nothing can be saved" {
  tab = open_with_hem(one_pleat)
  tab.set_storage_full(true)
  tab.click("Blank page")
  tab.reload()
  expect summary(tab) == "1 fold, 20 stripes"
}

test "a saved hem that would now be refused still opens, and takes a draft" {
  tab = open_page()
  rail = `[{"x":200,"y":450},{"x":500,"y":100},{"x":800,"y":450}]`
  hem = `[{"x":350,"y":350},{"x":650,"y":350}]`
  tab.store(:local, "sketch", `{"rail":` + rail + `,"hem":` + hem + "}")
  tab.reload()
  tab.click("Draft")
  draw(tab, straight_hem)
  expect summary(tab) == "0 folds, 20 stripes" and saved_lines(tab).size == 3
}
