import random
import test_tabs { BrowserTab, TestColor, becomes_true, wait }
import ./colors { colors_at, paper }
import ./gestures { open_page }
import ./sample_panels { choose, flat_png, green, open_panel, open_with_panel }
import ./stored { saved_sketch }

with test_tabs

fn color_of(number: Int) -> TestColor { TestColor { r: 5 * number, g: 20, b: 200, a: 255 } }

fn panel_id(tab: BrowserTab) -> Text { saved_sketch(tab).panel?.id else panic("it has no panel") }

// Opens a panel that fills the picture with its own color, and returns its id.
fn open_numbered(tab: BrowserTab, number: Int) -> Text {
  open_panel(tab, flat_png(8, 6, color: color_of(number)))
  panel_id(tab)
}

fn shows(tab: BrowserTab, color: TestColor) -> Bool {
  becomes_true(2s, () => colors_at(tab, [(400, 20)]) == [color])
}

fn stored_among(tab: BrowserTab, ids: [Text]) -> List<Text> {
  wait(400ms)
  ids.filter(id => tab.stored_file("panel/{id}") is not none)
}

test "Undo brings back each of ten panels, and after a reload only the sketch's is kept" {
  set_time_limit(2m)
  tab = open_with_panel()
  var ids: List<Text> = [panel_id(tab)]
  for number in 0..10 { ids.push(open_numbered(tab, number)) }
  for number in reverse 0..10 {
    expect shows(tab, color_of(number))
    tab.click("Undo")
  }

  expect shows(tab, green) and stored_among(tab, ids) == ids
  tab.reload()
  expect stored_among(tab, ids) == ids[..1] and shows(tab, green)
}

test "a panel goes as soon as Redo can't bring it back, and one that's put by stays" {
  set_time_limit(2m)
  tab = open_with_panel()
  put_by = panel_id(tab)
  tab.click("Skirt")
  undone = open_numbered(tab, 1)
  tab.click("Undo")
  tab.click("Remove panel")
  expect stored_among(tab, [put_by, undone]) == [put_by]
  tab.reload()
  expect stored_among(tab, [put_by]) == [put_by]
}

test "another tab leaves what Undo needs here, until this one is closed" {
  set_time_limit(2m)
  tab = open_with_panel()
  ids = [panel_id(tab), open_numbered(tab, 1)]
  other = open_page()
  wait(6s)
  tab.click("Undo")
  expect shows(tab, green) and shows(other, green) and stored_among(other, ids) == ids
  tab.close()
  wait(6s)
  expect stored_among(other, ids) == ids[..1]
}

test "a panel whose removal couldn't be saved is still there after a reload" {
  set_time_limit(2m)
  tab = open_with_panel()
  tab.reload()
  tab.set_storage_full(true)
  tab.click("Remove panel")
  wait(1s)
  tab.reload()
  expect shows(tab, green)
}

test "panels that two tabs open at once are both whole while either can come back" {
  set_time_limit(2m)
  (tab, other) = (open_with_panel(), open_page())
  for number, it in [tab, other] { choose(it, flat_png(8, 6, color: color_of(number))) }
  wait(6s)
  expect shows(tab, color_of(1)) and shows(other, color_of(1))
  other.click("Undo")
  wait(6s)
  expect shows(tab, color_of(0)) and shows(other, color_of(0))
}

// A plain model of the easel, which has either the one drawing or the skirt.
data Easel { is_drawing: Bool, panel: Text? }
data Step { easel: Easel, is_opening: Bool }
data Model { easel: Easel, put_by: Easel? = none, past: List<Step> = [], future: List<Step> = [] }

// Returns the step that leads back.
fn Model.go(edit self, step: Step) -> Step {
  back = Step { ..step, easel: @easel }
  if step.is_opening and @easel.is_drawing { @put_by = @easel }
  @easel = step.easel
  back
}

fn Model.change(edit self, easel: Easel, is_opening: Bool = false) {
  if easel == @easel { return }
  back = @go(Step { easel, is_opening })
  @past.push(back)
  @future = []
}

fn Model.press(edit self, label: Str) {
  match label {
    "Undo" => {
      back = @go(@past.pop() else panic("there's nothing to undo"))
      @future.push(back)
    }
    "Redo" => {
      back = @go(@future.pop() else panic("there's nothing to redo"))
      @past.push(back)
    }
    "My drawing" => @change(copy @put_by else panic("nothing is put by"), is_opening: true)
    "Skirt" => @change(Easel { ..@easel, is_drawing: false }, is_opening: true)
    else => @change(Easel { ..@easel, panel: none })
  }
}

type Move = open_one | press(Text) | reload | change_tabs

fn shuffled_moves(seed: Int) -> List<Move> {
  var rng = random.new(seed), moves = List<Move>()
  for _ in 0..3 {
    moves.append([:open_one, :open_one, :reload, :change_tabs])
    for label in ["Undo", "Undo", "Redo", "My drawing", "My drawing", "Skirt", "Remove panel"] {
      moves.push(:press(label))
    }
  }

  rng.shuffle(edit moves)
  moves
}

test "no run of panels, examples, Undos and reloads in two tabs parts a drawing from its panel" {
  set_time_limit(3m)
  var tab = open_with_panel(), other = open_page(), colors = Map<Text, TestColor>()
  tab.reload()
  colors[panel_id(tab)] = green
  var model = Model { easel: Easel { is_drawing: true, panel: panel_id(tab) } }
  for move in shuffled_moves(each(0..3)) {
    match move {
      :open_one => {
        panel = open_numbered(tab, colors.size)
        colors[panel] = color_of(colors.size)
        model.change(Easel { ..model.easel, panel })
      }
      :press(label) => {
        if tab.is_disabled(label) { continue }
        tab.click(label)
        model.press(label)
      }
      :reload => tab.reload()
      :change_tabs => (tab, other) = (other, tab)
    }

    wait(200ms)
    sketch = saved_sketch(tab)
    expect Easel { is_drawing: sketch.pattern == :stripes, panel: sketch.panel?.id } == model.easel
    wanted = if model.easel.panel is some(id) { colors[id] } else { paper }
    expect shows(tab, wanted) and shows(other, wanted)
  }

  other.close()
  tab.reload()
  needed = colors.keys().filter(id => model.easel.panel == id or model.put_by?.panel == id)
  expect stored_among(tab, colors.keys()) == needed
}
