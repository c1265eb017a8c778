import ./curtain { hang }
import ./examples { Example }
import ./helpers { tall_panel }
import ./strokes { Spot, Stroke }

fn alarm_in(sketch: Sketch, is_gusting: Bool) -> F64 {
  curtain = hang(sketch) else panic("it has both lines")
  draft = curtain.draft else panic("it has a draft")
  sway = if is_gusting { Sway.held(curtain.frame, draft) } else { Sway {} }
  alarm_at(draft.leg else panic("it has a bather"), draft.heading, curtain.pose(sway))
}

test "the bather is calm until a gust brings the curtain to their leg" {
  expect alarm_in(Example.shower.sketch(), false) == 0.0
  expect alarm_in(Example.shower.sketch(), true) == 1.0
}

test "a draft that's too weak to reach the leg alarms nobody" {
  puff = Stroke.of([Spot { x: 740, y: 500 }, Spot { x: 800, y: 500 }])
  expect alarm_in(Sketch { ..Example.shower.sketch(), draft: puff }, true) == 0.0
}

test "the bather is behind the cloth, unless it leaves them no room" {
  (example, is_in_front) = each((Example.shower, false), (Example.theater, true))
  sketch = Sketch { ..example.sketch(), draft: Example.shower.sketch().draft }
  drawn = picture(sketch, hang(sketch), InFront([]), Sway {})
  skin = "#e9a87c"
  expect drawn.foreground.any(shape => shape.color == skin) == is_in_front
  expect drawn.backdrop.any(shape => shape.color == skin) == not is_in_front
}

test "on a panel there's the same cloth on the paper, and nothing else" {
  staged = each(Example.all).sketch()
  sketch = Sketch { ..staged, panel: tall_panel }
  drawn = picture(sketch, hang(sketch), InFront([]), Sway {})
  expect drawn.cloth == picture(staged, hang(staged), InFront([]), Sway {}).cloth
  expect (drawn.backdrop + drawn.hanging + drawn.foreground).map(shape => shape.color) == [paper]
}
