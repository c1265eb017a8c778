import ./cloth { Cloth }
import ./helpers { level_hem, level_rail }

fn curtain() -> Frame { Frame(Cloth(level_rail, level_hem)) }

test "cloth that's pushed swings, and then comes to a full stop" {
  frame = curtain()
  var sway = Sway {}
  sway.push(frame, at(500.0, 600.0), 40.0)
  sway.advance(frame, none, 0.2)
  expect sway.shifts(frame)[8][hem_row].x > 10.0
  for _ in 0..100 { sway.advance(frame, none, 0.1) }
  expect sway == Sway {}
}

test "a hem that swings out also lifts" {
  frame = Frame(Cloth([at(300.0, 100.0), at(800.0, 100.0)], [at(300.0, 600.0), at(800.0, 600.0)]))
  draft = Draft([at(700.0, 500.0), at(200.0, 500.0)], frame)
  foot = Sway.held(frame, draft).shifts(frame)[0][hem_row]

  // A straight thread of 500 that swings 100 lifts by 10, and a bent one by a little more.
  expect foot.x.is_near(-100.0, 13.0) and -25.0 < foot.y < -8.0
}

test "the cloth swings alike on a fast screen and a slow one" {
  frame = curtain()
  draft = Draft([at(700.0, 500.0), at(100.0, 500.0)], frame)
  var fast = Sway {}, slow = Sway {}
  for _ in 0..432 { fast.advance(frame, draft, 1.0 / 144.0) }
  for _ in 0..90 { slow.advance(frame, draft, 1.0 / 30.0) }
  expect fast.shifts(frame)[0][hem_row].distance_to(slow.shifts(frame)[0][hem_row]) < 1.0
}

test "however it's shoved, no rib passes another or flies off" (shoves: [(u8, i8)]) {
  frame = curtain()
  var sway = Sway {}
  for (place, distance) in shoves {
    sway.push(frame, at(F64(place) * 4.0, 550.0), F64(distance) * 8.0)
    sway.advance(frame, none, 0.1)
    shifts = sway.shifts(frame)
    feet =
      List.filled_by(last_rib + 1, rib => frame.resting_at(rib, hem_row) + shifts[rib][hem_row])
    for rib in 1..=last_rib { expect -300.0 < feet[rib - 1].x < feet[rib].x < 1300.0 }
  }
}
