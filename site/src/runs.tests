// A hem that goes one pixel for each thread, and reverses at each of these threads.
fn zigzag(turns: [Int]) -> List<i32> {
  var progress: List<i32> = [0], step: i32 = 10
  for thread in 0..last_thread {
    if turns.has(thread) { step = -step }
    progress.push(progress[thread] + step)
  }

  progress
}

fn read(progress: [i32]) -> List<(Int, Int, Bool)> {
  find_runs(progress).map(run => (Int(run.strip.first), Int(run.strip.last), run.is_doubled_back))
}

test "a hem that never doubles back is one run" {
  expect read(zigzag([])) == [(0, 720, false)]
  expect read(List.filled(721, i32(7))) == [(0, 720, false)]
}

test "a loop is cut at the two threads where the hem turns" {
  expect read(zigzag([300, 340])) == [(0, 300, false), (300, 340, true), (340, 720, false)]
}

test "a slip of five pixels is a wobble, and one of six is a fold" {
  expect read(zigzag([300, 305])).size == 1
  expect read(zigzag([300, 306])).size == 3
}

test "a wobble on the way back doesn't make two folds of one" {
  expect read(zigzag([300, 340, 345, 400]))
    == [(0, 300, false), (300, 400, true), (400, 720, false)]
}

test "a hem can begin and end in the middle of a loop" {
  expect read(zigzag([0, 30, 700])) == [(0, 30, true), (30, 700, false), (700, 720, true)]
}
