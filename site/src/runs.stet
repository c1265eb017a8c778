// Reads the loops in a hem, by cutting it wherever it changes direction.
import ./weave { Strip, Thread, last_thread }

// Progress along the hem is counted in tenths of a pixel. A hem that slips back by no more than
// this was drawn by an unsteady hand, and isn't a fold.
const wobble = 50

// A stretch of cloth whose hem keeps going one way.
pub data Run { strip: Strip, is_doubled_back: Bool }

// How far the hem gets between two threads, in the direction that a run goes.
fn gain(progress: [i32], from: Thread, to: Thread, is_doubled_back: Bool) -> Int {
  require progress.size == last_thread + 1

  forward = Int(progress[to]) - progress[from]
  if is_doubled_back { -forward } else { forward }
}

// Whether the hem never goes the wrong way by more than 5 pixels, from `first` up to `last`. The
// claims give that number themselves, so that they'd notice a change to `wobble`.
spec fn keeps_its_way(progress: [i32], first: Int, last: Int, is_doubled_back: Bool) -> Bool {
  every later in first..=last {
    every earlier in first..=later {
      if is_doubled_back {
        progress[later] <= progress[earlier] + 50
      } else {
        progress[later] >= progress[earlier] - 50
      }
    }
  }
}

// Whether the runs lie side by side, from the cloth's edge to this thread, and go back and forth
// by turns.
pub spec fn reach(runs: [Run], thread: Int) -> Bool {
  if runs.is_empty() { return thread == 0 }

  runs[0].strip.first == 0
    and runs[runs.size - 1].strip.last == thread
    and every i in 1..runs.size {
      runs[i].strip.first == runs[i - 1].strip.last
        and runs[i].is_doubled_back != runs[i - 1].is_doubled_back
    }
}

spec fn are_in_order(runs: [Run]) -> Bool {
  every later in 0..runs.size {
    every earlier in 0..later { runs[earlier].strip.last <= runs[later].strip.first }
  }
}

// Whether every sliver of the cloth is in just one run.
pub spec fn covers_the_cloth(runs: [Run]) -> Bool {
  are_in_order(runs) and every thread in 0..last_thread {
    any run in runs { run.strip.covers(thread) }
  }
}

// How far a run has come by some thread, in its own direction.
spec fn headway(progress: [i32], run: Run, thread: Int) -> Int {
  forward = progress[thread] - progress[run.strip.first]
  if run.is_doubled_back { -forward } else { forward }
}

// Whether a run hides no loop, is no mere wobble, and turns just where the hem does.
spec fn is_true_to(progress: [i32], run: Run) -> Bool {
  Strip { first, last } = run.strip
  begins_at_a_turn = run.is_doubled_back or first > 0
  ends_at_a_turn = last < last_thread
  keeps_its_way(progress, first, last, run.is_doubled_back)
    and (not run.is_doubled_back or progress[last] < progress[first])
    and (not begins_at_a_turn or any thread in first..=last { headway(progress, run, thread) > 50 })
    and every thread in first..=last {
      (not begins_at_a_turn or headway(progress, run, thread) >= 0)
        and (not ends_at_a_turn or headway(progress, run, thread) <= headway(progress, run, last))
    }
}

// `progress` says how far along its way the hem has come at each thread.
pub fn find_runs(progress: [i32]) -> List<Run> {
  require progress.size == last_thread + 1
  claim reach(result, last_thread) and covers_the_cloth(result)
  claim every run in result { is_true_to(progress, run) }

  var runs = List<Run>(), is_doubled_back = false
  var first: Thread = 0, farthest: Thread = 0
  for thread in 1..=last_thread {
    invariant first <= farthest < thread and reach(runs, first)
    invariant are_in_order(runs) and every run in runs { run.strip.last <= first }
    invariant if runs.last() is some(run) { run.is_doubled_back != is_doubled_back }
    invariant every run in runs { is_true_to(progress, run) }
    invariant keeps_its_way(progress, first, thread - 1, is_doubled_back)
    invariant every seen in first..thread { gain(progress, seen, farthest, is_doubled_back) >= 0 }
    invariant if is_doubled_back or first > 0 {
      gain(progress, first, farthest, is_doubled_back) > wobble
        and every seen in first..thread { gain(progress, first, seen, is_doubled_back) >= 0 }
    }

    gained = gain(progress, farthest, thread, is_doubled_back)
    if gained > 0 {
      farthest = thread
    } else if gained < -wobble {
      // A hem that begins by doubling back has no forward run before that.
      if first < farthest {
        runs.push(Run { strip: Strip { first, last: farthest }, is_doubled_back })
      }

      first = farthest
      farthest = thread
      is_doubled_back = not is_doubled_back
    }
  }

  runs.push(Run { strip: Strip { first, last: last_thread }, is_doubled_back })
  runs
}
