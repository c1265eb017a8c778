// Removes the panels' files that nothing can bring back.
//
// What a tab's Undo remembers isn't saved, so no other tab can read it. Instead each tab holds a
// shared lock on each panel that it needs, which the browser lets go of however the tab ends.
import browser
import ./history
import ./panel_files
import ./saving

// This is apart from the rest, so that the steps are gone through only when they change.
live ids_in_history = history.gather(sketch => sketch.panel?.id)

// The panels that this tab shows, or that its Undo, Redo or My drawing can bring back.
live needed_ids = Set.of(
  (@ids_in_history + [saving.sketch.panel?.id, saving.put_by?.panel?.id]).filter_map(it => it)
)

fn can_bring_back(id: Str) -> Bool { @needed_ids.has(id) or saving.is_in_storage(id) }

// A browser has locks only on https or localhost. Without them, no file is known to be spare.
fn has_locks() -> Bool { navigator.supports("locks") }

task hold_what_is_needed {
  restart on @needed_ids

  if not has_locks() { return }
  for id in @needed_ids { hold(id) }
  sweep()
}

action hold(id: Text) {
  skip if running for id

  while @needed_ids.has(id) {
    _ = await navigator.locks.request(id, LockOptions(mode: :shared), _ => {
      await until not @needed_ids.has(id)
    }) catch _ {
      return
    }
  }

  sweep()
}

// No tab removes a new panel's file while `work` stores it and puts it in the sketch.
pub fn protect(id: Str, work: fn()) {
  if not has_locks() { return await work() }
  _ = await navigator.locks.request(id, LockOptions(mode: :shared), _ => {
    await work()
    hold(id)
  }) catch _ {
    return await work()
  }
}

// A tab that holds a spare file may be closed without a word, so that file is tried again.
action sweep() {
  restart if running

  loop {
    spare = (await panel_files.ids()).filter(id => not can_bring_back(id))
    if spare.is_empty() { return }
    for id in spare { await remove_unless_held(id) }
    await sleep(5s)
  }
}

fn remove_unless_held(id: Str) {
  _ = await navigator.locks.request(id, LockOptions(if_available: true), lock => {
    // Another tab may have saved it and closed since the files were listed.
    if lock is not none and not can_bring_back(id) { await panel_files.remove(id) }
  }) catch _ {
    return
  }
}
