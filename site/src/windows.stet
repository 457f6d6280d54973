// Lets a browser's windows save one at a time, each once it has heard all that the others saved.
//
// A window reads its own copy of the storage, which falls behind for as long as the window is busy.
// So the saves are counted twice: in the storage, where a count arrives after its save does, and in
// a file, which is read afresh each time.
import browser

const count_key = "studies.saves"

// The browser holds its lock while a callback runs, and a save's result or failure can't come back
// out of that. So a save runs in its caller, while an action holds the lock beside it. An action
// can't be awaited, so the two signal through `saves`: the action sets the save's stage once it has
// the lock, and lets go when the save removes itself.
type Stage = waiting_for_lock | going_ahead

// Each of this window's saves that hasn't ended, by its number.
var saves = Map<Int, Stage>()
var last_number = 0

pub live is_saving = not @saves.is_empty()

// Saves are made in the order that they were asked for, whichever windows they're in.
pub fn save_alone<R: Owned, E>(save: fn() -> R fails E) -> R fails E {
  @last_number += 1
  number = @last_number
  @saves[number] = :waiting_for_lock

  // This frees the lock however the save ends, even if its caller is stopped while it waits.
  _ending = on_exit(() => _ = @saves.swap_remove(number))
  hold_lock_for(number)
  await until @saves.get(number) == :going_ahead

  count = await catch_up()
  outcome = save()
  await record(count + 1)
  outcome
}

action hold_lock_for(number: Int) {
  overlap if running

  // A page that isn't on https or localhost has no locks, and nor has one that's refused storage.
  // The save then goes ahead without one.
  if not navigator.supports("locks") { return await see_through(number) }
  _ = await navigator.locks.request("studies", _ => await see_through(number)) catch _ {
    return await see_through(number)
  }
}

// Lets the save go ahead, unless it was stopped while it waited, and returns when it has ended.
fn see_through(number: Int) {
  if @saves.has(number) { @saves[number] = :going_ahead }
  await until not @saves.has(number)
}

fn heard() -> Int { Storage.get(:local, count_key)?.to_int() else 0 }

// Returns how many saves there have been.
fn catch_up() -> Int {
  :found(file) = await Storage.get_file(count_key) else return heard()
  count = (await Files.read_text(file))?.to_int() else 0

  // A crash can lose the storage's count, so this gives up in the end. It goes by pauses and not by
  // the clock, since each pause is a chance to hear, however long the window is busy between them.
  var quiet_pauses = 0
  while heard() < count and quiet_pauses < 100 {
    before = heard()
    await sleep(20ms)
    quiet_pauses = if heard() == before { quiet_pauses + 1 } else { 0 }
  }

  max(heard(), count)
}

fn record(count: Int) {
  if Storage.set(:local, count_key, "{count}") {
    _ = await Storage.set_file(count_key, File(["{count}"], count_key))
  }
}
