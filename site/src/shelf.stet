// The studies that are saved in this browser. The address says which of them is open.
//
// A change to the open study is saved in one of two ways.
// - `replace_shown` is for a sheet, a ruling or a note that someone gives in place of the one on
//   their screen. It's drawn at once and saved a moment later, and is taken back if another window
//   has changed the same one. A new kind of such work needs a case in `edits.Work`.
// - `change_newest` is for anything else. It waits to hear from the other windows, and then works
//   on the newest saved study, so its caller can be told what came of it.
import router
import storage
import widgets/toasts
import ./rules/agenda { ItemId }
import ./rules/collecting { Answer, Arrival }
import ./rules/edits { Edit, Work }
import ./rules/minutes { Overlap, Ruling }
import ./rules/round { Sheet }
import ./rules/stored { Entry, Shelf, Written }
import ./rules/study { Study }
import ./rules/study_file { Checked }
import ./windows

// A turn can't be taken again unseen, so this is the area that outlasts a browser's crash.
live saved = storage.slot("studies", Shelf(), area: :unsent)
var last_written: Written? = none

// Edits that are waiting to be saved, oldest first. They're drawn meanwhile, since the next key or
// mark builds on them.
data Waiting { study_id: Int, change: Edit }
var waiting = List<Waiting>()

pub live entries = @saved.value.entries
pub live has_save_failed = @saved.has_failed
pub live has_waiting_edits = not @waiting.is_empty()
pub live is_unreadable = @saved.is_unreadable
live addressed: Entry? = @entries.first_where(entry => router.query("study") == "{entry.id}")
live checked = @addressed?.check(@last_written)
pub live opened = with_edits(@checked, edits_for(@addressed?.id, @waiting))

fn edits_for(id: Int?, all: [Waiting]) -> List<Edit> {
  all.filter(each => each.study_id == id).map(each => each.change)
}

fn with_edits(found: Checked?, unsaved: [Edit]) -> Checked? {
  some(:sound(study)) = found else return found
  var edited = study
  for each in unsaved { each.apply(edit edited) }
  :sound(edited)
}

// Opens the study, and adds it unless the very same one is already here.
pub fn add(added: Study) {
  await windows.save_alone(() => {
    id = @saved.change(shelf => shelf.add(added))
    router.push("?study={id}")
  })
}

pub fn delete(id: Int) {
  await windows.save_alone(() => @saved.change(shelf => shelf.delete(id)))
}

pub fn set_sheet(person: Size, passage: Size, sheet: Sheet) {
  replace_shown(:sheet(person, passage, sheet))
}

// An overlap that's already on the screen fails here, so that the caller can say at once which span
// is in the way. `Edit.apply` looks again at the save, for one that another window has since
// agreed.
pub fn settle(id: ItemId, ruling: Ruling) {
  if @opened is some(:sound(study)) and study.minutes?.obstacle(id, ruling) is some(agreed) {
    fail Overlap { agreed }
  }

  replace_shown(:ruling(id, ruling))
}

pub fn reopen(id: ItemId) { replace_shown(:ruling(id, none)) }

pub fn set_note(about: ItemId?, note: Str) { replace_shown(:note(about, note)) }

// Another window may just have added the name, and a study that had it twice would count as
// damaged.
pub action add_person(name: Text) {
  overlap if running

  await change_newest(study => if not study.round.plan.has_person(name) { study.add_person(name) })
}

// Returns none if another window has deleted or damaged the open study.
pub fn collect(file: Study, answers: [Answer]) -> List<Arrival>? {
  await change_newest(study => study.collect(file, answers))
}

pub fn open_meeting() { await change_newest(study => study.open_meeting()) }

// Returns none if another window has deleted or damaged the open study.
pub fn settle_by_majority(offered: [ItemId]) -> (Int, List<ItemId>)? {
  await change_newest(study => study.settle_by_majority(offered))
}

fn change_newest<R: Owned, E>(make_change: pure fn(edit Study) -> R fails E) -> ignorable R?
    fails E {
  id = try @addressed?.id
  await windows.save_alone(() => write(id, make_change))
}

fn replace_shown(wanted: Work) {
  (some(entry), some(:sound(shown))) = (@addressed, @opened) else return
  has_save_waiting = @waiting.any(each => each.study_id == entry.id)
  change = Edit { seen: edits.in_place_of(wanted, shown), wanted }
  @waiting.push(Waiting { study_id: entry.id, change })

  // A save takes along all the edits that are made while it waits.
  if not has_save_waiting { save_edits(entry.id) }
}

action save_edits(id: Int) {
  overlap if running

  await windows.save_alone(() => write_edits(id))
}

fn write_edits(id: Int) {
  // This comes first, since what's drawn includes the edits only while they're waiting.
  drawn = @opened
  due = take_edits(id)
  refused = write(id, study => apply_all(edit study, due, drawn)) else return
  if refused > 0 { show_refusal() }
}

fn take_edits(id: Int) -> List<Edit> {
  due = edits_for(id, @waiting)
  @waiting.retain(each => each.study_id != id)
  due
}

// Returns how many of the edits were refused.
fn apply_all(edit study: Study, due: [Edit], drawn: Checked?) -> Int {
  refused = due.count(each => not each.apply(edit study))

  // The study usually ends up equal to the one that's drawn. Keeping that very copy saves drawing
  // it again, which is slow in a large study.
  if drawn is some(:sound(same)) and same == study { study = same }
  refused
}

fn show_refusal() {
  toasts.show(
    "Another window changed that first, so your change wasn't made. Look at it, and try again.",
    kind: :warning,
    duration: 0s,
  )
}

// Call it inside `windows.save_alone`. It returns none if the study is damaged or gone. It's
// private, since a closure could replace the whole study, which Study's claims wouldn't see.
fn write<R: Owned, E>(id: Int, make_change: pure fn(edit Study) -> R fails E) -> R? fails E {
  latest = @last_written
  (written, outcome) = try @saved.change(shelf => shelf.change(id, latest, make_change))
  @last_written = written
  outcome
}
