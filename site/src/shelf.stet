// The studies that are saved in this browser. The address says which of them is open.
import router
import storage
import widgets/toasts
import ./rules/agenda { ItemId }
import ./rules/collecting { Answer, Arrival }
import ./rules/edits { Edit, Work }
import ./rules/minutes { Overlap, Ruling }
import ./rules/round { Sheet }
import ./rules/stored { Entry, Shelf, Written }
import ./rules/study { Study }
import ./rules/study_file { Checked }
import ./windows

// A turn can't be taken again unseen, so this is the area that outlasts a browser's crash.
live saved = storage.slot("studies", Shelf(), area: :unsent)
var last_written: Written? = none

// Edits that are waiting to be saved, each with its study's id. They're drawn at once, since the
// next key or mark builds on them.
var waiting = List<(Int, Edit)>()

pub live entries = @saved.value.entries
pub live has_save_failed = @saved.has_failed
pub live has_waiting_edits = not @waiting.is_empty()
pub live is_unreadable = @saved.is_unreadable
live addressed: Entry? = @entries.first_where(entry => router.query("study") == "{entry.id}")
live checked = @addressed?.check(@last_written)
pub live opened = with_edits(@checked, edits_of(@waiting, @addressed?.id))

fn edits_of(all: [(Int, Edit)], id: Int?) -> List<Edit> {
  all.filter(each => each.0 == id).map(each => each.1)
}

fn with_edits(found: Checked?, unsaved: [Edit]) -> Checked? {
  some(:sound(study)) = found else return found
  var edited = study
  for each in unsaved { each.apply(edit edited) }
  :sound(edited)
}

// Opens the study, and adds it unless the very same one is already here.
pub fn add(added: Study) {
  await windows.save_alone(() => {
    id = @saved.change(shelf => shelf.add(added))
    router.push("?study={id}")
  })
}

pub fn delete(id: Int) {
  await windows.save_alone(() => @saved.change(shelf => shelf.delete(id)))
}

pub fn set_sheet(person: Size, passage: Size, sheet: Sheet) { put(:sheet(person, passage, sheet)) }

// Another tab may just have added the name, and a study that had it twice would count as damaged.
pub action add_person(name: Text) {
  overlap if running

  await change(study => if not study.round.plan.has_person(name) { study.add_person(name) })
}

// Returns none if another tab has deleted or damaged the open study.
pub fn collect(file: Study, answers: [Answer]) -> List<Arrival>? {
  await change(study => study.collect(file, answers))
}

pub fn open_meeting() { await change(study => study.open_meeting()) }

pub fn settle(id: ItemId, ruling: Ruling) {
  if @opened is some(:sound(study)) and study.minutes?.obstacle(id, ruling) is some(agreed) {
    fail Overlap { agreed }
  }

  put(:ruling(id, ruling))
}

// Returns none if another tab has deleted or damaged the open study.
pub fn settle_by_majority(offered: [ItemId]) -> (Int, List<ItemId>)? {
  await change(study => study.settle_by_majority(offered))
}

pub fn reopen(id: ItemId) { put(:ruling(id, none)) }

pub fn set_note(about: ItemId?, note: Str) { put(:note(about, note)) }

// Puts this in place of what's drawn for the open study.
fn put(wanted: Work) {
  (some(entry), some(:sound(study))) = (@addressed, @opened) else return
  is_first = not @waiting.any(each => each.0 == entry.id)
  @waiting.push((entry.id, Edit { seen: edits.in_place_of(wanted, study), wanted }))
  if is_first { save_edits(entry.id) }
}

// Also saves the edits that are made while it waits.
action save_edits(id: Int) {
  overlap if running

  await windows.save_alone(() => {
    (due, drawn) = (edits_of(@waiting, id), @opened)
    @waiting.retain(each => each.0 != id)
    refused = write(id, study => {
      count = due.count(each => not each.apply(edit study))

      // A copy of what's drawn would be drawn again, which is slow in a large study.
      if drawn is some(:sound(same)) and same == study { study = same }
      count
    }) else return

    if refused > 0 {
      toasts.show(
        "Another window changed that first, so your change wasn't made. Look at it, and try again.",
        kind: :warning,
        duration: 0s,
      )
    }
  })
}

// Changes the newest saved version of the open study, so that another tab's work is kept.
fn change<R: Owned, E>(make_change: pure fn(edit Study) -> R fails E) -> ignorable R? fails E {
  id = try @addressed?.id
  await windows.save_alone(() => write(id, make_change))
}

// It's private, since a closure could replace the whole study, which Study's claims wouldn't see.
fn write<R: Owned, E>(id: Int, make_change: pure fn(edit Study) -> R fails E) -> R? fails E {
  latest = @last_written
  (written, outcome) = try @saved.change(shelf => shelf.change(id, latest, make_change))
  @last_written = written
  outcome
}
