// The studies that are saved in this browser. The address says which of them is open.
import router
import storage
import ./rules/agenda { ItemId }
import ./rules/collecting { Answer, Arrival }
import ./rules/minutes { Ruling }
import ./rules/round { Sheet }
import ./rules/stored { Entry, Shelf, Written }
import ./rules/study { Study }

// A turn can't be taken again unseen, so this is the area that outlasts a browser's crash.
live saved = storage.slot("studies", Shelf(), area: :unsent)
var last_written: Written? = none

pub live entries = @saved.value.entries
pub live has_save_failed = @saved.has_failed
pub live is_unreadable = @saved.is_unreadable
live addressed: Entry? = @entries.first_where(entry => router.query("study") == "{entry.id}")
pub live opened = @addressed?.check(@last_written)

// Opens the study, and adds it unless the very same one is already here.
pub fn add(added: Study) {
  id = @saved.change(shelf => shelf.add(added))
  router.push("?study={id}")
}

pub fn delete(id: Int) { @saved.change(shelf => shelf.delete(id)) }

pub fn set_sheet(person: Size, passage: Size, sheet: Sheet) {
  change(study => study.set_sheet(person, passage, sheet))
}

// Another tab may just have added the name, and a study that had it twice would count as damaged.
pub fn add_person(name: Str) {
  change(study => if not study.round.plan.has_person(name) { study.add_person(name) })
}

// Returns none if another tab has deleted or damaged the open study.
pub fn collect(file: Study, answers: [Answer]) -> List<Arrival>? {
  change(study => study.collect(file, answers))
}

pub fn open_meeting() { change(study => study.open_meeting()) }

pub fn settle(id: ItemId, ruling: Ruling) { change(study => study.settle(id, ruling)) }

// Returns none if another tab has deleted or damaged the open study.
pub fn settle_by_majority(offered: [ItemId]) -> (Int, List<ItemId>)? {
  change(study => study.settle_by_majority(offered))
}

pub fn reopen(id: ItemId) { change(study => study.reopen(id)) }

pub fn set_note(about: ItemId?, note: Str) { change(study => study.set_note(about, note)) }

// Changes the newest saved version of the open study, so that another tab's work is kept. It's
// private, since a closure could replace the whole study, which Study's claims wouldn't see.
fn change<R: Owned, E>(make_change: pure fn(edit Study) -> R fails E) -> ignorable R? fails E {
  id = try @addressed?.id
  latest = @last_written
  (written, outcome) = try @saved.change(shelf => shelf.change(id, latest, make_change))
  @last_written = written
  outcome
}
