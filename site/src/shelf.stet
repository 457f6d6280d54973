// The studies that are saved in this browser. The address says which of them is open.
import json { Json }
import router
import storage
import ./rules/agenda { ItemId }
import ./rules/minutes { Ruling }
import ./rules/round { Sheet }
import ./rules/study { Study }

pub data Entry { key id: Int, study: Study }

data Shelf { entries: List<Entry> = [], last_id: Int = 0 }
Shelf is Json

// A turn can't be taken again unseen, so this is the area that outlasts a browser's crash.
live saved = storage.slot("studies", Shelf {}, area: :unsent)

pub live entries = @saved.value.entries
pub live has_save_failed = @saved.has_failed
pub live is_unreadable = @saved.is_unreadable
pub live opened: Entry? = @entries.first_where(entry => router.query("study") == "{entry.id}")

// Opens the study, and adds it unless the very same one is already here.
pub fn add(added: Study) {
  id = @saved.change(shelf => {
    if shelf.entries.first_where(entry => entry.study == added) is some(same) { return same.id }
    shelf.last_id += 1
    shelf.entries.insert(0, Entry { id: shelf.last_id, study: added })
    shelf.last_id
  })

  router.push("?study={id}")
}

pub fn delete(id: Int) {
  @saved.change(shelf => shelf.entries.retain(entry => entry.id != id))
}

pub fn set_sheet(person: Size, passage: Size, sheet: Sheet) {
  change(study => study.set_sheet(person, passage, sheet))
}

pub fn add_person(name: Str) { change(study => study.add_person(name)) }

pub fn open_meeting() { change(study => study.open_meeting()) }

pub fn settle(id: ItemId, ruling: Ruling) { change(study => study.settle(id, ruling)) }

pub fn reopen(id: ItemId) { change(study => study.reopen(id)) }

pub fn set_note(about: ItemId?, note: Str) { change(study => study.set_note(about, note)) }

// Changes the newest saved version of the open study, so that another tab's work is kept. It's
// private, since a closure could replace the whole study, which Study's claims wouldn't see.
fn change<E>(make_change: pure fn(edit Study) fails E) fails E {
  id = @opened?.id else return
  @saved.change(shelf => {
    for edit entry in shelf.entries {
      if entry.id == id { make_change(edit entry.study) }
    }
  })
}
