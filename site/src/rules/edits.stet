// A sheet, a ruling or a note is replaced whole. So an edit says what it means to replace, and
// can't undo work that its window never showed.
import ./agenda { ItemId }
import ./minutes { Ruling }
import ./round { Sheet }
import ./study { Study }

// One piece of a study's work, and where it goes.
pub type Work =
  | sheet(person: Size, passage: Size, sheet: Sheet)
  | ruling(id: ItemId, ruling: Ruling?)
  | note(about: ItemId?, text: Text)

pub data Edit { seen: Work, wanted: Work }

// What the study now has where this would go.
pub fn in_place_of(work: Work, held: Study) -> Work {
  match work {
    :sheet(person, passage, _) => :sheet(person, passage, held.round.sheet(person, passage))
    :ruling(id, _) =>
      :ruling(id, if held.minutes is some(open) { open.rulings.get(id) } else { none })
    :note(about, _) => {
      open = held.minutes else return :note(about, "")
      :note(about, if about is some(id) { open.note_on(id) } else { open.general_note })
    }
  }
}

// Returns false if it's refused.
pub fn Edit.apply(self, edit held: Study) -> ignorable Bool {
  claim replaces_only(@seen, old held, held)
  claim if result { in_place_of(@wanted, held) == @wanted } else { identical(held, old held) }
  claim result
    == (in_place_of(@wanted, old held) == @wanted
      or (in_place_of(@wanted, old held) == @seen and has_room(old held, @wanted)))

  found = in_place_of(@wanted, held)
  if found == @wanted { return true }
  if found != @seen or not is_timely(@wanted, held) { return false }
  match @wanted {
    :sheet(person, passage, sheet) => held.set_sheet(person, passage, sheet)
    :ruling(id, some(ruling)) => held.settle(id, ruling) catch _ { return false }
    :ruling(id, none) => held.reopen(id)
    :note(about, text) => held.set_note(about, text)
  }

  true
}

// Marks are made before the meeting, and rulings and notes in it.
fn is_timely(work: Work, held: Study) -> Bool {
  match work {
    :sheet(..) => held.minutes is none
    :ruling(..) | :note(..) => held.minutes is not none
  }
}

// Every sheet, ruling and note is as it was, unless it was the very one that was seen.
spec fn replaces_only(seen: Work, before: Study, after: Study) -> Bool {
  keeps_sheets = every person: Size {
    every passage: Size {
      sheet = before.round.sheet(person, passage)
      after.round.sheet(person, passage) == sheet or seen == :sheet(person, passage, sheet)
    }
  }

  (some(was), some(now)) = (before.minutes, after.minutes)
    else return keeps_sheets and identical(after.minutes, before.minutes)
  keeps_sheets
    and (now.general_note == was.general_note or seen == :note(none, was.general_note))
    and every id: ItemId {
      (now.rulings.get(id) == was.rulings.get(id) or seen == :ruling(id, was.rulings.get(id)))
        and (now.note_on(id) == was.note_on(id) or seen == :note(id, was.note_on(id)))
    }
}

// Marks are made before the meeting, and rulings and notes in it. No word gets two labels.
spec fn has_room(held: Study, work: Work) -> Bool {
  open = held.minutes else return work is :sheet(..)
  match work {
    :sheet(..) => false
    :ruling(id, some(ruling)) => open.obstacle(id, ruling) is none
    :ruling(_, none) | :note(..) => true
  }
}
