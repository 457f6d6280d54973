// A study is a round of marking and then its meeting. Only the functions here can change either,
// and each says what it leaves alone.
import json { Json }
import ./agenda { Item, ItemId }
import ./collecting { Answer, Arrival, Refusal }
import ./majority
import ./minutes { Minutes, Ruling }
import ./pairing
import ./round { Plan, Round, Sheet }

// There are minutes once the meeting is open.
pub type Study { pub readonly round: Round, pub readonly minutes: Minutes? }
  // This covers each change below, and any that's added later.
  claim every method { stays_frozen(old self, self) }

pub Study is Json { is_saved = true }

// If the meeting was open then it still is, and no mark or score has changed.
spec fn stays_frozen(before: Study, after: Study) -> Bool {
  if before.minutes is none { return true }
  after.minutes is not none and identical(after.round, before.round) and every people: List<Size> {
    identical(after.round.tally(people), before.round.tally(people))
  }
}

pub fn Study.new(take plan: Plan) -> Study {
  claim result.round.plan == plan and result.minutes is none
  claim every person: Size {
    every passage: Size { result.round.sheet(person, passage) == Sheet {} }
  }

  Study { round: Round(plan), minutes: none }
}

// The whole setup, and nobody's work.
pub fn Study.blank_copy(self) -> Study {
  claim result.round.plan == @round.plan and result.minutes is none
  claim every person: Size {
    every passage: Size { result.round.sheet(person, passage) == Sheet {} }
  }

  Study(@round.plan)
}

// The whole setup, and one person's work alone.
pub fn Study.copy_for(self, owner: Size) -> Study {
  claim result.round.plan == @round.plan and result.minutes is none
  claim every passage in 0..@round.plan.passages.size {
    result.round.sheet(owner, passage) == @round.sheet(owner, passage)
  }

  claim every person: Size {
    every passage: Size {
      person == owner or result.round.sheet(person, passage) == Sheet {}
    }
  }

  var own = @blank_copy()
  for passage, sheet in @round.sheets_of(owner) { own.set_sheet(owner, passage, sheet) }
  own
}

// Marks that were made after seeing other people's wouldn't be independent, so they're ignored.
pub fn Study.set_sheet(edit self, person: Size, passage: Size, sheet: Sheet) {
  claim if @minutes is none { @round.sheet(person, passage) == sheet }
  claim @round.plan == old @round.plan and identical(@minutes, old @minutes)

  // A turn never changes anyone else's work, or the same person's on another passage.
  claim every other: Size {
    every place: Size {
      (other == person and place == passage)
        or @round.sheet(other, place) == old @round.sheet(other, place)
    }
  }

  if @minutes is none { @round.set_sheet(person, passage, sheet) }
}

pub fn Study.add_person(edit self, name: Str) {
  claim if @minutes is none { @round.plan.people == old @round.plan.people + [name] }
  claim @round.plan == Plan { ..old @round.plan, people: @round.plan.people }
  claim identical(@minutes, old @minutes)
  claim every person: Size {
    every passage: Size {
      @round.sheet(person, passage) == old @round.sheet(person, passage)
    }
  }

  if @minutes is none { @round.add_person(name) }
}

// Takes a file's work, and returns whose came in. If it fails, with a refusal or with a question to
// answer before trying again, nothing is taken.
pub fn Study.collect(edit self, file: Study, answers: [Answer]) -> List<Arrival> {
  claim identical(@minutes, old @minutes)
  claim if fails { identical(self, old self) }
  claim (fails Refusal(_))
    == (@minutes is not none
      or file.minutes is not none
      or collecting.mismatch(old @round.plan, file.round.plan) is not none)

  // Collecting never loses or changes work that's here, except where the file's was chosen.
  claim collecting.loses_nothing(old @round, @round, answers)
  claim collecting.takes_whole(old @round, @round, file.round)
  claim collecting.only_adds_people(old @round.plan, @round.plan, file.round)
  claim if succeeds and collecting.has_each_name_once(file.round.plan.people) {
    every giver in 0..file.round.plan.people.size {
      collecting.has_work_of(@round, file.round, giver, answers)
    }
  }

  if @minutes is not none { fail Refusal.own_meeting }
  if collecting.mismatch(@round.plan, file.round.plan) is some(refusal) { fail refusal }
  if file.minutes is not none { fail Refusal.file_meeting }
  var collected = copy @round
  arrivals = collecting.take_all(edit collected, file.round, answers)
  @round = collected
  arrivals
}

// Whatever everyone marked alike is agreed from the start.
pub fn Study.open_meeting(edit self) {
  claim identical(@round, old @round) and @minutes is not none
  claim if old @minutes is not none { identical(self, old self) }
  claim if old @minutes is none and @minutes is some(opening) {
    agrees_just_the_unanimous(opening, @round.items())
  }

  // `closeness` would overflow if two spans shared trillions of words.
  claim never panics except [pairing.closeness]

  if @minutes is none { @minutes = opening_minutes(@round.items()) }
}

spec fn agrees_just_the_unanimous(opening: Minutes, items: [Item]) -> Bool {
  opening.notes.is_empty()
    and opening.general_note.is_empty()
    and (every id, _ in opening.rulings {
      any item in items { item.id == id }
    })
    and every item in items {
      if item.kind == :unanimous {
        opening.rulings.get(item.id) == :keep(item.group.marks[0].span)
      } else {
        not opening.rulings.has(item.id)
      }
    }
}

fn opening_minutes(items: [Item]) -> Minutes {
  proved require agenda.are_all_apart(items), agenda.can_all_be_agreed(items)

  claim agrees_just_the_unanimous(result, items)
  claim never panics

  var opening = Minutes()
  for at, item in items {
    invariant agrees_just_the_unanimous(opening, items[..at])

    if item.kind != :unanimous { continue }
    opening.settle(item.id, :keep(item.group.marks[0].span)) catch _ {
      panic("one person's spans overlap")
    }
  }

  opening
}

pub fn Study.settle(edit self, id: ItemId, ruling: Ruling) {
  // Settling a dispute never changes the original marks or the agreement score.
  claim changes_only_ruling(old self, self, id)
  claim fails == (old @minutes is some(before) and before.obstacle(id, ruling) is not none)
  claim if fails { identical(self, old self) }
  claim if succeeds and @minutes is some(after) { after.rulings.get(id) == ruling }

  if edit @minutes is some(open) { open.settle(id, ruling) }
}

// Gives those of the offered disputes that are still open their majority's choice. Returns how many
// it settled, and the disputes that are open afterward, in the queue's order.
pub fn Study.settle_by_majority(edit self, offered: [ItemId]) -> (Int, List<ItemId>) {
  claim identical(@round, old @round) and (@minutes is none) == (old @minutes is none)
  claim if old @minutes is some(before) and @minutes is some(after) {
    // It never changes a dispute that's already settled, or any note.
    majority.only_adds_rulings(before, after)
  }

  claim if old @minutes is some(before) and @minutes is some(after) {
    asked = agenda.queue(@round.items()).filter(item => offered.has(item.id))

    // It never settles a dispute in any way but its majority's.
    majority.follows_majorities(before, after, @round, asked)
      and majority.passes_over_none(after, @round, asked)
  }

  claim if old @minutes is some(before) and @minutes is some(after) {
    result.0 == after.rulings.size - before.rulings.size
      and result.1
        == agenda.queue(@round.items()).map(item => item.id).filter(id => not after.rulings.has(id))
  }

  disputes = agenda.queue(@round.items())
  edit open = @minutes else return (0, [])
  settled = majority.settle(edit open, @round, disputes.filter(item => offered.has(item.id)))
  (settled.size, disputes.map(item => item.id).filter(id => not open.rulings.has(id)))
}

pub fn Study.reopen(edit self, id: ItemId) {
  claim changes_only_ruling(old self, self, id)
  claim if @minutes is some(after) { not after.rulings.has(id) }

  if edit @minutes is some(open) { open.reopen(id) }
}

// The marks, the notes and every other item's ruling are as they were.
spec fn changes_only_ruling(before: Study, after: Study, id: ItemId) -> Bool {
  (some(was), some(now)) = (before.minutes, after.minutes) else return identical(after, before)
  identical(after.round, before.round)
    and identical(now.notes, was.notes)
    and now.general_note == was.general_note
    and every other: ItemId {
      other == id or now.rulings.get(other) == was.rulings.get(other)
    }
}

// A note that's about no item is the general one.
pub fn Study.set_note(edit self, about: ItemId?, note: Str) {
  claim changes_only_note(old self, self, about)
  claim if @minutes is some(after) {
    if about is some(id) { after.note_on(id) == note } else { after.general_note == note }
  }

  if edit @minutes is some(open) {
    if about is some(id) { open.notes[id] = note } else { open.general_note = note }
  }
}

// The marks, the rulings and every other note are as they were.
spec fn changes_only_note(before: Study, after: Study, about: ItemId?) -> Bool {
  (some(was), some(now)) = (before.minutes, after.minutes) else return identical(after, before)
  identical(after.round, before.round)
    and identical(now.rulings, was.rulings)
    and (about is none or now.general_note == was.general_note)
    and every other: ItemId { other == about or now.note_on(other) == was.note_on(other) }
}
