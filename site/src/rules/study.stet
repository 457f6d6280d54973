// A study is a round of marking and then its meeting. Only the functions here can change either,
// and each says what it leaves alone.
import json { Json }
import ./agenda { ItemId }
import ./minutes { Minutes, Ruling }
import ./round { Plan, Round, Sheet }

// There are minutes once the meeting is open.
pub type Study { pub readonly round: Round, pub readonly minutes: Minutes? }
pub Study is Json

// If the meeting was open then it still is, and no mark or score has changed.
spec fn stays_frozen(before: Study, after: Study) -> Bool {
  if before.minutes is none { return true }
  after.minutes is not none and identical(after.round, before.round) and every people: List<Size> {
    identical(after.round.tally(people), before.round.tally(people))
  }
}

pub fn Study.new(take plan: Plan) -> Study { Study { round: Round(plan), minutes: none } }

// Marks that were made after seeing other people's wouldn't be independent, so they're ignored.
pub fn Study.set_sheet(edit self, person: Size, passage: Size, sheet: Sheet) {
  claim stays_frozen(old self, self)
  claim if @minutes is none { @round.sheet(person, passage) == sheet }

  if @minutes is none { @round.set_sheet(person, passage, sheet) }
}

pub fn Study.add_person(edit self, name: Str) {
  claim stays_frozen(old self, self)

  if @minutes is none { @round.add_person(name) }
}

// Whatever everyone marked alike is agreed from the start.
pub fn Study.open_meeting(edit self) {
  claim identical(@round, old @round) and @minutes is not none
  claim if old @minutes is not none { identical(self, old self) }

  if @minutes is not none { return }
  var opening = Minutes()
  for item in @round.items() {
    if item.kind != :unanimous { continue }
    opening.settle(item.id, :keep(item.extent())) catch _ { panic("one person's spans overlap") }
  }

  @minutes = opening
}

pub fn Study.settle(edit self, id: ItemId, ruling: Ruling) {
  // Settling a dispute never changes the original marks or the agreement score.
  claim identical(@round, old @round) and stays_frozen(old self, self)

  if edit @minutes is some(open) { open.settle(id, ruling) }
}

pub fn Study.reopen(edit self, id: ItemId) {
  claim identical(@round, old @round) and stays_frozen(old self, self)

  if edit @minutes is some(open) { open.reopen(id) }
}

// A note that's about no item is the general one.
pub fn Study.set_note(edit self, about: ItemId?, note: Str) {
  claim identical(@round, old @round) and stays_frozen(old self, self)

  if edit @minutes is some(open) {
    if about is some(id) { open.notes[id] = note } else { open.general_note = note }
  }
}
