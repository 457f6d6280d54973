// Settles disputes as most of those who finished the passage marked them.
import ./agenda { Item, ItemId }
import ./minutes { Minutes, Overlap, Ruling }
import ./round { Round }
import ./spans { Reading }

part proofs/majority

// Whether more than half of those who finished the item's passage back this ruling.
pub spec fn has_majority(round: Round, item: Item, ruling: Ruling) -> Bool {
  opaque
  finished = round.readings(item.id.passage, round.everyone())
  match ruling {
    :keep(span) => (any mark in item.group.marks { mark.span == span })
      and 2 * finished.count(reading => reading.marks.spans.has(span)) > finished.size
    :drop => 2 * finished.count(reading => marks_no_word(reading, item)) > finished.size
  }
}

spec fn marks_no_word(reading: Reading, item: Item) -> Bool {
  every span in reading.marks.spans {
    every mark in item.group.marks { not span.overlaps(mark.span) }
  }
}

fn choice_for(round: Round, item: Item) -> Ruling? {
  // So no other choice has a majority too, and the order of the marks decides nothing.
  claim if round.accounts_for(item) {
    every ruling: Ruling { (result == ruling) == has_majority(round, item, ruling) }
  }

  readings = round.all_readings(item.id.passage)
  proof majorities_agree(round, item)
  proof missers_mark_no_word(round, item)
  for at, mark in item.group.marks {
    invariant every tried in item.group.marks[..at] {
      not has_majority(round, item, :keep(tried.span))
    }

    backers = readings.count(reading => reading.marks.spans.has(mark.span))
    prove has_majority(round, item, :keep(mark.span)) == (backers > readings.size / 2)
    if backers > readings.size / 2 { return :keep(mark.span) }
  }

  missers = readings.count(reading => item.missed_by.has(reading.person))
  if missers > readings.size / 2 { :drop } else { none }
}

// Every note, and every ruling that there was, is as it was.
pub spec fn only_adds_rulings(before: Minutes, after: Minutes) -> Bool {
  identical(after.notes, before.notes)
    and after.general_note == before.general_note
    and every id, ruling in before.rulings { after.rulings.get(id) == ruling }
}

// Each new ruling is on one of these disputes, and is its majority's.
pub spec fn follows_majorities(
  before: Minutes,
  after: Minutes,
  round: Round,
  disputes: [Item],
) -> Bool {
  every id, ruling in after.rulings {
    before.rulings.has(id)
      or any item in disputes { item.id == id and has_majority(round, item, ruling) }
  }
}

// If one of these is still open, it has no majority, or an agreed span is in its majority's way.
pub spec fn passes_over_none(after: Minutes, round: Round, disputes: [Item]) -> Bool {
  every item in disputes {
    every ruling: Ruling {
      if has_majority(round, item, ruling) {
        after.rulings.has(item.id) or after.obstacle(item.id, ruling) is not none
      }
    }
  }
}

// Gives each of these disputes that's open its majority's choice, and returns those that it
// settled.
pub fn settle(edit minutes: Minutes, round: Round, disputes: [Item]) -> List<ItemId> {
  claim only_adds_rulings(old minutes, minutes)
  claim if every item in disputes { round.accounts_for(item) } {
    follows_majorities(old minutes, minutes, round, disputes)
      and passes_over_none(minutes, round, disputes)
  }

  claim result.size == minutes.rulings.size - old minutes.rulings.size

  var settled = List<ItemId>()
  for item in disputes {
    if minutes.rulings.has(item.id) { continue }
    ruling = choice_for(round, item) else continue

    // A choice that overlaps an agreed span can't be picked by hand either.
    minutes.settle(item.id, ruling) catch Overlap(_) { continue }
    settled.push(item.id)
  }

  settled
}

// The disputes that `settle` would settle.
pub fn offer(minutes: Minutes, round: Round, disputes: [Item]) -> List<ItemId> {
  var trial = copy minutes
  settle(edit trial, round, disputes)
}
