// Settles disputes as most of those who finished the passage marked them.
import ./agenda { Item, ItemId }
import ./minutes { Minutes, Overlap, Ruling }
import ./round { Round }

fn choice_for(round: Round, item: Item) -> Ruling? {
  readings = round.readings(item.id.passage, round.everyone())
  for mark in item.group.marks {
    backers = readings.count(reading => reading.marks.spans.has(mark.span))
    if backers > readings.size / 2 { return :keep(mark.span) }
  }

  missers = readings.count(reading => item.missed_by.has(reading.person))
  if missers > readings.size / 2 { :drop } else { none }
}

// Gives each of these disputes that's open its majority's choice, and returns those that it
// settled.
pub fn settle(edit minutes: Minutes, round: Round, disputes: [Item]) -> List<ItemId> {
  var settled = List<ItemId>()
  for item in disputes {
    if minutes.rulings.has(item.id) { continue }
    ruling = choice_for(round, item) else continue

    // A choice that overlaps an agreed span can't be picked by hand either.
    minutes.settle(item.id, ruling) catch Overlap(_) { continue }
    settled.push(item.id)
  }

  settled
}

// The disputes that `settle` would settle.
pub fn offer(minutes: Minutes, round: Round, disputes: [Item]) -> List<ItemId> {
  var trial = copy minutes
  settle(edit trial, round, disputes)
}
