// Turns a passage's readings into items for the meeting, and says what kind of difference each is.
import json { Json }
import ./pairing { Group, Mark }
import ./spans { Reading, Span }

pub table Kind | title: Str         | plural: Str         | meaning: Str {
  boundary     | "Boundary quibble" | "Boundary quibbles" | "Same label, different edges."
  clash        | "Label clash"      | "Label clashes"     | "Same words, different labels."
  miss         | "Outright miss"    | "Outright misses"   | "Some marked it, some didn't."
  unanimous    | "Full agreement"   | "Full agreements"   | "Everyone marked it alike."
}

pub const dispute_kinds: List<Kind> = [:boundary, :clash, :miss]

// An item is known by one of its marks. Marks can't change once the meeting is open, so nor can
// this.
pub data ItemId { passage: Size, person: Size, word: Size }
pub ItemId is Json

pub data Item {
  key id: ItemId,
  kind: Kind,
  group: Group,
  // Other people's marks on the same words, which were paired with something else.
  crossing: List<Mark>,
  missed_by: List<Size>,
}

// An item can differ in several ways, and is queued under the most serious.
table kind_of(labels_differ: Bool, is_missed: Bool, edges_differ: Bool) -> Kind {
  true  | _     | _     => :clash
  false | true  | _     => :miss
  false | false | true  => :boundary
  false | false | false => :unanimous
}

// The items are in the order of the text.
pub fn items_in(passage: Size, readings: [Reading]) -> List<Item> {
  claim if readings.size < 2 { result.is_empty() }

  if readings.size < 2 { return [] }
  marks = readings.flat_map(reading => marks_in(reading))
  items = pairing.pair_up(marks).map(group => item_for(passage, group, readings))
  items.sorted_by(item => shared_words(item.group).from)
}

// The disputes in the order that the meeting takes them, which is one kind at a time.
pub fn queue(items: [Item]) -> List<Item> {
  claim is_permutation(result, items.filter(item => item.kind != :unanimous))
  claim every at in 1..result.size { Int(result[at - 1].kind) <= Int(result[at].kind) }

  items.filter(item => item.kind != :unanimous).sorted_by(item => Int(item.kind))
}

fn marks_in(reading: Reading) -> List<Mark> {
  reading.marks.spans.map(span => Mark { person: reading.person, span })
}

fn item_for(passage: Size, group: Group, readings: [Reading]) -> Item {
  claim result.group == group

  // Nothing is passed without discussion unless every reader marked just those words with that
  // label.
  claim if result.kind == :unanimous {
    every reading in readings {
      group.marks.any(mark => mark.person == reading.person and mark.span == group.marks[0].span)
    }
  }

  // Nobody is blamed for missing words that they marked, or a passage that they weren't a reader
  // of.
  claim every person in result.missed_by {
    any reading in readings {
      reading.person == person
        and not reading.marks.spans.any(span => span.overlaps(shared_words(group)))
    }
  }

  first = group.marks[0]
  shared = shared_words(group)
  outsiders = readings.filter(reading => not group.marks.any(mark => mark.person == reading.person))
  crossing =
    outsiders.flat_map(reading => marks_in(reading)).filter(mark => mark.span.overlaps(shared))
  missing = outsiders.filter(reading => not reading.marks.spans.any(span => span.overlaps(shared)))
  kind = kind_of(
    (group.marks + crossing).any(mark => mark.span.label != first.span.label),
    not missing.is_empty(),
    not outsiders.is_empty() or group.marks.any(mark => not mark.span.has_same_words(first.span)),
  )
  id = ItemId { passage, person: first.person, word: first.span.from }
  Item { id, kind, group, crossing, missed_by: missing.map(reading => reading.person) }
}

// The words that all of a group's marks cover. There are some, since each overlaps all the others.
fn shared_words(group: Group) -> Span {
  var shared = group.marks[0].span
  for mark in group.marks {
    shared = Span {
      ..shared,
      from: max(shared.from, mark.span.from),
      to: min(shared.to, mark.span.to),
    }
  }

  shared
}

// The words that any of its marks cover.
pub fn Item.extent(self) -> Span {
  var extent = @group.marks[0].span
  for mark in @group.marks {
    extent = Span {
      ..extent,
      from: min(extent.from, mark.span.from),
      to: max(extent.to, mark.span.to),
    }
  }

  extent
}

// The labels that are at stake, in order.
pub fn Item.labels(self) -> List<Size> {
  distinct((@group.marks + @crossing).map(mark => mark.span.label))
}

// Those who have no span in the group, whether they missed its words or marked them as part of
// another.
pub fn Item.outsiders(self) -> List<Size> {
  distinct(@missed_by + @crossing.map(mark => mark.person))
}

fn distinct(positions: [Size]) -> List<Size> {
  var found = List<Size>()
  for position in positions {
    if not found.has(position) { found.push(position) }
  }

  found.sorted()
}

pub data Proposal { span: Span, people: List<Size> }

// Each different way that it was marked, with the most popular first.
pub fn Item.proposals(self) -> List<Proposal> {
  var backers = Map<Span, List<Size>>()
  for mark in @group.marks.sorted_by(mark => mark.person) {
    backers.get_or_insert(mark.span, []).push(mark.person)
  }

  backers
    .map((span, people) => Proposal { span, people })
    .sorted_by(proposal => -proposal.people.size)
}
