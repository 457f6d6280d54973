// Turns a passage's readings into items for the meeting, and says what kind of difference each is.
import json { Json }
import ./pairing { Group, Mark }
import ./positions { sorted_distinct }
import ./spans { Reading, Span }

part proofs/agenda

pub table Kind | title: Str         | plural: Str         | meaning: Str {
  boundary     | "Boundary quibble" | "Boundary quibbles" | "Same label, different edges."
  clash        | "Label clash"      | "Label clashes"     | "Same words, different labels."
  miss         | "Outright miss"    | "Outright misses"   | "Some marked it, some didn't."
  unanimous    | "Full agreement"   | "Full agreements"   | "Everyone marked it alike."
}

pub const dispute_kinds: List<Kind> = [:boundary, :clash, :miss]

// An item is known by one of its marks. Marks can't change once the meeting is open, so nor can
// this.
pub data ItemId { passage: Size, person: Size, word: Size }
pub ItemId is Json

pub data Item {
  key id: ItemId,
  kind: Kind,
  group: Group,
  // The marks on any of its words by those who have no span in the group.
  crossing: List<Mark>,
  missed_by: List<Size>,
}

// An item can differ in several ways, and is queued under the most serious.
table kind_of(labels_differ: Bool, is_missed: Bool, edges_differ: Bool) -> Kind {
  true  | _     | _     => :clash
  false | true  | _     => :miss
  false | false | true  => :boundary
  false | false | false => :unanimous
}

// The items are in the order of the text.
pub fn items_in(passage: Size, readings: [Reading]) -> List<Item> {
  proved require has_each_reader_once(readings)

  claim if readings.size < 2 { result.is_empty() }
  claim every item in result { item.id.passage == passage and is_item_of(item, readings) }
  claim if readings.size >= 2 {
    every mark: Mark {
      if was_made(mark, readings) {
        any item in result { item.group.marks.has(mark) }
      }
    }
  }

  claim are_all_apart(result)

  if readings.size < 2 { return [] }
  marks = marks_in(readings)
  groups = pairing.pair_up(marks)
  proof pairing.each_mark_is_in_one_group(marks, groups)
  items = groups.map(group => item_for(passage, group, readings))

  proof own_marks_keep_items_apart(items, readings)
  items.sorted_by(item => shared_words(item.group).from)
}

// The item has only marks from these readings, and describes them truly.
pub spec fn is_item_of(item: Item, readings: [Reading]) -> Bool {
  opaque
  first = item.group.marks[0]
  item.id.person == first.person
    and item.id.word == first.span.from
    and is_judged_by(item, readings)
    and blames_fairly(item, readings)
    and every mark in item.group.marks { was_made(mark, readings) }
}

// Two items never have the same id, or the same person's marks on the same words, and they couldn't
// have been paired as one.
pub spec fn are_apart(a: Item, b: Item) -> Bool {
  opaque
  a.id.passage != b.id.passage
    or (a.id != b.id and not pairing.can_join(a.group, b.group) and every one in a.group.marks {
      every other in b.group.marks {
        one.person != other.person or not one.span.overlaps(other.span)
      }
    })
}

pub spec fn are_all_apart(items: [Item]) -> Bool {
  every i, a in items {
    every j, b in items { i == j or are_apart(a, b) }
  }
}

// No two unanimous spans overlap.
pub spec fn can_all_be_agreed(items: [Item]) -> Bool {
  every i, a in items {
    every j, b in items {
      if i != j and a.id.passage == b.id.passage and a.kind == :unanimous and b.kind == :unanimous {
        not a.group.marks[0].span.overlaps(b.group.marks[0].span)
      }
    }
  }
}

// The disputes in the order that the meeting takes them, which is one kind at a time.
pub fn queue(items: [Item]) -> List<Item> {
  claim is_permutation(result, items.filter(item => item.kind != :unanimous))
  claim every at in 1..result.size { Int(result[at - 1].kind) <= Int(result[at].kind) }

  items.filter(item => item.kind != :unanimous).sorted_by(item => Int(item.kind))
}

fn marks_in(readings: [Reading]) -> List<Mark> {
  claim every mark: Mark { result.has(mark) == was_made(mark, readings) }
  claim if has_each_reader_once(readings) {
    every mark: Mark { result.count(other => other == mark) <= 1 }
  }

  readings.flat_map(reading => reading.marks.spans.map(span => Mark {
    person: reading.person,
    span,
  }))
}

// Whether the span has a word that all of the group's marks cover.
spec fn reaches(span: Span, group: Group) -> Bool {
  every mark in group.marks { span.overlaps(mark.span) }
}

spec fn misses(reading: Reading, group: Group) -> Bool {
  every span in reading.marks.spans {
    every mark in group.marks { not span.overlaps(mark.span) }
  }
}

pub spec fn was_made(mark: Mark, readings: [Reading]) -> Bool {
  any reading in readings {
    reading.person == mark.person and reading.marks.spans.has(mark.span)
  }
}

spec fn has_clash(group: Group, readings: [Reading]) -> Bool {
  opaque
  any reading in readings {
    any span in reading.marks.spans {
      reaches(span, group) and span.label != group.marks[0].span.label
    }
  }
}

spec fn is_alike(group: Group, readings: [Reading]) -> Bool {
  every reading in readings {
    group.marks.has(Mark { person: reading.person, span: group.marks[0].span })
  }
}

// What each kind means, going by what all the readers did with the group's words.
pub spec fn is_judged_by(item: Item, readings: [Reading]) -> Bool {
  clashes = has_clash(item.group, readings)
  is_missed = any reading in readings { misses(reading, item.group) }
  (item.kind == :clash) == clashes
    and (item.kind == :miss) == (is_missed and not clashes)
    and (item.kind == :boundary) == not (clashes or is_missed or is_alike(item.group, readings))
    and (item.kind == :unanimous) == is_alike(item.group, readings)
}

// Those who are said to have missed it are just the readers who marked none of its words.
pub spec fn blames_fairly(item: Item, readings: [Reading]) -> Bool {
  every person: Size {
    item.missed_by.has(person)
      == any reading in readings { reading.person == person and misses(reading, item.group) }
  }
}

pub spec fn has_each_reader_once(readings: [Reading]) -> Bool {
  every later in 0..readings.size {
    every earlier in 0..later { readings[earlier].person != readings[later].person }
  }
}

fn item_for(passage: Size, group: Group, readings: [Reading]) -> Item {
  proved require has_each_reader_once(readings)
  proved require every mark in group.marks { was_made(mark, readings) }

  claim result.group == group
  claim is_judged_by(result, readings)
  claim blames_fairly(result, readings)

  // Saved rulings and notes are filed under this.
  claim result.id
    == ItemId { passage, person: group.marks[0].person, word: group.marks[0].span.from }

  first = group.marks[0]
  shared = shared_words(group)
  outsiders = readings.filter(reading => not group.marks.any(mark => mark.person == reading.person))
  crossing = marks_in(outsiders).filter(mark => touches(mark.span, group))
  rivals = crossing.filter(mark => mark.span.overlaps(shared))
  missing = outsiders.filter(reading => not reading.marks.spans.any(span => touches(span, group)))
  missed_by = missing.map(reading => reading.person)
  proof rivals_have_the_other_labels(group, readings, outsiders, rivals)
  proof only_outsiders_miss(group, readings, outsiders, missing)
  proof alike_is_no_dispute(group, readings, outsiders)
  kind = kind_of(
    (group.marks + rivals).any(mark => mark.span.label != first.span.label),
    not missing.is_empty(),
    not outsiders.is_empty() or group.marks.any(mark => not mark.span.has_same_words(first.span)),
  )
  id = ItemId { passage, person: first.person, word: first.span.from }
  Item { id, kind, group, crossing, missed_by }
}

fn touches(span: Span, group: Group) -> Bool { group.marks.any(mark => span.overlaps(mark.span)) }

// The words that all of a group's marks cover. There are some, since each overlaps all the others.
fn shared_words(group: Group) -> Span {
  claim never panics
  claim every word: Int {
    result.covers(word) == every mark in group.marks { mark.span.covers(word) }
  }

  claim every span: Span { span.overlaps(result) == reaches(span, group) }

  var shared = group.marks[0].span
  for mark in group.marks {
    shared = Span {
      ..shared,
      from: max(shared.from, mark.span.from),
      to: min(shared.to, mark.span.to),
    }
  }

  shared
}

// The words that any of its marks cover.
pub fn Item.extent(self) -> Span {
  claim never panics
  claim every mark in @group.marks { result.from <= mark.span.from and mark.span.to <= result.to }
  claim any mark in @group.marks { mark.span.from == result.from }
  claim any mark in @group.marks { mark.span.to == result.to }
  claim result.label == @group.marks[0].span.label

  var extent = @group.marks[0].span
  for mark in @group.marks {
    extent = Span {
      ..extent,
      from: min(extent.from, mark.span.from),
      to: max(extent.to, mark.span.to),
    }
  }

  extent
}

// The labels on its shared words, in order.
pub fn Item.labels_at_stake(self) -> List<Size> {
  shared = shared_words(@group)
  marks = (@group.marks + @crossing).filter(mark => mark.span.overlaps(shared))
  sorted_distinct(marks.map(mark => mark.span.label))
}

// Those who have no span in the group, whether they missed its words or marked them as part of
// another.
pub fn Item.outsiders(self) -> List<Size> {
  sorted_distinct(@missed_by + @crossing.map(mark => mark.person))
}

pub data Proposal { span: Span, people: List<Size> }

// Each different way that it was marked, with the most popular first.
pub fn Item.proposals(self) -> List<Proposal> {
  var backers = Map<Span, List<Size>>()
  for mark in @group.marks.sorted_by(mark => mark.person) {
    backers.get_or_insert(mark.span, []).push(mark.person)
  }

  backers
    .map((span, people) => Proposal { span, people })
    .sorted_by(proposal => -proposal.people.size)
}
