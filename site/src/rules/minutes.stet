// What the meeting decided and noted. It's kept apart from the marks that it's about.
import json { Json }
import ./agenda { Item, ItemId }
import ./positions { sorted_distinct }
import ./spans { Span }

pub type Ruling = keep(Span) | drop

// A ruling was refused, since this span is already agreed on some of its words.
pub data Overlap { agreed: Span }

pub type Minutes {
  pub readonly rulings: Map<ItemId, Ruling>,
  pub notes: Map<ItemId, Text>,
  pub general_note: Text,
}
  // The agreed set never gives a word two labels.
  // allow(slow-guard): a meeting goes through its rulings by hand, so there are hundreds at most.
  claim every id, ruling in @rulings {
    every other_id, other in @rulings { not conflict(id, ruling, other_id, other) }
  }

pub Minutes is Json

fn conflict(id: ItemId, ruling: Ruling, other_id: ItemId, other: Ruling) -> Bool {
  id != other_id
    and id.passage == other_id.passage
    and ruling is :keep(span)
    and other is :keep(other_span)
    and span.overlaps(other_span)
}

pub fn Minutes.new() -> Minutes { Minutes { rulings: Map(), notes: Map(), general_note: "" } }

// The span that another item has kept, if it stands in the way of this ruling.
pub fn Minutes.obstacle(self, id: ItemId, ruling: Ruling) -> Span? {
  claim (result is none)
    == every other_id, other in @rulings { not conflict(id, ruling, other_id, other) }

  // A ruling is only ever blocked by another item's span, on the same words of the same passage.
  claim if result is some(agreed) {
    ruling is :keep(span) and span.overlaps(agreed) and any other_id, other in @rulings {
      other_id != id and other_id.passage == id.passage and other == :keep(agreed)
    }
  }

  for other_id, other in @rulings {
    if other is :keep(agreed) and conflict(id, ruling, other_id, other) { return agreed }
  }

  none
}

pub fn Minutes.settle(edit self, id: ItemId, ruling: Ruling) {
  claim succeeds == (old @obstacle(id, ruling) is none)
  claim if fails { identical(self, old self) } else { @rulings.get(id) == ruling }
  claim every other: ItemId {
    other == id or @rulings.get(other) == (old @rulings).get(other)
  }

  if @obstacle(id, ruling) is some(agreed) { fail Overlap { agreed } }
  @rulings[id] = ruling
}

pub fn Minutes.reopen(edit self, id: ItemId) {
  claim not @rulings.has(id)
  claim every other: ItemId {
    other == id or @rulings.get(other) == (old @rulings).get(other)
  }

  _ = @rulings.swap_remove(id)
}

// The first unsettled dispute after `current`, going round to any that were skipped.
pub fn Minutes.next_open(self, queue: [Item], current: ItemId?) -> ItemId? {
  // The meeting is sent on to its outcome only when no other dispute is open.
  claim (result is none) == every item in queue { item.id == current or @rulings.has(item.id) }
  claim if result is some(id) {
    id != current and not @rulings.has(id) and any item in queue { item.id == id }
  }

  start = queue.find_where(item => item.id == current) else 0
  for step in 0..queue.size {
    invariant every at, item in queue {
      if start <= at < start + step or at + queue.size < start + step {
        item.id == current or @rulings.has(item.id)
      }
    }

    id = queue[(start + step) % queue.size].id
    if id != current and not @rulings.has(id) { return id }
  }

  none
}

pub fn Minutes.open_count(self, items: [Item]) -> Int {
  items.count(item => not @rulings.has(item.id))
}

pub fn Minutes.note_on(self, id: ItemId) -> Text { @notes.get(id) else "" }

// The labels that an item's note goes under: those at stake, and the one that it's settled with.
pub fn Minutes.labels_for_note(self, item: Item) -> List<Size> {
  claim every label: Size {
    result.has(label)
      == (item.labels_at_stake().has(label)
        or (@rulings.get(item.id) is some(:keep(kept)) and kept.label == label))
  }

  // Each comes once, in the setup's order.
  claim every at in 1..result.size { result[at - 1] < result[at] }

  var labels = item.labels_at_stake()
  if @rulings.get(item.id) is some(:keep(kept)) { labels.push(kept.label) }
  sorted_distinct(labels)
}

// A passage's agreed spans, in the order of the text.
pub fn Minutes.agreed(self, passage: Size) -> List<Span> {
  claim every span: Span {
    result.has(span)
      == any id, ruling in @rulings { id.passage == passage and ruling == :keep(span) }
  }

  // Each ends before the next begins, so no word is drawn or downloaded with two labels.
  claim every at in 1..result.size { result[at - 1].to <= result[at].from }

  var kept = List<Span>()
  for id, ruling in @rulings {
    invariant every span: Span {
      kept.has(span) == any done, other in @rulings {
        not _rest.has(done) and done.passage == passage and other == :keep(span)
      }
    }

    invariant every later in 0..kept.size {
      every earlier in 0..later { not kept[earlier].overlaps(kept[later]) }
    }

    if id.passage == passage and ruling is :keep(span) { kept.push(span) }
  }

  kept.sorted_by(span => span.from)
}
