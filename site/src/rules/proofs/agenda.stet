// The lemmas behind agenda.stet's claims.
part of agenda

spec fn is_drawn_from(group: Group, readings: [Reading]) -> Bool {
  has_each_reader_once(readings) and every mark in group.marks { was_made(mark, readings) }
}

spec fn are_outsiders(outsiders: [Reading], group: Group, readings: [Reading]) -> Bool {
  outsiders
    == readings.filter(reading => not group.marks.any(mark => mark.person == reading.person))
}

// Someone who has a span in the group has no other on its shared words.
proof fn members_reach_once(group: Group, readings: [Reading]) {
  require is_drawn_from(group, readings)

  claim every reading in readings {
    every mark in group.marks {
      if mark.person == reading.person {
        reading.marks.spans.has(mark.span)
          and every span in reading.marks.spans { reaches(span, group) == (span == mark.span) }
      }
    }
  }
}

proof fn rivals_have_the_other_labels(
  group: Group,
  readings: [Reading],
  outsiders: [Reading],
  rivals: [Mark],
) {
  require is_drawn_from(group, readings), are_outsiders(outsiders, group, readings)
  require every mark: Mark {
    rivals.has(mark) == (was_made(mark, outsiders) and reaches(mark.span, group))
  }

  claim has_clash(group, readings)
    == (group.marks + rivals).any(mark => mark.span.label != group.marks[0].span.label)

  prove every reading in readings {
    every span in reading.marks.spans {
      if reaches(span, group) {
        group.marks.has(Mark { person: reading.person, span })
          or rivals.has(Mark { person: reading.person, span })
      }
    }
  }
}

proof fn only_outsiders_miss(
  group: Group,
  readings: [Reading],
  outsiders: [Reading],
  missing: [Reading],
) {
  require is_drawn_from(group, readings), are_outsiders(outsiders, group, readings)
  require missing == outsiders.filter(reading => misses(reading, group))

  claim missing.is_empty() == not any reading in readings { misses(reading, group) }
  claim every person: Size {
    missing.map(reading => reading.person).has(person)
      == any reading in readings { reading.person == person and misses(reading, group) }
  }

  prove every reading in readings { missing.has(reading) == misses(reading, group) }
}

proof fn alike_is_no_dispute(group: Group, readings: [Reading], outsiders: [Reading]) {
  require is_drawn_from(group, readings), are_outsiders(outsiders, group, readings)

  claim is_alike(group, readings)
    == (outsiders.is_empty() and every mark in group.marks { mark.span == group.marks[0].span })
  claim if is_alike(group, readings) { not has_clash(group, readings) }

  members_reach_once(group, readings)
}

// One person's spans never overlap, so items that share no mark share none of anyone's words.
proof fn own_marks_keep_items_apart(items: [Item], readings: [Reading]) {
  require has_each_reader_once(readings), every item in items { is_item_of(item, readings) }
  require every i, a in items {
    every j, b in items {
      i == j or every mark in a.group.marks { not b.group.marks.has(mark) }
    }
  }

  require every a in items {
    every b in items { not pairing.can_join(a.group, b.group) }
  }

  claim are_all_apart(items)
}

// Whoever made one's first mark has a mark in the other too, and those can't overlap.
pub proof fn unanimous_spans_are_apart(a: Item, b: Item, readings: [Reading]) {
  claim if is_item_of(a, readings)
      and is_item_of(b, readings)
      and are_apart(a, b)
      and a.id.passage == b.id.passage
      and b.kind == :unanimous {
    not a.group.marks[0].span.overlaps(b.group.marks[0].span)
  }
}

pub spec fn all_marked(readings: [Reading], span: Span) -> Bool {
  every reading in readings { reading.marks.spans.has(span) }
}

// Nobody has another span on those words for it to be paired with.
proof fn common_span_pairs_with_itself(item: Item, readings: [Reading], mark: Mark) {
  claim if is_item_of(item, readings)
      and all_marked(readings, mark.span)
      and item.group.marks.has(mark) {
    every other in item.group.marks { other.span == mark.span }
  }
}

// If another item had someone's copy of the span, the two could have been paired.
pub proof fn common_span_is_unanimous(items: [Item], item: Item, readings: [Reading], mark: Mark) {
  require are_all_apart(items),
    items.has(item),
    item.group.marks.has(mark),
    all_marked(readings, mark.span)
  require every other in items {
    other.id.passage != item.id.passage or is_item_of(other, readings)
  }

  require every reading in readings {
    any other in items {
      other.id.passage == item.id.passage
        and other.group.marks.has(Mark { ..mark, person: reading.person })
    }
  }

  claim item.kind == :unanimous and item.group.marks[0].span == mark.span

  prove every reading in readings {
    every other in items {
      if other.id.passage == item.id.passage
          and other.group.marks.has(Mark { ..mark, person: reading.person }) {
        other == item
      }
    }
  } by {
    // The other item has nothing but copies of the span.
    common_span_pairs_with_itself(other, readings, Mark { ..mark, person: reading.person })
  }
}
