// The lemmas behind round.stet's claims.
part of round

spec fn are_items_of(items: [Item], round: Round, passage: Size) -> Bool {
  agenda.are_all_apart(items)
    and (every item in items { item.id.passage == passage and round.accounts_for(item) })
    and every mark: Mark {
      round.is_for_meeting(passage, mark) == any item in items { item.group.marks.has(mark) }
    }
}

spec fn are_items_of_all(items: [Item], round: Round, passages: [Size]) -> Bool {
  opaque
  agenda.are_all_apart(items)
    and (every item in items { passages.has(item.id.passage) and round.accounts_for(item) })
    and (every item in items {
      every mark in item.group.marks { round.is_for_meeting(item.id.passage, mark) }
    })
    and every passage in passages {
      every mark: Mark {
        if round.is_for_meeting(passage, mark) {
          any item in items { item.id.passage == passage and item.group.marks.has(mark) }
        }
      }
    }
}

proof fn passages_add_up(round: Round, passages: [Size], by_passage: [List<Item>]) {
  require passages.size == by_passage.size
  require every later in 0..passages.size {
    every earlier in 0..later { passages[earlier] < passages[later] }
  }

  require every at, passage in passages { are_items_of(by_passage[at], round, passage) }

  claim are_items_of_all(by_passage.flat_map(items => items), round, passages)

  if passages.size > 0 {
    last = passages.size - 1
    passages_add_up(round, passages[..last], by_passage[..last])
    one_more_passage(
      round,
      passages[..last],
      by_passage[..last].flat_map(items => items),
      passages[last],
      by_passage[last],
    )
  }
}

proof fn one_more_passage(
  round: Round,
  passages: [Size],
  items: [Item],
  passage: Size,
  more: [Item],
) {
  require are_items_of_all(items, round, passages),
    are_items_of(more, round, passage),
    not passages.has(passage)

  claim are_items_of_all(items + more, round, passages + [passage])
}

proof fn unanimous_items_are_apart(round: Round, items: [Item]) {
  require agenda.are_all_apart(items), every item in items { round.accounts_for(item) }

  claim agenda.can_all_be_agreed(items)

  prove every i, a in items {
    every j, b in items {
      if i != j and a.id.passage == b.id.passage and b.kind == :unanimous {
        not a.group.marks[0].span.overlaps(b.group.marks[0].span)
      }
    }
  } by {
    agenda.unanimous_spans_are_apart(a, b, round.readings(a.id.passage, round.everyone()))
  }
}
