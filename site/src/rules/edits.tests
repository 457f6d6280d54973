import ./helpers { finished, span, trips_plan, visits }

const paris = ItemId { passage: 0, person: 0, word: 4 }

fn edit_of(seen_in: Study, wanted: Work) -> Edit {
  Edit { seen: in_place_of(wanted, seen_in), wanted }
}

test "of two edits to the same work, the later is refused until it has seen the earlier" {
  (start, earlier, later): (Study, Work, Work) = each(
    (visits(), Work.note(paris, "Cities count"), Work.note(paris, "C")),
    (visits(), Work.note(none, "Meet again"), Work.note(none, "M")),
    (visits(), Work.ruling(paris, :keep(span(4, 5))), Work.ruling(paris, :drop)),
    (Study(trips_plan()), Work.sheet(0, 1, finished([span(0, 1)])), Work.sheet(0, 1, finished([]))),
  )
  var held = copy start
  expect edit_of(start, earlier).apply(edit held) and edit_of(start, earlier).apply(edit held)
  expect not edit_of(start, later).apply(edit held) and in_place_of(later, held) == earlier
  expect edit_of(held, later).apply(edit held) and in_place_of(later, held) == later
}

test "marks are refused once the meeting is open, and so is a ruling that's been blocked" {
  var held = visits()
  before = copy held
  expect not edit_of(before, :sheet(3, 1, finished([]))).apply(edit held) and held == before
  held.settle(ItemId { ..paris, word: 0 }, :keep(span(0, 5)))
  expect not edit_of(before, :ruling(paris, :keep(span(4, 5)))).apply(edit held)
}
