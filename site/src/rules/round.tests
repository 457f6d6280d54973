import ./helpers { SmallSpan, finished, marks_of, small_plan, span }

// Ana and Ben finish both passages, and Cy finishes only the first.
fn round_without_cy() -> Round {
  var round = Round(small_plan())
  for person in 0..3 { round.set_sheet(person, 0, finished([span(0, 2)])) }
  round.set_sheet(0, 1, finished([span(0, 3), span(5, 6)]))
  round.set_sheet(1, 1, finished([span(0, 2), span(5, 6)]))
  round
}

test "someone who didn't finish a passage misses nothing in it" {
  round = round_without_cy()
  expect round.items().map(item => item.kind) == [:unanimous, :boundary, :unanimous]
  expect round.compared([0, 1]) == [0, 1] and round.compared([0, 2]) == [0]
  expect round.tally([0, 2]).overall()?.alpha() == 100
}

test "someone who finished a passage with no marks missed everything in it" {
  var round = round_without_cy()
  round.set_sheet(2, 1, finished([]))
  expect round.items().map(item => item.kind) == [:unanimous, :miss, :miss]
}

test "the marks on an unfinished passage change no score and no item" (marks: [SmallSpan]) {
  before = round_without_cy()
  var round = round_without_cy()
  round.set_sheet(2, 1, Sheet { marks: marks_of(marks) })
  expect round.items() == before.items()
  expect round.tally([0, 1, 2]) == before.tally([0, 1, 2])
  expect round.tally([1, 2]) == before.tally([1, 2])
}
