import ./helpers {
  SmallSpan, Team, finished, marks_of, numbered_people, plan_for, small_plan, span,
}

// Ana and Ben finish both passages, and Cy finishes only the first.
fn round_without_cy() -> Round {
  var round = Round(small_plan())
  for person in 0..3 { round.set_sheet(person, 0, finished([span(0, 2)])) }
  round.set_sheet(0, 1, finished([span(0, 3), span(5, 6)]))
  round.set_sheet(1, 1, finished([span(0, 2), span(5, 6)]))
  round
}

test "someone who didn't finish a passage misses nothing in it" {
  round = round_without_cy()
  expect round.items().map(item => item.kind) == [:unanimous, :boundary, :unanimous]
  expect round.compared([0, 1]) == [0, 1] and round.compared([0, 2]) == [0]
  expect round.tally([0, 2]).overall()?.alpha() == 100
}

test "someone who finished a passage with no marks missed everything in it" {
  var round = round_without_cy()
  round.set_sheet(2, 1, finished([]))
  expect round.items().map(item => item.kind) == [:unanimous, :miss, :miss]
}

test "the marks on an unfinished passage change no score and no item" (marks: [SmallSpan]) {
  before = round_without_cy()
  var round = round_without_cy()
  round.set_sheet(2, 1, Sheet { marks: marks_of(marks) })
  expect round.items() == before.items()
  expect round.tally([0, 1, 2]) == before.tally([0, 1, 2])
  expect round.tally([1, 2]) == before.tally([1, 2])
}

test "the last of many passages counts as much as the first, and so does the last person" {
  var round = Round(plan_for(List.filled(120, "a b"), people: numbered_people(12)))
  for person in 0..12 {
    for passage in 0..120 { round.set_sheet(person, passage, finished([span(0, 1)])) }
  }

  (person, passage) = (each(0, 11), each(0, 119))
  round.set_sheet(person, passage, finished([]))
  expect round.items().size == 120 and round.compared([0, 11]).size == 120
  [missed] = agenda.queue(round.items())[..] else panic("there's one dispute")
  expect missed.kind == :miss and missed.id.passage == passage and missed.missed_by == [person]

  // Red was used 1,439 times. In 11 of them, 1 of the 11 other readers disagreed.
  red = round.tally(round.everyone()).for_label(0) else panic("there's a score")
  expect (red.observed - 1438.0 / 1439.0).abs() < 1e-9
  expect (red.chance - 1438.0 / 2879.0).abs() < 1e-9
}

test "a passage is compared as if those who didn't finish it weren't in the team" (
  team: Team,
  unfinished: u8,
) {
  plan = small_plan(people: [])
  var whole = Round(plan), finishers = Round(plan)
  for person, marked in team.spans() {
    is_finished = ((unfinished >> person) & 1) == 0
    whole.add_person("Person {person}")
    whole.set_sheet(person, 1, Sheet { marks: Marks.of(marked), is_finished })
    if is_finished {
      finishers.add_person("Person {person}")
      finishers.set_sheet(finishers.plan.people.size - 1, 1, finished(marked))
    }
  }

  expect whole.tally(whole.everyone()) == finishers.tally(finishers.everyone())
  expect summary(whole) == summary(finishers)
}

fn summary(round: Round) -> List<(Span, agenda.Kind, Text)> {
  round.items().map(item => (item.extent(), item.kind, round.plan.names(item.missed_by)))
}
