import ./helpers {
  Few, FewWords, SmallSpan, finished, in_meeting, marked_by, marks_of, minutes_of, small_plan, span,
}
import ./minutes { Overlap }
import ./spans

// Ana has one span where Ben has two, and they agree on the last word.
fn opened() -> Study {
  in_meeting(marked_by(small_plan(), [
    [span(0, 3), span(9, 10)],
    [span(0, 2), span(2, 3, 1), span(9, 10)],
  ]))
}

fn Study.agreed(self) -> List<spans.Span> { minutes_of(self).agreed(0) }

test "only what everyone marked alike is agreed at the start" {
  expect opened().agreed() == [span(9, 10)]
}

test "a ruling can't overlap an agreed span until that one is reopened" {
  var study = opened()
  items = study.round.items()
  study.settle(items[0].id, :keep(span(0, 2)))
  study.settle(items[0].id, :keep(span(0, 3)))
  expect study.settle(items[1].id, :keep(span(2, 3, 1))) fails Overlap { .. }
  expect study.agreed() == [span(0, 3), span(9, 10)]
  study.reopen(items[0].id)
  study.settle(items[1].id, :keep(span(2, 3, 1)))
  expect study.agreed() == [span(2, 3, 1), span(9, 10)]
}

type Step =
  | mark(Few, List<SmallSpan>)
  | open
  | keep(FewWords, SmallSpan)
  | drop(FewWords)
  | reopen(FewWords)
  | note(Text)

test "no steps in a meeting change the marks, and what's saved reads back" (steps: [Step]) {
  var study = opened()
  items = study.round.items()
  for step in steps {
    match step {
      :mark(person, marks) => study.set_sheet(person, 0, finished(marks_of(marks).spans))
      :open => study.open_meeting()
      :keep(at, small) => study.settle(items[at % 3].id, :keep(small.span())) catch Overlap(_) {}
      :drop(at) => study.settle(items[at % 3].id, :drop)
      :reopen(at) => study.reopen(items[at % 3].id)
      :note(text) => study.set_note(items[0].id, text)
    }
  }

  expect study.round == opened().round
  expect json.try_decode<Study>(json.encode(study)) == study
}
