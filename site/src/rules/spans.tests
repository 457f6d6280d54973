import ./helpers { span }

test "a new span replaces those that it overlaps, and leaves its neighbours" {
  marks = Marks.of([span(0, 2), span(2, 4), span(4, 6), span(6, 7), span(3, 6, 1)])
  expect marks.spans == [span(0, 2), span(6, 7), span(3, 6, 1)]
  expect marks.at(2) is none
  expect marks.at(5) == span(3, 6, 1)
}

test "erasing one word of a span erases the span" {
  var marks = Marks.of([span(0, 3), span(3, 4)])
  marks.erase(span(2, 3))
  expect marks.spans == [span(3, 4)]
}
