import ./helpers { SmallSpan, readings_of, span }

fn items(people: [List<Span>]) -> List<Item> { items_in(0, readings_of(people)) }
fn kinds(people: [List<Span>]) -> List<Kind> { items(people).map(item => item.kind) }

expect kinds([[span(0, 2)], [span(0, 2)]]) == [:unanimous]
expect kinds([[span(0, 2)], [span(1, 2)]]) == [:boundary]
expect kinds([[span(0, 2)], [span(0, 2, 1)]]) == [:clash]
expect kinds([[span(0, 2)], []]) == [:miss]
expect kinds([[span(0, 2)], [span(2, 4)]]) == [:miss, :miss]
expect kinds([[span(0, 2)]]).is_empty()

test "an item that differs in several ways is queued under the most serious" {
  expect kinds([[span(0, 2)], [span(1, 2, 1)], []]) == [:clash]
  expect items([[span(0, 2)], [span(1, 2, 1)], []])[0].missed_by == [2]
  expect kinds([[span(0, 2)], [span(1, 2)], []]) == [:miss]
}

test "a piece that's left over from a longer span wasn't missed" {
  expect kinds([[span(0, 3)], [span(0, 2), span(2, 3)]]) == [:boundary, :boundary]
  split = items([[span(0, 3)], [span(0, 2), span(2, 3, 1)]])
  expect split.map(item => item.kind) == [:boundary, :clash]
  expect split[1].missed_by.is_empty() and split[1].labels() == [0, 1]
}

test "the most popular reading is proposed first" {
  item = items([[span(0, 2)], [span(1, 4)], [span(1, 4)]])[0]
  expect item.extent() == span(0, 4)
  expect item.proposals()
    == [Proposal { span: span(1, 4), people: [1, 2] }, Proposal { span: span(0, 2), people: [0] }]
}

test "each mark is in one item, and each item has its own id" (
  a: [SmallSpan],
  b: [SmallSpan],
  c: [SmallSpan],
) {
  readings = readings_of([a, b, c].map(spans => spans.map(small => small.span())))
  found = items_in(0, readings)
  for mark in readings.flat_map(reading => marks_in(reading)) {
    [item] = found.filter(each => each.group.marks.has(mark))[..] else panic("it isn't in just one")
    expect found.count(other => other.id == item.id) == 1
    expect (item.kind == :unanimous) == readings.all(reading => reading.marks.spans.has(mark.span))
  }
}
