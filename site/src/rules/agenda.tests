import ./helpers { SmallSpan, Team, readings_of, span }

fn items(people: [List<Span>]) -> List<Item> { items_in(0, readings_of(people)) }
fn kinds(people: [List<Span>]) -> List<Kind> { items(people).map(item => item.kind) }

expect kinds([[span(0, 2)], [span(0, 2)]]) == [:unanimous]
expect kinds([[span(0, 2)], [span(1, 2)]]) == [:boundary]
expect kinds([[span(0, 2)], [span(0, 2, 1)]]) == [:clash]
expect kinds([[span(0, 2)], []]) == [:miss]
expect kinds([[span(0, 2)], [span(2, 4)]]) == [:miss, :miss]
expect kinds([[span(0, 2)]]).is_empty()

test "an item that differs in several ways is queued under the most serious" {
  expect kinds([[span(0, 2)], [span(1, 2, 1)], []]) == [:clash]
  expect items([[span(0, 2)], [span(1, 2, 1)], []])[0].missed_by == [2]
  expect kinds([[span(0, 2)], [span(1, 2)], []]) == [:miss]
}

test "a piece that's left over from a longer span wasn't missed" {
  expect kinds([[span(0, 3)], [span(0, 2), span(2, 3)]]) == [:boundary, :boundary]
  split = items([[span(0, 3)], [span(0, 2), span(2, 3, 1)]])
  expect split.map(item => item.kind) == [:boundary, :clash]
  expect split[1].missed_by.is_empty() and split[1].labels_at_stake() == [0, 1]
}

test "one person in eight is enough for any kind of dispute, whoever it is" {
  odd_one = each(0..8)
  var people = List.filled(8, List.filled(1, span(0, 2)))
  expect kinds(people) == [:unanimous]
  people[odd_one] = [span(1, 2)]
  expect kinds(people) == [:boundary]
  people[odd_one] = [span(0, 2, 1)]
  expect kinds(people) == [:clash]
  people[odd_one] = []
  expect kinds(people) == [:miss] and items(people)[0].missed_by == [odd_one]
}

test "someone who marked only the edge of a span didn't miss it, whatever their label" {
  (label, own_kind) = each((0, Kind.miss), (1, Kind.clash))
  found = items([[span(0, 4)], [span(0, 3)], [span(3, 6, label)]])
  expect found[0].kind == :boundary
    and found[0].missed_by.is_empty()
    and found[0].labels_at_stake() == [0]
  expect found[1].kind == own_kind and found[1].missed_by == [1]
}

test "the most popular reading is proposed first" {
  item = items([[span(0, 2)], [span(1, 4)], [span(1, 4)]])[0]
  expect item.extent() == span(0, 4)
  expect item.proposals()
    == [Proposal { span: span(1, 4), people: [1, 2] }, Proposal { span: span(0, 2), people: [0] }]
}

test "each mark is in one item, and each item has its own id" (
  a: [SmallSpan],
  b: [SmallSpan],
  c: [SmallSpan],
) {
  readings = readings_of([a, b, c].map(spans => spans.map(small => small.span())))
  found = items_in(0, readings)
  for mark in marks_in(readings) {
    [item] = found.filter(each => each.group.marks.has(mark))[..] else panic("it isn't in just one")
    expect found.count(other => other.id == item.id) == 1
    expect (item.kind == :unanimous) == readings.all(reading => reading.marks.spans.has(mark.span))
  }
}

test "each item is as a word-by-word look at a larger team's marks finds it" (team: Team) {
  readings = readings_of(team.spans())
  for item in items_in(0, readings) {
    marks = item.group.marks
    var labels = List<Size>(), missed_by = List<Size>(), outsiders = List<Size>()
    for reading in readings {
      var made = Set<Mark>()
      for word in 0..10 {
        found = reading.marks.at(word) else continue
        covering = marks.count(mark => mark.span.covers(word))
        if covering > 0 { _ = made.add(Mark { person: reading.person, span: found }) }
        if covering == marks.size { labels.push(found.label) }
      }

      if made.is_empty() { missed_by.push(reading.person) }
      if marks.any(mark => mark.person == reading.person) { continue }
      outsiders.push(reading.person)
      expect Set.of(item.crossing.filter(mark => mark.person == reading.person)) == made
    }

    expected: Kind = if labels.min() != labels.max() {
      :clash
    } else if not missed_by.is_empty() {
      :miss
    } else if readings.all(reading => reading.marks.spans.has(marks[0].span)) {
      :unanimous
    } else {
      :boundary
    }

    expect item.kind == expected and item.missed_by == missed_by and item.outsiders() == outsiders
    expect item.labels_at_stake() == [Size(0), 1, 2].filter(label => labels.has(label))

    // Each person backs just the span that they marked.
    backed =
      item.proposals().flat_map(each => each.people.map(person => Mark { person, span: each.span }))
    expect backed.sorted_by(mark => mark.person) == marks.sorted_by(mark => mark.person)
  }
}
