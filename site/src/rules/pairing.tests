import ./helpers { SmallSpan, marks_of, span }

// Each group as text such as "0:2-4 1:2-5", which gives each mark's person and words.
fn paired(people: [List<Span>], names: [Int] = [0, 1, 2]) -> List<Text> {
  var marks = List<Mark>()
  for person, spans in people { marks.append(spans.map(each => Mark { person, span: each })) }
  pair_up(marks)
    .map(
      group => group.marks
        .map(m => "{names[m.person]}:{m.span.from}-{m.span.to}")
        .sorted()
        .join(" ")
    )
    .sorted()
}

test "a long span pairs with only the closer of two short ones" {
  expect paired([[span(0, 5)], [span(0, 2), span(2, 5)]]) == ["0:0-5 1:2-5", "1:0-2"]
}

test "a tie goes to the same label, and then to the earlier span" {
  expect paired([[span(0, 4, 1)], [span(0, 2), span(2, 4, 1)]]) == ["0:0-4 1:2-4", "1:0-2"]
  expect paired([[span(0, 4)], [span(2, 4), span(0, 2)]]) == ["0:0-4 1:0-2", "1:2-4"]
}

test "spans that only touch aren't paired" {
  expect paired([[span(0, 2)], [span(2, 4)]]) == ["0:0-2", "1:2-4"]
}

test "a span in the middle doesn't chain two that are apart" {
  expect paired([[span(0, 2)], [span(1, 5)], [span(3, 5)]]) == ["0:0-2", "1:1-5 2:3-5"]
}

test "the order of the people changes nothing" (a: [SmallSpan], b: [SmallSpan], c: [SmallSpan]) {
  (ana, ben, cy) = (marks_of(a).spans, marks_of(b).spans, marks_of(c).spans)
  expect paired([ana, ben, cy]) == paired([cy, ana, ben], names: [2, 0, 1])
}

test "the same words are paired whatever a third person marks" (
  same: [SmallSpan],
  other: [SmallSpan],
) {
  spans = marks_of(same).spans
  groups = paired([marks_of(other).spans, spans, spans])
  for each in spans {
    expect groups.any(group => group.ends_with("1:{each.from}-{each.to} 2:{each.from}-{each.to}"))
  }
}
