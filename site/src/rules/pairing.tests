import ./helpers { SmallSpan, Team, marks_of, span }

// Each group as text such as "0:2-4 1:2-5", which gives each mark's person and words.
fn paired(people: [List<Span>], names: [Int] = [0, 1, 2]) -> List<Text> {
  var marks = List<Mark>()
  for person, spans in people { marks.append(spans.map(each => Mark { person, span: each })) }
  pair_up(marks)
    .map(
      group => group.marks
        .map(m => "{names[m.person]}:{m.span.from}-{m.span.to}")
        .sorted()
        .join(" ")
    )
    .sorted()
}

test "a long span pairs with only the closer of two short ones" {
  expect paired([[span(0, 5)], [span(0, 2), span(2, 5)]]) == ["0:0-5 1:2-5", "1:0-2"]
}

test "closeness goes by the part that's shared, however long the spans are" {
  expect paired([[span(0, 5)], [span(0, 2), span(2, 20)]]) == ["0:0-5 1:0-2", "1:2-20"]
  expect paired([[span(0, 999)], [span(0, 498), span(498, 997)]])
    == ["0:0-999 1:498-997", "1:0-498"]
}

test "a tie goes to the same label, and then to the earlier span" {
  expect paired([[span(0, 4, 1)], [span(0, 2), span(2, 4, 1)]]) == ["0:0-4 1:2-4", "1:0-2"]
  expect paired([[span(0, 4)], [span(2, 4), span(0, 2)]]) == ["0:0-4 1:0-2", "1:2-4"]
}

test "spans that only touch aren't paired" {
  expect paired([[span(0, 2)], [span(2, 4)]]) == ["0:0-2", "1:2-4"]
}

test "a span in the middle doesn't chain two that are apart" {
  expect paired([[span(0, 2)], [span(1, 5)], [span(3, 5)]]) == ["0:0-2", "1:1-5 2:3-5"]
}

test "the order of the people changes nothing" (a: [SmallSpan], b: [SmallSpan], c: [SmallSpan]) {
  (ana, ben, cy) = (marks_of(a).spans, marks_of(b).spans, marks_of(c).spans)
  expect paired([ana, ben, cy]) == paired([cy, ana, ben], names: [2, 0, 1])
}

test "the same words are paired whatever a third person marks" (
  same: [SmallSpan],
  other: [SmallSpan],
) {
  spans = marks_of(same).spans
  groups = paired([marks_of(other).spans, spans, spans])
  for each in spans {
    expect groups.any(group => group.ends_with("1:{each.from}-{each.to} 2:{each.from}-{each.to}"))
  }
}

fn words_in_both(a: Mark, b: Mark) -> Int {
  List.filled_by(10, word => word).count(word => a.span.covers(word) and b.span.covers(word))
}

// The pair with the lowest rank goes first.
fn rank(a: Mark, b: Mark) -> (Int, Bool, List<(Size, Size)>) {
  shared = words_in_both(a, b)
  covered = words_in_both(a, a) + words_in_both(b, b) - shared
  edges = [a, b].map(mark => (mark.span.from, mark.span.to)).sorted()

  // 2,520 can be divided exactly by any number of words up to ten.
  (-2520 * shared / covered, a.span.label != b.span.label, edges)
}

// Searches all the marks again for each pair that it joins.
fn slow_pair_up(marks: [Mark]) -> List<List<Mark>> {
  var groups = marks.map(mark => List.filled(1, mark))
  loop {
    var free = List<(Mark, Mark, List<Mark>)>()
    for at, a in marks {
      for b in marks[..at] {
        both = [a, b].flat_map(mark => groups.filter(group => group.has(mark)).flatten())
        is_free = both.all(one => {
          both.count(other => other.person == one.person) == 1
            and both.all(other => words_in_both(one, other) > 0)
        })

        if is_free { free.push((a, b, both)) }
      }
    }

    (_, _, joined) = free.min_by(((a, b, _)) => rank(a, b)) else return groups
    groups.retain(group => not joined.has(group[0]))
    groups.push(joined)
  }
}

// Saved rulings are filed under a group's first mark, so the order within a group matters too.
test "a team's spans are paired as a slow search pairs them" (team: Team) {
  var marks = List<Mark>()
  for person, spans in team.spans() { marks.append(spans.map(each => Mark { person, span: each })) }
  (found, expected) = (pair_up(marks), slow_pair_up(marks))
  expect found.size == expected.size and found.all(group => expected.has(group.marks))
}
