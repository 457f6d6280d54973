import ./helpers { SmallSpan, readings_of, span }

fn tally_of(word_count: Size, people: [List<spans.Span>]) -> Tally {
  var tally = Tally(3)
  tally.add_passage(word_count, readings_of(people))
  tally
}

// From Krippendorff's "Computing Krippendorff's Alpha-Reliability" (2011), example C.
test "the published example, with four people and missing data, comes to 0.743" {
  units: List<List<Size>> = [
    [1, 1, 1], [2, 2, 3, 2], [3, 3, 3, 3], [3, 3, 3, 3], [2, 2, 2, 2], [1, 2, 3, 4],
    [4, 4, 4, 4], [1, 1, 2, 1], [2, 2, 2, 2], [5, 5, 5], [1, 1], [3],
  ]
  var tally = Tally(6)
  for unit in units {
    tally.add_passage(1, readings_of(unit.map(label => List.filled(1, span(0, 1, label)))))
  }

  score = tally.overall() else panic("there's a score")
  expect ((score.observed - score.chance) / (1.0 - score.chance)).to_fixed(3) == "0.743"
}

test "each label has its own score, and an unused one has none" {
  tally = tally_of(10, [[span(0, 2), span(5, 6, 1)], [span(0, 3), span(5, 6, 1)]])

  // Label 0 has 5 uses of 20, and 4 of them were matched: (4/5 - 4/19) / (1 - 4/19) = 0.747.
  expect tally.for_label(0)?.alpha() == 75
  expect tally.for_label(1)?.alpha() == 100
  expect tally.for_label(2) is none
}

expect tally_of(4, [[span(0, 2)], [span(2, 4)]]).overall()?.alpha() == -75
expect tally_of(100_000, [[span(0, 1)], []]).overall()?.alpha() == 0  // Its chance is nearly 1.
expect tally_of(4, [[], []]).overall() is none
expect tally_of(4, [[span(0, 4)], [span(0, 4)]]).for_label(0) is none
expect tally_of(4, [[span(0, 2)]]).overall() is none

expect [80, 79, 67, 66].map(alpha => verdict_on(alpha))
  == [:reliable, :tentative, :tentative, :unreliable]

expect alpha_text(-5) == "-0.05" and alpha_text(100) == "1.00" and alpha_text(none) == "n/a"

// The textbook's definition, which compares every pair of values within a unit and then overall.
fn slow_alpha(units: [List<Int>]) -> F64? {
  var values = List<Int>(), within = 0.0
  for unit in units {
    if unit.size < 2 { continue }
    values.extend(unit)
    within += F64(unit.sum(a => unit.count(b => a != b))) / F64(unit.size - 1)
  }

  overall = values.sum(a => values.count(b => a != b))
  if overall == 0 { none } else { 1.0 - within * F64(values.size - 1) / F64(overall) }
}

fn is_same(score: Score?, slow: F64?) -> Bool {
  exact = slow else return score is none
  (F64((score else return false).alpha()) - exact * 100.0).abs() < 0.500001
}

type SpansByReader = List<List<SmallSpan>> where it.size <= 4
type Passages = List<SpansByReader> where it.size <= 4

test "every score matches the textbook's definition" (passages: Passages) {
  var tally = Tally(3), units = List<List<Int>>()
  for readers in passages {
    readings = readings_of(readers.map(spans => spans.map(small => small.span())))
    tally.add_passage(10, readings)
    for word in 0..10 {
      units.push(readings.map(reading => Int(reading.marks.at(word)?.label else 9)))
    }
  }

  expect is_same(tally.overall(), slow_alpha(units))
  for label in 0..3 {
    yes_or_no = units.map(unit => unit.map(value => if value == label { 1 } else { 0 }))
    expect is_same(tally.for_label(label), slow_alpha(yes_or_no))
  }
}
