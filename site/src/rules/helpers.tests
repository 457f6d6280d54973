// Small values for the tests of the rules, so that generated spans often overlap.
import ./spans { Marks, Reading, Span }

pub type FewWords = Int where 0 <= it <= 7
pub type Few = Int where 0 <= it <= 2
pub data SmallSpan { from: FewWords, extra: Few, label: Few }

pub fn SmallSpan.span(self) -> Span { span(@from, @from + @extra + 1, @label) }

pub fn span(from: Size, to: Size, label: Size = 0) -> Span { Span { from, to, label } }

pub fn marks_of(small: [SmallSpan]) -> Marks { Marks.of(small.map(each => each.span())) }

// One reading for each list of spans, by persons 0, 1 and so on.
pub fn readings_of(people: [List<Span>]) -> List<Reading> {
  List.filled_by(people.size, person => Reading { person, marks: Marks.of(people[person]) })
}
