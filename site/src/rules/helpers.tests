// The spans, plans and studies that tests are built from. The generated ones are small, so that
// their spans often overlap.
import ./minutes { Minutes }
import ./round { Label, Plan, Sheet }
import ./spans { Marks, Reading, Span }
import ./study { Study }

pub type FewWords = Int where 0 <= it <= 7
pub type Few = Int where 0 <= it <= 2
pub data SmallSpan { from: FewWords, extra: Few, label: Few }

pub fn SmallSpan.span(self) -> Span { span(@from, @from + @extra + 1, @label) }

pub fn span(from: Size, to: Size, label: Size = 0) -> Span { Span { from, to, label } }

pub fn marks_of(small: [SmallSpan]) -> Marks { Marks.of(small.map(each => each.span())) }

// One reading for each list of spans, by persons 0, 1 and so on.
pub fn readings_of(people: [List<Span>]) -> List<Reading> {
  List.filled_by(people.size, person => Reading { person, marks: Marks.of(people[person]) })
}

type TeamSize = Int where 2 <= it <= 8

// From two to eight people, who mark the `common` spans and then each make their own changes.
// People who all marked at random would hardly ever agree.
pub data Team { size: TeamSize, common: List<SmallSpan>, changes: List<Change> }
pub data Change { person: FewWords, area: SmallSpan, erases: Bool }

pub fn Team.spans(self) -> List<List<Span>> {
  var people = List.filled(@size, marks_of(@common))
  for change in @changes {
    edit marks = people[change.person % @size]
    if change.erases { marks.erase(change.area.span()) } else { marks.put(change.area.span()) }
  }

  people.map(marks => marks.spans)
}

const three_people: List<Text> = ["Ana", "Ben", "Cy"]
const three_labels: List<Text> = ["Red", "Green", "Blue"]

pub fn numbered_people(count: Size) -> List<Text> { List.filled_by(count, at => "Person {at}") }

pub fn plan_for(
  passages: [Text],
  people: [Text] = three_people,
  labels: [Text] = three_labels,
) -> Plan {
  Plan {
    title: "Letters",
    labels: labels.map(name => Label { name }),
    people,
    passages,
    splitting: :elisions,
  }
}

// Three labels, and two passages of ten words.
pub fn small_plan(people: [Text] = three_people) -> Plan {
  plan_for(["a b c d e f g h i j", "k l m n o p q r s t"], people: people)
}

// A span over every word of the first passage.
pub fn whole_span(plan: Plan, label: Size = 0) -> Span { span(0, plan.words_in(0).size, label) }

pub fn finished(spans: [Span]) -> Sheet { Sheet { marks: Marks.of(spans), is_finished: true } }

const ann_and_bo: List<Text> = ["Ann", "Bo"]

const three_trips: List<Text> = [
  "Kim Lee went to Paris",
  "Ana left Rome today",
  "Nothing happened here",
]

pub fn trips_plan(passages: [Text] = three_trips) -> Plan {
  Plan { ..plan_for(passages, people: ann_and_bo, labels: ["Person", "Place"]), title: "Trips" }
}

// The first people have these sheets, for the first passages.
pub fn study_of(plan: Plan, work: [List<Sheet>]) -> Study {
  var made = Study(plan)
  for person, sheets in work {
    for passage, sheet in sheets { made.set_sheet(person, passage, sheet) }
  }

  made
}

// The first people have finished the first passage with these marks, and the rest haven't begun.
pub fn marked_by(plan: Plan, marked: [List<Span>]) -> Study {
  study_of(plan, marked.map(spans => List.filled(1, finished(spans))))
}

pub fn in_meeting(take held: Study) -> Study {
  held.open_meeting()
  held
}

// Everyone has finished the first passage. The first people have these marks, and the rest have
// none.
pub fn meeting_of(plan: Plan, marked: [List<Span>]) -> Study {
  in_meeting(marked_by(plan, List.filled_by(plan.people.size, at => marked.get(at) else [])))
}

pub fn minutes_of(held: Study) -> Minutes { held.minutes else panic("the meeting is open") }

// In Trips, "Kim Lee" and "Ana" are people, and "Paris" and "Rome" are places.
pub fn anns_work() -> List<Sheet> {
  [finished([span(0, 2), span(4, 5, 1)]), finished([span(0, 1), span(2, 3, 1)]), finished([])]
}

// In Trips, "Kim" and "Rome" are people, and "Paris" is a place.
pub fn bos_work() -> List<Sheet> {
  [finished([span(0, 1), span(4, 5, 1)]), finished([span(2, 3)]), finished([])]
}

// Both have finished just the first passage, where Ann alone marked "Jordan", as a Person.
pub fn jordan_trip(people: [Text] = ann_and_bo) -> Study {
  plan = Plan { ..trips_plan(passages: ["We saw Jordan", "Ana left Rome"]), people }
  marked_by(plan, [[span(2, 3)], []])
}

// The meeting has just opened, with five disputes. Only "New York" has no majority.
pub fn visits() -> Study {
  plan = Plan {
    ..trips_plan(passages: ["Kim Lee flew from Paris to New York today", "Ana left Rome"]),
    title: "Visits",
    people: ["Ann", "Bo", "Cy", "Dee"],
  }

  (kim_lee, paris, new_york, york) = (span(0, 2), span(4, 5, 1), span(6, 8, 1), span(7, 8, 1))
  (ana, rome) = (span(0, 1), span(2, 3, 1))
  in_meeting(study_of(plan, [
    [finished([kim_lee, span(4, 5), new_york]), finished([ana, rome])],
    [finished([kim_lee, paris, new_york]), finished([ana, rome])],
    [finished([kim_lee, paris, york]), finished([rome])],
    [
      finished([span(0, 1), paris, york, span(8, 9, 1)]),
      Sheet { marks: Marks.of([span(0, 1, 1)]) },
    ],
  ]))
}
