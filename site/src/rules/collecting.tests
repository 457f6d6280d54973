import ./helpers {
  Few, SmallSpan, Team, anns_work, bos_work, finished, in_meeting, marks_of, numbered_people,
  small_plan, span, study_of, trips_plan,
}
import ./round { Label }
import ./spans { Marks }
import ./study { Study }
import ./study_file

// Gives every question the same answer, and returns the questions with what came in.
fn collect_all(edit here: Study, file: Study, uses_file: Bool) -> (List<Question>, List<Arrival>) {
  var answers = List<Answer>()
  loop {
    before = copy here
    arrivals = here.collect(file, answers) catch Question(question) {
      expect here == before and not answers.any(answer => answer.question.name == question.name)
      answers.push(Answer { question, uses_file })
      continue
    }

    return (answers.map(answer => answer.question), arrivals)
  }
}

test "a file is refused for any difference in its setup but the title and the people" {
  plan = trips_plan()
  (other, refusal) = each(
    (Plan { ..plan, passages: plan.passages.reversed() }, Refusal.passages),
    (Plan { ..plan, passages: plan.passages[..2] }, Refusal.passages),
    (Plan { ..plan, passages: plan.passages + ["More"] }, Refusal.passages),
    (Plan { ..plan, labels: plan.labels.reversed() }, Refusal.labels),
    (Plan { ..plan, labels: plan.labels + [Label { name: "Time" }] }, Refusal.labels),
    (Plan { ..plan, labels: [plan.labels[0], Label { name: "place" }] }, Refusal.labels),
    (
      Plan { ..plan, labels: [plan.labels[0], Label { name: "Place", guideline: "Towns" }] },
      Refusal.guidelines,
    ),
    (Plan { ..plan, splitting: :small_s }, Refusal.splitting),
  )
  var here = Study(plan)
  file = study_of(Plan { ..other, people: ["Cy", "Bo"] }, [[finished([])]])
  _ = here.collect(file, []) catch Refusal(found) {
    expect found == refusal and here == Study(plan)
    return
  }

  panic("the file was taken")
}

test "nothing is collected from an open meeting, or into one" {
  var waiting = study_of(trips_plan(), [anns_work()])
  var meeting = in_meeting(study_of(trips_plan(), [[], bos_work()]))
  expect waiting.collect(meeting, []) fails Refusal.file_meeting
  expect meeting.collect(waiting, []) fails Refusal.own_meeting
}

test "the same marks made in another order are the same work" {
  var here = study_of(trips_plan(), [[finished([span(0, 2), span(4, 5, 1)])]])
  file = study_of(trips_plan(), [[finished([span(4, 5, 1), span(0, 2)])]])
  expect here.collect(file, []).is_empty()
}

test "an answer isn't used on work that has changed since it was asked about" {
  file = study_of(trips_plan(), [anns_work()])
  var asked = study_of(trips_plan(), [bos_work()[..1]])
  answers =
    collect_all(edit asked, file, true).0.map(question => Answer { question, uses_file: true })

  // Ann has since changed that passage, or begun another.
  var here = study_of(trips_plan(), [each([finished([span(1, 2)])], bos_work()[..2])])
  expect here.collect(file, answers) fails Question { .. }
}

// Each name as it's spelled here, and then in a file.
const spellings: List<(Text, Text)> = [
  ("Ana", "ANA"),
  ("Zoé", "zoe\u{301}"),
  ("Cy", "Cy"),
  ("Dee", "dee"),
]

type Who = Int where 0 <= it <= 3

// Each has one of three spans or none, so that two versions are often the same.
data Work { who: Who, is_second: Bool, word: Few?, is_finished: Bool }

fn Work.sheet(self) -> Sheet {
  marked: List<SmallSpan> = if @word is some(from) {
    [SmallSpan { from, extra: 0, label: 0 }]
  } else {
    []
  }

  Sheet { marks: marks_of(marked), is_finished: @is_finished }
}

fn latest(all: [Work], who: Int, passage: Int) -> Sheet {
  all.last_where(work => work.who == who and work.is_second == (passage == 1))?.sheet()
    else Sheet {}
}

fn sheets_for(all: [Work], people: [Int]) -> List<List<Sheet>> {
  people.map(who => [0, 1].map(passage => latest(all, who, passage)))
}

test "collecting matches a plain model" (own: [Work], offered: [Work], uses_file: Bool) {
  in_file: List<Int> = [3, 1, 2, 0]
  plan = small_plan(people: ["Ana", "Zoé"])
  var here = study_of(plan, sheets_for(own, [0, 1]))
  file = study_of(
    Plan { ..plan, title: "Other", people: in_file.map(who => spellings[who].1) },
    sheets_for(offered, in_file),
  )
  (questions, arrivals) = collect_all(edit here, file, uses_file)

  var people = plan.people, asked = List<(Text, List<Int>)>(), came = List<Arrival>()
  for who in in_file {
    name = if who < 2 { spellings[who].0 } else { spellings[who].1 }
    var clashes = List<Int>(), passage_count = 0
    for passage in 0..2 {
      was = if who < 2 { latest(own, who, passage) } else { Sheet {} }
      theirs = latest(offered, who, passage)
      var wanted = was
      if theirs != Sheet {} and theirs != was {
        if was != Sheet {} { clashes.push(passage) }
        if was == Sheet {} or uses_file { wanted = theirs }
        if not people.has(name) { people.push(name) }
      }

      if wanted != was { passage_count += 1 }
      if people.find(name) is some(person) { expect here.round.sheet(person, passage) == wanted }
    }

    if not clashes.is_empty() { asked.push((name, clashes)) }
    if passage_count > 0 { came.push(Arrival { name, passage_count }) }
  }

  expect here.round.plan == Plan { ..plan, people } and arrivals == came
  expect questions.map(each => (each.name, each.differences.map(it => Int(it.passage)))) == asked
  expect study_file.read(study_file.write(here)) == here
}

test "marks that were collected give the scores and disputes of marks made on one device" (
  team: Team,
  is_finished: [Bool],
) {
  plan = small_plan(people: numbered_people(team.size))
  spans = team.spans()
  together = study_of(plan, List.filled_by(team.size, person => [
    finished(spans[person]),
    Sheet { marks: Marks.of(spans[0]), is_finished: is_finished.get(person) else true },
  ]))

  var collected = together.blank_copy()
  for person in reverse 0..team.size {
    file = study_file.read(study_file.write(together.copy_for(person))) else panic("it's sound")
    _ = collected.collect(file, [])
  }

  everyone = together.round.everyone()
  expect collected.round.items() == together.round.items()
  expect collected.round.tally(everyone) == together.round.tally(everyone)
}
