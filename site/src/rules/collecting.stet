// Takes the work in a study's file into the same study here.
import ./round { Plan, Round, Sheet }

pub table Refusal | reason: Str {
  passages        | "Its passages differ from this study's, or are in another order."
  labels          | "Its labels differ from this study's, or are in another order."
  guidelines      | "Its guidelines differ from this study's."
  splitting       | "It splits words another way than this study does."
  file_meeting    | "Its meeting is open."
  own_meeting     | "This study's meeting is open."
}

// Marks are positions among a plan's passages, words and labels, and were made by its guidelines.
pub fn mismatch(here: Plan, in_file: Plan) -> Refusal? {
  if in_file.passages != here.passages { return :passages }
  if in_file.labels.map(label => label.name) != here.labels.map(label => label.name) {
    return :labels
  }

  if in_file.labels != here.labels { return :guidelines }
  if in_file.splitting != here.splitting { return :splitting }
  none
}

// Two versions of one person's work on a passage. They're private, so that a screen can't show the
// marks.
pub type Difference { pub readonly key passage: Size, here: Sheet, in_file: Sheet }

pub fn Difference.is_finished_here(self) -> Bool { @here.is_finished }

pub fn Difference.is_finished_in_file(self) -> Bool { @in_file.is_finished }

pub data Question { person: Size, name: Text, differences: List<Difference> }

// An answer holds its whole question, so it stops counting if another tab changes the work.
pub data Answer { question: Question, uses_file: Bool }

pub data Arrival { name: Text, passage_count: Int }

// Returns whose work came in. It fails with the first question that has no answer yet, and may have
// taken earlier people's work by then.
pub fn take_all(edit here: Round, file: Round, answers: [Answer]) -> List<Arrival> {
  var arrivals = List<Arrival>()
  for giver, name in file.plan.people {
    if not file.has_begun(giver) { continue }
    person = find_or_add(edit here, name)
    passage_count = take_work(edit here, person, file.sheets_of(giver), answers)
    if passage_count > 0 {
      arrivals.push(Arrival { name: here.plan.people[person], passage_count })
    }
  }

  arrivals
}

fn find_or_add(edit here: Round, name: Str) -> Size {
  if here.plan.find_person(name) is some(person) { return person }
  here.add_person(name)
  here.plan.people.size - 1
}

// Returns how many of the sheets were taken.
fn take_work(edit here: Round, person: Size, offered: [Sheet], answers: [Answer]) -> Int {
  uses_file = is_file_chosen(question_about(here, person, offered), answers)
  var count = 0
  for passage, sheet in offered {
    own = here.sheet(person, passage)
    if (sheet.has_work() and not own.has_work()) or (uses_file and differ(own, sheet)) {
      here.set_sheet(person, passage, sheet)
      count += 1
    }
  }

  count
}

fn is_file_chosen(question: Question, answers: [Answer]) -> Bool {
  if question.differences.is_empty() { return false }
  answer = answers.first_where(each => each.question == question) else fail question
  answer.uses_file
}

fn question_about(here: Round, person: Size, offered: [Sheet]) -> Question {
  differences = List
    .filled_by(offered.size, passage => Difference {
      passage,
      here: here.sheet(person, passage),
      in_file: offered[passage],
    })
    .filter(each => differ(each.here, each.in_file))
  Question { person, name: here.plan.people[person], differences }
}

// Whether both have work, and it isn't the same. Spans are in the order that they were marked in,
// which doesn't count.
fn differ(one: Sheet, other: Sheet) -> Bool {
  is_same = one.is_finished == other.is_finished
    and one.marks.spans.all(span => other.marks.spans.has(span))
    and other.marks.spans.all(span => one.marks.spans.has(span))
  one.has_work() and other.has_work() and not is_same
}
