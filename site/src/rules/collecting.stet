// Takes the work in a study's file into the same study here.
import unicode
import ./round { Plan, Round, Sheet }
import ./spans { Span }

pub table Refusal | reason: Str {
  passages        | "Its passages differ from this study's, or are in another order."
  labels          | "Its labels differ from this study's, or are in another order."
  guidelines      | "Its guidelines differ from this study's."
  splitting       | "It splits words another way than this study does."
  file_meeting    | "Its meeting is open."
  own_meeting     | "This study's meeting is open."
}

// Marks are positions among a plan's passages, words and labels, and were made by its guidelines.
pub fn mismatch(here: Plan, in_file: Plan) -> Refusal? {
  claim (result is none) == (Plan { ..in_file, title: here.title, people: here.people } == here)

  if in_file.passages != here.passages { return :passages }
  if in_file.labels.map(label => label.name) != here.labels.map(label => label.name) {
    return :labels
  }

  if in_file.labels != here.labels { return :guidelines }
  if in_file.splitting != here.splitting { return :splitting }
  none
}

// Two versions of one person's work on a passage. They're private, so that a screen can't show the
// marks.
pub type Difference { pub readonly key passage: Size, here: Sheet, in_file: Sheet }

pub fn Difference.is_finished_here(self) -> Bool { @here.is_finished }

pub fn Difference.is_finished_in_file(self) -> Bool { @in_file.is_finished }

pub data Question { person: Size, name: Text, differences: List<Difference> }

// An answer holds its whole question, so it stops counting if another window changes the work.
pub data Answer { question: Question, uses_file: Bool }

pub data Arrival { name: Text, passage_count: Int }

spec fn is_same_name(one: Str, other: Str) -> Bool {
  unicode.name_key(one) == unicode.name_key(other)
}

pub spec fn has_each_name_once(people: [Text]) -> Bool {
  every later in 0..people.size {
    every earlier in 0..later { not is_same_name(people[earlier], people[later]) }
  }
}

spec fn is_same_work(one: Sheet, other: Sheet) -> Bool {
  one.is_finished == other.is_finished
    and every span: Span { one.marks.spans.has(span) == other.marks.spans.has(span) }
}

// Whether this reply was given to a question that listed this very work.
spec fn was_answered(
  answers: [Answer],
  uses_file: Bool,
  person: Size,
  passage: Size,
  work: Sheet,
) -> Bool {
  any answer in answers {
    answer.uses_file == uses_file
      and answer.question.person == person
      and any each in answer.question.differences { each.passage == passage and each.here == work }
  }
}

// Work that was here is just as it was, unless the file's was chosen over it.
pub spec fn loses_nothing(before: Round, after: Round, answers: [Answer]) -> Bool {
  every person: Size {
    every passage: Size {
      was = before.sheet(person, passage)
      was == Sheet {}
        or after.sheet(person, passage) == was
        or was_answered(answers, true, person, passage, was)
    }
  }
}

// Whatever changed is now the file's work, whole, under the same name and on the same passage.
pub spec fn takes_whole(before: Round, after: Round, file: Round) -> Bool {
  every person: Size {
    every passage: Size {
      now = after.sheet(person, passage)
      now == before.sheet(person, passage)
        or (now != Sheet {}
          and person < after.plan.people.size
          and any giver, name in file.plan.people {
            is_same_name(after.plan.people[person], name) and now == file.sheet(giver, passage)
          })
    }
  }
}

// All this person's work in the file is here under their name, except where what's here was kept.
pub spec fn has_work_of(here: Round, file: Round, giver: Size, answers: [Answer]) -> Bool {
  every passage in 0..file.plan.passages.size {
    offered = file.sheet(giver, passage)
    offered == Sheet {} or any person, name in here.plan.people {
      now = here.sheet(person, passage)
      is_same_name(name, file.plan.people[giver])
        and (is_same_work(now, offered) or was_answered(answers, false, person, passage, now))
    }
  }
}

// The setup is as it was, apart from newcomers at the end, who each have work in the file.
pub spec fn only_adds_people(before: Plan, after: Plan, file: Round) -> Bool {
  after == Plan { ..before, people: after.people }
    and after.people.size >= before.people.size
    and (every person, name in before.people { after.people[person] == name })
    and every person in before.people.size..after.people.size {
      (every earlier in 0..person {
        not is_same_name(after.people[earlier], after.people[person])
      })
        and any giver, name in file.plan.people {
          after.people[person] == name and file.has_begun(giver)
        }
    }
}

// Returns whose work came in. It fails with the first question that has no answer yet, and may have
// taken earlier people's work by then.
pub fn take_all(edit here: Round, file: Round, answers: [Answer]) -> List<Arrival> {
  claim if succeeds { loses_nothing(old here, here, answers) }
  claim if succeeds { takes_whole(old here, here, file) }
  claim if succeeds { only_adds_people(old here.plan, here.plan, file) }
  claim if succeeds and has_each_name_once(file.plan.people) {
    every giver in 0..file.plan.people.size { has_work_of(here, file, giver, answers) }
  }

  var arrivals = List<Arrival>()
  for giver, name in file.plan.people {
    invariant loses_nothing(old here, here, answers)
    invariant takes_whole(old here, here, file)
    invariant only_adds_people(old here.plan, here.plan, file)
    invariant if has_each_name_once(file.plan.people) {
      every done in 0..giver { has_work_of(here, file, done, answers) }
    }

    if not file.has_begun(giver) { continue }
    person = find_or_add(edit here, name)
    passage_count = take_work(edit here, person, file.sheets_of(giver), answers)
    if passage_count > 0 {
      arrivals.push(Arrival { name: here.plan.people[person], passage_count })
    }
  }

  arrivals
}

fn find_or_add(edit here: Round, name: Str) -> Size {
  if here.plan.find_person(name) is some(person) { return person }
  here.add_person(name)
  here.plan.people.size - 1
}

// Returns how many of the sheets were taken.
fn take_work(edit here: Round, person: Size, offered: [Sheet], answers: [Answer]) -> Int {
  claim here.plan == old here.plan
  claim every other: Size {
    every passage: Size {
      now = here.sheet(other, passage)
      now == (old here).sheet(other, passage)
        or (other == person
          and passage < offered.size
          and now == offered[passage]
          and now != Sheet {})
    }
  }

  claim loses_nothing(old here, here, answers)
  claim if succeeds {
    every passage, sheet in offered {
      now = here.sheet(person, passage)
      sheet == Sheet {}
        or is_same_work(now, sheet)
        or was_answered(answers, false, person, passage, now)
    }
  }

  uses_file = is_file_chosen(question_about(here, person, offered), answers)
  var count = 0
  for passage, sheet in offered {
    own = here.sheet(person, passage)
    if (sheet.has_work() and not own.has_work()) or (uses_file and differ(own, sheet)) {
      here.set_sheet(person, passage, sheet)
      count += 1
    }
  }

  count
}

fn is_file_chosen(question: Question, answers: [Answer]) -> Bool {
  if question.differences.is_empty() { return false }
  answer = answers.first_where(each => each.question == question) else fail question
  answer.uses_file
}

fn question_about(here: Round, person: Size, offered: [Sheet]) -> Question {
  differences = List
    .filled_by(offered.size, passage => Difference {
      passage,
      here: here.sheet(person, passage),
      in_file: offered[passage],
    })
    .filter(each => differ(each.here, each.in_file))
  Question { person, name: here.plan.people[person], differences }
}

// Whether both have work, and it isn't the same. Spans are in the order that they were marked in,
// which doesn't count.
fn differ(one: Sheet, other: Sheet) -> Bool {
  is_same = one.is_finished == other.is_finished
    and one.marks.spans.all(span => other.marks.spans.has(span))
    and other.marks.spans.all(span => one.marks.spans.has(span))
  one.has_work() and other.has_work() and not is_same
}
