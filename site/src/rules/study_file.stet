// A study as a file, to keep or to pass on.
import json { Json }
import ./draft
import ./study { Study }
import ./words

pub fn write(saved: Study) -> Text { json.encode(saved) }

pub table Damage | reason: Str {
  unreadable     | "Part of it can't be read, a mark or ruling has no words, or a word has two labels."
  setup          | "Its people, labels or passages are missing, blank or repeated."
  marks          | "A mark doesn't fit its people, passages or labels."
  rulings        | "A ruling doesn't fit its disputes, passages or labels."
}

pub type Checked = sound(Study) | damaged(Damage)

// Decoding tests each type's own claims. The rest is whether the parts fit one another.
pub fn check(text: Str) -> Checked {
  found = json.try_decode<Study>(text) else return :damaged(:unreadable)
  plan = found.round.plan
  is_usable =
    draft.problems(plan).is_empty() and plan.passages.all(passage => words.has_any(passage))
  if not is_usable { return :damaged(:setup) }
  if not found.round.sheets_fit() { return :damaged(:marks) }
  if not rulings_fit(found) { return :damaged(:rulings) }
  :sound(found)
}

pub fn read(text: Str) -> Study? {
  if check(text) is :sound(found) { found } else { none }
}

data Titled is Json { round: TitledRound }
data TitledRound { plan: TitledPlan }
data TitledPlan { title: Text }

// This reads nothing but the title, so it may work for a damaged study too.
pub fn title_of(text: Str) -> Text? { json.try_decode<Titled>(text)?.round.plan.title }

fn rulings_fit(found: Study) -> Bool {
  minutes = found.minutes else return true
  ids = Set.of(found.round.items().map(item => item.id))
  minutes.rulings.all(
    (id, ruling) => ids.has(id) and match ruling {
      :keep(span) => found.round.plan.fits(id.passage, [span])
      :drop => true
    }
  )
}
