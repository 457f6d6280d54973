// A study as a file, to keep or to pass on.
import json
import ./draft
import ./study { Study }
import ./words

pub fn write(saved: Study) -> Text { json.encode(saved) }

// Decoding tests each type's own claims. The rest is whether the parts fit one another.
pub fn read(text: Str) -> Study? {
  found = try json.try_decode<Study>(text)
  plan = found.round.plan
  is_usable =
    draft.problems(plan).is_empty() and plan.passages.all(passage => words.has_any(passage))
  if is_usable and found.round.sheets_fit() and rulings_fit(found) { found } else { none }
}

fn rulings_fit(found: Study) -> Bool {
  minutes = found.minutes else return true
  ids = Set.of(found.round.items().map(item => item.id))
  minutes.rulings.all(
    (id, ruling) => ids.has(id) and match ruling {
      :keep(span) => found.round.plan.fits(id.passage, [span])
      :drop => true
    }
  )
}
