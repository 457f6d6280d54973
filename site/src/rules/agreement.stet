// Measures agreement with Krippendorff's alpha, word by word. Alpha allows for chance, works for
// any number of people, and lets each passage have its own set of readers.
import ./spans { Reading }

// Take a word that one person put in some category. `observed` is how often another of its readers
// put it in the same one, and `chance` is how often they would if the labels were shuffled.
pub data Score { observed: F64, chance: F64 }

// In hundredths, so that a verdict goes by the same figure as people see.
pub fn Score.alpha(self) -> Int {
  alpha = (@observed - @chance) / (1.0 - @chance)
  (alpha * 100.0).round().to_int() else panic("a score's chance is below 1")
}

pub fn alpha_text(alpha: Int?) -> Text { (F64(alpha else return "n/a") / 100.0).to_fixed(2) }

pub table Verdict | title: Str {
  reliable        | "Reliable"
  tentative       | "Tentative"
  unreliable      | "Needs work"
  unknown         | "Nothing to go on"
}

// These are Krippendorff's own thresholds.
pub fn verdict_on(alpha: Int?) -> Verdict {
  hundredths = alpha else return :unknown
  if hundredths >= 80 { :reliable } else if hundredths >= 67 { :tentative } else { :unreliable }
}

// How often a word was put in a category, and the sum of the shares of other readers who agreed.
data Count { uses: Int = 0, agreeing: F64 = 0.0 }

// There's a category for each label, and a last one for the words that were left unmarked.
pub type Tally { categories: List<Count> }

pub fn Tally.new(label_count: Size) -> Tally {
  Tally { categories: List.filled(label_count + 1, Count {}) }
}

// A passage with fewer than two readings has nothing to compare, and adds nothing.
pub fn Tally.add_passage(edit self, word_count: Size, readings: [Reading]) {
  claim if readings.size < 2 { identical(self, old self) }

  if readings.size < 2 { return }
  unmarked = @categories.size - 1
  for word in 0..word_count {
    choices = readings.map(reading => Int(reading.marks.at(word)?.label else unmarked))
    for choice in choices {
      others_agreeing = choices.count(other => other == choice) - 1
      @categories[choice].uses += 1
      @categories[choice].agreeing += F64(others_agreeing) / F64(choices.size - 1)
    }
  }
}

pub fn Tally.overall(self) -> Score? { @score(@categories) }

pub fn Tally.for_label(self, label: Size) -> Score? { @score([@categories[label]]) }

// There's no score for a label that was never used, or if every word went in one category, since
// nobody could then have disagreed by chance.
fn Tally.score(self, counts: [Count]) -> Score? {
  total = @categories.sum(count => count.uses)
  uses = counts.sum(count => count.uses)
  if uses == 0 or counts.any(count => count.uses == total) { return none }
  by_chance = counts.sum(count => F64(count.uses) * F64(count.uses - 1) / F64(total - 1))
  Score { observed: counts.sum(count => count.agreeing) / F64(uses), chance: by_chance / F64(uses) }
}
