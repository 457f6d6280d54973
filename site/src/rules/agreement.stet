// Measures agreement with Krippendorff's alpha, word by word. Alpha allows for chance, works for
// any number of people, and lets each passage have its own set of readers.
import ./spans { Reading }

// Take a word that one person put in some category. `observed` is how often another of its readers
// put it in the same one, and `chance` is how often they would if the labels were shuffled.
pub data Score { observed: F64, chance: F64 }

// In hundredths, so that a verdict goes by the same figure as people see.
pub fn Score.alpha(self) -> Int {
  alpha = (@observed - @chance) / (1.0 - @chance)
  (alpha * 100.0).round().to_int() else panic("a score's chance is below 1")
}

pub fn alpha_text(alpha: Int?) -> Text { (F64(alpha else return "n/a") / 100.0).to_fixed(2) }

pub table Verdict | title: Str {
  reliable        | "Reliable"
  tentative       | "Tentative"
  unreliable      | "Needs work"
  unknown         | "Nothing to go on"
}

// These are Krippendorff's own thresholds.
pub fn verdict_on(alpha: Int?) -> Verdict {
  hundredths = alpha else return :unknown
  if hundredths >= 80 { :reliable } else if hundredths >= 67 { :tentative } else { :unreliable }
}

// How often a word was put in a category, and the sum of the shares of other readers who agreed.
data Count { uses: Int = 0, agreeing: F64 = 0.0 }

// There's a category for each label, and a last one for the words that were left unmarked.
pub type Tally { categories: List<Count> }

pub spec fn Tally.label_count(self) -> Int { @categories.size - 1 }

pub spec fn Tally.uses(self, category: Int) -> Int { @categories.get(category)?.uses else 0 }

// How often a passage's readers put one of its words in the category.
pub spec fn uses_in(word_count: Int, readings: [Reading], category: Int, unmarked: Int) -> Int {
  if readings.size < 2 { return 0 }
  range_list(0, word_count)
    .sum(word => readings.count(reading => category_of(reading, word, unmarked) == category))
}

spec fn category_of(reading: Reading, word: Int, unmarked: Int) -> Int {
  span = reading.marks.spans.first_where(each => each.from <= word < each.to) else return unmarked
  span.label
}

pub fn Tally.new(label_count: Size) -> Tally {
  claim result.label_count() == label_count
    and every category in 0..=label_count { result.uses(category) == 0 }

  Tally { categories: List.filled(label_count + 1, Count {}) }
}

// A passage with fewer than two readings has nothing to compare, and adds nothing.
pub fn Tally.add_passage(edit self, word_count: Size, readings: [Reading]) {
  claim if readings.size < 2 { identical(self, old self) }
  claim @label_count() == old @label_count()
  claim every category in 0..=@label_count() {
    @uses(category) == old @uses(category) + uses_in(word_count, readings, category, @label_count())
  }

  if readings.size < 2 { return }
  unmarked = @categories.size - 1
  for word in 0..word_count {
    invariant @categories.size == unmarked + 1
    invariant every category in 0..=unmarked {
      @categories[category].uses
        == (old @categories)[category].uses + uses_in(word, readings, category, unmarked)
    }

    choices = readings.map(reading => Int(reading.marks.at(word)?.label else unmarked))
    prove every at, reading in readings { choices[at] == category_of(reading, word, unmarked) }
    spec before = @categories
    for at, choice in choices {
      invariant @categories.size == unmarked + 1
      invariant every category in 0..=unmarked {
        @categories[category].uses
          == before[category].uses
            + readings[..at].count(reading => category_of(reading, word, unmarked) == category)
      }

      others_agreeing = choices.count(other => other == choice) - 1
      @categories[choice].uses += 1
      @categories[choice].agreeing += F64(others_agreeing) / F64(choices.size - 1)
    }
  }
}

pub fn Tally.overall(self) -> Score? { @score(@categories) }

pub fn Tally.for_label(self, label: Size) -> Score? { @score([@categories[label]]) }

// There's no score for a label that was never used, or if every word went in one category, since
// nobody could then have disagreed by chance.
fn Tally.score(self, counts: [Count]) -> Score? {
  total = @categories.sum(count => count.uses)
  uses = counts.sum(count => count.uses)
  if uses == 0 or counts.any(count => count.uses == total) { return none }
  by_chance = counts.sum(count => F64(count.uses) * F64(count.uses - 1) / F64(total - 1))
  Score { observed: counts.sum(count => count.agreeing) / F64(uses), chance: by_chance / F64(uses) }
}
