// Measures agreement with Krippendorff's alpha, word by word. Alpha allows for chance, works for
// any number of people, and lets each passage have its own set of readers.
import ./spans { Reading }

part proofs/agreement

// The proofs about rounding stop at this many words, counting each once for each of its readers.
// Nothing is refused for it: a browser has no room for such a study.
const most_uses = 1_000_000_000_000

// Take a word that one person put in some category. `observed` is how often another of its readers
// put it in the same one, and `chance` is how often they would if the labels were shuffled.
pub type Score { pub readonly observed: F64, pub readonly chance: F64 }

// This is all that `alpha` needs, and leaves room for rounding.
spec fn Score.has_alpha(self) -> Bool {
  opaque
  0.0 <= @observed <= 4.0 and 0.0 <= @chance <= 1.0 - 1e-13
}

// In hundredths, so that a verdict goes by the same figure as people see.
pub fn Score.alpha(self) -> Int {
  // Agreement that's no better than chance never gets a score above 0.
  claim if @has_alpha() and @observed <= @chance { result <= 0 }

  alpha = (@observed - @chance) / (1.0 - @chance)
  prove if @has_alpha() { -1e15 <= alpha <= 1e15 }
  prove if @has_alpha() { -1e18 <= (alpha * 100.0).round() <= 1e18 }
  (alpha * 100.0).round().to_int() else panic("a score's chance is below 1")
}

pub fn alpha_text(alpha: Int?) -> Text { (F64(alpha else return "n/a") / 100.0).to_fixed(2) }

pub table Verdict | title: Str {
  reliable        | "Reliable"
  tentative       | "Tentative"
  unreliable      | "Needs work"
  unknown         | "Nothing to go on"
}

// These are Krippendorff's own thresholds.
pub fn verdict_on(alpha: Int?) -> Verdict {
  hundredths = alpha else return :unknown
  if hundredths >= 80 { :reliable } else if hundredths >= 67 { :tentative } else { :unreliable }
}

// How often a word was put in a category, and the sum of the shares of other readers who agreed.
data Count { uses: Int = 0, agreeing: F64 = 0.0 }

spec fn Count.is_in_range(self) -> Bool {
  @uses >= 0 and (@uses > most_uses or 0.0 <= @agreeing <= 2.0 * F64(@uses))
}

// There's a category for each label, and a last one for the words that were left unmarked.
pub type Tally { categories: List<Count> }
  claim every count in @categories { count.is_in_range() }

pub spec fn Tally.total(self) -> Int { @categories.sum(count => count.uses) }

pub spec fn Tally.label_count(self) -> Int { @categories.size - 1 }

pub spec fn Tally.uses(self, category: Int) -> Int { @categories.get(category)?.uses else 0 }

// How often a passage's readers put one of its words in the category.
pub spec fn uses_in(word_count: Int, readings: [Reading], category: Int, unmarked: Int) -> Int {
  if readings.size < 2 { return 0 }
  range_list(0, word_count)
    .sum(word => readings.count(reading => category_of(reading, word, unmarked) == category))
}

spec fn category_of(reading: Reading, word: Int, unmarked: Int) -> Int {
  span = reading.marks.spans.first_where(each => each.from <= word < each.to) else return unmarked
  span.label
}

pub fn Tally.new(label_count: Size) -> Tally {
  claim result.label_count() == label_count
    and every category in 0..=label_count { result.uses(category) == 0 }

  Tally { categories: List.filled(label_count + 1, Count {}) }
}

// A passage with fewer than two readings has nothing to compare, and adds nothing.
pub fn Tally.add_passage(edit self, word_count: Size, readings: [Reading]) {
  claim if readings.size < 2 { identical(self, old self) }
  claim @label_count() == old @label_count()
  claim every category in 0..=@label_count() {
    @uses(category) == old @uses(category) + uses_in(word_count, readings, category, @label_count())
  }

  if readings.size < 2 { return }
  unmarked = @categories.size - 1
  for word in 0..word_count {
    invariant @categories.size == unmarked + 1
    invariant every category in 0..=unmarked {
      @categories[category].uses
        == (old @categories)[category].uses + uses_in(word, readings, category, unmarked)
    }

    choices = readings.map(reading => Int(reading.marks.at(word)?.label else unmarked))
    prove every at, reading in readings { choices[at] == category_of(reading, word, unmarked) }
    spec before = @categories
    for at, choice in choices {
      invariant @categories.size == unmarked + 1
      invariant every category in 0..=unmarked {
        @categories[category].uses
          == before[category].uses
            + readings[..at].count(reading => category_of(reading, word, unmarked) == category)
      }

      others_agreeing = choices.count(other => other == choice) - 1
      @categories[choice].uses += 1
      @categories[choice].agreeing += F64(others_agreeing) / F64(choices.size - 1)
    }
  }
}

pub fn Tally.overall(self) -> Score? { @score(@categories) }

pub fn Tally.for_label(self, label: Size) -> Score? { @score([@categories[label]]) }

// There's no score for a label that was never used, or if every word went in one category, since
// nobody could then have disagreed by chance.
fn Tally.score(self, counts: [Count]) -> Score? {
  proved require every count in counts { count.is_in_range() and count.uses <= @total() }
  proved require counts.sum(count => count.uses) <= @total()

  claim if @total() <= most_uses and result is some(score) { score.has_alpha() }

  total = @categories.sum(count => count.uses)
  uses = counts.sum(count => count.uses)
  if uses == 0 or counts.any(count => count.uses == total) { return none }
  by_chance = counts.sum(count => F64(count.uses) * F64(count.uses - 1) / F64(total - 1))
  prove identical(counts.sum(count => count.agreeing), agreeing_of(counts))
  prove identical(by_chance, by_chance_of(counts, total))
  proof counts_have_alpha(counts, total)
  Score { observed: counts.sum(count => count.agreeing) / F64(uses), chance: by_chance / F64(uses) }
}

// These are the only two ways to get a Score, so the panic in `Score.alpha` can't be reached.
// Nothing calls this. It's here for its claim.
pub fn every_score_has_an_alpha(tally: Tally, label: Size) -> (Int?, Int?) {
  proved require tally.total() <= most_uses, label < tally.label_count()

  claim never panics

  (tally.overall()?.alpha(), tally.for_label(label)?.alpha())
}
