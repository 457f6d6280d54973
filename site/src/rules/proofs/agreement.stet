// The lemmas behind agreement.stet's claims.
part of agreement

// A category that hasn't got every word is matched by chance at least once less than it's used,
// which is far more than rounding can make up.
spec fn falls_short(by_chance: F64, uses: Int) -> Bool {
  opaque
  if uses == 0 {
    by_chance == 0.0
  } else {
    1 <= uses <= most_uses and 0.0 <= by_chance <= F64(uses) - 0.5
  }
}

spec fn is_bounded(agreeing: F64, uses: Int) -> Bool {
  opaque
  if uses == 0 {
    agreeing == 0.0
  } else {
    1 <= uses <= most_uses and 0.0 <= agreeing <= 3.0 * F64(uses) - 0.5
  }
}

proof fn one_is_in_range(count: Count, total: Int) {
  require 2 <= total <= most_uses, count.is_in_range(), count.uses < total

  claim falls_short(F64(count.uses) * F64(count.uses - 1) / F64(total - 1), count.uses)
  claim is_bounded(count.agreeing, count.uses)
}

proof fn adding_keeps_short(a: F64, a_uses: Int, b: F64, b_uses: Int) {
  require falls_short(a, a_uses), falls_short(b, b_uses), a_uses + b_uses <= most_uses

  claim falls_short(a + b, a_uses + b_uses)
}

proof fn adding_keeps_bounded(a: F64, a_uses: Int, b: F64, b_uses: Int) {
  require is_bounded(a, a_uses), is_bounded(b, b_uses), a_uses + b_uses <= most_uses

  claim is_bounded(a + b, a_uses + b_uses)
}

proof fn sums_are_in_range(counts: [Count], total: Int) {
  require 2 <= total <= most_uses, uses_of(counts) <= total
  require every count in counts { count.is_in_range() and count.uses < total }

  claim falls_short(by_chance_of(counts, total), uses_of(counts))
  claim is_bounded(agreeing_of(counts), uses_of(counts))

  if counts.last() is some(last) {
    rest = counts[..counts.size - 1]
    sums_are_in_range(rest, total)
    one_is_in_range(last, total)
    adding_keeps_short(
      by_chance_of(rest, total),
      uses_of(rest),
      F64(last.uses) * F64(last.uses - 1) / F64(total - 1),
      last.uses,
    )
    adding_keeps_bounded(agreeing_of(rest), uses_of(rest), last.agreeing, last.uses)
  }
}

spec fn uses_of(counts: [Count]) -> Int { counts.sum(count => count.uses) }

spec fn agreeing_of(counts: [Count]) -> F64 { counts.sum(count => count.agreeing) }

spec fn by_chance_of(counts: [Count], total: Int) -> F64 {
  counts.sum(count => F64(count.uses) * F64(count.uses - 1) / F64(total - 1))
}

proof fn counts_have_alpha(counts: [Count], total: Int) {
  require uses_of(counts) != 0, uses_of(counts) <= total
  require every count in counts { count.is_in_range() and count.uses < total }

  claim if total <= most_uses {
    Score {
      observed: agreeing_of(counts) / F64(uses_of(counts)),
      chance: by_chance_of(counts, total) / F64(uses_of(counts)),
    }.has_alpha()
  }

  if total <= most_uses { sums_are_in_range(counts, total) }
}
