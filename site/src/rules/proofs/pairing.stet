// The lemmas behind pairing.stet's claims.
part of pairing

pub proof fn each_mark_is_in_one_group(marks: [Mark], groups: [Group]) {
  require every mark: Mark {
    times_in(groups, mark) == marks.count(other => other == mark)
  }

  require every mark: Mark { marks.count(other => other == mark) <= 1 }

  claim every mark: Mark {
    marks.has(mark) == any group in groups { group.marks.has(mark) }
  }

  claim every i, a in groups {
    every j, b in groups {
      i == j or every mark in a.marks { not b.marks.has(mark) }
    }
  }

  prove every mark: Mark { counts_its_groups(groups, mark) } by { times_count_groups(groups, mark) }
}

spec fn counts_its_groups(groups: [Group], mark: Mark) -> Bool {
  times_in(groups, mark) >= 0
    and (times_in(groups, mark) > 0) == (any group in groups { group.marks.has(mark) })
    and every i, a in groups {
      every j, b in groups {
        if i != j and a.marks.has(mark) and b.marks.has(mark) { times_in(groups, mark) >= 2 }
      }
    }
}

proof fn times_count_groups(groups: [Group], mark: Mark) {
  claim counts_its_groups(groups, mark)

  if groups.size > 0 { times_count_groups(groups[..groups.size - 1], mark) }
}
