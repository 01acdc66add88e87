// Why `choose_kept` is right. The best choice is defined here by recursion on the newest rating,
// and two inductions show that it never falls and that no other choice beats it. None of this runs.
part of decay

spec fn most_keepable(ratings: [Stage], ceiling: Int) -> Int {
  claim 0 <= result <= ratings.size

  newest = ratings.last() else return 0
  older = ratings[..ratings.size - 1]
  without = most_keepable(older, ceiling)
  if newest <= ceiling { max(without, most_keepable(older, newest) + 1) } else { without }
}

spec fn has_counts(counts: [Int], ratings: [Stage]) -> Bool {
  counts.size == last_stage + 1
    and every ceiling in 0..=last_stage { counts[ceiling] == most_keepable(ratings, ceiling) }
}

spec fn best_choice(ratings: [Stage], ceiling: Int) -> [Bool] {
  claim result.size == ratings.size

  newest = ratings.last() else return []
  older = ratings[..ratings.size - 1]
  if newest <= ceiling and most_keepable(older, newest) + 1 >= most_keepable(older, ceiling) {
    best_choice(older, newest) + [true]
  } else {
    best_choice(older, ceiling) + [false]
  }
}

spec fn fits(ratings: [Stage], ceiling: Int, kept: [Bool]) -> Bool {
  never_falls(ratings, kept) and every i in 0..kept.size {
    if kept[i] { ratings[i] <= ceiling }
  }
}

proof fn best_choice_fits(ratings: [Stage], ceiling: Int) {
  claim fits(ratings, ceiling, best_choice(ratings, ceiling))
  claim total(best_choice(ratings, ceiling)) == most_keepable(ratings, ceiling)

  newest = ratings.last() else return
  best_choice_fits(ratings[..ratings.size - 1], ceiling)
  best_choice_fits(ratings[..ratings.size - 1], newest)
}

proof fn best_choice_wins(ratings: [Stage], ceiling: Int, other: [Bool]) {
  require fits(ratings, ceiling, other)
  claim total(other) <= most_keepable(ratings, ceiling)
  claim if total(other) == most_keepable(ratings, ceiling) {
    favors_newer(best_choice(ratings, ceiling), other)
  }

  newest = ratings.last() else return
  n = ratings.size - 1
  best_choice_wins(ratings[..n], if other[n] { newest } else { ceiling }, other[..n])
}
