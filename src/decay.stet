// Chooses which of a log's ratings to keep. Ratings come oldest first, and a choice has a Bool for
// each, which is true if it's kept.
part decay_proof

import ../share/stages { Stage, last_stage }

pub fn choose_kept(ratings: [Stage]) -> List<Bool> {
  claim never_falls(ratings, result)
  claim every other: [Bool] {
    if never_falls(ratings, other) { is_as_good(result, other) }
  }

  most = count_keepable(ratings)
  var kept = List.filled(ratings.size, false), ceiling: Stage = last_stage

  // Going back from the newest, each rating is kept unless that would leave fewer in all.
  for i in reverse 0..ratings.size {
    invariant best_choice(ratings, last_stage) == best_choice(ratings[..i], ceiling) + kept[i..]

    stage = ratings[i]
    kept[i] = stage <= ceiling and most[i][stage] + 1 >= most[i][ceiling]
    if kept[i] { ceiling = stage }
  }

  proof best_choice_fits(ratings, last_stage)
  prove every other: [Bool] {
    if never_falls(ratings, other) { is_as_good(kept, other) }
  } by {
    if never_falls(ratings, other) { best_choice_wins(ratings, last_stage, other) }
  }

  kept
}

// Says for each rating whether it's in any of the largest choices, whatever their age.
pub fn could_be_kept(ratings: [Stage]) -> List<Bool> {
  // With time and the scale both reversed, what can follow a rating is what can come before it.
  mirrored: List<Stage> = ratings.reversed().map(mirror)
  (before, after) = (count_keepable(ratings), count_keepable(mirrored))
  List.filled_by(ratings.size, i => {
    with_it = before[i][ratings[i]] + 1 + after[ratings.size - 1 - i][mirror(ratings[i])]
    with_it == before[ratings.size][last_stage]
  })
}

fn mirror(stage: Stage) -> Stage { last_stage + 1 - stage }

// Finds the nearest kept rating that contradicts the one at `at`. There can't be one on each side,
// since the kept ratings would then fall.
pub fn rival_of(ratings: [Stage], kept: [Bool], at: Size) -> Size? {
  claim if result is some(rival) { kept[rival] and contradict(ratings, at, rival) }

  for i in reverse 0..at {
    if kept[i] and ratings[i] > ratings[at] { return i }
  }

  for i in at + 1..ratings.size {
    if kept[i] and ratings[i] < ratings[at] { return i }
  }

  none
}

// `result[n][ceiling]` is how many of the first n ratings can be kept, with none above `ceiling`.
fn count_keepable(ratings: [Stage]) -> List<List<Int>> {
  claim result.size == ratings.size + 1
  claim every n in 0..result.size { has_counts(result[n], ratings[..n]) }

  var most: List<List<Int>> = [List.filled(last_stage + 1, 0)]
  for i, stage in ratings {
    invariant most.size == i + 1
    invariant every n in 0..most.size { has_counts(most[n], ratings[..n]) }

    earlier = most[i]
    counts = List.filled_by(last_stage + 1, ceiling => {
      if stage <= ceiling { max(earlier[ceiling], earlier[stage] + 1) } else { earlier[ceiling] }
    })

    most.push(counts)
  }

  most
}

// ## What the brief asks for

pub spec fn never_falls(ratings: [Stage], kept: [Bool]) -> Bool {
  kept.size == ratings.size and every later in 0..kept.size {
    every earlier in 0..later {
      if kept[earlier] and kept[later] { ratings[earlier] <= ratings[later] }
    }
  }
}

// Whether the later of two ratings is the fresher.
pub spec fn contradict(ratings: [Stage], one: Int, other: Int) -> Bool {
  0 <= one < ratings.size
    and 0 <= other < ratings.size
    and ratings[min(one, other)] > ratings[max(one, other)]
}

// A choice is as good as another if it keeps more, or keeps as many and favors newer ones.
pub spec fn is_as_good(kept: [Bool], other: [Bool]) -> Bool {
  total(kept) > total(other) or (total(kept) == total(other) and favors_newer(kept, other))
}

spec fn total(kept: [Bool]) -> Int { kept.count(is_kept => is_kept) }

// Whether the newest rating on which two choices differ, if there is one, is kept by the first.
spec fn favors_newer(kept: [Bool], other: [Bool]) -> Bool {
  if kept.size != other.size { return false }
  if kept.is_empty() { return true }
  newest = kept.size - 1
  if kept[newest] == other[newest] {
    favors_newer(kept[..newest], other[..newest])
  } else {
    kept[newest]
  }
}

// The brief leaves no freedom, since two different choices are never as good as each other.
pub proof fn best_is_unique(kept: [Bool], other: [Bool]) {
  require is_as_good(kept, other), is_as_good(other, kept)
  claim kept == other
}
