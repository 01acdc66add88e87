expect choose_kept([]).is_empty()
expect choose_kept([1, 1, 3, 5]) == [true, true, true, true]

// One wild rating goes, and not the several that it contradicts, whether it's old or new.
expect choose_kept([1, 5, 2, 2]) == [true, false, true, true]
expect choose_kept([3, 3, 1]) == [true, true, false]

// In a tie, the newer ratings stay.
expect choose_kept([3, 2]) == [false, true]
expect choose_kept([4, 4, 2, 2, 5]) == [false, false, true, true, true]
expect choose_kept([5, 4, 3, 2, 1]) == [false, false, false, false, true]

// Finds each largest choice by trying them all. A newer rating has a higher bit, so the last choice
// is the one that favors newer ratings.
fn largest_choices(ratings: [Stage]) -> List<List<Bool>> {
  var largest = List<List<Bool>>(), most = 0
  for bits in 0..(1 << ratings.size) {
    choice = List.filled_by(ratings.size, i => ((bits >> i) & 1) == 1)
    var kept = List<Stage>()
    for i, stage in ratings {
      if choice[i] { kept.push(stage) }
    }

    if kept != kept.sorted() or kept.size < most { continue }
    if kept.size > most { largest.clear() }
    most = kept.size
    largest.push(choice)
  }

  largest
}

type ShortHistory = List<Stage> where it.size <= 10

test "the choice is the one that trying them all finds" (ratings: ShortHistory) {
  expect largest_choices(ratings).last() == choose_kept(ratings)
}

test "a rating could be kept if one of the largest choices has it" (ratings: ShortHistory) {
  choices = largest_choices(ratings)
  expect could_be_kept(ratings) == List.filled_by(ratings.size, i => choices.any(kept => kept[i]))
}

test "just the ratings that are set aside have a rival, which is a kept neighbor" (
  ratings: List<Stage>,
) {
  kept = choose_kept(ratings)
  for at in 0..ratings.size {
    expect (rival_of(ratings, kept, at) is none) == kept[at]
    rival = rival_of(ratings, kept, at) else continue
    (earlier, later) = (min(at, rival), max(at, rival))
    expect kept[rival] and ratings[earlier] > ratings[later]
    expect not kept[earlier + 1..later].has(true)
  }
}
