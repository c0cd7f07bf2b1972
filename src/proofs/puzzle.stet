// Sorting the diaries and renumbering the rooms make no clue spare.
part of puzzle

proof fn order_is_ignored(answer: Hotel, diaries: [Diary], sorted: [Diary]) {
  require is_permutation(sorted, diaries)
  require not has_rival(answer, diaries), has_nothing_spare(answer, diaries)
  claim not has_rival(answer, sorted)
  claim has_nothing_spare(answer, sorted)

  permutation_has_same_items(sorted, diaries)
  prove every at in 0..sorted.size {
    every was in 0..diaries.size {
      if sorted[at] == diaries[was] {
        needs_diary(answer, sorted, at) and needs_last_step(answer, sorted, at)
      }
    }
  } by {
    prove is_permutation(sorted.without(at), diaries.without(was))
    permutation_has_same_items(sorted.without(at), diaries.without(was))
    prove needs_diary(answer, diaries, was) and needs_last_step(answer, diaries, was)
    last = without_last_step(sorted[at])
    prove is_permutation(sorted.with_item_at(at, last), diaries.with_item_at(was, last))
    permutation_has_same_items(sorted.with_item_at(at, last), diaries.with_item_at(was, last))
  }
}

proof fn names_are_ignored(secret: Hotel, answer: Hotel, diaries: [Diary]) {
  require is_same_map(secret, answer), has_nothing_spare(secret, diaries)
  claim has_nothing_spare(answer, diaries)

  prove every other: Hotel {
    if is_same_map(answer, other) { is_same_map(secret, other) }
  } by {
    same_map_is_transitive(secret, answer, other)
  }
}
