// Swapping two pictures everywhere turns each map that fits into one that fits, and back again. So
// the puzzle still has one answer, and no clue is spare.
part of puzzle

spec fn all_swapped(diaries: [Diary], one: Picture, other: Picture) -> [Diary] {
  diaries.map(diary => diary.swapped(one, other))
}

proof fn swapping_keeps_route(hotel: Hotel, diary: Diary, one: Picture, other: Picture) {
  claim every count: Int {
    room_after(hotel.swapped(one, other), diary.swapped(one, other).steps, count)
      == room_after(hotel, diary.steps, count)
  }
}

proof fn swapping_keeps_truth(hotel: Hotel, diary: Diary, one: Picture, other: Picture) {
  claim is_true(diary.swapped(one, other), hotel.swapped(one, other)) == is_true(diary, hotel)

  swapping_keeps_route(hotel, diary, one, other)
}

proof fn swapping_keeps_fit(hotel: Hotel, diaries: [Diary], one: Picture, other: Picture) {
  claim fits_all(hotel.swapped(one, other), all_swapped(diaries, one, other))
    == fits_all(hotel, diaries)

  prove every diary in diaries {
    is_true(diary.swapped(one, other), hotel.swapped(one, other)) == is_true(diary, hotel)
  } by {
    swapping_keeps_truth(hotel, diary, one, other)
  }
}

proof fn swapping_keeps_sameness(answer: Hotel, hotel: Hotel, one: Picture, other: Picture) {
  claim is_same_map(answer.swapped(one, other), hotel.swapped(one, other))
    == is_same_map(answer, hotel)
}

proof fn swapping_keeps_rival(answer: Hotel, diaries: [Diary], one: Picture, other: Picture) {
  require has_rival(answer, diaries)
  claim has_rival(answer.swapped(one, other), all_swapped(diaries, one, other))

  prove every rival: Hotel {
    if is_rival(rival, answer, diaries) {
      has_rival(answer.swapped(one, other), all_swapped(diaries, one, other))
    }
  } by {
    swapping_keeps_fit(rival, diaries, one, other)
    swapping_keeps_sameness(answer, rival, one, other)
  }
}

proof fn swapping_keeps_needs(answer: Hotel, diaries: [Diary], one: Picture, other: Picture) {
  require has_nothing_spare(answer, diaries)
  claim has_nothing_spare(answer.swapped(one, other), all_swapped(diaries, one, other))

  swapped = all_swapped(diaries, one, other)
  prove every at in 0..diaries.size { needs_diary(answer.swapped(one, other), swapped, at) } by {
    swapping_keeps_rival(answer, diaries.without(at), one, other)
  }

  prove every at in 0..diaries.size {
    if diaries[at].steps.size > 0 { needs_last_step(answer.swapped(one, other), swapped, at) }
  } by {
    // The map that showed a last step to be needed shows it still, once it's swapped too.
    prove needs_last_step(answer, diaries, at)
    shorter = diaries.with_item_at(at, without_last_step(diaries[at]))
    swapping_keeps_rival(answer, shorter, one, other)
    prove without_last_step(diaries[at]).swapped(one, other) == without_last_step(swapped[at])
  }
}

proof fn swapping_keeps_puzzle(puzzle: Puzzle, one: Picture, other: Picture) {
  spec answer = puzzle.answer.swapped(one, other)
  spec diaries = all_swapped(puzzle.diaries, one, other)
  claim fits_all(answer, diaries) and uses_every_door(diaries, answer)
  claim every hotel: Hotel { not is_rival(hotel, answer, diaries) } by {
    // Swapping twice changes nothing, so a rival would come from one that the puzzle already had.
    back = hotel.swapped(one, other)
    prove back.swapped(one, other) == hotel
    swapping_keeps_fit(back, puzzle.diaries, one, other)
    swapping_keeps_sameness(puzzle.answer, back, one, other)
  }

  claim if has_nothing_spare(puzzle.answer, puzzle.diaries) {
    has_nothing_spare(answer, diaries)
  } by {
    swapping_keeps_needs(puzzle.answer, puzzle.diaries, one, other)
  }

  prove every at, diary in puzzle.diaries {
    every room: Int {
      every door: Door {
        if uses_door(diary, puzzle.answer, room, door) {
          uses_door(diaries[at], answer, room, door)
        }
      }
    }
  } by {
    swapping_keeps_route(puzzle.answer, diary, one, other)
  }
}
