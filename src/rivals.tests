import random
import ./hotel { Door }
import ./model
import ./samples { diaries_of, hotel_of, ring }
import ./wiring { HotelSize, wire }

test "diaries that cover the ring well leave no rival" {
  expect find_rival(ring(), diaries_of(ring(), ["rrbrrr", "rbrr", "brr", "bb"])) is none
}

test "using every door isn't enough" {
  expect find_rival(ring(), diaries_of(ring(), ["rrbr", "rbb"])) is not none
}

test "with no diaries, even one room has a rival" {
  expect find_rival(hotel_of([(:sun, 0, 0)]), []) is not none
}

test "a smaller map is a rival" {
  twins = hotel_of([(:sun, 1, 1), (:sun, 0, 0)])
  expect find_rival(twins, diaries_of(twins, ["rrbb", "bbrr"])) == hotel_of([(:sun, 0, 0)])
}

test "renaming keeps the lobby, the pictures and the doors" {
  swapped = hotel_of([(:sun, 2, 1), (:moon, 0, 1), (:sun, 1, 0)])
  expect is_answer(swapped, ring())

  other_lobby = hotel_of([(:sun, 2, 1), (:sun, 0, 2), (:moon, 1, 2)])
  other_picture = hotel_of([(:sun, 1, 2), (:sun, 2, 0), (:fish, 0, 2)])
  other_door = hotel_of([(:sun, 1, 2), (:sun, 2, 1), (:moon, 0, 2)])
  expect not is_answer(each(other_lobby, other_picture, other_door), ring())
}

// About half of these sets of walks pin their hotel down.
test "finds a rival just when trying every map does" {
  var rng = random.new(1), unique = 0
  for _ in 0..200 {
    answer = wire(HotelSize { rooms: 3, pictures: 2 }, edit rng)
    diaries = List.filled_by(4, _ => answer.diary(List.filled_by(5, _ => Door.all[rng.below(2)])))
    found = find_rival(answer, diaries)
    expect (found is not none) == model.has_rival(answer, diaries)
    if found is some(rival) {
      expect rival.rooms.size <= 3 and model.fits(rival.rooms, diaries)
      expect not model.is_same_map(rival.rooms, answer.rooms)
    } else {
      unique += 1
    }
  }

  expect 50 <= unique <= 150
}
