// Sees that a sketch is hopeless before the doors that would show it are drawn.
import ./hotel { Diary, Hotel }
import ./rules { fits_all, is_true, picture_after, room_after }
import ./sketch { Sketch }

// A step of a guest's diary. Ada's third is guest 0, number 3.
pub data GuestStep { guest: Size, number: Size }

pub spec fn GuestStep.is_in(self, diaries: [Diary]) -> Bool {
  @guest < diaries.size and @number <= diaries[@guest].steps.size
}

// On this map, the step enters a room that doesn't have the picture in the diary.
pub spec fn GuestStep.sees_wrong_picture(self, hotel: Hotel, diaries: [Diary]) -> Bool {
  @is_in(diaries)
    and hotel.rooms[room_after(hotel, diaries[@guest].steps, @number)].picture
      != picture_after(diaries[@guest], @number)
}

// On this map, the two steps enter the same room, and yet they note different pictures.
pub spec fn GuestStep.disagrees_with(
  self,
  other: GuestStep,
  hotel: Hotel,
  diaries: [Diary],
) -> Bool {
  @is_in(diaries)
    and other.is_in(diaries)
    and room_after(hotel, diaries[@guest].steps, @number)
      == room_after(hotel, diaries[other.guest].steps, other.number)
    and picture_after(diaries[@guest], @number) != picture_after(diaries[other.guest], other.number)
}

// Finds two guests who wait at the same undrawn door, and go on to disagree about what's beyond it.
// Returns the steps where the first such guest and their first such partner differ.
pub fn first_disagreement(sketch: Sketch, diaries: [Diary]) -> (GuestStep, GuestStep)? {
  claim if result is some((one, other)) {
    every hotel: Hotel {
      every names: List<Size> {
        if sketch.shows(hotel, names) {
          one.disagrees_with(other, hotel, diaries) and not fits_all(hotel, diaries)
        }
      }
    }
  }

  trails = diaries.map(diary => sketch.follow(diary))
  for one in 0..diaries.size {
    :stops(exit, steps_left) = trails[one] else continue
    for other in one + 1..diaries.size {
      :stops(other_exit, other_left) = trails[other] else continue
      if other_exit != exit { continue }
      (number, other_number) =
        disagreement(diaries[one], steps_left, diaries[other], other_left) else continue

      return (GuestStep { guest: one, number }, GuestStep { guest: other, number: other_number })
    }
  }

  none
}

// With this many steps left each, two guests may take the same doors to different pictures. Returns
// the numbers of the steps where they first do.
fn disagreement(one: Diary, one_left: Size, other: Diary, other_left: Size) -> (Size, Size)? {
  require one_left <= one.steps.size, other_left <= other.steps.size
  claim if result is some((number, other_number)) {
    number <= one.steps.size
      and other_number <= other.steps.size
      and picture_after(one, number) != picture_after(other, other_number)
      and every hotel: Hotel {
        if are_together(hotel, one, one_left, other, other_left) {
          room_after(hotel, one.steps, number) == room_after(hotel, other.steps, other_number)
            and not (is_true(one, hotel) and is_true(other, hotel))
        }
      }
  }

  for ahead in 0..min(one_left, other_left) {
    invariant every hotel: Hotel {
      if are_together(hotel, one, one_left, other, other_left) {
        are_together(hotel, one, one_left - ahead, other, other_left - ahead)
      }
    }

    at = one.steps.size - one_left + ahead
    other_at = other.steps.size - other_left + ahead
    if one.steps[at].door != other.steps[other_at].door { return none }
    if one.steps[at].picture != other.steps[other_at].picture { return (at + 1, other_at + 1) }
  }

  none
}

// With this many steps left each, the two guests are in the same room.
spec fn are_together(
  hotel: Hotel,
  one: Diary,
  one_left: Int,
  other: Diary,
  other_left: Int,
) -> Bool {
  room_after(hotel, one.steps, one.steps.size - one_left)
    == room_after(hotel, other.steps, other.steps.size - other_left)
}
