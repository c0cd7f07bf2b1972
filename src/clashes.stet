// Sees that a sketch is hopeless before the doors that would show it are drawn.
part proofs/clashes

import ./clues { Clues, is_possible }
import ./hotel { Diary, Hotel, Picture }
import ./rules { fits_all, is_true, names_need_rooms, picture_after, room_after }
import ./sketch { Sketch }

// A step of a guest's diary. Ada's third is guest 0, number 3.
pub data GuestStep { guest: Size, number: Size }

pub spec fn GuestStep.is_in(self, diaries: [Diary]) -> Bool {
  @guest < diaries.size and @number <= diaries[@guest].steps.size
}

// On this map, the step enters a room that doesn't have the picture in the diary.
pub spec fn GuestStep.sees_wrong_picture(self, hotel: Hotel, diaries: [Diary]) -> Bool {
  @is_in(diaries)
    and hotel.rooms[room_after(hotel, diaries[@guest].steps, @number)].picture
      != picture_after(diaries[@guest], @number)
}

// On this map, the two steps enter the same room, and yet they note different pictures.
pub spec fn GuestStep.disagrees_with(
  self,
  other: GuestStep,
  hotel: Hotel,
  diaries: [Diary],
) -> Bool {
  @is_in(diaries)
    and other.is_in(diaries)
    and room_after(hotel, diaries[@guest].steps, @number)
      == room_after(hotel, diaries[other.guest].steps, other.number)
    and picture_after(diaries[@guest], @number) != picture_after(diaries[other.guest], other.number)
}

pub type Clash = too_many_rooms | wrong_picture(GuestStep) | disagreement(GuestStep, GuestStep)

// What the clash says is so on this map.
pub spec fn Clash.holds(self, hotel: Hotel, clues: Clues) -> Bool {
  match self {
    :too_many_rooms => if fits_all(hotel, clues.diaries) { hotel.rooms.size > clues.room_count }
    :wrong_picture(step) => step.sees_wrong_picture(hotel, clues.diaries)
    :disagreement(one, other) => one.disagrees_with(other, hotel, clues.diaries)
  }
}

// Returns the first reason that the sketch can't be right, of those that can be seen at a glance.
pub fn find_clash(sketch: Sketch, clues: Clues) -> Clash? {
  // The reason is true however the sketch is finished, and no way of finishing it can be right.
  claim if result is some(clash) {
    every hotel: Hotel {
      every names: List<Size> {
        if sketch.shows(hotel, names) {
          clash.holds(hotel, clues) and not is_possible(hotel, clues)
        }
      }
    }
  }

  if sketch.rooms.size + undrawn_pictures(sketch, clues.diaries).size > clues.room_count {
    return :too_many_rooms
  }

  for guest, diary in clues.diaries {
    if sketch.follow(diary) is :contradicts(number) {
      return :wrong_picture(GuestStep { guest, number })
    }
  }

  (one, other) = try first_disagreement(sketch, clues.diaries)
  :disagreement(one, other)
}

// Each of these needs a room of its own.
fn undrawn_pictures(sketch: Sketch, diaries: [Diary]) -> List<Picture> {
  claim every hotel: Hotel {
    every names: List<Size> {
      if sketch.shows(hotel, names) and fits_all(hotel, diaries) {
        sketch.rooms.size + result.size <= hotel.rooms.size
      }
    }
  } by {
    pictures_need_rooms(sketch, result, diaries, hotel, names)
  }

  Picture.all.filter(picture => {
    not sketch.rooms.any(room => room.picture == picture)
      and diaries.any(diary => diary.mentions(picture))
  })
}

// Finds two guests who wait at the same undrawn door, and go on to disagree about what's beyond it.
// Returns the steps where the first such guest and their first such partner differ.
pub fn first_disagreement(sketch: Sketch, diaries: [Diary]) -> (GuestStep, GuestStep)? {
  claim if result is some((one, other)) {
    every hotel: Hotel {
      every names: List<Size> {
        if sketch.shows(hotel, names) {
          one.disagrees_with(other, hotel, diaries) and not fits_all(hotel, diaries)
        }
      }
    }
  }

  trails = diaries.map(diary => sketch.follow(diary))
  for one in 0..diaries.size {
    :stops(exit, steps_left) = trails[one] else continue
    for other in one + 1..diaries.size {
      :stops(other_exit, other_left) = trails[other] else continue
      if other_exit != exit { continue }
      (number, other_number) =
        disagreement(diaries[one], steps_left, diaries[other], other_left) else continue

      return (GuestStep { guest: one, number }, GuestStep { guest: other, number: other_number })
    }
  }

  none
}

// With this many steps left each, two guests may take the same doors to different pictures. Returns
// the numbers of the steps where they first do.
fn disagreement(one: Diary, one_left: Size, other: Diary, other_left: Size) -> (Size, Size)? {
  require one_left <= one.steps.size, other_left <= other.steps.size
  claim if result is some((number, other_number)) {
    number <= one.steps.size
      and other_number <= other.steps.size
      and picture_after(one, number) != picture_after(other, other_number)
      and every hotel: Hotel {
        if are_together(hotel, one, one_left, other, other_left) {
          room_after(hotel, one.steps, number) == room_after(hotel, other.steps, other_number)
            and not (is_true(one, hotel) and is_true(other, hotel))
        }
      }
  }

  for ahead in 0..min(one_left, other_left) {
    invariant every hotel: Hotel {
      if are_together(hotel, one, one_left, other, other_left) {
        are_together(hotel, one, one_left - ahead, other, other_left - ahead)
      }
    }

    at = one.steps.size - one_left + ahead
    other_at = other.steps.size - other_left + ahead
    if one.steps[at].door != other.steps[other_at].door { return none }
    if one.steps[at].picture != other.steps[other_at].picture { return (at + 1, other_at + 1) }
  }

  none
}

// With this many steps left each, the two guests are in the same room.
spec fn are_together(
  hotel: Hotel,
  one: Diary,
  one_left: Int,
  other: Diary,
  other_left: Int,
) -> Bool {
  room_after(hotel, one.steps, one.steps.size - one_left)
    == room_after(hotel, other.steps, other.steps.size - other_left)
}
