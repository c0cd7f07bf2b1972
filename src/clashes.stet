// Sees that a sketch is hopeless before the doors that would show it are drawn.
import ./hotel { Diary, Hotel }
import ./rules { fits_all, is_true, room_after }
import ./sketch { Sketch }

// Whether two guests wait at the same undrawn door, and go on to disagree about what's beyond it.
pub fn has_clash(sketch: Sketch, diaries: [Diary]) -> Bool {
  claim if result {
    every hotel: Hotel {
      every names: List<Size> {
        if sketch.shows(hotel, names) { not fits_all(hotel, diaries) }
      }
    }
  }

  trails = diaries.map(diary => sketch.follow(diary))
  for one in 0..diaries.size {
    :stops(exit, steps_left) = trails[one] else continue
    for other in 0..one {
      :stops(other_exit, other_left) = trails[other] else continue
      if other_exit == exit and disagree(diaries[one], steps_left, diaries[other], other_left) {
        return true
      }
    }
  }

  false
}

// Whether, with this many steps left each, two guests take the same doors to different pictures.
fn disagree(one: Diary, one_left: Size, other: Diary, other_left: Size) -> Bool {
  require one_left <= one.steps.size, other_left <= other.steps.size
  claim if result {
    every hotel: Hotel {
      if are_together(hotel, one, one_left, other, other_left) {
        not (is_true(one, hotel) and is_true(other, hotel))
      }
    }
  }

  for ahead in 0..min(one_left, other_left) {
    invariant every hotel: Hotel {
      if are_together(hotel, one, one_left, other, other_left) {
        are_together(hotel, one, one_left - ahead, other, other_left - ahead)
      }
    }

    step = one.steps[one.steps.size - one_left + ahead]
    other_step = other.steps[other.steps.size - other_left + ahead]
    if step.door != other_step.door { return false }
    if step.picture != other_step.picture { return true }
  }

  false
}

// With this many steps left each, the two guests are in the same room.
spec fn are_together(
  hotel: Hotel,
  one: Diary,
  one_left: Int,
  other: Diary,
  other_left: Int,
) -> Bool {
  room_after(hotel, one.steps, one.steps.size - one_left)
    == room_after(hotel, other.steps, other.steps.size - other_left)
}
