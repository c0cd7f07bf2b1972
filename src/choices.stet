// Where an undrawn door could lead.
import ./clashes { GuestStep }
import ./hotel { Diary, Door, Hotel, Picture }
import ./rules { fits_all }
import ./sketch { Exit, Sketch }

// A guest who's held up at an undrawn door, and the picture that they see behind it.
pub data Wait { step: GuestStep, exit: Exit, picture: Picture }

pub type Choice = drawn(room: Size) | new

// The door isn't drawn yet, and on any map that fits, the picture that was seen is behind it.
pub spec fn Wait.is_on(self, sketch: Sketch, diaries: [Diary]) -> Bool {
  @exit.room < sketch.rooms.size
    and sketch.rooms[@exit.room].behind(@exit.door) is none
    and every hotel: Hotel {
      every names: List<Size> {
        if sketch.shows(hotel, names) and fits_all(hotel, diaries) {
          hotel.rooms[@room_behind(hotel, names)].picture == @picture
        }
      }
    }
}

// Where the door really leads, on a map where the sketch's room r is called `names[r]`.
pub spec fn Wait.room_behind(self, hotel: Hotel, names: [Size]) -> Size {
  claim result < hotel.rooms.size

  if @exit.room >= names.size or names[@exit.room] >= hotel.rooms.size { return 0 }
  hotel.rooms[names[@exit.room]].behind(@exit.door)
}

pub spec fn Wait.right_choice(self, hotel: Hotel, names: [Size]) -> Choice {
  if names.find(@room_behind(hotel, names)) is some(room) { :drawn(room) } else { :new }
}

// The names of the sketch's rooms, once the right choice is drawn.
pub spec fn Wait.names_after(self, hotel: Hotel, names: [Size]) -> [Size] {
  to = @room_behind(hotel, names)
  if names.has(to) { names } else { names + [to] }
}

// Returns the guests who wait, in order.
pub fn waits(sketch: Sketch, diaries: [Diary]) -> List<Wait> {
  claim every wait in result { wait.is_on(sketch, diaries) }
  claim if result.is_empty() {
    every diary in diaries { sketch.follow(diary) is not :stops(_, _) }
  }

  var waiting = List<Wait>()
  for guest, diary in diaries {
    :stops(exit, steps_left) = sketch.follow(diary) else continue
    taken = diary.steps.size - steps_left
    step = GuestStep { guest, number: taken + 1 }
    waiting.push(Wait { step, exit, picture: diary.steps[taken].picture })
  }

  waiting
}

pub fn Wait.choices(self, sketch: Sketch) -> List<Choice> {
  // The right choice is never left out.
  claim every hotel: Hotel {
    every names: List<Size> {
      if sketch.shows(hotel, names)
          and hotel.rooms[@room_behind(hotel, names)].picture == @picture {
        result.has(@right_choice(hotel, names))
      }
    }
  }

  var choices = List<Choice>()
  for at, room in sketch.rooms {
    invariant every done in 0..at {
      if sketch.rooms[done].picture == @picture { choices.has(:drawn(done)) }
    }

    if room.picture == @picture { choices.push(:drawn(at)) }
  }

  choices.push(:new)
  choices
}

pub fn Wait.draw(self, choice: Choice, sketch: Sketch) -> Sketch {
  claim every hotel: Hotel {
    every names: List<Size> {
      if sketch.shows(hotel, names)
          and hotel.rooms[@room_behind(hotel, names)].picture == @picture
          and choice == @right_choice(hotel, names) {
        result.shows(hotel, @names_after(hotel, names))
      }
    }
  }

  // It draws this door, and no other.
  claim result.rooms.size == sketch.rooms.size + if choice is :new { 1 } else { 0 }
  claim every at, room in result.rooms {
    every door: Door {
      (room.behind(door) is not none)
        == (@exit == Exit { room: at, door }
          or (at < sketch.rooms.size and sketch.rooms[at].behind(door) is not none))
    }
  }

  match choice {
    :drawn(room) => sketch.with_door(@exit, room)
    :new => sketch.with_new_room(@exit, @picture)
  }
}
