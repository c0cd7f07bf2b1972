// A map that's partly drawn, as a puzzler's is.
import ./hotel { Diary, Door, Hotel, Picture, Room, lobby }
import ./rules { are_names, is_renaming, is_true, picture_after, room_after }

// A door is none until it's drawn.
pub data SketchedRoom { picture: Picture, red: Size? = none, blue: Size? = none }

pub data Sketch { rooms: List<SketchedRoom> }
  where rooms.size > 0,
    every room in rooms {
      (room.red else lobby) < rooms.size and (room.blue else lobby) < rooms.size
    }

pub data Exit { room: Size, door: Door }

// How a diary ends when it's followed over a sketch.
pub type Trail = fits | contradicts(steps_taken: Size) | stops(exit: Exit, steps_left: Size)

// All that's drawn is true of the hotel, where the sketch's room r is called `names[r]`.
pub spec fn Sketch.shows(self, hotel: Hotel, names: [Size]) -> Bool {
  are_names(names, @rooms.size, hotel) and every at, room in @rooms {
    hotel.rooms[names[at]].picture == room.picture
      and (if room.red is some(to) { hotel.rooms[names[at]].red == names[to] })
      and (if room.blue is some(to) { hotel.rooms[names[at]].blue == names[to] })
  }
}

// This door of the hotel is drawn, where the sketch's room r is called `names[r]`.
pub spec fn Sketch.has_drawn(self, room: Int, door: Door, names: [Size]) -> Bool {
  any at, name in names {
    name == room and at < @rooms.size and @rooms[at].behind(door) is not none
  }
}

// In the hotel, the exit's door leads to the room `to`.
pub spec fn Exit.leads_to(self, to: Int, hotel: Hotel, names: [Size]) -> Bool {
  @room < names.size
    and names[@room] < hotel.rooms.size
    and hotel.rooms[names[@room]].behind(@door) == to
}

pub fn SketchedRoom.behind(self, door: Door) -> Size? {
  match door {
    :red => @red
    :blue => @blue
  }
}

pub fn Sketch.of_lobby(picture: Picture) -> Sketch {
  claim result.rooms.size == 1
  claim every hotel: Hotel {
    if hotel.rooms[0].picture == picture { result.shows(hotel, [0]) }
  }

  Sketch { rooms: [SketchedRoom { picture }] }
}

pub fn Sketch.with_door(self, exit: Exit, to: Size) -> Sketch {
  require exit.room < @rooms.size, to < @rooms.size
  claim result.rooms.size == @rooms.size
  claim every hotel: Hotel {
    every names: List<Size> {
      if @shows(hotel, names) and exit.leads_to(names[to], hotel, names) {
        result.shows(hotel, names)
      }
    }
  }

  var rooms = copy @rooms
  match exit.door {
    :red => rooms[exit.room].red = to
    :blue => rooms[exit.room].blue = to
  }

  Sketch { rooms }
}

pub fn Sketch.with_new_room(self, exit: Exit, picture: Picture) -> Sketch {
  require exit.room < @rooms.size
  claim result.rooms.size == @rooms.size + 1
  claim every hotel: Hotel {
    every names: List<Size> {
      every to in 0..hotel.rooms.size {
        if @shows(hotel, names)
            and exit.leads_to(to, hotel, names)
            and not names.has(to)
            and hotel.rooms[to].picture == picture {
          result.shows(hotel, names + [to])
        }
      }
    }
  }

  Sketch { rooms: copy @rooms + [SketchedRoom { picture }] }.with_door(exit, @rooms.size)
}

pub fn Sketch.follow(self, diary: Diary) -> Trail {
  // No way of finishing the sketch can mend a contradiction.
  claim if result is :contradicts(taken) {
    taken <= diary.steps.size and every hotel: Hotel {
      every names: List<Size> {
        if @shows(hotel, names) {
          not is_true(diary, hotel)
            and hotel.rooms[room_after(hotel, diary.steps, taken)].picture
              != picture_after(diary, taken)
        }
      }
    }
  }

  // Nor can it spoil a diary that fits.
  claim if result is :fits {
    every hotel: Hotel {
      every names: List<Size> {
        if @shows(hotel, names) { is_true(diary, hotel) }
      }
    }
  }

  // A diary that fits has used only doors that are drawn.
  claim if result is :fits {
    every hotel: Hotel {
      every names: List<Size> {
        if @shows(hotel, names) {
          every at, step in diary.steps {
            @has_drawn(room_after(hotel, diary.steps, at), step.door, names)
          }
        }
      }
    }
  }

  // A guest who stops is in the exit's room, however the sketch is finished.
  claim if result is :stops(exit, steps_left) {
    exit.room < @rooms.size and steps_left <= diary.steps.size and every hotel: Hotel {
      every names: List<Size> {
        if @shows(hotel, names) {
          room_after(hotel, diary.steps, diary.steps.size - steps_left) == names[exit.room]
        }
      }
    }
  }

  if @rooms[lobby].picture != diary.lobby_picture { return :contradicts(0) }
  var here = lobby
  for at, step in diary.steps {
    // On any map that the sketch shows, the guest is in this room, and has seen the right pictures.
    invariant every hotel: Hotel {
      every names: List<Size> {
        if @shows(hotel, names) {
          room_after(hotel, diary.steps, at) == names[here] and every done in 0..at {
            hotel.rooms[room_after(hotel, diary.steps, done + 1)].picture
                == diary.steps[done].picture
              and @has_drawn(room_after(hotel, diary.steps, done), diary.steps[done].door, names)
          }
        }
      }
    }

    next = @rooms[here].behind(step.door)
      else return :stops(Exit { room: here, door: step.door }, diary.steps.size - at)

    if @rooms[next].picture != step.picture { return :contradicts(at + 1) }
    here = next
  }

  :fits
}

pub fn Sketch.first_undrawn(self) -> Exit? {
  for at, room in @rooms {
    if room.red is none { return Exit { room: at, door: :red } }
    if room.blue is none { return Exit { room: at, door: :blue } }
  }

  none
}

pub fn Sketch.finished(self) -> Hotel {
  require @first_undrawn() is none
  claim result.rooms.size == @rooms.size
  claim any names: List<Size> { @shows(result, names) }
  claim every hotel: Hotel {
    every names: List<Size> {
      if @shows(hotel, names) and hotel.rooms.size == @rooms.size {
        is_renaming(result, hotel, names)
      }
    }
  }

  rooms = @rooms.map(room => Room {
    picture: room.picture,
    red: room.red else panic("every red door is drawn"),
    blue: room.blue else panic("every blue door is drawn"),
  })

  prove @shows(Hotel { rooms }, range_list(0, rooms.size))
  Hotel { rooms }
}
