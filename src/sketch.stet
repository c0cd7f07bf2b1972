// A map that's partly drawn, as a puzzler's is.
import ./hotel { Diary, Door, Hotel, Picture, Room, lobby }

// A door is none until it's drawn.
pub data SketchedRoom { picture: Picture, red: Size? = none, blue: Size? = none }

pub data Sketch { rooms: List<SketchedRoom> }
  where rooms.size > 0,
    every room in rooms {
      (room.red else lobby) < rooms.size and (room.blue else lobby) < rooms.size
    }

pub data Exit { room: Size, door: Door }

// How a diary ends when it's followed over a sketch.
pub type Trail = fits | contradicts | stops(exit: Exit, steps_left: Size)

pub fn SketchedRoom.behind(self, door: Door) -> Size? {
  match door {
    :red => @red
    :blue => @blue
  }
}

pub fn Sketch.of_lobby(picture: Picture) -> Sketch { Sketch { rooms: [SketchedRoom { picture }] } }

pub fn Sketch.with_door(self, exit: Exit, to: Size) -> Sketch {
  require exit.room < @rooms.size, to < @rooms.size

  var rooms = @rooms
  match exit.door {
    :red => rooms[exit.room].red = to
    :blue => rooms[exit.room].blue = to
  }

  Sketch { rooms }
}

pub fn Sketch.with_new_room(self, exit: Exit, picture: Picture) -> Sketch {
  require exit.room < @rooms.size

  Sketch { rooms: @rooms + [SketchedRoom { picture }] }.with_door(exit, @rooms.size)
}

pub fn Sketch.follow(self, diary: Diary) -> Trail {
  if @rooms[lobby].picture != diary.lobby_picture { return :contradicts }
  var here = lobby
  for at, step in diary.steps {
    next = @rooms[here].behind(step.door)
      else return :stops(Exit { room: here, door: step.door }, diary.steps.size - at)
    if @rooms[next].picture != step.picture { return :contradicts }
    here = next
  }

  :fits
}

pub fn Sketch.first_undrawn(self) -> Exit? {
  for at, room in @rooms {
    if room.red is none { return Exit { room: at, door: :red } }
    if room.blue is none { return Exit { room: at, door: :blue } }
  }

  none
}

pub fn Sketch.finished(self) -> Hotel {
  require @first_undrawn() is none

  rooms = @rooms.map(room => Room {
    picture: room.picture,
    red: room.red else panic("every red door is drawn"),
    blue: room.blue else panic("every blue door is drawn"),
  })

  Hotel { rooms }
}
