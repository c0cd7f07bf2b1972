// Maps of a hotel, the diaries that guests keep in it, and what it means for one to fit the other.
import ./rules { is_renaming, is_true, room_after, uses_door, uses_every_door }

pub type Door = red | blue
pub type Picture = sun | moon | tree | fish | boat | bell

// `red` and `blue` are the rooms that the two doors lead to.
pub data Room { picture: Picture, red: Size, blue: Size }

// A room is known by its position in the list.
pub data Hotel { rooms: List<Room> }
  where rooms.size > 0, every room in rooms { room.red < rooms.size and room.blue < rooms.size }

pub const lobby: Size = 0

// A door that a guest took, and the picture in the room behind it.
pub data Step { door: Door, picture: Picture }

// Every walk starts in the lobby, so a diary opens with the picture that hangs there.
pub data Diary { lobby_picture: Picture, steps: List<Step> }

pub fn Room.behind(self, door: Door) -> Size {
  match door {
    :red => @red
    :blue => @blue
  }
}

pub fn Diary.doors(self) -> List<Door> { @steps.map(step => step.door) }

pub fn Diary.mentions(self, picture: Picture) -> Bool {
  @lobby_picture == picture or @steps.any(step => step.picture == picture)
}

// Each of the two pictures takes the other's place.
pub fn Picture.swapped(self, one: Picture, other: Picture) -> Picture {
  if self == one { other } else if self == other { one } else { self }
}

pub fn Diary.swapped(self, one: Picture, other: Picture) -> Diary {
  Diary {
    lobby_picture: @lobby_picture.swapped(one, other),
    steps: @steps.map(step => Step { ..step, picture: step.picture.swapped(one, other) }),
  }
}

pub fn Hotel.swapped(self, one: Picture, other: Picture) -> Hotel {
  Hotel { rooms: @rooms.map(room => Room { ..room, picture: room.picture.swapped(one, other) }) }
}

// Returns the rooms that a guest is in on a walk: the lobby, and then one for each door.
pub fn Hotel.route(self, doors: [Door]) -> List<Size> {
  var route: List<Size> = [lobby], here = lobby
  for door in doors {
    here = @rooms[here].behind(door)
    route.push(here)
  }

  route
}

// Returns the diary of a guest who takes these doors.
pub fn Hotel.diary(self, doors: [Door]) -> Diary {
  route = @route(doors)
  Diary {
    lobby_picture: @rooms[lobby].picture,
    steps: List.filled_by(doors.size, at => Step {
      door: doors[at],
      picture: @rooms[route[at + 1]].picture,
    }),
  }
}

// Whether a guest who takes the diary's doors sees the diary's pictures.
pub fn Hotel.fits(self, diary: Diary) -> Bool {
  claim result == is_true(diary, self)

  if @rooms[lobby].picture != diary.lobby_picture { return false }
  var here = lobby
  for at, step in diary.steps {
    invariant here == room_after(self, diary.steps, at)

    here = @rooms[here].behind(step.door)
    if @rooms[here].picture != step.picture { return false }
  }

  true
}

// Whether the diary's guest leaves this room by this door.
pub fn Hotel.is_door_used(self, room: Size, door: Door, diary: Diary) -> Bool {
  claim result == uses_door(diary, self, room, door)

  var here = lobby
  for step in diary.steps {
    if here == room and step.door == door { return true }
    here = @rooms[here].behind(step.door)
  }

  false
}

pub fn Hotel.is_every_door_used(self, diaries: [Diary]) -> Bool {
  claim result == uses_every_door(diaries, self)

  for room in 0..@rooms.size {
    for door in Door.all {
      if not diaries.any(diary => @is_door_used(room, door, diary)) { return false }
    }
  }

  true
}

// Whether `other` is this same map, with each room r called `names[r]`. The lobby keeps its name.
pub fn Hotel.is_renamed_as(self, other: Hotel, names: [Size]) -> Bool {
  claim result == is_renaming(self, other, names)

  if other.rooms.size != @rooms.size or names.size != @rooms.size { return false }
  if names[lobby] != lobby { return false }
  for at, room in @rooms {
    if names[..at].has(names[at]) { return false }
    renamed = Room { picture: room.picture, red: names[room.red], blue: names[room.blue] }
    if other.rooms.get(names[at]) != renamed { return false }
  }

  true
}
