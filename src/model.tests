// A slow model of the specification, which tries every map. It calls none of the program's code.
import ./hotel { Diary, Hotel, Picture, Room }

pub fn fits(rooms: [Room], diaries: [Diary]) -> Bool {
  diaries.all(diary => {
    var here = rooms[0]
    if here.picture != diary.lobby_picture { return false }
    for step in diary.steps {
      here = rooms[if step.door == :red { here.red } else { here.blue }]
      if here.picture != step.picture { return false }
    }

    true
  })
}

// The rooms that a guest can get to from this one.
pub fn reachable(rooms: [Room], from: Size) -> Set<Size> {
  var reached = Set.of([from])
  for _ in rooms {
    for at in reached.keys() { reached.extend([rooms[at].red, rooms[at].blue]) }
  }

  reached
}

// Whether some order of the rooms, with the lobby first, turns one map into the other. `names` is
// the start of that order.
pub fn is_same_map(one: [Room], other: [Room], names: [Size] = [0]) -> Bool {
  if one.size != other.size { return false }
  for name in 0..one.size {
    if not names.has(name) and is_same_map(one, other, names + [name]) { return true }
  }

  names.size == one.size and List.filled_by(one.size, at => at).all(at => {
    room = other[names[at]]
    room.picture == one[at].picture
      and room.red == names[one[at].red]
      and room.blue == names[one[at].blue]
  })
}

// Whether any other map fits, of the answer's size or smaller. Only the answer's pictures are
// tried: another could only hang in a room that no diary enters, where any picture would fit.
pub fn has_rival(answer: Hotel, diaries: [Diary]) -> Bool {
  pictures = Set.of(answer.rooms.map(room => room.picture)).keys()
  for size in 1..=answer.rooms.size {
    var rooms = List.filled(size, answer.rooms[0])
    if any_map(edit rooms, 0, pictures, answer, diaries) { return true }
  }

  false
}

fn any_map(
  edit rooms: List<Room>,
  at: Size,
  pictures: [Picture],
  answer: Hotel,
  diaries: [Diary],
) -> Bool {
  if at == rooms.size {
    return fits(rooms, diaries) and not is_same_map(rooms, answer.rooms)
  }

  for picture in pictures {
    for red in 0..rooms.size {
      for blue in 0..rooms.size {
        rooms[at] = Room { picture, red, blue }
        if any_map(edit rooms, at + 1, pictures, answer, diaries) { return true }
      }
    }
  }

  false
}
