// The specification's promises, as terms for claims. None of this runs, or calls the code.
import ./hotel { Diary, Door, Hotel, Picture, Step }

// The room that a guest is in after the first `count` steps. Room 0 is the lobby.
pub spec fn room_after(hotel: Hotel, steps: [Step], count: Int) -> Int {
  claim 0 <= result < hotel.rooms.size

  if count <= 0 or count > steps.size { return 0 }
  room = hotel.rooms[room_after(hotel, steps, count - 1)]
  if steps[count - 1].door == :red { room.red } else { room.blue }
}

// The picture that a diary notes after the first `count` steps.
pub spec fn picture_after(diary: Diary, count: Int) -> Picture {
  if 0 < count <= diary.steps.size { diary.steps[count - 1].picture } else { diary.lobby_picture }
}

// A guest who starts in the lobby and takes the diary's doors sees the diary's pictures.
pub spec fn is_true(diary: Diary, hotel: Hotel) -> Bool {
  hotel.rooms[0].picture == diary.lobby_picture and every at, step in diary.steps {
    hotel.rooms[room_after(hotel, diary.steps, at + 1)].picture == step.picture
  }
}

pub spec fn fits_all(hotel: Hotel, diaries: [Diary]) -> Bool {
  every diary in diaries { is_true(diary, hotel) }
}

pub spec fn uses_door(diary: Diary, hotel: Hotel, room: Int, door: Door) -> Bool {
  any at, step in diary.steps {
    room_after(hotel, diary.steps, at) == room and step.door == door
  }
}

pub spec fn uses_every_door(diaries: [Diary], hotel: Hotel) -> Bool {
  every room in 0..hotel.rooms.size {
    every door: Door {
      any diary in diaries { uses_door(diary, hotel, room, door) }
    }
  }
}

// `names` gives each of `count` rooms a different room of the hotel, and the lobby is the lobby.
pub spec fn are_names(names: [Size], count: Int, hotel: Hotel) -> Bool {
  names.size == count
    and count > 0
    and names[0] == 0
    and (every name in names { name < hotel.rooms.size })
    and every i in 0..count {
      every j in 0..count {
        if i != j { names[i] != names[j] }
      }
    }
}

// `other` is the map `one`, with each room r called `names[r]`.
pub spec fn is_renaming(one: Hotel, other: Hotel, names: [Size]) -> Bool {
  one.rooms.size == other.rooms.size
    and are_names(names, one.rooms.size, other)
    and every at, room in one.rooms {
      other.rooms[names[at]].picture == room.picture
        and other.rooms[names[at]].red == names[room.red]
        and other.rooms[names[at]].blue == names[room.blue]
    }
}

pub spec fn is_same_map(one: Hotel, other: Hotel) -> Bool {
  any names: List<Size> { is_renaming(one, other, names) }
}

// Whatever the pictures, each door leads to the same room in both.
pub spec fn has_same_doors(one: Hotel, other: Hotel) -> Bool {
  one.rooms.size == other.rooms.size and every at, room in one.rooms {
    room.red == other.rooms[at].red and room.blue == other.rooms[at].blue
  }
}

pub spec fn takes_same_doors(one: Diary, other: Diary) -> Bool {
  one.steps.size == other.steps.size
    and every at, step in one.steps { step.door == other.steps[at].door }
}

// A map that a puzzler could hand in, and be right, though it isn't the answer. Renaming keeps the
// number of rooms, so a smaller map that fits is always one.
pub spec fn is_rival(other: Hotel, answer: Hotel, diaries: [Diary]) -> Bool {
  other.rooms.size <= answer.rooms.size
    and fits_all(other, diaries)
    and not is_same_map(answer, other)
}

// Some other map fits, with as many rooms as the answer or fewer.
pub spec fn has_rival(answer: Hotel, diaries: [Diary]) -> Bool {
  any other: Hotel { is_rival(other, answer, diaries) }
}

pub spec fn without_last_step(diary: Diary) -> Diary {
  Diary { ..diary, steps: diary.steps[..max(diary.steps.size - 1, 0)] }
}

// Without this diary, another map would fit.
pub spec fn needs_diary(answer: Hotel, diaries: [Diary], at: Int) -> Bool {
  0 <= at < diaries.size and has_rival(answer, diaries.without(at))
}

// Without this diary's last step, if it has any steps, another map would fit.
pub spec fn needs_last_step(answer: Hotel, diaries: [Diary], at: Int) -> Bool {
  0 <= at < diaries.size
    and if diaries[at].steps.size > 0 {
      has_rival(answer, diaries.with_item_at(at, without_last_step(diaries[at])))
    }
}

pub spec fn has_nothing_spare(answer: Hotel, diaries: [Diary]) -> Bool {
  every at in 0..diaries.size {
    needs_diary(answer, diaries, at) and needs_last_step(answer, diaries, at)
  }
}

pub proof fn same_map_is_transitive(first: Hotel, second: Hotel, third: Hotel) {
  require is_same_map(first, second), is_same_map(second, third)
  claim is_same_map(first, third)

  prove every names: List<Size> {
    every later: List<Size> {
      if is_renaming(first, second, names) and is_renaming(second, third, later) {
        is_same_map(first, third)
      }
    }
  } by {
    both = names.map(name => later[name])
    prove is_renaming(first, third, both)
  }
}

pub proof fn names_need_rooms(names: [Size], count: Int, hotel: Hotel) {
  require are_names(names, count, hotel)
  claim count <= hotel.rooms.size

  pigeonhole_in_range(names, name => name, 0, hotel.rooms.size)
}
