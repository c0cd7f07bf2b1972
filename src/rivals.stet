// The search for a rival: a map that a puzzler could hand in in place of the answer.
import ./clashes { first_disagreement }
import ./hotel { Diary, Door, Hotel, Picture, lobby }
import ./rules {
  fits_all, is_renaming, is_rival, is_same_map, names_need_rooms, same_map_is_transitive,
}
import ./sketch { Exit, Sketch }

// No way of finishing the sketch gives a rival.
spec fn leads_to_no_rival(sketch: Sketch, answer: Hotel, diaries: [Diary]) -> Bool {
  every other: Hotel {
    every names: List<Size> {
      if sketch.shows(other, names) { not is_rival(other, answer, diaries) }
    }
  }
}

// Returns a map that fits the diaries, has no more rooms than the answer, and isn't just the answer
// with its rooms renamed. The answer's rooms must all be reachable from its lobby.
pub fn find_rival(answer: Hotel, diaries: [Diary]) -> Hotel? {
  // The search makes nothing up, and misses nothing.
  claim if result is some(rival) { is_rival(rival, answer, diaries) }
  claim if result is none {
    every other: Hotel { not is_rival(other, answer, diaries) }
  }

  for picture in Picture.all {
    if rival_from(Sketch.of_lobby(picture), answer, diaries) is some(rival) { return rival }
  }

  none
}

// Tries every way to finish the sketch. Rooms are numbered in the order that they're drawn, so no
// map is tried again under other names.
fn rival_from(sketch: Sketch, answer: Hotel, diaries: [Diary]) -> Hotel? {
  proved require sketch.rooms.size <= answer.rooms.size
  claim if result is some(rival) { is_rival(rival, answer, diaries) }
  claim if result is none { leads_to_no_rival(sketch, answer, diaries) }

  match next_action(sketch, diaries) {
    :give_up => none
    :hand_in => {
      found = sketch.finished()
      if not is_answer(found, answer) { return found }

      // A map that's no larger than the answer, and holds all of it, has nothing else in it.
      prove every other: Hotel {
        every names: List<Size> {
          if sketch.shows(other, names) and other.rooms.size <= answer.rooms.size {
            is_same_map(answer, other)
          }
        }
      } by {
        names_need_rooms(names, sketch.rooms.size, other)
        same_map_is_transitive(answer, found, other)
      }

      none
    }
    :draw(exit) => {
      if first_disagreement(sketch, diaries) is not none { return none }
      rival_behind(exit, sketch, answer, diaries)
    }
  }
}

// A door leads either to a room that's drawn already, or to a new one.
fn rival_behind(exit: Exit, sketch: Sketch, answer: Hotel, diaries: [Diary]) -> Hotel? {
  require exit.room < sketch.rooms.size
  proved require sketch.rooms.size <= answer.rooms.size
  claim if result is some(rival) { is_rival(rival, answer, diaries) }
  claim if result is none { leads_to_no_rival(sketch, answer, diaries) }

  for room in 0..sketch.rooms.size {
    invariant every other: Hotel {
      every names: List<Size> {
        if sketch.shows(other, names) and is_rival(other, answer, diaries) {
          every tried in 0..room { not exit.leads_to(names[tried], other, names) }
        }
      }
    }

    if rival_from(sketch.with_door(exit, room), answer, diaries) is some(rival) { return rival }
  }

  if sketch.rooms.size < answer.rooms.size {
    for at, picture in Picture.all {
      invariant every other: Hotel {
        every names: List<Size> {
          if sketch.shows(other, names) and is_rival(other, answer, diaries) {
            not Picture.all[..at].has(
              other.rooms[other.rooms[names[exit.room]].behind(exit.door)].picture
            )
          }
        }
      }

      larger = sketch.with_new_room(exit, picture)
      if rival_from(larger, answer, diaries) is some(rival) { return rival }
    }
  }

  // If there was no space for a new room, a map whose door leads to one is too large to be a rival.
  prove every other: Hotel {
    every names: List<Size> {
      if sketch.shows(other, names) { not is_rival(other, answer, diaries) }
    }
  } by {
    if is_rival(other, answer, diaries) {
      to = other.rooms[names[exit.room]].behind(exit.door)
      names_need_rooms(names + [to], sketch.rooms.size + 1, other)
    }
  }

  none
}

// What the search does with a sketch.
type Action = give_up | hand_in | draw(Exit)

// Any undrawn door would do. The one that holds up the most guests, and then the most steps, is the
// quickest to go wrong.
fn next_action(sketch: Sketch, diaries: [Diary]) -> Action {
  claim if result is :give_up {
    every other: Hotel {
      every names: List<Size> {
        if sketch.shows(other, names) { not fits_all(other, diaries) }
      }
    }
  }

  claim if result is :hand_in {
    every hotel: Hotel {
      every names: List<Size> {
        if sketch.shows(hotel, names) { fits_all(hotel, diaries) }
      }
    }
  }

  var waiting = List.filled(sketch.rooms.size, [(0, 0), (0, 0)])
  var busiest = sketch.first_undrawn(), most = (0, 0)
  for at, diary in diaries {
    invariant if busiest is none {
      most == (0, 0) and every done in diaries[..at] { sketch.follow(done) is :fits }
    }

    invariant every row in waiting { row[0].0 >= 0 and row[1].0 >= 0 }

    match sketch.follow(diary) {
      :fits => {}
      :contradicts(_) => return :give_up
      :stops(exit, steps_left) => {
        (guests, steps) = waiting[exit.room][Int(exit.door)]
        held_up = (guests + 1, steps + steps_left)
        waiting[exit.room][Int(exit.door)] = held_up
        if held_up > most { (busiest, most) = (exit, held_up) }
      }
    }
  }

  if busiest is some(exit) { :draw(exit) } else { :hand_in }
}

// Each name that's been worked out is the one that any renaming of the answer as `found` must use.
spec fn are_forced(names: [Size?], answer: Hotel, found: Hotel) -> Bool {
  names.size == answer.rooms.size and every renaming: List<Size> {
    if is_renaming(answer, found, renaming) {
      every room, known in names {
        if known is some(name) { name == renaming[room] }
      }
    }
  }
}

// A door leads to the same room on both maps if they're the same, which shows what it's called.
fn is_answer(found: Hotel, answer: Hotel) -> Bool {
  claim result == is_same_map(answer, found)

  var names = List<Size?>.filled(answer.rooms.size, none), pending: List<Size> = [lobby]
  names[lobby] = lobby
  while pending.pop() is some(room) {
    invariant are_forced(names, answer, found)

    name = names[room] else panic("a room is named before its doors are tried")
    for door in Door.all {
      next = answer.rooms[room].behind(door)
      if names[next] is none {
        names[next] = found.rooms[name].behind(door)
        pending.push(next)
      }
    }
  }

  answer.is_renamed_as(found, names.map(name => name else panic("every room can be reached")))
}
