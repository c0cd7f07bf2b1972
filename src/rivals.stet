// The search for a rival: a map that a puzzler could hand in in place of the answer.
import ./hotel { Diary, Hotel, Picture, lobby }
import ./sketch { Exit, Sketch }
import ./walks { walk_to }

// Returns a map that fits the diaries, has no more rooms than the answer, and isn't just the answer
// with its rooms renamed.
pub fn find_rival(answer: Hotel, diaries: [Diary]) -> Hotel? {
  for picture in Picture.all {
    if rival_from(Sketch.of_lobby(picture), answer, diaries) is some(rival) { return rival }
  }

  none
}

// Tries every way to finish the sketch. Rooms are numbered in the order that they're drawn, so no
// map is tried again under other names.
fn rival_from(sketch: Sketch, answer: Hotel, diaries: [Diary]) -> Hotel? {
  match next_move(sketch, diaries) {
    :give_up => none
    :hand_in => {
      found = sketch.finished()
      if is_answer(found, answer) { none } else { found }
    }
    :draw(exit) => rival_behind(exit, sketch, answer, diaries)
  }
}

// A door leads either to a room that's drawn already, or to a new one.
fn rival_behind(exit: Exit, sketch: Sketch, answer: Hotel, diaries: [Diary]) -> Hotel? {
  for room in 0..sketch.rooms.size {
    if rival_from(sketch.with_door(exit, room), answer, diaries) is some(rival) { return rival }
  }

  if sketch.rooms.size < answer.rooms.size {
    for picture in Picture.all {
      larger = sketch.with_new_room(exit, picture)
      if rival_from(larger, answer, diaries) is some(rival) { return rival }
    }
  }

  none
}

type Move = give_up | hand_in | draw(Exit)

// Any undrawn door would do. The one that holds up the most steps is the quickest to go wrong.
fn next_move(sketch: Sketch, diaries: [Diary]) -> Move {
  var waiting = List.filled(sketch.rooms.size, [0, 0])
  var busiest = sketch.first_undrawn(), most = 0
  for diary in diaries {
    match sketch.follow(diary) {
      :fits => {}
      :contradicts => return :give_up
      :stops(exit, steps_left) => {
        edit steps = waiting[exit.room][Int(exit.door)]
        steps += steps_left
        if steps > most { (busiest, most) = (exit, steps) }
      }
    }
  }

  if busiest is some(exit) { :draw(exit) } else { :hand_in }
}

// A walk leads to the same room on both maps if they're the same, which shows what it's called.
fn is_answer(found: Hotel, answer: Hotel) -> Bool {
  var names = List<Size>()
  for room in 0..answer.rooms.size {
    walk = walk_to(answer, lobby, reached => reached == room) else return false
    names.push(found.route(walk)[walk.size])
  }

  answer.is_renamed_as(found, names)
}
