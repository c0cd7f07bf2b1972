// Solves a puzzle a door at a time, as the club does, and says how hard that was.
import ./choices { Choice, Wait, waits }
import ./clashes { GuestStep }
import ./clues { is_possible }
import ./deduction { Deduction, Rejection, forced, what_if }
import ./hotel { Door, Hotel, lobby }
import ./puzzle { Level, Puzzle }
import ./sketch { Exit, Sketch }

pub type Kind = forced | what_if | given

// Draws one door. The rooms here, including those in `rejections`, are numbered as in the answer.
pub data Move {
  step: GuestStep,
  exit: Exit,
  to: Size,
  is_new: Bool,
  kind: Kind,
  rejections: List<Rejection>,
}

// The move draws its door as the answer has it, and doesn't reject the choice that it makes.
spec fn Move.is_right(self, answer: Hotel) -> Bool {
  @exit.room < answer.rooms.size
    and answer.rooms[@exit.room].behind(@exit.door) == @to
    and every rejection in @rejections {
      if rejection.choice is :drawn(room) { room != @to } else { not @is_new }
    }
}

spec fn times_drawn(room: Int, door: Door, moves: [Move]) -> Int {
  moves.count(move => move.exit.room == room and move.exit.door == door)
}

pub fn solve(made: Puzzle) -> List<Move> {
  claim every move in result { move.is_right(made.answer) }
  claim every room in 0..made.answer.rooms.size {
    every door: Door { times_drawn(room, door, result) == 1 }
  }

  clues = made.clues()
  var sketch = Sketch.of_lobby(made.answer.rooms[lobby].picture), moves = List<Move>()

  // The sketch numbers its rooms as they're drawn. These are the answer's numbers for them.
  var names: List<Size> = [lobby]
  while waits(sketch, clues.diaries).first() is some(first) {
    invariant sketch.shows(made.answer, names)
    invariant every move in moves { move.is_right(made.answer) }
    invariant every room in 0..made.answer.rooms.size {
      every door: Door {
        times_drawn(room, door, moves) == if sketch.has_drawn(room, door, names) { 1 } else { 0 }
      }
    }

    (kind, found) = if forced(sketch, clues) is some(found) {
      (Kind.forced, found)
    } else if what_if(sketch, clues) is some(found) {
      (Kind.what_if, found)
    } else {
      (Kind.given, hint(first, made.answer, names))
    }

    // The answer is a possible map, so whatever was deduced is true of it.
    prove is_possible(made.answer, clues)
    prove found.wait.is_on(sketch, clues.diaries)
    prove found.choice == found.wait.right_choice(made.answer, names)
    move = as_in_answer(kind, found, made.answer, names)
    spec before = sketch
    spec names_before = names
    sketch = found.wait.draw(found.choice, sketch)
    if move.is_new { names.push(move.to) }

    // Just this door was drawn, and it wasn't before.
    prove every room in 0..made.answer.rooms.size {
      every door: Door {
        sketch.has_drawn(room, door, names)
          == (before.has_drawn(room, door, names_before)
            or (move.exit.room == room and move.exit.door == door))
      }
    }

    prove not before.has_drawn(move.exit.room, move.exit.door, names_before)
    moves.push(move)
  }

  moves
}

fn hint(wait: Wait, answer: Hotel, names: [Size]) -> Deduction {
  to = answer.rooms[names[wait.exit.room]].behind(wait.exit.door)
  choice: Choice = if names.find(to) is some(room) { :drawn(room) } else { :new }
  Deduction { wait, choice, rejections: [] }
}

fn as_in_answer(kind: Kind, found: Deduction, answer: Hotel, names: [Size]) -> Move {
  exit = Exit { room: names[found.wait.exit.room], door: found.wait.exit.door }
  rejections = found.rejections.map(rejection => match rejection.choice {
    :drawn(room) => Rejection { ..rejection, choice: :drawn(names[room]) }
    :new => rejection
  })

  Move {
    step: found.wait.step,
    exit,
    to: answer.rooms[exit.room].behind(exit.door),
    is_new: found.choice is :new,
    kind,
    rejections: rejections.sorted_by(rejection => match rejection.choice {
      :drawn(room) => room
      :new => answer.rooms.size
    }),
  }
}

pub fn level_of(moves: [Move]) -> Level {
  if moves.any(move => move.kind == :given) { return :hard }
  if moves.any(move => move.kind == :what_if) { :medium } else { :easy }
}
