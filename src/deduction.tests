import ./puzzle { Recipe }
import ./samples { step }
import ./wiring { HotelSize }

// The puzzle in README.md.
fn clues() -> Clues {
  puzzle.make(Recipe { size: HotelSize { rooms: 5, pictures: 3 }, seed: 1 }).clues()
}

fn after_forced_moves(count: Int) -> Sketch {
  var sketch = Sketch.of_lobby(:moon)
  for _ in 0..count {
    move = forced(sketch, clues()) else panic("no move is forced")
    sketch = move.wait.draw(move.choice, sketch)
  }

  sketch
}

test "a move is forced when every other choice clashes" {
  move = forced(after_forced_moves(1), clues()) else panic("no move is forced")
  expect move.wait.step == step(0, 2) and move.choice == :new
  expect move.rejections
    == [Rejection { choice: :drawn(0), reason: :clash(:disagreement(step(0, 3), step(2, 1))) }]
}

test "when nothing is forced, a dead end can leave one choice" {
  sketch = after_forced_moves(3)
  expect forced(sketch, clues()) is none

  move = what_if(sketch, clues()) else panic("there's no what-if")
  expect move.wait.step == step(1, 2) and move.choice == :drawn(3)
  expect move.rejections
    == [Rejection { choice: :new, reason: :dead_end(step(1, 5), [step(1, 3)]) }]
}

test "a sketch that's right so far has no dead end" {
  expect dead_end(after_forced_moves(each(0..=3)), clues()) is none
}
