import ./hotel { Door }
import ./puzzle { Recipe }
import ./samples { at_every_size }
import ./wiring { HotelSize }

test "at every size, each door is drawn once, from a room that's drawn, as the answer has it" {
  at_every_size((size, made) => {
    moves = solve(made)
    expect moves.size == 2 * size.rooms
    expect Set.of(moves.map(move => (move.exit.room, move.exit.door == Door.red))).size
      == moves.size

    var drawn = Set.of([lobby])
    for move in moves {
      room = made.answer.rooms[move.exit.room]
      expect move.to == if move.exit.door == :red { room.red } else { room.blue }
      expect drawn.has(move.exit.room) and move.is_new == not drawn.has(move.to)
      drawn.add(move.to)
    }
  })
}

test "at every size, a move rejects each other choice in order, unless it's given" {
  at_every_size((_, made) => {
    rooms = made.answer.rooms
    var drawn: List<Size> = [lobby]
    for move in solve(made) {
      alike = drawn.sorted().filter(room => rooms[room].picture == rooms[move.to].picture)
      var others = alike.filter(room => room != move.to).map(room => Choice.drawn(room))
      if move.is_new { drawn.push(move.to) } else { others.push(:new) }
      if move.kind == :given { others.clear() }
      expect move.rejections.map(rejection => rejection.choice) == others
    }
  })
}

test "a puzzle is as hard as its hardest move" {
  (seed, level) = each((u32(2), Level.easy), (1, :medium), (3, :hard))
  made = puzzle.make(Recipe { size: HotelSize { rooms: 5, pictures: 3 }, seed })
  expect level_of(solve(made)) == level
}
