import ./samples { diaries_of, ring, step }

const lobby_red = Exit { room: 0, door: :red }
const lobby_blue = Exit { room: 0, door: :blue }

test "a guest waits at the first undrawn door, unless the diary is finished" {
  sketch = Sketch.of_lobby(:sun).with_new_room(lobby_red, :sun)
  expect waits(sketch, diaries_of(ring(), ["r", "rbr", "br"])) == [
    Wait { step: step(1, 2), exit: Exit { room: 1, door: :blue }, picture: :sun },
    Wait { step: step(2, 1), exit: lobby_blue, picture: :moon },
  ]
}

test "a door's choices are the drawn rooms with the next picture, and a new room" {
  sketch = Sketch.of_lobby(:sun).with_new_room(lobby_red, :sun)
  wait = Wait { step: step(0, 1), exit: lobby_blue, picture: :sun }
  expect wait.choices(sketch) == [Choice.drawn(0), :drawn(1), :new]
  expect Wait { ..wait, picture: :moon }.choices(sketch) == [Choice.new]
}
