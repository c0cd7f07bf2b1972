import ./samples { diaries_of, ring, step }

const lobby_red = Exit { room: 0, door: :red }
const lobby_blue = Exit { room: 0, door: :blue }

fn ring_clues(room_count: Size, walks: [Str]) -> Clues {
  Clues { room_count, diaries: diaries_of(ring(), walks) }
}

test "a guest waits at the first undrawn door, unless the diary is finished" {
  sketch = Sketch.of_lobby(:sun).with_new_room(lobby_red, :sun)
  expect waits(sketch, diaries_of(ring(), ["r", "rbr", "br"])) == [
    Wait { step: step(1, 2), exit: Exit { room: 1, door: :blue }, picture: :sun },
    Wait { step: step(2, 1), exit: lobby_blue, picture: :moon },
  ]
}

test "a door's choices are the drawn rooms with the next picture, and a new room" {
  sketch = Sketch.of_lobby(:sun).with_new_room(lobby_red, :sun)
  wait = Wait { step: step(0, 1), exit: lobby_blue, picture: :sun }
  expect wait.choices(sketch) == [Choice.drawn(0), :drawn(1), :new]
  expect Wait { ..wait, picture: :moon }.choices(sketch) == [Choice.new]
}

test "each picture that's in a diary and isn't drawn counts as one more room" {
  two_suns = Sketch.of_lobby(:sun).with_new_room(lobby_red, :sun)
  expect find_clash(two_suns, ring_clues(2, ["r"])) is none
  expect find_clash(two_suns, ring_clues(2, ["r", "bb"])) == :too_many_rooms
  expect find_clash(two_suns, ring_clues(3, ["r", "bb"])) is none
}

test "too many rooms comes before a wrong picture, and that before a disagreement" {
  looped = Sketch.of_lobby(:sun).with_door(lobby_red, 0)
  walks = ["b", "rb", "rrrrr", "rr"]
  expect find_clash(looped, ring_clues(1, walks)) == :too_many_rooms
  expect find_clash(looped, ring_clues(3, walks)) == :wrong_picture(step(2, 2))
  expect find_clash(looped, ring_clues(3, walks[..2])) == :disagreement(step(0, 1), step(1, 2))
}
