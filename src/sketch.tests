import ./samples { doors, hotel_of, ring }

const lobby_red = Exit { room: 0, door: :red }
const lobby_blue = Exit { room: 0, door: :blue }

test "a diary stops at the first door that isn't drawn" {
  sketch = Sketch.of_lobby(:sun).with_new_room(lobby_red, :sun)
  expect sketch.follow(ring().diary(doors("r"))) == :fits
  expect sketch.follow(ring().diary(doors("rbr"))) == :stops(Exit { room: 1, door: :blue }, 2)
}

test "a diary contradicts a sketch with another picture" {
  diary = ring().diary(doors("rr"))
  expect Sketch.of_lobby(:moon).follow(diary) == :contradicts(0)
  expect Sketch.of_lobby(:sun).with_door(lobby_red, 0).follow(diary) == :contradicts(2)
}

test "a sketch is finished when every door is drawn" {
  half = Sketch.of_lobby(:sun).with_door(lobby_red, 0)
  expect half.first_undrawn() == lobby_blue
  expect half.with_door(lobby_blue, 0).finished() == hotel_of([(:sun, 0, 0)])
}
