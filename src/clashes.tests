import ./samples { diaries_of, hotel_of, ring }
import ./sketch { Exit }

test "guests clash if they wait at one door, and then take the same doors to different pictures" {
  lobby = Sketch.of_lobby(:sun)

  // Both guests go round a red loop for as long as they see suns, and then wait at the blue door.
  looped = lobby.with_door(Exit { room: 0, door: :red }, 0)
  expect has_clash(looped, diaries_of(ring(), ["b", "rb"]))
  expect not has_clash(lobby, diaries_of(ring(), ["b", "rb"]))

  // Here they agree about the room behind the blue door, and only differ a step later.
  deeper = hotel_of([(:sun, 1, 2), (:sun, 0, 3), (:tree, 0, 4), (:tree, 4, 0), (:moon, 0, 1)])
  expect has_clash(looped, diaries_of(deeper, ["br", "rbr"]))
  expect not has_clash(looped, diaries_of(deeper, ["br", "rb"]))
  expect not has_clash(looped, diaries_of(deeper, ["bb", "rbr"]))
}
