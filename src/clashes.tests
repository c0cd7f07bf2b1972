import ./samples { diaries_of, hotel_of, ring, step }
import ./sketch { Exit }

// Guests go round a red loop for as long as they see suns, and then wait at the blue door.
fn looped() -> Sketch {
  Sketch.of_lobby(:sun).with_door(Exit { room: 0, door: :red }, 0)
}

test "guests clash if they wait at one door, and then take the same doors to different pictures" {
  expect first_disagreement(looped(), diaries_of(ring(), ["b", "rb"])) == (step(0, 1), step(1, 2))
  expect first_disagreement(Sketch.of_lobby(:sun), diaries_of(ring(), ["b", "rb"])) is none

  // Here they agree about the room behind the blue door, and only differ a step later.
  deeper = hotel_of([(:sun, 1, 2), (:sun, 0, 3), (:tree, 0, 4), (:tree, 4, 0), (:moon, 0, 1)])
  expect first_disagreement(looped(), diaries_of(deeper, ["br", "rbr"])) == (step(0, 2), step(1, 3))
  expect first_disagreement(looped(), diaries_of(deeper, ["br", "rb"])) is none
  expect first_disagreement(looped(), diaries_of(deeper, ["bb", "rbr"])) is none
}

test "the first guest who disagrees is named, with their first partner" {
  hotel = hotel_of([(:sun, 1, 2), (:sun, 0, 3), (:tree, 0, 4), (:tree, 4, 0), (:moon, 0, 1)])

  // The second and third guests disagree too, but the first guest comes before them.
  diaries = diaries_of(hotel, ["br", "bb", "rbb", "rbr", "rbrr"])
  expect first_disagreement(looped(), diaries) == (step(0, 2), step(3, 3))
}
