import ./samples { diaries_of, hotel_of, ring, step }
import ./sketch { Exit }

const lobby_red = Exit { room: 0, door: :red }

// Guests go round a red loop for as long as they see suns, and then wait at the blue door.
fn looped() -> Sketch { Sketch.of_lobby(:sun).with_door(lobby_red, 0) }

test "guests clash if they wait at one door, and then take the same doors to different pictures" {
  expect first_disagreement(looped(), diaries_of(ring(), ["b", "rb"])) == (step(0, 1), step(1, 2))
  expect first_disagreement(Sketch.of_lobby(:sun), diaries_of(ring(), ["b", "rb"])) is none

  // Here they agree about the room behind the blue door, and only differ a step later.
  deeper = hotel_of([(:sun, 1, 2), (:sun, 0, 3), (:tree, 0, 4), (:tree, 4, 0), (:moon, 0, 1)])
  expect first_disagreement(looped(), diaries_of(deeper, ["br", "rbr"])) == (step(0, 2), step(1, 3))
  expect first_disagreement(looped(), diaries_of(deeper, ["br", "rb"])) is none
  expect first_disagreement(looped(), diaries_of(deeper, ["bb", "rbr"])) is none
}

test "the first guest who disagrees is named, with their first partner" {
  hotel = hotel_of([(:sun, 1, 2), (:sun, 0, 3), (:tree, 0, 4), (:tree, 4, 0), (:moon, 0, 1)])

  // The second and third guests disagree too, but the first guest comes before them.
  diaries = diaries_of(hotel, ["br", "bb", "rbb", "rbr", "rbrr"])
  expect first_disagreement(looped(), diaries) == (step(0, 2), step(3, 3))
}

fn ring_clues(room_count: Size, walks: [Str]) -> Clues {
  Clues { room_count, diaries: diaries_of(ring(), walks) }
}

test "each picture that's in a diary and isn't drawn counts as one more room" {
  two_suns = Sketch.of_lobby(:sun).with_new_room(lobby_red, :sun)
  expect find_clash(two_suns, ring_clues(2, ["r"])) is none
  expect find_clash(two_suns, ring_clues(2, ["r", "bb"])) == :too_many_rooms
  expect find_clash(two_suns, ring_clues(3, ["r", "bb"])) is none
}

test "too many rooms comes before a wrong picture, and that before a disagreement" {
  walks = ["b", "rb", "rrrrr", "rr"]
  expect find_clash(looped(), ring_clues(1, walks)) == :too_many_rooms
  expect find_clash(looped(), ring_clues(3, walks)) == :wrong_picture(step(2, 2))
  expect find_clash(looped(), ring_clues(3, walks[..2])) == :disagreement(step(0, 1), step(1, 2))
}
