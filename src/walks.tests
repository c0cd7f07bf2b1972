import ./samples { doors, hotel_of, ring }

test "the walk to a room is a shortest one" {
  expect walk_to(ring(), 0, room => room == 0) == some([])
  expect walk_to(ring(), 0, room => room == 2) == doors("b")
  expect walk_to(ring(), 2, room => room == 1) == doors("rr")
}

test "there's no walk out of a trap" {
  expect walk_to(hotel_of([(:sun, 1, 0), (:moon, 1, 1)]), 1, room => room == 0) is none
}

test "rooms that look alike are told apart by what's behind their doors" {
  expect telling_walk(ring(), 0, ring(), 2) == some([])
  expect telling_walk(ring(), 0, ring(), 1) == doors("r")

  rival = hotel_of([(:sun, 1, 2), (:sun, 2, 1), (:moon, 0, 2)])
  expect telling_walk(ring(), 0, rival, 0) == doors("rbr")
}

test "nothing tells a map from a larger one that only repeats it" {
  once = hotel_of([(:sun, 1, 0), (:moon, 0, 1)])
  twice = hotel_of([(:sun, 1, 2), (:moon, 2, 3), (:sun, 3, 0), (:moon, 0, 1)])
  expect telling_walk(once, 0, twice, 0) is none
}
