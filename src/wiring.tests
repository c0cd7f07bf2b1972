import ./samples { hotel_of, ring }

test "a hotel has the rooms and pictures that were asked for" (size: HotelSize, seed: u32) {
  var rng = random.new(seed)
  hotel = wire(size, edit rng)
  expect hotel.rooms.size == size.rooms
  expect Set.of(hotel.rooms.map(room => room.picture)).size == size.pictures
}

test "the ring is worth mapping" {
  expect is_lively(ring()) and is_endless(ring()) and has_no_twins(ring())
}

test "two doors to one room are dull, and so are two loops" {
  expect not is_lively(hotel_of([(:sun, 1, 1), (:sun, 2, 0), (:moon, 0, 1)]))
  expect not is_lively(hotel_of([(:sun, 1, 0), (:sun, 2, 1), (:moon, 0, 1)]))
}

test "a wing with no way in or no way out isn't endless" {
  expect not is_endless(hotel_of([(:sun, 0, 1), (:moon, 0, 1), (:sun, 0, 1)]))
  expect not is_endless(hotel_of([(:sun, 1, 2), (:moon, 1, 2), (:sun, 2, 1)]))
}

test "rooms that no walk tells apart are twins" {
  expect not has_no_twins(hotel_of([(:moon, 1, 2), (:sun, 0, 2), (:sun, 0, 1)]))
}
