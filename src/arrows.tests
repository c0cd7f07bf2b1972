import random
import ./puzzle { Recipe }
import ./ring { room_radius }
import ./wiring { Scale, wire }

fn expect_clear_arrows(scale: Scale, seed: u32) {
  var rng = random.new(seed)
  hotel = wire(scale, edit rng)
  rooms = Ring { room_count: scale.rooms }
  arrows = lay_out(hotel)
  expect Set.of(arrows.map(arrow => (arrow.from, arrow.door))).size == 2 * scale.rooms

  for arrow in arrows {
    to = hotel.rooms[arrow.from].behind(arrow.door)
    expect (arrow.point(0.0) - rooms.center_of(arrow.from)).length() < room_radius + 2.0
    expect (arrow.tip - rooms.center_of(to)).length() < room_radius + 2.0
    for room in 0..scale.rooms {
      gap = if room == arrow.from or room == to { 0.0 } else { 12.0 }
      for step in 1..=20 {
        expect (arrow.point(F64(step) / 20.0) - rooms.center_of(room)).length() > room_radius + gap
      }
    }
  }
}

test "each arrow joins its own two rooms, and keeps clear of the rest" (scale: Scale, seed: u32) {
  expect_clear_arrows(scale, seed)
}

test "an arrow from a crowded wall keeps clear of the next room" {
  expect_clear_arrows(Scale { rooms: 9, pictures: 2 }, 28)
}

test "no two ends of arrows cover each other" (scale: Scale, seed: u32) {
  var rng = random.new(seed)
  ends = lay_out(wire(scale, edit rng)).flat_map(arrow => [arrow.point(0.0), arrow.tip])
  for at, end in ends {
    expect ends[..at].all(other => (end - other).length() > 18.0)
  }
}

test "an arrow into a room with eight ways in keeps clear of that room's doors" {
  hotel = puzzle.make(Recipe { scale: Scale { rooms: 10, pictures: 6 }, seed: 342821 }).answer
  arrows = lay_out(hotel)
  door = Ring { room_count: 10 }.door_bounds(2, arrows[5].angle)
  for step in 0..=80 {
    expect not door.overlaps(Bounds.around(arrows[19].point(F64(step) / 80.0), 0.0, 0.0))
  }
}
