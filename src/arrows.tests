import random
import ./hotel { Room }
import ./puzzle { Recipe }
import ./ring { room_radius }
import ./wiring { RoomCount, HotelSize, wire }

fn wired(size: HotelSize, seed: u32) -> Hotel {
  var rng = random.new(seed)
  wire(size, edit rng)
}

// `wire` can lead a door of every room into the same one, but seldom does. Here the red doors tour
// the hotel, and any share of the blue doors lead to one room, which may have a loop too.
fn crowded(room_count: RoomCount, seed: u32) -> Hotel {
  var rng = random.new(seed), tour = List.filled_by(room_count, room => Size(room))
  rng.shuffle(edit tour)
  share = 1.3 * rng.float()
  rooms = List.filled_by(room_count, room => {
    red = tour[((tour.find(room) else panic("every room is toured")) + 1) % room_count]
    others = tour.filter(other => other != room and other != red)
    is_to_hub = red != tour[0] and rng.chance(if room == tour[0] { 0.3 } else { share })
    Room {
      picture: :sun,
      red,
      blue: if is_to_hub { tour[0] } else { others[rng.below(others.size)] },
    }
  })

  Hotel { rooms }
}

fn expect_clear_arrows(hotel: Hotel) {
  rooms = Ring { room_count: hotel.rooms.size }
  arrows = lay_out(hotel)
  expect Set.of(arrows.map(arrow => (arrow.from, arrow.door))).size == 2 * rooms.room_count

  for at, arrow in arrows {
    to = hotel.rooms[arrow.from].behind(arrow.door)
    expect (arrow.point(0.0) - rooms.center_of(arrow.from)).length() < room_radius + 2.0
    expect (arrow.tip - rooms.center_of(to)).length() < room_radius + 2.0

    line = List.filled_by(80, step => arrow.point(F64(step + 1) / 80.0))
    for room in 0..rooms.room_count {
      gap = if room == arrow.from or room == to { 0.0 } else { 12.0 }
      center = rooms.center_of(room)
      expect line.all(point => (point - center).length() > room_radius + gap)
    }

    // An arrow that crossed another's door or head would seem to start or end there.
    path = line + [arrow.curve[3].mix(arrow.tip, 0.5), arrow.tip]
    for other in arrows[..at] + arrows[at + 1..] {
      for bounds in other.end_bounds(rooms) {
        expect not path.any(point => bounds.overlaps(Bounds.around(point, 0.0, 0.0)))
      }
    }
  }
}

test "each arrow joins its own two rooms, and keeps clear of the rest" (
  size: HotelSize,
  seed: u32,
) {
  expect_clear_arrows(wired(size, seed))
}

test "arrows keep clear however many lead to one room" (room_count: RoomCount, seed: u32) {
  expect_clear_arrows(crowded(room_count, seed))
}

test "an arrow from a crowded wall keeps clear of the next room" {
  expect_clear_arrows(wired(HotelSize { rooms: 9, pictures: 2 }, 28))
}

test "an arrow into a room with eight ways in keeps clear of that room's doors" {
  recipe = Recipe { size: HotelSize { rooms: 10, pictures: 6 }, seed: 342821 }
  expect_clear_arrows(puzzle.make(recipe).answer)
}

test "no two ends of arrows cover each other" (size: HotelSize, seed: u32) {
  hotel = if each(false, true) { crowded(size.rooms, seed) } else { wired(size, seed) }
  ends = lay_out(hotel).flat_map(arrow => [
    (arrow.point(0.0), arrow.door_scale),
    (arrow.tip, (arrow.tip - arrow.point(1.0)).length() / head_size),
  ])

  for at, (end, scale) in ends {
    expect scale > 0.4
    expect ends[..at].all(((other, _)) => (end - other).length() > 18.0 * scale)
  }
}
