// Wires up the secret hotel.
import random { Rng }
import ./hotel { Hotel, Picture, Room }
import ./walks { telling_walk, walk_to }

pub type RoomCount = Int where 3 <= it <= 10
pub type PictureCount = Int where 2 <= it <= 6

// With a picture for each room, there would be nothing to work out.
pub data HotelSize { rooms: RoomCount, pictures: PictureCount } where pictures < rooms

// Returns a random hotel that's worth mapping.
pub fn wire(size: HotelSize, edit rng: Rng) -> Hotel {
  claim result.rooms.size == size.rooms

  loop {
    hotel = any_hotel(size, edit rng)
    if is_lively(hotel) and is_endless(hotel) and has_no_twins(hotel) { return hotel }
  }
}

// The pictures are shared out evenly, so that as few rooms as possible give themselves away.
fn any_hotel(size: HotelSize, edit rng: Rng) -> Hotel {
  claim result.rooms.size == size.rooms

  chosen = rng.sample(Picture.all, size.pictures)
  var pictures = List.filled_by(size.rooms, room => chosen[room % chosen.size])
  rng.shuffle(edit pictures)

  var rooms = List<Room>()
  for picture in pictures {
    rooms.push(Room { picture, red: rng.below(size.rooms), blue: rng.below(size.rooms) })
  }

  Hotel { rooms }
}

// The choice of door always matters, and at most one door leads back into its own room.
fn is_lively(hotel: Hotel) -> Bool {
  var loops = 0
  for at, room in hotel.rooms {
    if room.red == room.blue { return false }
    if room.red == at or room.blue == at { loops += 1 }
  }

  loops <= 1
}

// Every room can be reached from every other, so a guest is never shut in a wing.
fn is_endless(hotel: Hotel) -> Bool {
  for from in 0..hotel.rooms.size {
    for to in 0..hotel.rooms.size {
      if walk_to(hotel, from, room => room == to) is none { return false }
    }
  }

  true
}

// If no walk told two rooms apart, a smaller map that merged them would fit any diaries.
fn has_no_twins(hotel: Hotel) -> Bool {
  for one in 0..hotel.rooms.size {
    for other in 0..one {
      if telling_walk(hotel, one, hotel, other) is none { return false }
    }
  }

  true
}
