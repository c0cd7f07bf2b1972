// Hotels and walks that several test files use.
import ./clashes { GuestStep }
import ./hotel { Diary, Door, Hotel, Picture, Room }
import ./puzzle { Puzzle, Recipe, make }
import ./wiring { HotelSize }

// A guest strolls through at most 6 doors, and then a shortest
// walk tells two maps of n rooms apart within 2n - 2 more.
pub const longest_diary = 24

pub type Length = Int where 0 <= it <= longest_diary

pub fn hotel_of(rooms: [(Picture, Size, Size)]) -> Hotel {
  Hotel { rooms: rooms.map(((picture, red, blue)) => Room { picture, red, blue }) }
}

// Red doors go round a ring of three rooms. Two of them have a sun, and look alike.
pub fn ring() -> Hotel { hotel_of([(:sun, 1, 2), (:sun, 2, 0), (:moon, 0, 2)]) }

// Reads a walk such as "rrb".
pub fn doors(walk: Str) -> List<Door> {
  walk.bytes.map(letter => if letter == 'r' { Door.red } else { Door.blue })
}

pub fn diaries_of(hotel: Hotel, walks: [Str]) -> List<Diary> {
  walks.map(walk => hotel.diary(doors(walk)))
}

pub fn step(guest: Size, number: Size) -> GuestStep { GuestStep { guest, number } }

// Every set of diaries that has one diary or one last step fewer.
pub fn thinner(diaries: [Diary]) -> List<List<Diary>> {
  var sets = List<List<Diary>>()
  for at, diary in diaries {
    shorter = Diary { ..diary, steps: diary.steps[..diary.steps.size - 1] }
    sets.push(diaries[..at] + diaries[at + 1..])
    sets.push(diaries[..at] + [shorter] + diaries[at + 1..])
  }

  sets
}

// Calls `check` with a puzzle of each size that the program takes.
pub fn at_every_size(check: fn(HotelSize, Puzzle)) {
  rooms = each(3..=10)
  pictures = each(2..=6)
  if pictures >= rooms { return }
  size = HotelSize { rooms, pictures }
  check(size, make(Recipe { size, seed: each(1, 2) }))
}
