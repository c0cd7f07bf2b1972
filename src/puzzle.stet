// A finished puzzle. Each one comes from `Puzzle.of`, which checks it, and can then only have its
// pictures swapped.
part proofs/puzzle, proofs/swapping

import random
import ./clues { Clues }
import ./guests
import ./hotel { Diary, Door, Hotel, Picture, Room, lobby }
import ./rivals { find_rival }
import ./rules {
  fits_all, has_nothing_spare, has_rival, has_same_doors, is_rival, is_same_map, is_true,
  needs_diary, needs_last_step, room_after, same_map_is_transitive, takes_same_doors, uses_door,
  uses_every_door, without_last_step,
}
import ./wiring { HotelSize, wire }

pub type Level = easy | medium | hard

// All that it takes to make the same puzzle again. A level only says how the seed is chosen, which
// `levels.search` does, so `make` ignores it.
pub data Recipe { size: HotelSize, seed: u32, lobby_picture: Picture? = none, level: Level? = none }

pub type Puzzle { pub readonly answer: Hotel, pub readonly diaries: List<Diary> }
  // The diaries are true of the answer, and use each of its doors.
  claim fits_all(@answer, @diaries)
  claim uses_every_door(@diaries, @answer)

  // No smaller map fits, and a map of the same size fits only if it's the answer, renamed.
  claim every other: Hotel {
    if fits_all(other, @diaries) { other.rooms.size >= @answer.rooms.size }
  }
  claim every other: Hotel {
    if fits_all(other, @diaries) and other.rooms.size == @answer.rooms.size {
      is_same_map(@answer, other)
    }
  }

pub fn Puzzle.of(answer: Hotel, diaries: [Diary]) -> Puzzle? {
  if not diaries.all(diary => answer.fits(diary)) { return none }
  if not answer.is_every_door_used(diaries) { return none }
  if find_rival(answer, diaries) is not none { return none }
  Puzzle { answer, diaries }
}

pub fn Puzzle.clues(self) -> Clues { Clues { room_count: @answer.rooms.size, diaries: @diaries } }

// The two have the same doors and walks, and rooms look alike in one just if they do in the other.
spec fn Puzzle.is_like(self, other: Puzzle) -> Bool {
  has_same_doors(@answer, other.answer)
    and @diaries.size == other.diaries.size
    and (every at, diary in @diaries { takes_same_doors(diary, other.diaries[at]) })
    and every i, one in @answer.rooms {
      every j, another in @answer.rooms {
        (one.picture == another.picture)
          == (other.answer.rooms[i].picture == other.answer.rooms[j].picture)
      }
    }
}

// Hangs the picture in the lobby, and in every room that looks like it. Any room that had the
// picture already gets the lobby's old one. If it kept its own, it would look like the lobby too,
// and other maps could fit the diaries.
fn Puzzle.with_lobby_picture(self, picture: Picture) -> Puzzle {
  claim result.is_like(self)
  claim if has_nothing_spare(@answer, @diaries) { has_nothing_spare(result.answer, result.diaries) }
  claim result.answer.rooms[0].picture == picture

  // A room that had neither picture keeps its own.
  claim every at, room in @answer.rooms {
    if room.picture != picture and room.picture != @answer.rooms[0].picture {
      result.answer.rooms[at].picture == room.picture
    }
  }

  usual = @answer.rooms[lobby].picture
  proof swapping_keeps_puzzle(self, usual, picture)
  Puzzle {
    answer: @answer.swapped(usual, picture),
    diaries: @diaries.map(diary => diary.swapped(usual, picture)),
  }
}

// It may not read the clock or anything else outside, so the puzzle depends on the recipe alone.
pub fn make(recipe: Recipe) -> Puzzle uses nothing {
  claim result.answer.rooms.size == recipe.size.rooms
  claim has_nothing_spare(result.answer, result.diaries)

  // The lobby has the chosen picture, and every diary starts with it.
  claim if recipe.lobby_picture is some(picture) {
    result.answer.rooms[0].picture == picture
      and every diary in result.diaries { diary.lobby_picture == picture }
  }

  // Only the pictures differ from the seed's usual puzzle, and only if the lobby's has to.
  claim result.is_like(usual_puzzle(recipe.size, recipe.seed))
  claim if recipe.lobby_picture is none
      or recipe.lobby_picture == usual_puzzle(recipe.size, recipe.seed).answer.rooms[0].picture {
    result == usual_puzzle(recipe.size, recipe.seed)
  }

  usual = usual_puzzle(recipe.size, recipe.seed)
  if recipe.lobby_picture is some(picture) { usual.with_lobby_picture(picture) } else { usual }
}

fn usual_puzzle(size: HotelSize, seed: u32) -> Puzzle {
  claim result.answer.rooms.size == size.rooms
  claim has_nothing_spare(result.answer, result.diaries)

  var rng = random.new(seed)
  secret = wire(size, edit rng)
  var diaries = guests.gather(secret, edit rng)
  guests.trim(secret, edit diaries)
  spec trimmed = diaries
  diaries.sort_by(diary => diary.steps.size)
  proof order_is_ignored(secret, trimmed, diaries)

  made = Puzzle.of(in_order_of_visits(secret, diaries), diaries)
    else panic("the diaries pin the hotel down")

  // The renumbered map fits, and the secret one has no rival, so they're the same map.
  prove is_same_map(secret, made.answer)
  proof names_are_ignored(secret, made.answer, diaries)
  made
}

// Numbers the rooms in the order that the diaries first enter them, as a puzzler is likely to.
fn in_order_of_visits(secret: Hotel, diaries: [Diary]) -> Hotel {
  claim result.rooms.size == secret.rooms.size

  visits = diaries.flat_map(diary => secret.route(diary.doors()))
  rooms = List.filled_by(secret.rooms.size, room => Size(room))
  order = rooms.sorted_by(room => visits.find(room) else panic("every room is visited"))
  names = rooms.map(room => order.find(room) else panic("sorting keeps every room"))
  renamed = order.map(at => {
    room = secret.rooms[at]
    Room { picture: room.picture, red: names[room.red], blue: names[room.blue] }
  })

  Hotel { rooms: renamed }
}
