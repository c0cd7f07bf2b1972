// The puzzle without its answer.
import ./hotel { Diary, Hotel }
import ./rules { fits_all }

// What a puzzler is told. The puzzle sheet is made from this, so that it isn't handed the answer.
pub data Clues { room_count: Size, diaries: List<Diary> }

// The map fits the diaries, and hasn't too many rooms.
pub spec fn is_possible(hotel: Hotel, clues: Clues) -> Bool {
  hotel.rooms.size <= clues.room_count and fits_all(hotel, clues.diaries)
}
