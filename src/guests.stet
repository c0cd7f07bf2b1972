// Sends guests through the hotel until their diaries pin it down.
import random { Rng }
import ./hotel { Diary, Door, Hotel, lobby }
import ./rivals { find_rival }
import ./walks { telling_walk }

// Returns diaries that leave no rival. The hotel's rooms must all be reachable, and have no twins.
pub fn gather(answer: Hotel, edit rng: Rng) -> List<Diary> {
  var diaries = List<Diary>()
  while find_rival(answer, diaries) is some(rival) {
    diaries.push(answer.diary(walk_against(rival, answer, edit rng)))
  }

  diaries
}

// Returns a walk that rules the rival out. The guest strolls first, since the shortest such walks
// would never get far from the lobby, and the hotel wouldn't seem endless.
fn walk_against(rival: Hotel, answer: Hotel, edit rng: Rng) -> List<Door> {
  // `below` is promised to give the same numbers in later releases of Stet, and `between` isn't.
  stroll = List.filled_by(2 + rng.below(5), _ => Door.all[rng.below(2)])
  here = answer.route(stroll)[stroll.size]
  there = rival.route(stroll)[stroll.size]
  if telling_walk(answer, here, rival, there) is some(rest) { return stroll + rest }

  telling_walk(answer, lobby, rival, lobby) else panic("a map with no twins differs from any rival")
}

// Drops each diary that isn't needed, and then each last step. Fewer clues never rule out more
// maps, so what's needed once stays needed, and one pass is enough.
pub fn trim(answer: Hotel, edit diaries: List<Diary>) {
  for at in reverse 0..diaries.size {
    var fewer = diaries
    _ = fewer.remove(at)
    if find_rival(answer, fewer) is none { diaries = fewer }
  }

  for at in 0..diaries.size {
    loop {
      var shorter = diaries
      if shorter[at].steps.pop() is none or find_rival(answer, shorter) is not none { break }
      diaries = shorter
    }
  }
}
