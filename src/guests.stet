// Sends guests through the hotel until their diaries pin it down.
part proofs/guests

import random { Rng }
import ./hotel { Diary, Door, Hotel, lobby }
import ./rivals { find_rival }
import ./rules {
  fits_all, has_nothing_spare, has_rival, is_rival, is_true, needs_diary, needs_last_step,
  without_last_step,
}
import ./walks { telling_walk }

// Returns diaries that leave no rival. The hotel's rooms must all be reachable, and have no twins.
pub fn gather(answer: Hotel, edit rng: Rng) -> List<Diary> {
  claim not has_rival(answer, result)

  var diaries = List<Diary>()
  while find_rival(answer, diaries) is some(rival) {
    diaries.push(answer.diary(walk_against(rival, answer, edit rng)))
  }

  diaries
}

// Returns a walk that rules the rival out. The guest strolls first, since the shortest such walks
// would never get far from the lobby, and the hotel wouldn't seem endless.
fn walk_against(rival: Hotel, answer: Hotel, edit rng: Rng) -> List<Door> {
  // `below` is promised to give the same numbers in later releases of Stet, and `between` isn't.
  stroll = List.filled_by(2 + rng.below(5), _ => Door.all[rng.below(2)])
  here = answer.route(stroll)[stroll.size]
  there = rival.route(stroll)[stroll.size]
  if telling_walk(answer, here, rival, there) is some(rest) { return stroll + rest }

  telling_walk(answer, lobby, rival, lobby) else panic("a map with no twins differs from any rival")
}

// Drops each diary that isn't needed, and then each last step. Fewer clues never rule out more
// maps, so what's needed once stays needed, and one pass is enough.
pub fn trim(answer: Hotel, edit diaries: List<Diary>) {
  claim if not has_rival(answer, old diaries) { not has_rival(answer, diaries) }
  claim has_nothing_spare(answer, diaries)

  for at in reverse 0..diaries.size {
    invariant every kept in at..diaries.size { needs_diary(answer, diaries, kept) }

    var fewer = diaries
    _ = fewer.remove(at)
    proof dropping_keeps_needs(answer, diaries, at)
    if find_rival(answer, fewer) is none { diaries = fewer }
  }

  for at in 0..diaries.size {
    loop {
      invariant every each in 0..diaries.size { needs_diary(answer, diaries, each) }
      invariant every done in 0..at { needs_last_step(answer, diaries, done) }

      var shorter = diaries
      if shorter[at].steps.pop() is none { break }
      if find_rival(answer, shorter) is not none { break }
      proof shortening_keeps_needs(answer, diaries, at, shorter)
      diaries = shorter
    }
  }
}
