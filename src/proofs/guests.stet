// Why one pass of trimming is enough: what's needed stays needed when other clues go.
part of guests

// A map that fits some diaries still fits if any are dropped or cut short.
proof fn rival_survives(answer: Hotel, more: [Diary], fewer: [Diary]) {
  require every diary in fewer {
    any whole in more { diary == whole or diary == without_last_step(whole) }
  }

  claim if has_rival(answer, more) { has_rival(answer, fewer) }

  prove every other: Hotel {
    if is_rival(other, answer, more) { is_rival(other, answer, fewer) }
  } by {
    prove every whole in more { is_true(without_last_step(whole), other) } by {
      stays_true(whole, other)
    }
  }
}

proof fn stays_true(diary: Diary, hotel: Hotel) {
  require is_true(diary, hotel)
  claim is_true(without_last_step(diary), hotel)
}

proof fn dropping_keeps_needs(answer: Hotel, diaries: [Diary], dropped: Int) {
  require 0 <= dropped < diaries.size
  claim every at in dropped..diaries.size - 1 {
    if needs_diary(answer, diaries, at + 1) { needs_diary(answer, diaries.without(dropped), at) }
  } by {
    // The map that showed a diary to be needed shows it still.
    rival_survives(answer, diaries.without(at + 1), diaries.without(dropped).without(at))
  }
}

proof fn shortening_keeps_needs(answer: Hotel, diaries: [Diary], cut: Int, shorter: [Diary]) {
  require 0 <= cut < diaries.size,
    shorter == diaries.with_item_at(cut, without_last_step(diaries[cut]))
  claim every at in 0..diaries.size {
    if needs_diary(answer, diaries, at) { needs_diary(answer, shorter, at) }
  } by {
    rival_survives(answer, diaries.without(at), shorter.without(at))
  }

  claim every at in 0..cut {
    if needs_last_step(answer, diaries, at) { needs_last_step(answer, shorter, at) }
  }
}
