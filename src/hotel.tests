import ./samples { diaries_of, doors, ring }

test "a walk starts in the lobby, and follows the doors" {
  expect ring().route([]) == [0]
  expect ring().route(doors("rrbrb")) == [0, 1, 2, 2, 0, 2]
}

test "a diary has the lobby's picture, and the one behind each door" {
  expect ring().diary(doors("rrb")) == Diary {
    lobby_picture: :sun,
    steps: [
      Step { door: :red, picture: :sun },
      Step { door: :red, picture: :moon },
      Step { door: :blue, picture: :moon },
    ],
  }
}

test "a hotel fits its own diaries" (walk: List<Door>) { expect ring().fits(ring().diary(walk)) }

test "one wrong picture spoils the fit, wherever it is" {
  var diary = ring().diary(doors("rrb"))
  expect not ring().fits(Diary { ..diary, lobby_picture: :moon })

  diary.steps[each(0..3)].picture = :fish
  expect not ring().fits(diary)
}

test "a door is used only by leaving through it" {
  expect ring().is_every_door_used(diaries_of(ring(), ["rrbr", "rbb"]))
  expect not ring().is_every_door_used(diaries_of(ring(), ["rrbr", "rb"]))
  expect not ring().is_every_door_used(diaries_of(ring(), ["rrb", "rbb"]))
  expect not ring().is_every_door_used([])
}
