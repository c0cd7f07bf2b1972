import ./model
import ./samples { at_every_size, diaries_of, hotel_of, ring, thinner }

type SmallSize = HotelSize where it.rooms <= 7

test "a puzzle's diaries are true, use every door, and meet the rooms in order" (
  size: SmallSize,
  seed: u32,
) {
  puzzle = make(Recipe { size, seed })
  rooms = puzzle.answer.rooms
  expect rooms.size == size.rooms and model.fits(rooms, puzzle.diaries)

  var used = Set<(Size, Bool)>(), newest = 0
  for diary in puzzle.diaries {
    var here: Size = 0
    for step in diary.steps {
      used.add((here, step.door == :red))
      here = if step.door == :red { rooms[here].red } else { rooms[here].blue }
      expect here <= newest + 1
      newest = max(newest, here)
    }
  }

  expect used.size == 2 * size.rooms
}

test "by trying every map, a puzzle of four rooms has one answer" {
  puzzle = make(Recipe { size: HotelSize { rooms: 4, pictures: 2 }, seed: each(1, 2, 3) })
  expect not model.has_rival(puzzle.answer, puzzle.diaries)
}

// The program's own search suggests each other map, and the model judges it.
test "at every size, another map fits without any one diary or last step" {
  at_every_size((size, puzzle) => {
    answer = puzzle.answer
    for fewer in thinner(puzzle.diaries) {
      other = find_rival(answer, fewer) else panic("a clue was spare")
      expect other.rooms.size <= size.rooms and model.fits(other.rooms, fewer)
      expect not model.fits(other.rooms, puzzle.diaries)
    }
  })
}

test "at every size, the pictures are shared out evenly" {
  at_every_size((size, puzzle) => {
    counts = Picture.all
      .map(picture => puzzle.answer.rooms.count(room => room.picture == picture))
      .filter(count => count > 0)

    expect counts.size == size.pictures
    expect counts.all(one => counts.all(other => one <= other + 1))
  })
}

test "at every size, a room's doors differ, at most one loops, and no guest is shut in" {
  at_every_size((_, puzzle) => {
    rooms = puzzle.answer.rooms
    expect rooms.all(room => room.red != room.blue)

    var loops = 0
    for at, room in rooms {
      loops += [room.red, room.blue].count(to => to == at)
      expect model.reachable(rooms, at).size == rooms.size
    }

    expect loops <= 1
  })
}

test "at every size, the diaries are listed shortest first" {
  at_every_size((_, puzzle) => {
    expect puzzle.diaries.map(diary => diary.steps.size).is_sorted()
  })
}

fn pictures_with_lobby(picture: Picture) -> List<Picture> {
  recipe = Recipe { size: HotelSize { rooms: 5, pictures: 3 }, seed: 1, lobby_picture: picture }
  make(recipe).answer.rooms.map(room => room.picture)
}

test "the chosen picture replaces the lobby's, wherever that hung" {
  expect pictures_with_lobby(:moon) == [:moon, :tree, :moon, :sun, :tree]
  expect pictures_with_lobby(:bell) == [:bell, :tree, :bell, :sun, :tree]
}

test "rooms that had the chosen picture get the lobby's old one" {
  expect pictures_with_lobby(:sun) == [:sun, :tree, :sun, :moon, :tree]
  expect pictures_with_lobby(:tree) == [:tree, :moon, :tree, :sun, :moon]
}

test "at every size, any picture can hang in the lobby, and the puzzle is still sound" {
  at_every_size((_, usual) => {
    for picture in Picture.all {
      puzzle = usual.with_lobby_picture(picture)
      expect puzzle.answer.rooms[0].picture == picture
      expect model.fits(puzzle.answer.rooms, puzzle.diaries)
      expect Puzzle.of(puzzle.answer, puzzle.diaries) == puzzle
    }
  })
}

test "only a sound puzzle is accepted" {
  enough = diaries_of(ring(), ["rrbrrr", "rbrr", "brr", "bb"])
  expect Puzzle.of(ring(), enough) is not none
  expect Puzzle.of(ring(), diaries_of(ring(), ["rrbr", "rbb"])) is none
  expect Puzzle.of(ring(), []) is none

  // No map fits a lie, so the answer has no rival, and must still be refused.
  expect Puzzle.of(ring(), enough + [Diary { lobby_picture: :fish, steps: [] }]) is none

  // Nor has one room a rival, even though a door is never used.
  single = hotel_of([(:sun, 0, 0)])
  expect Puzzle.of(single, diaries_of(single, ["r"])) is none

  // A room that can't be reached is refused before the search, which couldn't name it.
  walled_off = hotel_of([(:sun, 0, 0), (:moon, 0, 1)])
  expect Puzzle.of(walled_off, diaries_of(walled_off, ["rb"])) is none
}
