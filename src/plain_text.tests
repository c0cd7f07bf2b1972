import ./hotel { Door }
import ./reading { icons_of }
import ./samples { at_every_size, diaries_of, ring }
import ./wiring { RoomCount, HotelSize }

const recipe = Recipe { size: HotelSize { rooms: 5, pictures: 3 }, seed: 1 }

fn blocks(text: Str) -> List<Str> { text.split_text("\n\n").list() }

// The lines of a table, with one space between its columns.
fn rows(block: Str) -> List<Text> { block.lines().map(line => line.words().list().join(" ")) }

// A guest's entry goes on in any lines that are indented.
fn unwrapped(block: Str) -> Text { block.replace("\n ", " ") }

fn fits_the_screen(text: Str) -> Bool { text.lines().all(line => line.size <= 80) }

fn number_of(room: Size) -> Text {
  if room == 0 { "Lobby" } else { "10{room}" }
}

// The sheet has a title, the instructions, the diaries, a blank map, a tip and the imprint.
fn expect_sheet_shows(clues: Clues) {
  text = sheet(clues, recipe)
  expect fits_the_screen(text)
  [_, instructions, diaries, map, _, _] = blocks(text) else panic("not a sheet")
  expect instructions.contains("just {clues.room_count} rooms")

  entries = unwrapped(diaries).lines()
  expect entries.size == clues.diaries.size
  for at, diary in clues.diaries {
    entry = entries[at].strip_prefix("{guest_name(at)} ") else panic("it's another guest's")
    expect entry.words().map(word => Text(word.trim_chars(ascii_set("->")))) == icons_of(diary)
  }

  blanks = List.filled_by(clues.room_count, room => "{number_of(room)} _____ _____ _____")
  expect rows(map)[1..] == blanks
}

test "the sheet shows any diaries in full, and a blank map" (
  room_count: RoomCount,
  first: Diary,
  rest: List<Diary>,
) {
  expect_sheet_shows(Clues { room_count, diaries: [first] + rest })
}

test "the sheet has room for more guests and longer walks than have been seen" {
  diaries = List.filled_by(100, guest => {
    ring().diary(List.filled_by(guest, step => Door.all[Int(step % 3 == 0)]))
  })

  expect_sheet_shows(Clues { room_count: 3, diaries })
}

// The answer has a title, the map, and each guest's route through it.
fn expect_answer_shows(made: Puzzle) {
  rooms = made.answer.rooms
  text = answer(made)
  expect fits_the_screen(text)
  [_, map, routes] = blocks(text) else panic("not an answer")
  expect rows(map)[1..] == List.filled_by(rooms.size, at => {
    room = rooms[at]
    "{number_of(at)} {room.picture} {number_of(room.red)} {number_of(room.blue)}"
  })

  expect rows(unwrapped(routes)) == List.filled_by(made.diaries.size, at => {
    var row = "{guest_name(at)} Lobby", here: Size = 0
    for step in made.diaries[at].steps {
      here = if step.door == :red { rooms[here].red } else { rooms[here].blue }
      row += " {number_of(here)}"
    }

    row
  })
}

test "at every size, the answer shows the map, and each guest's route through it" {
  at_every_size((_, made) => expect_answer_shows(made))
}

test "the answer shows routes of any length in full" (walks: List<List<Door>>) {
  enough = diaries_of(ring(), ["rrbrrr", "rbrr", "brr", "bb"])
  made = Puzzle.of(ring(), enough + walks.map(walk => ring().diary(walk)))
    else panic("more diaries can't spoil a puzzle")

  expect_answer_shows(made)
}

test "a long route in the answer fits in 80 columns" {
  expect_answer_shows(puzzle.make(Recipe { size: HotelSize { rooms: 7, pictures: 2 }, seed: 1295 }))
}
