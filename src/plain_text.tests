import ./hotel { Door }
import ./reading { icons_of }
import ./samples { at_every_size, ring }
import ./wiring { RoomCount, Scale }

const recipe = Recipe { scale: Scale { rooms: 5, pictures: 3 }, seed: 1 }

fn blocks(text: Str) -> List<Str> { text.split_text("\n\n").list() }

// The lines of a table, with one space between its columns.
fn rows(block: Str) -> List<Text> { block.lines().map(line => line.words().list().join(" ")) }

fn number_of(room: Size) -> Text {
  if room == 0 { "Lobby" } else { "10{room}" }
}

// The sheet has a title, the instructions, the diaries, a blank map, a tip and the imprint.
fn expect_sheet_shows(clues: Clues) {
  [_, instructions, diaries, map, _, _] = blocks(sheet(clues, recipe)) else panic("not a sheet")
  expect instructions.contains("just {clues.room_count} rooms")

  // A diary goes on in any lines that are indented.
  entries = diaries.replace("\n ", " ").lines()
  expect entries.size == clues.diaries.size
  for at, diary in clues.diaries {
    entry = entries[at].strip_prefix("{guest_name(at)} ") else panic("it's another guest's")
    expect entry.words().map(word => Text(word.trim_chars(ascii_set("->")))) == icons_of(diary)
  }

  blanks = List.filled_by(clues.room_count, room => "{number_of(room)} _____ _____ _____")
  expect rows(map)[1..] == blanks
}

test "the sheet shows any diaries in full, and a blank map" (
  room_count: RoomCount,
  first: Diary,
  rest: List<Diary>,
) {
  expect_sheet_shows(Clues { room_count, diaries: [first] + rest })
}

test "the sheet has room for more guests and longer walks than have been seen" {
  diaries = List.filled_by(100, guest => {
    ring().diary(List.filled_by(guest, step => Door.all[Int(step % 3 == 0)]))
  })

  expect_sheet_shows(Clues { room_count: 3, diaries })
}

test "at every size, the key shows the answer, and each guest's route through it" {
  at_every_size((_, made) => {
    rooms = made.answer.rooms
    [_, map, routes] = blocks(key(made)) else panic("not a key")
    expect rows(map)[1..] == List.filled_by(rooms.size, at => {
      room = rooms[at]
      "{number_of(at)} {room.picture} {number_of(room.red)} {number_of(room.blue)}"
    })

    expect rows(routes) == List.filled_by(made.diaries.size, at => {
      var row = "{guest_name(at)} Lobby", here: Size = 0
      for step in made.diaries[at].steps {
        here = if step.door == :red { rooms[here].red } else { rooms[here].blue }
        row += " {number_of(here)}"
      }

      row
    })
  })
}

test "a long route in the answer fits in 80 columns" {
  made = puzzle.make(Recipe { scale: Scale { rooms: 7, pictures: 2 }, seed: 1295 })
  expect key(made).lines().all(line => line.size <= 80)
}
