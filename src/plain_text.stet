// The puzzle, its answer and its solution, as text for a terminal or an e-mail.
import unicode
import unicode/wrapping
import ./clues { Clues }
import ./explanation
import ./hotel { Diary, Hotel }
import ./puzzle { Puzzle, Recipe }
import ./solution { Move }
import ./wording { guest_name, room_name }

const page_width = 80
const steps_per_line = 5
const name_width = 9

pub fn sheet(clues: Clues, recipe: Recipe) -> Text {
  var text = "{wording.title}\n\n{paragraph(wording.instructions(clues.room_count))}\n"
  for at, diary in clues.diaries { text += diary_lines(guest_name(at), diary) }
  blanks: List<List<Text>> =
    List.filled_by(clues.room_count, room => [room_name(room), "_____", "_____", "_____"])
  text + "\n{map_table(blanks)}\n{paragraph(wording.numbering_tip)}\n{wording.imprint(recipe)}\n"
}

pub fn answer(puzzle: Puzzle) -> Text {
  map = puzzle.answer
  rows: List<List<Text>> = List.filled_by(map.rooms.size, at => {
    room = map.rooms[at]
    [room_name(at), room.picture.name, room_name(room.red), room_name(room.blue)]
  })

  var text = "Answer\n\n{map_table(rows)}\n"
  for at, diary in puzzle.diaries { text += route_lines(guest_name(at), map, diary) }
  text
}

pub fn solution(moves: [Move]) -> Text {
  lines = moves.flat_map(move => [explanation.move_line(move)] + explanation.reason_lines(move))
  "{explanation.heading(moves)}\n\n{explanation.legend.join("\n")}\n\n{lines.join("\n")}\n"
}

// `indent` is the column that the words start in, and that each later line is indented to.
fn paragraph(words: Str, indent: Int = 0) -> Text {
  lines = wrapping.at_spaces(words, F64(page_width - indent), word => F64(word.size))
  lines.join("\n" + " ".repeat(indent)) + "\n"
}

// Even a name that fills the column has a space after it.
fn name_column(guest: Str) -> Text { "{guest} ".pad_end(name_width) }

fn diary_lines(guest: Str, diary: Diary) -> Text {
  var text = name_column(guest) + diary.lobby_picture.name
  for at, step in diary.steps {
    if at > 0 and at % steps_per_line == 0 {
      text += "\n" + " ".repeat(name_width + diary.lobby_picture.name.size)
    }

    text += " -{step.door}-> {step.picture}"
  }

  text + "\n"
}

fn route_lines(guest: Str, map: Hotel, diary: Diary) -> Text {
  name = name_column(guest)
  name + paragraph(map.route(diary.doors()).map(room_name).join(" "), indent: name.size)
}

fn map_table(rows: [List<Text>]) -> Text {
  heading: List<Text> = ["Room", "Picture", "Red door to", "Blue door to"]
  unicode.format_table([heading] + rows, [])
}
