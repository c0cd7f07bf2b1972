// The puzzle sheet: the instructions, the diaries and a blank map.
import markup
import vectors { vec2 }
import unicode/wrapping
import ./art { at, label }
import ./clues { Clues }
import ./hotel { Diary }
import ./page { Block, Layout, column_width }
import ./puzzle { Recipe }
import ./ring { Ring, room_radius }
import ./strip
import ./wording

const name_width = 76.0
const steps_per_line = 9
const letters_per_line = 96.0
const gap = 12.0
const write_in_tip: Text = "The lines under the pictures are for room numbers."

// At this scale, a picture frame prints 9 mm wide, which is enough to draw in.
const least_scale = 0.91

const layout = Layout { arrange: page.stacked(_, gap), least_scale }

// Returns an SVG file for each page.
pub fn svgs(clues: Clues, recipe: Recipe) -> List<Text> {
  var blocks: List<Block> = [instructions_block(clues.room_count)]
  for index, diary in clues.diaries { blocks.push(diary_block(wording.guest_name(index), diary)) }
  blocks.push(map_block(Ring { room_count: clues.room_count }))
  layout.svgs("A puzzle in {clues.room_count} rooms", recipe, blocks)
}

fn instructions_block(room_count: Size) -> Block {
  var parts = List<Html>(), y = 0.0
  instructions = wording.instructions(room_count)
  lines = wrapping.at_spaces(instructions, letters_per_line, word => F64(word.size))
  for line in lines + [write_in_tip] {
    y += 21.0
    parts.push(at(vec2(column_width / 2.0, y), label(line, 15.0)))
  }

  Block { drawing: Html.join(parts), width: column_width, height: y + 16.0 }
}

fn diary_block(guest: Str, diary: Diary) -> Block {
  parts = [
    at(vec2(0.0, 27.0), name_label(guest)),
    at(vec2(name_width, 0.0), strip.draw(diary, steps_per_line, write_in)),
  ]

  Block {
    drawing: Html.join(parts),
    width: column_width,
    height: strip.height(diary, steps_per_line),
  }
}

fn map_block(rooms: Ring) -> Block {
  reach = rooms.radius() + room_radius + 12.0
  height = 2.0 * reach + 16.0
  parts = [
    at(vec2(column_width / 2.0, reach), blank_map(rooms)),
    at(vec2(column_width / 2.0, height), label(wording.numbering_tip, 14.0)),
  ]

  Block { drawing: Html.join(parts), width: column_width, height }
}

// A long name, such as "Guest 17", is made smaller so that it fits its column even in a wide font.
fn name_label(name: Str) -> Html {
  label(name, min(19.0, name_width / (0.62 * F64(name.size))), "start")
}

// A line for the puzzler to write a room's number on. The first room is given.
fn write_in(steps_taken: Size) -> Html {
  if steps_taken == 0 { return label(wording.room_name(0), 12.0) }
  """
    <path d="M-17 4h34" stroke="{art.faint}"/>
    """
}

// Each room has an empty frame, and two doors to draw arrows from.
fn blank_map(rooms: Ring) -> Html {
  var parts = List<Html>()
  for room in 0..rooms.room_count {
    parts.push(rooms.draw_room(room, art.empty_frame()))
    parts.push(rooms.draw_door(room, 0.55, :red))
    parts.push(rooms.draw_door(room, -0.55, :blue))
  }

  Html.join(parts)
}
