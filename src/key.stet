// The key: the real map.
import markup
import vectors { vec2 }
import ./arrows { Arrow }
import ./art { at, color, framed, label }
import ./hotel { Hotel }
import ./page
import ./puzzle { Puzzle, Recipe }
import ./ring { Ring, room_radius }

const panel_width = 400.0

pub fn svg(made: Puzzle, recipe: Recipe) -> Text {
  body = fitted(made.answer, whole_map(made.answer, arrows.lay_out(made.answer)))
  page.svg("The key", recipe, panel_width, panel_width, body)
}

// Shrinks a map into a panel's square, with space for a loop outside any room.
fn fitted(answer: Hotel, map: Html) -> Html {
  reach = Ring { room_count: answer.rooms.size }.radius() + room_radius + 56.0
  at(vec2(panel_width / 2.0, panel_width / 2.0), map, scale: panel_width / (2.0 * reach))
}

fn whole_map(answer: Hotel, all: [Arrow]) -> Html {
  rooms = Ring { room_count: answer.rooms.size }
  var parts = List<Html>()
  for index, room in answer.rooms { parts.push(rooms.draw_room(index, framed(room.picture))) }
  for arrow in all { parts.push(bold_arrow(arrow, rooms)) }
  Html.join(parts)
}

fn bold_arrow(arrow: Arrow, rooms: Ring) -> Html {
  Html.join([
    arrow.line(color(arrow.door), 3.5),
    arrow.head(color(arrow.door)),
    rooms.draw_door(arrow.from, arrow.angle, arrow.door),
  ])
}
