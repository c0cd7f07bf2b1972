// One guest's walk, traced over the real map.
import markup
import ./arrows { Arrow }
import ./art { framed }
import ./badges { Badge }
import ./bounds { Bounds }
import ./hotel { Diary, Hotel }
import ./notes { Drawn }
import ./ring { Ring }
import ./step_numbers { NumberedArrow, number_arrows }

const highlighter = "#ffeb99"
const highlighter_width = 20.0

// Highlights the doors that the guest took, and numbers each with its steps. The rest are gray.
// `units_per_point` is the length on the map that prints as one point.
pub fn draw(
  answer: Hotel,
  arrows: [Arrow],
  diary: Diary,
  rooms: Ring,
  units_per_point: F64,
) -> Html {
  route = answer.route(diary.doors())
  numbered = number_arrows(arrows, route, diary)
  taken = numbered.filter(each => each.is_taken())
  not_taken = numbered.filter(each => not each.is_taken())

  // Each layer is painted over those before it.
  Html.join([
    Html.join(taken.map(each => each.arrow.line(highlighter, highlighter_width))),
    Html.join(not_taken.map(each => each.arrow.faint())),
    draw_rooms(answer, route, rooms),
    Html.join(taken.map(each => each.arrow.bold(rooms))),
    draw_step_numbers(taken, arrows, rooms, units_per_point),
  ])
}

fn draw_rooms(answer: Hotel, route: [Size], rooms: Ring) -> Html {
  Html.join(List.filled_by(answer.rooms.size, room => {
    fill = if route.has(room) { highlighter } else { "#fff" }
    rooms.draw_room(room, framed(answer.rooms[room].picture), fill)
  }))
}

// An arrow's steps go in a badge on it, or else in a note near it.
fn draw_step_numbers(
  taken: [NumberedArrow],
  arrows: [Arrow],
  rooms: Ring,
  units_per_point: F64,
) -> Html {
  placed = badges.lay_out(taken, rooms.bounds(), needed_for_walk(taken, rooms), units_per_point)
  drawn = drawn_before_notes(arrows, placed.badges, rooms)
  all_notes = notes.lay_out(placed.crowded, drawn, units_per_point)
  Html.join(placed.badges.map(badge => badge.draw()) + all_notes.map(note => note.draw()))
}

// A badge has to stand on its arrow, where there's little space. So it keeps clear only of what's
// needed to follow the walk, and may cover a room's wall or the ends of a gray arrow.
fn needed_for_walk(taken: [NumberedArrow], rooms: Ring) -> List<Bounds> {
  List.filled_by(rooms.room_count, room => rooms.contents_bounds(room))
    + taken.flat_map(each => each.arrow.end_bounds(rooms))
}

// A note can stand anywhere, so it keeps clear of more: whole rooms, and the ends of every arrow.
fn drawn_before_notes(arrows: [Arrow], placed: [Badge], rooms: Ring) -> Drawn {
  Drawn {
    map: rooms.bounds(),
    keep_clear: List.filled_by(rooms.room_count, room => rooms.room_bounds(room))
      + arrows.flat_map(arrow => arrow.end_bounds(rooms))
      + placed.map(badge => badge.bounds()),
    arrow_lines: arrows
      .flat_map(arrow => arrow.points())
      .map(point => Bounds.around(point, highlighter_width, highlighter_width)),
  }
}
