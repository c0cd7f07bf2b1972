// One guest's walk, traced over the real map.
import markup
import vectors { vec2 }
import ./arrows { Arrow }
import ./art { Point, at, color, framed, label, number }
import ./bounds { Bounds }
import ./hotel { Diary, Door, Hotel }
import ./notes { Drawn }
import ./ring { Ring }

const highlighter = "#ffeb99"
const highlighter_width = 20.0
const badge_height = 28.0
const number_size = 18.0

// Numbers that would print smaller than this go in a note.
const least_points = 4.0

// Where a badge may go along its arrow, and the sizes that it may have, each with the best first.
const badge_places = [0.55, 0.48, 0.62, 0.41, 0.69, 0.34, 0.76, 0.27, 0.83, 0.2]
const badge_scales = [1.0, 0.9, 0.8, 0.7, 0.6, 0.5]

// The numbers of the steps that go through one door.
data Badge { numbers: Text, door: Door, place: Point, scale: F64 }

// Highlights the doors that the guest took, and numbers each with its steps. The rest are gray.
// `point` is the length on the map that prints as one point.
pub fn draw(answer: Hotel, arrows: [Arrow], diary: Diary, rooms: Ring, point: F64) -> Html {
  route = answer.route(diary.doors())
  var under = List<Html>(), over = List<Html>(), badges = List<Badge>()
  var crowded = List<(Arrow, List<Int>)>()
  taken = arrows.filter(arrow => not steps_through(arrow, route, diary).is_empty())

  for arrow in taken { under.push(arrow.line(highlighter, highlighter_width)) }
  for arrow in arrows {
    steps = steps_through(arrow, route, diary)
    if steps.is_empty() {
      under += [arrow.line(art.faint, 1.5), arrow.head(art.faint)]
    } else {
      over.push(arrow.bold(rooms))
      match place_badge(steps, arrow, taken, badges, rooms, point) {
        some(badge) => badges.push(badge)
        none => crowded.push((arrow, steps))
      }
    }
  }

  for index, room in answer.rooms {
    fill = if route.has(index) { highlighter } else { "#fff" }
    under.push(rooms.draw_room(index, framed(room.picture), fill))
  }

  all_notes = notes.lay_out(crowded, drawn_so_far(arrows, badges, rooms), point)
  Html.join(under + over + badges.map(badge => badge.draw()) + all_notes.map(note => note.draw()))
}

// The steps that go through the arrow's door, counting from 1.
fn steps_through(arrow: Arrow, route: [Size], diary: Diary) -> List<Int> {
  var steps = List<Int>()
  for index, step in diary.steps {
    if route[index] == arrow.from and step.door == arrow.door { steps.push(index + 1) }
  }

  steps
}

fn drawn_so_far(arrows: [Arrow], badges: [Badge], rooms: Ring) -> Drawn {
  Drawn {
    map: rooms.bounds(),
    in_use: List.filled_by(rooms.room_count, room => rooms.room_bounds(room))
      + arrows.flat_map(arrow => [arrow.door_bounds(rooms), arrow.head_bounds()])
      + badges.map(badge => badge.bounds()),
    arrow_lines: arrows.flat_map(points_along)
      .map(along => Bounds.around(along, highlighter_width, highlighter_width)),
  }
}

fn points_along(arrow: Arrow) -> List<Point> {
  List.filled_by(41, step => arrow.point(F64(step) / 40.0))
}

// A badge is as large as it can be without hiding anything. That's full size, unless it has many
// numbers or its arrow is short. There's none if its numbers would be too small to read.
fn place_badge(
  steps: [Int],
  arrow: Arrow,
  taken: [Arrow],
  badges: [Badge],
  rooms: Ring,
  point: F64,
) -> Badge? {
  numbers = steps.map(step => "{step}").join(",")
  map = rooms.bounds()
  in_use = taken.flat_map(each => [each.door_bounds(rooms), each.head_bounds()])
    + List.filled_by(rooms.room_count, room => rooms.contents_bounds(room))
    + badges.map(badge => badge.bounds())

  for scale in badge_scales.filter(scale => scale * number_size >= least_points * point) {
    choices =
      badge_places.map(t => Badge { numbers, door: arrow.door, place: arrow.point(t), scale })
    free = choices.filter(badge => {
      bounds = badge.bounds()
      map.holds(bounds) and not in_use.any(used => used.overlaps(bounds))
    })

    if not free.is_empty() { return clearest(free, arrow, taken, badges) }
  }

  none
}

// A badge on a crossing could belong to either arrow, so it goes where it's furthest from the other
// arrows and badges. If several places are clear, it goes nearest the middle.
fn clearest(choices: [Badge], arrow: Arrow, taken: [Arrow], badges: [Badge]) -> Badge {
  others = taken.filter(other => other.from != arrow.from or other.door != arrow.door)
  lines = others.flat_map(points_along)
  clearance_wanted = 1.2 * badge_height

  choices.min_by(choice => {
    var clearance = clearance_wanted
    for point in lines { clearance = min(clearance, (choice.place - point).length()) }
    for other in badges {
      clearance = min(clearance, (choice.place - other.place).length() / 2.0)
    }

    -clearance
  }) else panic("there are places to choose from")
}

fn Badge.width(self) -> F64 { max(badge_height, 12.0 + 9.0 * F64(@numbers.size)) }

// This includes the outline.
fn Badge.bounds(self) -> Bounds {
  Bounds.around(@place, @scale * (@width() + 2.0), @scale * (badge_height + 2.0))
}

fn Badge.draw(self) -> Html {
  width = @width()
  drawing: Html = """
    <g class="steps" font-family="Helvetica, Arial, sans-serif" font-weight="bold"><rect x="{number(-width / 2.0)}" y="{number(-badge_height / 2.0)}" width="{number(width)}" height="{number(badge_height)}" rx="{number(badge_height / 2.0)}" fill="#fff" stroke="{color(@door)}" stroke-width="2"/>{at(vec2(0.0, 6.5), label(@numbers, number_size))}</g>
    """
  at(@place, drawing, scale: @scale)
}
