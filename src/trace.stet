// One guest's walk, traced over the real map.
import markup
import vectors { vec2 }
import ./arrows { Arrow }
import ./art { Point, at, color, framed, label, number }
import ./hotel { Diary, Hotel }
import ./ring { Ring }

const highlighter = "#ffeb99"
const badge_height = 28.0

// Highlights the doors that the guest took, and numbers each with its steps. The rest are gray.
pub fn draw(answer: Hotel, arrows: [Arrow], diary: Diary) -> Html {
  rooms = Ring { room_count: answer.rooms.size }
  route = answer.route(diary.doors())
  var under = List<Html>(), over = List<Html>(), badges = List<Html>(), places = List<Point>()
  taken = arrows.filter(arrow => not steps_through(arrow, route, diary).is_empty())

  for arrow in taken { under.push(arrow.line(highlighter, 20.0)) }
  for arrow in arrows {
    steps = steps_through(arrow, route, diary)
    if steps.is_empty() {
      under += [arrow.line(art.faint, 1.5), arrow.head(art.faint)]
    } else {
      place = clearest_place(arrow, taken, places)
      places.push(place)
      over.push(arrow.bold(rooms))
      badges.push(at(place, badge(steps, arrow)))
    }
  }

  for index, room in answer.rooms {
    fill = if route.has(index) { highlighter } else { "#fff" }
    under.push(rooms.draw_room(index, framed(room.picture), fill))
  }

  Html.join(under + over + badges)
}

// The steps that go through the arrow's door, counting from 1.
fn steps_through(arrow: Arrow, route: [Size], diary: Diary) -> List<Int> {
  var steps = List<Int>()
  for index, step in diary.steps {
    if route[index] == arrow.from and step.door == arrow.door { steps.push(index + 1) }
  }

  steps
}

// A badge on a crossing could belong to either arrow, so it goes where it's furthest from the other
// arrows and badges. If several places are clear, it goes nearest the middle.
fn clearest_place(arrow: Arrow, taken: [Arrow], badges: [Point]) -> Point {
  others = taken.filter(other => other.from != arrow.from or other.door != arrow.door)
  lines = others.flat_map(other => List.filled_by(41, step => other.point(F64(step) / 40.0)))
  clearance_wanted = 1.2 * badge_height
  places = [0.55, 0.48, 0.62, 0.41, 0.69, 0.34, 0.76, 0.27].map(t => arrow.point(t))

  places.min_by(place => {
    var clearance = clearance_wanted
    for point in lines { clearance = min(clearance, (place - point).length()) }
    for other in badges { clearance = min(clearance, (place - other).length() / 2.0) }
    -clearance
  }) else panic("there are places to choose from")
}

fn badge(steps: [Int], arrow: Arrow) -> Html {
  numbers = steps.map(step => "{step}").join(",")
  width = max(badge_height, 12.0 + 9.0 * F64(numbers.size))
  """
    <g class="steps" font-family="Helvetica, Arial, sans-serif" font-weight="bold"><rect x="{number(-width / 2.0)}" y="{number(-badge_height / 2.0)}" width="{number(width)}" height="{number(badge_height)}" rx="{number(badge_height / 2.0)}" fill="#fff" stroke="{color(arrow.door)}" stroke-width="2"/>{at(vec2(0.0, 6.5), label(numbers, 18.0))}</g>
    """
}
