// A diary drawn as a strip of pictures and doors, which wraps like a line of text.
import markup
import vectors { vec2 }
import ./art { Point, at, door_icon, framed, label }
import ./hotel { Diary }

const step_width = 70.0
const line_height = 68.0

pub fn width(steps_per_line: Int) -> F64 { F64(steps_per_line) * step_width + art.frame_size }

pub fn height(diary: Diary, steps_per_line: Int) -> F64 {
  F64(max(diary.steps.size.ceil_div(steps_per_line), 1)) * line_height
}

// Draws from the top left corner. `caption` goes below each picture, and is given how many steps
// the guest has taken.
pub fn draw(diary: Diary, steps_per_line: Int, caption: fn(Size) -> Html) -> Html {
  var parts: List<Html> = [stop(vec2(21.0, 21.0), framed(diary.lobby_picture), caption(0))]
  for index, step in diary.steps {
    column = index % steps_per_line + 1
    line = index / steps_per_line
    place = vec2(21.0 + F64(column) * step_width, 21.0 + F64(line) * line_height)
    parts.push(at(place - vec2(step_width / 2.0, -3.0), door_icon(step.door)))
    parts.push(at(place - vec2(step_width / 2.0, 14.0), label("{index + 1}", 10.0, fill: "#777")))
    parts.push(stop(place, framed(step.picture), caption(index + 1)))
  }

  """
    <g class="diary">{parts}</g>
    """
}

fn stop(place: Point, picture: Html, caption: Html) -> Html {
  Html.join([at(place, picture), at(place + vec2(0.0, 36.0), caption)])
}
