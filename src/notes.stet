// Notes on a walk's map, for step numbers that can't be read on their arrow. A note names its door
// in words, so it can stand wherever there's space.
import markup
import vectors { vec2 }
import ./art { Point, at, color, label, number }
import ./bounds { Bounds }
import ./hotel { Door }
import ./ring { least_name_points }
import ./step_numbers { NumberedArrow }
import ./wording { room_name }

// This many points are kept clear at the map's edge, since the walk's heading reaches over it.
const edge = 6.0

// This many steps take two lines at most, so any note fits in a corner of the map.
const most_steps = 8
const letters_per_line = 17

// These are in ems.
const letter_width = 0.54
const line_height = 1.1
const padding = 0.2

// This is kept clear on each side, and includes the outline.
const margin = 4.0

// The places that are tried make a grid, with this many to a side.
const grid_size = 60

pub data Note { lines: List<Text>, door: Door, place: Point, text_size: F64 }

// What's on a map already. A note covers a piece of an arrow's line only if there's no other space,
// and never covers the rest.
pub data Drawn { map: Bounds, keep_clear: List<Bounds>, arrow_lines: List<Bounds> }

// Makes a note for each arrow's steps, or several if there are many. `units_per_point` is the
// length on the map that prints as one point.
pub fn lay_out(crowded: [NumberedArrow], take drawn: Drawn, units_per_point: F64) -> List<Note> {
  var placed = List<Note>()

  // The longest go first, since there are fewest places for them.
  for numbered in crowded.sorted_by(each => -each.steps.size) {
    for steps in numbered.steps.chunks(most_steps) {
      note = place(NumberedArrow { ..numbered, steps }, drawn, units_per_point)
      drawn.keep_clear.push(note.bounds())
      placed.push(note)
    }
  }

  placed
}

// Puts the note as near its arrow as there's space.
fn place(numbered: NumberedArrow, drawn: Drawn, units_per_point: F64) -> Note {
  note = Note {
    lines: words(numbered),
    door: numbered.arrow.door,
    place: vec2(0.0, 0.0),
    text_size: least_name_points * units_per_point,  // It has a room's name in it.
  }

  middle = numbered.arrow.point(0.5)
  free = grid(drawn.map.high - vec2(edge, edge).scale(units_per_point) - note.bounds().high)
    .filter(spot => note.is_clear_at(spot, drawn.keep_clear))
    .sorted_by(spot => (spot - middle).length())
  best = free.first_where(spot => note.is_clear_at(spot, drawn.arrow_lines)) else free.first()
  Note { ..note, place: best else panic("a map has space for all of a walk's notes") }
}

fn words(numbered: NumberedArrow) -> List<Text> {
  heading = "{room_name(numbered.arrow.from)}'s {numbered.arrow.door} door"
  noun = if numbered.steps.size == 1 { "step" } else { "steps" }
  numbers = "{noun} {numbered.numbers()}"
  if numbers.size <= letters_per_line { return [heading, numbers] }

  comma = numbers[..letters_per_line].find_last(',') else panic("it has several steps")
  [heading, numbers[..comma + 1], numbers[comma + 1..]]
}

fn Note.is_clear_at(self, spot: Point, others: [Bounds]) -> Bool {
  bounds = @bounds_at(spot)
  not others.any(other => other.overlaps(bounds))
}

// Evenly spaced points, from this corner to the one that's across the origin from it.
fn grid(corner: Point) -> List<Point> {
  shares = List.filled_by(grid_size, index => 2.0 * F64(index) / F64(grid_size - 1) - 1.0)
  shares.flat_map(down => shares.map(across => vec2(across * corner.x, down * corner.y)))
}

fn Note.size(self) -> Point {
  var letters: Size = 0
  for line in @lines { letters = max(letters, line.size) }
  text = vec2(letter_width * F64(letters), line_height * F64(@lines.size))
  (text + vec2(2.0 * padding, 2.0 * padding)).scale(@text_size)
}

fn Note.bounds_at(self, spot: Point) -> Bounds {
  size = @size()
  Bounds.around(spot, size.x + 2.0 * margin, size.y + 2.0 * margin)
}

pub fn Note.bounds(self) -> Bounds { @bounds_at(@place) }

pub fn Note.draw(self) -> Html {
  size = @size()
  lines = List.filled_by(@lines.size, index => {
    baseline = @text_size * (padding + 0.85 + line_height * F64(index)) - size.y / 2.0
    at(vec2(0.0, baseline), label(@lines[index], @text_size))
  })

  at(@place, """
    <g class="note" font-family="Helvetica, Arial, sans-serif"><rect x="{number(-size.x / 2.0)}" y="{number(-size.y / 2.0)}" width="{number(size.x)}" height="{number(size.y)}" rx="4" fill="#fff" stroke="{color(@door)}" stroke-width="2"/>{Html.join(lines)}</g>
    """)
}
