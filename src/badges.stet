// Badges on a walk's map. Each stands on an arrow, and has the steps that go through its door.
import markup
import vectors { vec2 }
import ./arrows { Arrow }
import ./art { Point, at, color, label, number }
import ./bounds { Bounds }
import ./hotel { Door }
import ./step_numbers { NumberedArrow }

const badge_height = 28.0
const number_size = 18.0

// Numbers that would print smaller than this go in a note.
const least_points = 4.0

// Where a badge may go along its arrow, and the sizes that it may have, each with the best first.
const badge_places = [0.55, 0.48, 0.62, 0.41, 0.69, 0.34, 0.76, 0.27, 0.83, 0.2]
const badge_scales = [1.0, 0.9, 0.8, 0.7, 0.6, 0.5]

pub data Badge { numbers: Text, door: Door, place: Point, scale: F64 }

// The `crowded` arrows had no space for a badge that could be read.
pub data Placement { badges: List<Badge>, crowded: List<NumberedArrow> }

// Puts a badge on each arrow in turn, inside the map, and off the other badges and all that's in
// `keep_clear`. `units_per_point` is the length on the map that prints as one point.
pub fn lay_out(
  taken: [NumberedArrow],
  map: Bounds,
  take keep_clear: List<Bounds>,
  units_per_point: F64,
) -> Placement {
  var badges = List<Badge>(), crowded = List<NumberedArrow>()
  for numbered in taken {
    choices = largest_that_fit(numbered, map, keep_clear, units_per_point)
    if choices.is_empty() {
      crowded.push(numbered)
    } else {
      badge = clearest(choices, numbered.arrow, taken, badges)
      keep_clear.push(badge.bounds())
      badges.push(badge)
    }
  }

  Placement { badges, crowded }
}

// A badge is as large as it can be without hiding anything. That's full size, unless it has many
// numbers or its arrow is short. There's no choice if its numbers would be too small to read.
fn largest_that_fit(
  numbered: NumberedArrow,
  map: Bounds,
  keep_clear: [Bounds],
  units_per_point: F64,
) -> List<Badge> {
  arrow = numbered.arrow
  numbers = numbered.numbers()
  least_size = least_points * units_per_point
  for scale in badge_scales.filter(scale => scale * number_size >= least_size) {
    choices =
      badge_places.map(t => Badge { numbers, door: arrow.door, place: arrow.point(t), scale })
    free = choices.filter(badge => {
      bounds = badge.bounds()
      map.holds(bounds) and not keep_clear.any(other => other.overlaps(bounds))
    })

    if not free.is_empty() { return free }
  }

  []
}

// A badge on a crossing could belong to either arrow, so it goes where it's furthest from the other
// arrows and badges. If several places are clear, it goes nearest the middle.
fn clearest(choices: [Badge], arrow: Arrow, taken: [NumberedArrow], badges: [Badge]) -> Badge {
  others = taken.filter(other => other.arrow.from != arrow.from or other.arrow.door != arrow.door)
  lines = others.flat_map(other => other.arrow.points())
  clearance_wanted = 1.2 * badge_height

  choices.min_by(choice => {
    var clearance = clearance_wanted
    for point in lines { clearance = min(clearance, (choice.place - point).length()) }
    for other in badges {
      clearance = min(clearance, (choice.place - other.place).length() / 2.0)
    }

    -clearance
  }) else panic("there are places to choose from")
}

fn Badge.width(self) -> F64 { max(badge_height, 12.0 + 9.0 * F64(@numbers.size)) }

// This includes the outline.
pub fn Badge.bounds(self) -> Bounds {
  Bounds.around(@place, @scale * (@width() + 2.0), @scale * (badge_height + 2.0))
}

pub fn Badge.draw(self) -> Html {
  width = @width()
  drawing: Html = """
    <g class="steps" font-family="Helvetica, Arial, sans-serif" font-weight="bold"><rect x="{number(-width / 2.0)}" y="{number(-badge_height / 2.0)}" width="{number(width)}" height="{number(badge_height)}" rx="{number(badge_height / 2.0)}" fill="#fff" stroke="{color(@door)}" stroke-width="2"/>{at(vec2(0.0, 6.5), label(@numbers, number_size))}</g>
    """
  at(@place, drawing, scale: @scale)
}
