// The key: the real map, and then each diary traced over it.
import markup
import vectors { vec2 }
import ./arrows { Arrow }
import ./art { at, framed, label }
import ./hotel { Diary, Hotel }
import ./page { Block, Layout }
import ./paging
import ./puzzle { Puzzle, Recipe }
import ./ring { Ring, least_name_points, usual_name_size }
import ./strip
import ./trace
import ./wording { guest_name, room_name }

const panel_width = 400.0
const heading_height = 26.0
const caption_size = 14.0
const gutter = 24.0
const body_width = 2.0 * panel_width + gutter

// From this many rooms up, the real map is as wide as the page, so that its frames are over 8 mm.
const least_rooms_for_wide_map = 7

// Two rows of walks fit on a page at this scale, unless they're unusually long. Even with ten
// rooms, a frame is still 4 mm wide, and the names below a diary's pictures are over 6 points.
const least_scale = 0.88

const layout = Layout { arrange: in_rows, least_scale }
const least_name_size = least_name_points * page.units_per_point

// Returns an SVG file for each page.
pub fn svgs(made: Puzzle, recipe: Recipe) -> List<Text> {
  all_arrows = arrows.lay_out(made.answer)
  var panels: List<Block> = [map_panel(made.answer, all_arrows)]

  // Whether a step's number can be read depends on how far its page is shrunk. Badges and notes
  // take no space of their own, so blank panels give the same scales as the finished ones.
  scales = layout.scales(panels + made.diaries.map(blank_panel))
  for index, diary in made.diaries {
    panels.push(diary_panel(guest_name(index), diary, made.answer, all_arrows, scales[index + 1]))
  }

  layout.svgs("The key", recipe, panels)
}

fn in_rows(panels: [Block]) -> Block {
  var parts = List<Html>(), y = 0.0
  for span in paging.fill(panels, fit_side_by_side) {
    row = panels[span.start..span.end]
    var height = 0.0
    for panel in row { height = max(height, panel.height) }
    for column, panel in row {
      place = vec2(F64(column) * (panel_width + gutter), y)
      parts.push(at(place, Html.join([border(panel.width, height), panel.drawing])))
    }

    y += height + gutter
  }

  Block { drawing: Html.join(parts), width: body_width, height: y - gutter }
}

fn fit_side_by_side(panels: [Block]) -> Bool {
  panels.sum(panel => panel.width + gutter) - gutter <= body_width
}

fn map_panel(answer: Hotel, all_arrows: [Arrow]) -> Block {
  width = if answer.rooms.size >= least_rooms_for_wide_map { body_width } else { panel_width }
  rooms = legible_ring(answer, width)
  var map = List<Html>()
  for index, room in answer.rooms { map.push(rooms.draw_room(index, framed(room.picture))) }
  for arrow in all_arrows { map.push(arrow.bold(rooms)) }

  below = heading_height + width
  parts = [
    heading("The real map"),
    fitted(rooms, Html.join(map), width),
    at(vec2(width / 2.0, below + 10.0), label("Each guest's walk is traced in yellow.", 15.0)),
    at(vec2(width / 2.0, below + 31.0), label("The numbers count the doors taken.", 15.0)),
  ]

  Block { drawing: Html.join(parts), width, height: below + 50.0 }
}

// The space that a diary's panel takes.
fn blank_panel(diary: Diary) -> Block {
  (steps_per_line, strip_scale) = strip_layout(diary.steps.size)
  height = heading_height + panel_width + strip_scale * strip.height(diary, steps_per_line) + 6.0
  Block { drawing: "", width: panel_width, height }
}

fn diary_panel(
  guest: Str,
  diary: Diary,
  answer: Hotel,
  all_arrows: [Arrow],
  page_scale: F64,
) -> Block {
  rooms = legible_ring(answer, panel_width)
  units_per_point = page.units_per_point / (page_scale * map_scale(rooms, panel_width))
  route = answer.route(diary.doors())
  (steps_per_line, strip_scale) = strip_layout(diary.steps.size)
  solved = strip.draw(diary, steps_per_line, steps => label(room_name(route[steps]), caption_size))
  corner = vec2(
    (panel_width - strip_scale * strip.width(steps_per_line)) / 2.0,
    heading_height + panel_width,
  )

  parts = [
    heading("{guest}'s walk"),
    fitted(rooms, trace.draw(answer, all_arrows, diary, rooms, units_per_point), panel_width),
    at(corner, solved, scale: strip_scale),
  ]

  Block { ..blank_panel(diary), drawing: Html.join(parts) }
}

// Returns the steps on each line of a diary, and its scale. Over 12 steps, it's packed tighter,
// since with a third line two rows of walks might not share a page.
fn strip_layout(step_count: Size) -> (Int, F64) {
  if step_count <= 12 { (6, 0.8) } else { (7, 0.71) }
}

fn heading(words: Str) -> Html { at(vec2(16.0, 30.0), label(words, 20.0, "start")) }

fn border(width: F64, height: F64) -> Html {
  """
    <rect class="panel" width="{art.number(width)}" height="{art.number(height)}" rx="6" fill="none" stroke="{art.faint}"/>
    """
}

// Fits a map to the square below a panel's heading.
fn fitted(rooms: Ring, map: Html, width: F64) -> Html {
  at(vec2(width / 2.0, heading_height + width / 2.0), map, scale: map_scale(rooms, width))
}

fn map_scale(rooms: Ring, width: F64) -> F64 { width / (2.0 * rooms.reach()) }

// A map that shrinks a long way to fit this width has larger names, so that they can still be read.
fn legible_ring(answer: Hotel, width: F64) -> Ring {
  rooms = Ring { room_count: answer.rooms.size }
  scale = least_scale * map_scale(rooms, width)
  Ring { ..rooms, name_size: max(usual_name_size, least_name_size / scale) }
}
