import ./hotel { Door, Room }
import ./reading { icons, icons_of }
import ./samples { longest_diary }
import ./wiring { HotelSize }

test "the key has a panel for each diary, which ends with that diary" {
  recipe = Recipe { size: HotelSize { rooms: each(3, 5, 8), pictures: 2 }, seed: each(1, 2, 3) }
  made = puzzle.make(recipe)
  file = svgs(made, recipe).join("")
  panels = file.split_text(`class="panel"`).list()
  expect panels.size == 2 + made.diaries.size
  for index, diary in made.diaries {
    expect panels[2 + index].contains(guest_name(index))
    expect icons(panels[2 + index].cut_text(`class="diary"`).1 else "") == icons_of(diary)
  }
}

fn panel_counts(heights: [F64]) -> List<Int> {
  panels = heights.map(height => Block { drawing: "", width: panel_width, height })
  recipe = Recipe { size: HotelSize { rooms: 3, pictures: 2 }, seed: 1 }
  layout.svgs("", recipe, panels).map(file => Int(file.count(`class="panel"`)))
}

test "a walk that fits stays on its page, even if the one that would stand beside it doesn't" {
  expect "{panel_counts([595.0, 595.0, 541.0, 541.0])}" == "[4]"
  expect "{panel_counts([595.0, 595.0, 541.0, 595.0])}" == "[3, 1]"
  expect "{panel_counts([595.0, 595.0, 595.0, 595.0])}" == "[2, 2]"
}

test "even on a page that's shrunk as far as it may be, names and frames are large enough" {
  room_count = each(3..=10)
  answer = Hotel { rooms: List.filled(room_count, Room { picture: :sun, red: 0, blue: 0 }) }
  mm = least_scale * 210.0 / 848.0
  for width in [panel_width, body_width] {
    rooms = legible_ring(answer, width)
    expect rooms.name_size * map_scale(rooms, width) * mm >= 6.0 * 25.4 / 72.0
    expect 40.0 * map_scale(rooms, width) * mm >= if width == body_width { 8.0 } else { 4.0 }
  }
}

test "the longest walk fits on a page by itself" {
  recipe = Recipe { size: HotelSize { rooms: 10, pictures: 2 }, seed: 1 }
  answer = puzzle.make(recipe).answer
  diary = answer.diary(List.filled(longest_diary, Door.red))
  panel = diary_panel("Ada", diary, answer, arrows.lay_out(answer), least_scale)
  expect layout.svgs("", recipe, [panel]).size == 1
}

test "the names below a diary's pictures are 6 points, however long it is" {
  (_, strip_scale) = strip_layout(each(0..=longest_diary))
  expect caption_size * strip_scale * least_scale * 210.0 / 848.0 >= 6.0 * 25.4 / 72.0
}

test "walks of up to 14 steps go four to a page" {
  recipe = Recipe { size: HotelSize { rooms: 10, pictures: 2 }, seed: 146 }
  counts = svgs(puzzle.make(recipe), recipe).map(file => file.count(`class="panel"`))
  expect "{counts}" == "[1, 4, 4, 4]"
}

test "numbers stay on their arrow if they're 4 points on the page that they're on" {
  recipe = Recipe { size: HotelSize { rooms: 9, pictures: 2 }, seed: 254 }
  made = puzzle.make(recipe)
  expect not svgs(made, recipe).join("").contains(`class="note"`)

  // Some print at 4.1 points, so on a page that was shrunk further they'd go in a note.
  all_arrows = arrows.lay_out(made.answer)
  shrunk = made.diaries.map(diary => diary_panel("", diary, made.answer, all_arrows, least_scale))
  expect shrunk.any(panel => panel.drawing.text().contains(`class="note"`))
}
