import ./hotel { Door }
import ./reading { icons, icons_of }
import ./samples { Length, ring }
import ./wiring { HotelSize }

test "the sheet shows the diaries, and then two doors and no picture for each room" {
  recipe = Recipe { size: HotelSize { rooms: each(3, 5, 8), pictures: 2 }, seed: each(1, 2, 3) }
  made = puzzle.make(recipe)
  var expected = made.diaries.flat_map(icons_of)
  for _ in 0..recipe.size.rooms { expected += ["red", "blue"] }
  expect svgs(made.clues(), recipe).flat_map(icons) == expected
}

test "diaries of any lengths are shown once, whole and in order, however many pages they take" (
  lengths: List<Length>,
  size: HotelSize,
) {
  diaries = lengths.map(length => ring().diary(List.filled_by(length, step => Door.all[step % 2])))
  pages = svgs(Clues { room_count: size.rooms, diaries }, Recipe { size, seed: 1 })
  var shown = List<List<Text>>()
  for index, file in pages {
    expect file.contains(">Page {index + 1} of {pages.size}<") == (pages.size > 1)
    expect file.count(`class="room"`) == if index == pages.size - 1 { size.rooms } else { 0 }
    shown += file.cut_text(`class="room"`).0.split_text(`class="diary"`).list()[1..].map(icons)
  }

  expect shown == diaries.map(icons_of)
}

// A wide font's letters average a little under this many ems.
const wide_letter = 0.58

test "each guest's name ends before the diary starts, however many guests there are" {
  diaries = List.filled(120, ring().diary([]))
  recipe = Recipe { size: HotelSize { rooms: 3, pictures: 2 }, seed: 1 }
  file = svgs(Clues { room_count: 3, diaries }, recipe).join("")
  for guest in 0..diaries.size {
    name = wording.guest_name(guest)
    (before, some(_)) = file.cut_text(">{name}</text>") else panic("a name is missing")
    tag = before.split_text(`font-size="`).last() else panic("a name has no size")
    size = tag.cut('"').0.to_float() else panic("a size isn't a number")
    expect wide_letter * size * F64(name.size) <= name_width
  }
}
