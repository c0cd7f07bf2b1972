import ./reading { icons, icons_of }
import ./samples { ring }
import ./wiring { Scale }

test "the sheet shows the diaries, and then two doors and no picture for each room" {
  recipe = Recipe { scale: Scale { rooms: each(3, 5, 8), pictures: 2 }, seed: each(1, 2, 3) }
  made = puzzle.make(recipe)
  var expected = made.diaries.flat_map(icons_of)
  for _ in 0..recipe.scale.rooms { expected += ["red", "blue"] }
  expect icons(svg(made.clues(), recipe)) == expected
}

// A wide font's letters average a little under this many ems.
const wide_letter = 0.58

test "each guest's name ends before the diary starts, however many guests there are" {
  diaries = List.filled(120, ring().diary([]))
  recipe = Recipe { scale: Scale { rooms: 3, pictures: 2 }, seed: 1 }
  file = svg(Clues { room_count: 3, diaries }, recipe)
  for guest in 0..diaries.size {
    name = wording.guest_name(guest)
    (before, some(_)) = file.cut_text(">{name}</text>") else panic("a name is missing")
    tag = before.split_text(`font-size="`).last() else panic("a name has no size")
    size = tag.cut('"').0.to_float() else panic("a size isn't a number")
    expect wide_letter * size * F64(name.size) <= name_width
  }
}
