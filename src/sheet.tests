import ./reading { icons, icons_of }
import ./wiring { Scale }

test "the sheet shows the diaries, and then two doors and no picture for each room" {
  recipe = Recipe { scale: Scale { rooms: each(3, 5, 8), pictures: 2 }, seed: each(1, 2, 3) }
  made = puzzle.make(recipe)
  var expected = made.diaries.flat_map(icons_of)
  for _ in 0..recipe.scale.rooms { expected += ["red", "blue"] }
  expect icons(svg(made.clues(), recipe)) == expected
}
