import ./reading { icons, icons_of }
import ./wiring { Scale }

test "the key has a panel for each diary, which ends with that diary" {
  recipe = Recipe { scale: Scale { rooms: each(3, 5, 8), pictures: 2 }, seed: each(1, 2, 3) }
  made = puzzle.make(recipe)
  file = svg(made, recipe)
  panels = file.split_text(`class="panel"`).list()
  expect panels.size == 2 + made.diaries.size
  for index, diary in made.diaries {
    expect panels[2 + index].contains(guest_name(index))
    expect icons(panels[2 + index].cut_text(`class="diary"`).1 else "") == icons_of(diary)
  }
}
