test "no two pictures are painted with the same shapes" {
  outlines = Picture.all.map(picture => {
    svg = painting(picture).xml()
    Text((svg.cut_text(` d="`).1 else panic("a painting has an outline")).cut('"').0)
  })

  expect Set.of(outlines).size == Picture.all.size
}

test "a door's letter tells it apart in a black-and-white copy" {
  expect door_icon(:red).xml().contains(">R</text>")
  expect door_icon(:blue).xml().contains(">B</text>")
}
