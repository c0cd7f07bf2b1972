test "no two guests share a name, however many there are" {
  expect Set.of(List.filled_by(100, guest_name)).size == 100
}

test "names are listed as in a sentence" {
  expect listed(["a"]) == "a"
  expect listed(["a", "b"]) == "a and b"
  expect listed(["a", "b", "c", "d"]) == "a, b, c and d"
}

test "the chosen picture, or that there's none, can be read back from any imprint" (
  recipe: Recipe,
) {
  expect lobby_picture_in_imprint(imprint(recipe)) == recipe.lobby_picture
}
