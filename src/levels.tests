import ./hotel { Picture }
import ./wiring { HotelSize }

type SmallSize = HotelSize where it.rooms <= 6

fn level_at(size: HotelSize, seed: u32) -> Level { level_of(solve(make(Recipe { size, seed }))) }

test "the search gives the ordinary puzzle of the first seed that has the level" (
  size: SmallSize,
  start: u32,
  level: Level,
) {
  var seed = start
  while level_at(size, seed) != level {
    seed = if seed == 4294967295 { 0 } else { seed + 1 }
  }

  (recipe, made) = search(Recipe { size, seed: start, level })
  expect recipe == Recipe { size, seed, level }
  expect made == make(Recipe { size, seed })
}

test "the lobby's picture changes neither the seed that's found nor its solution" (
  size: SmallSize,
  seed: u32,
  lobby_picture: Picture,
  level: Level?,
) {
  (usual_recipe, usual) = search(Recipe { size, seed, level })
  (recipe, made) = search(Recipe { size, seed, lobby_picture, level })
  expect recipe == Recipe { ..usual_recipe, lobby_picture }
  expect made.answer.rooms[0].picture == lobby_picture
  expect solve(made) == solve(usual)
}
