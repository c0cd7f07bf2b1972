import ./hotel { Picture }
import ./wiring { Scale }

type SmallScale = Scale where it.rooms <= 6

fn level_at(scale: Scale, seed: u32) -> Level { level_of(solve(make(Recipe { scale, seed }))) }

test "the search gives the ordinary puzzle of the first seed that has the level" (
  scale: SmallScale,
  start: u32,
  level: Level,
) {
  var seed = start
  while level_at(scale, seed) != level {
    seed = if seed == 4294967295 { 0 } else { seed + 1 }
  }

  (recipe, made) = search(Recipe { scale, seed: start, level })
  expect recipe == Recipe { scale, seed, level }
  expect made == make(Recipe { scale, seed })
}

test "the lobby's picture changes neither the seed that's found nor its solution" (
  scale: SmallScale,
  seed: u32,
  lobby: Picture,
  level: Level?,
) {
  (usual_recipe, usual) = search(Recipe { scale, seed, level })
  (recipe, made) = search(Recipe { scale, seed, lobby, level })
  expect recipe == Recipe { ..usual_recipe, lobby }
  expect made.answer.rooms[0].picture == lobby
  expect solve(made) == solve(usual)
}
