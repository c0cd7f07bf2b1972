// Looks for a seed whose puzzle has the level that was asked for.
import ./puzzle { Level, Puzzle, Recipe, make }
import ./solution { level_of, solve }

// Counts up from the recipe's own seed, for as long as it takes. Returns the recipe with the seed
// that was found, and its puzzle. If no level was asked for, any puzzle will do.
pub fn search(asked: Recipe) -> (Recipe, Puzzle) uses nothing {
  // It's the ordinary puzzle of the seed that was found, and has the level.
  claim result.0 == Recipe { ..asked, seed: result.0.seed } and result.1 == make(result.0)
  claim if asked.level is some(level) { level_of(solve(result.1)) == level }

  // No seed on the way would have done, so the recipe that's returned finds its own puzzle again.
  claim every seed: u32 {
    if seed -% asked.seed < result.0.seed -% asked.seed {
      asked.level is some(level) and level_of(solve(make(Recipe { ..asked, seed }))) != level
    }
  }

  var recipe = asked
  loop {
    made = make(recipe)
    if suits(made, asked.level) { return (recipe, made) }
    recipe.seed = recipe.seed +% 1
  }
}

fn suits(made: Puzzle, level: Level?) -> Bool { level is none or level == level_of(solve(made)) }
