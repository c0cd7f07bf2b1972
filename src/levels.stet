// Looks for a seed whose puzzle has the level that was asked for.
import ./puzzle { Level, Puzzle, Recipe, make }
import ./solution { level_of, solve }

// Counts up from the recipe's own seed, for as long as it takes. Returns the recipe with the seed
// that was found, and its puzzle. If no level was asked for, any puzzle will do.
pub fn search(asked: Recipe) -> (Recipe, Puzzle) uses nothing {
  var recipe = asked
  loop {
    made = make(recipe)
    if suits(made, asked.level) { return (recipe, made) }
    recipe.seed = recipe.seed +% 1
  }
}

fn suits(made: Puzzle, level: Level?) -> Bool { level is none or level == level_of(solve(made)) }
