// hotel: makes a mapping puzzle, and prints it or saves it as pictures.
import cli
import error
import io
import system
import ./hotel { Picture }
import ./key
import ./levels
import ./plain_text
import ./puzzle { Level, Puzzle, Recipe }
import ./sheet
import ./solution { Move, solve }
import ./solution_pages
import ./waiting { with_notice_if_slow }
import ./wiring { PictureCount, RoomCount, Scale }
import ./wording

// Makes a puzzle: work out a hotel's map from its guests' diaries.
data Options {
  rooms: RoomCount = 5,  // how many rooms, counting the lobby
  // how many pictures: 3 by default, or 2 for 3 rooms
  pictures: PictureCount?,
  seed: u32?,       // which puzzle to make: a random one by default
  lobby: Picture?,  // hang this picture in the lobby
  level: Level?,    // count up from the seed until a puzzle has this level
  answer: Bool,     // print the answer too
  solution: Bool,   // show how to solve it, a door at a time
  out: cli.File?,   // save the sheet, its key and any solution in this folder, as SVG
} where (pictures else 0) < rooms, "there have to be fewer pictures than rooms"

Options is cli.Cli {
  lobby as "--lobby PICTURE", level as "--level", out as "-o --out DIR"
}

// A seed that's chosen at random is short enough to read out.
const random_seeds = 1_000_000

fn Options.recipe(self) -> Recipe {
  Recipe {
    scale: Scale { rooms: @rooms, pictures: @pictures else min(3, @rooms - 1) },
    seed: @seed else u32(Random.below(random_seeds)),
    lobby: @lobby,
    level: @level,
  }
}

// The files are named for all that decides the puzzle, so a folder can hold many.
fn save(made: Puzzle, solution: List<Move>?, recipe: Recipe, folder: Path) {
  var name = "hotel-{recipe.scale.rooms}-{recipe.scale.pictures}-{recipe.seed}"
  if recipe.lobby is some(picture) { name += "-{picture}" }
  io.make_folders(folder)
  lobby = made.answer.rooms[hotel.lobby].picture
  var keys = List<Text>(), solutions = List<Text>(), sheets = List<Text>()

  // The sheet comes last, so that a failure can't leave one that nobody can mark.
  {
    save_pages(key.svgs(made, recipe), folder, "{name}-key", lobby, edit keys)
    if solution is some(moves) {
      save_pages(
        solution_pages.svgs(moves, recipe),
        folder,
        "{name}-solution",
        lobby,
        edit solutions,
      )
    }

    save_pages(sheet.svgs(made.clues(), recipe), folder, "{name}-sheet", lobby, edit sheets)
  } catch e {
    log_saved(sheets + keys + solutions)
    fail e
  }

  log_saved(sheets + keys + solutions)
}

fn log_saved(names: [Text]) {
  if not names.is_empty() {
    Log.line("saved {system.unquoted_line(wording.listed(names))}")
  }
}

// Adds each file's name to `saved`, once it's saved.
fn save_pages(pages: [Text], folder: Path, stem: Str, lobby: Picture, edit saved: List<Text>) {
  for index, svg in pages {
    name = if index == 0 { "{stem}.svg" } else { "{stem}-{index + 1}.svg" }
    path: Path = "{folder}/{name}"
    if chosen_lobby(path) is some(other) and other != lobby {
      fail error.other("{name} was saved with --lobby {other}; move it or rename it first")
    }

    io.save(path, svg)
    saved.push(name)
  }
}

// The --lobby in the command of the page that's there now. Earlier versions left it out of the
// file's name, so a page with other pictures may have this puzzle's name.
fn chosen_lobby(path: Path) -> Picture? {
  if io.stat(path)?.kind != :file { return none }
  page = io.read(path)
  Picture.all.first_where(picture => page.contains(" --lobby {picture}"))
}

fn main() -> u8 {
  options = cli.read<Options>("hotel") catch e { return cli.report(e) }
  asked = options.recipe()
  (recipe, made) = with_notice_if_slow(() => levels.search(asked))
  solution: List<Move>? = if options.solution { solve(made) } else { none }
  if options.out is some(folder) {
    save(made, solution, recipe, folder.path()) catch e { return io.report(1, "hotel: {e}") }
  }

  var text = plain_text.sheet(made.clues(), recipe)
  if options.answer { text += "\n" + plain_text.key(made) }
  if solution is some(moves) { text += "\n" + plain_text.solution(moves) }
  io.with_stdout(add => add(text)) catch e { return io.report(1, "hotel: output was lost: {e}") }

  0
}
