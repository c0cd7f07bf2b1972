// hotel: makes a mapping puzzle, and prints it or saves it as pictures.
import cli
import io
import ./hotel { Picture }
import ./levels
import ./plain_text
import ./puzzle { Level, Recipe }
import ./saving
import ./solution { Move, solve }
import ./waiting { with_notice_if_slow }
import ./wiring { PictureCount, RoomCount, HotelSize }

// Makes a puzzle: work out a hotel's map from its guests' diaries.
data Options {
  rooms: RoomCount = 5,  // how many rooms, counting the lobby
  // how many pictures: 3 by default, or 2 for 3 rooms
  pictures: PictureCount?,
  seed: u32?,               // which puzzle to make: a random one by default
  lobby_picture: Picture?,  // hang this picture in the lobby
  level: Level?,            // count up from the seed until a puzzle has this level
  answer: Bool,             // print the answer too
  solution: Bool,           // show how to solve it, a door at a time
  out: cli.File?,           // save the sheet, its key and any solution in this folder, as SVG
} where (pictures else 0) < rooms, "there have to be fewer pictures than rooms"

Options is cli.Cli {
  lobby_picture as "--lobby PICTURE", level as "--level", out as "-o --out DIR"
}

// A seed that's chosen at random is short enough to read out.
const random_seeds = 1_000_000

fn Options.recipe(self) -> Recipe {
  Recipe {
    size: HotelSize { rooms: @rooms, pictures: @pictures else min(3, @rooms - 1) },
    seed: @seed else u32(Random.below(random_seeds)),
    lobby_picture: @lobby_picture,
    level: @level,
  }
}

fn main() -> u8 {
  options = cli.read<Options>("hotel") catch e { return cli.report(e) }
  asked = options.recipe()
  (recipe, made) = with_notice_if_slow(() => levels.search(asked))
  solution: List<Move>? = if options.solution { solve(made) } else { none }
  if options.out is some(folder) {
    saving.save(made, solution, recipe, folder.path()) catch e { return io.report(1, "hotel: {e}") }
  }

  var text = plain_text.sheet(made.clues(), recipe)
  if options.answer { text += "\n" + plain_text.answer(made) }
  if solution is some(moves) { text += "\n" + plain_text.solution(moves) }
  io.with_stdout(add => add(text)) catch e { return io.report(1, "hotel: output was lost: {e}") }

  0
}
