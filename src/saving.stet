// Saves a puzzle's pages in a folder, which may hold other puzzles' pages too.
import error
import io
import system
import ./hotel { Picture, lobby }
import ./key
import ./puzzle { Puzzle, Recipe }
import ./sheet
import ./solution { Move }
import ./solution_pages
import ./wording

// The saved files are reported in this order, which is the order that a club uses them in.
type Document = sheet | key | solution

// The sheet is saved last, so that a failure can't leave one that nobody can mark.
const order_of_saving = [Document.key, :solution, :sheet]

data PageFile { document: Document, name: Text, svg: Text }

// Stops at the first page that can't be saved. Whether or not there is one, the pages that were
// saved are named on standard error.
pub fn save(made: Puzzle, solution: List<Move>?, recipe: Recipe, folder: Path) {
  io.make_folders(folder)
  lobby_picture = made.answer.rooms[lobby].picture
  var saved = List<PageFile>(), failure: LogLine? = none
  for file in take page_files(made, solution, recipe) {
    file.save_in(folder, lobby_picture) catch e {
      failure = "{e}"
      break
    }

    saved.push(file)
  }

  report(saved)
  if failure is some(reason) { fail error.other(reason) }
}

fn page_files(made: Puzzle, solution: List<Move>?, recipe: Recipe) -> List<PageFile> {
  var files = List<PageFile>()
  for document in order_of_saving {
    svgs: List<Text> = match document {
      :sheet => sheet.svgs(made.clues(), recipe)
      :key => key.svgs(made, recipe)
      :solution => if solution is some(moves) { solution_pages.svgs(moves, recipe) } else { [] }
    }

    for index, svg in take svgs {
      files.push(PageFile { document, name: file_name(recipe, document, index + 1), svg })
    }
  }

  files
}

// A name has all that decides the puzzle, so that one folder can hold many.
fn file_name(recipe: Recipe, document: Document, page_number: Int) -> Text {
  var name = "hotel-{recipe.size.rooms}-{recipe.size.pictures}-{recipe.seed}"
  if recipe.lobby_picture is some(picture) { name += "-{picture}" }
  name += "-{document}"
  if page_number > 1 { name += "-{page_number}" }
  "{name}.svg"
}

fn PageFile.save_in(self, folder: Path, lobby_picture: Picture) {
  path: Path = "{folder}/{@name}"
  refuse_if_pictures_differ(path, @name, lobby_picture)
  io.save(path, @svg)
}

// Earlier versions left --lobby out of a file's name. So a page that has this puzzle's name may
// have other pictures, and only the command on it can tell.
fn refuse_if_pictures_differ(path: Path, name: Str, lobby_picture: Picture) {
  if io.stat(path)?.kind != :file { return }
  if wording.lobby_picture_in_imprint(io.read(path)) is some(other) and other != lobby_picture {
    fail error.other("{name} was saved with --lobby {other}; move it or rename it first")
  }
}

fn report(take saved: List<PageFile>) {
  if saved.is_empty() { return }
  saved.sort_by(file => Int(file.document))
  names: List<Text> = saved.map(file => file.name)
  Log.line("saved {system.unquoted_line(wording.listed(names))}")
}
