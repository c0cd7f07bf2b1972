// What some commands have always printed. If that changes, clubs can't print keys for the sheets
// that they have.

// This puzzle was solved by hand.
pub const seed_1_with_answer: Str = embed "../test/expected/seed-1.txt"
pub const seed_1: Str = seed_1_with_answer.cut_text("\nAnswer").0

// The owner wrote out these solutions. The second has hints, and a guest with a number for a name.
pub const seed_1_solution: Str = embed "../test/expected/seed-1-solution.txt"
pub const seed_6124_solution: Str = embed "../test/expected/seed-6124-solution.txt"

// Each of these reads like a session at a terminal. After a command come the names of any files
// that it saved, and then what it printed.
pub const extremes_session: Str = embed "../test/expected/extremes.txt"
pub const large_session: Str = embed "../test/expected/large.txt"
pub const levels_session: Str = embed "../test/expected/levels.txt"
pub const lobby_session: Str = embed "../test/expected/lobby.txt"

pub data Recording { stdout: Text, stderr: Text }

// Returns each recording, by its command's options.
pub fn recordings_in(session: Str) -> Map<Text, Recording> {
  var recordings = Map<Text, Recording>()
  for entry in session.split_text("$ hotel ").list()[1..] {
    (options, some(output)) = entry.cut('\n') else panic("a command has no output")
    stderr: Text = if output.starts_with("saved ") { "{output.cut('\n').0}\n" } else { "" }
    recordings[options] = Recording { stdout: output[stderr.size..], stderr }
  }

  recordings
}

pub fn printed_in(session: Str, options: Str) -> Text {
  recordings_in(session).get(options)?.stdout else panic("the command wasn't recorded")
}

// The files that standard error names.
pub fn saved_names(stderr: Str) -> List<Text> {
  stderr.replace(",", "").words().filter(word => word.ends_with(".svg")).map(word => Text(word))
}
