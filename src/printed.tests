// What the command prints, word for word.
import server/scenarios { CommandResult, read_file, run_command }
import ./main { with_tool }
import ./recordings {
  Recording, extremes_session, large_session, levels_session, lobby_session, printed_in,
  recordings_in, saved_names, seed_1, seed_1_solution, seed_1_with_answer, seed_6124_solution,
}

test "a seed always gives the same puzzle" with scenarios {
  with_tool(() => {
    expect run_command("--seed 1 --answer") == CommandResult { stdout: seed_1_with_answer }
  })
}

test "the answer is printed only if it's asked for" with scenarios {
  with_tool(() => {
    expect run_command("--seed 1") == CommandResult { stdout: seed_1 }
  })
}

test "the solution is printed last, after any answer" with scenarios {
  with_tool(() => {
    expect run_command("--seed 1 --solution")
      == CommandResult { stdout: "{seed_1}\n{seed_1_solution}" }
    expect run_command("--seed 1 --solution --answer").stdout
      == "{seed_1_with_answer}\n{seed_1_solution}"
  })
}

test "a hard puzzle's solution has hints" with scenarios {
  with_tool(() => {
    puzzle = printed_in(large_session, "--rooms 10 --pictures 2 --seed 6124 --out club")
    result = run_command("--rooms 10 --pictures 2 --seed 6124 --solution --out club")
    expect result.exit_code == 0 and result.stdout == "{puzzle}\n{seed_6124_solution}"
  })
}

// Runs each of a session's commands, on a machine of its own. One that saves ends with its folder.
fn replay(session: Str) {
  recordings = recordings_in(session)
  options = each(recordings.keys())
  Recording { stdout, stderr } = recordings[options]
  expect run_command(options) == CommandResult { stdout, stderr }
  folder = options.cut_last(' ').1 else panic("a command has no options")
  for name in saved_names(stderr) { expect read_file("{folder}/{name}") is not none }
}

test "the first seed and the last print what they always have" with scenarios {
  with_tool(() => replay(extremes_session))
}

test "large puzzles print what they always have, and take more pages" with scenarios {
  with_tool(() => replay(large_session))
}

test "--level counts up from the seed, and after the largest comes 0" with scenarios {
  with_tool(() => replay(levels_session))
}

test "--lobby hangs the picture, and the command has it between the seed and any level"
    with scenarios {
  with_tool(() => replay(lobby_session))
}
