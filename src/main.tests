// The command's options and exit codes. These tests run the real main on a simulated machine, as do
// those in printed.tests and saving.tests.
import server/scenarios { CommandResult, run_command, start_command }

pub fn with_tool(scene: fn()) { scenarios.run(main, autostart: false, scene) }

fn refusal(message: Str) -> CommandResult {
  CommandResult { exit_code: 2, stderr: "hotel: {message} (see --help)\n" }
}

test "the default number of pictures stays as it is" with scenarios {
  with_tool(() => {
    rooms = each(3..=10)
    pictures = if rooms == 3 { 2 } else { 3 }
    expect run_command("--rooms {rooms} --seed 1").stdout
      .ends_with("\nhotel --rooms {rooms} --pictures {pictures} --seed 1\n")
  })
}

test "with no seed, the puzzle isn't always the same" with scenarios {
  with_tool(() => {
    expect Set.of(List.filled_by(4, _ => run_command("").stdout)).size > 1
  })
}

test "the last line makes a random puzzle again" with scenarios {
  with_tool(() => {
    first =
      run_command(each("", "--rooms 3", "--rooms 7 --pictures 6", "--level hard", "--lobby bell"))
    imprint = first.stdout.lines().last() else panic("nothing was printed")
    expect first.exit_code == 0 and run_command(imprint.trim_prefix("hotel ")) == first
  })
}

test "options out of range are refused" with scenarios {
  with_tool(() => {
    expect run_command("--rooms {each(2, 11)}") == refusal("--rooms must be 3 to 10")
    expect run_command("--pictures 1") == refusal("--pictures must be 2 to 6")
    expect run_command("--rooms 9 --pictures 7") == refusal("--pictures must be 2 to 6")
    for options in ["--pictures 5", "--rooms 4 --pictures 4"] {
      expect run_command(options) == refusal("there have to be fewer pictures than rooms")
    }

    for options in ["--seed -1", "--seed 4294967296"] {
      expect run_command(options) == refusal("--seed must be from 0 to 4294967295")
    }
  })
}

test "any other level is refused" with scenarios {
  with_tool(() => {
    expect run_command("--level {each("tricky", "Easy", "1")}")
      == refusal("--level has to be one of easy, medium, hard")
  })
}

test "--help lists the lobby's pictures, and any other is refused" with scenarios {
  with_tool(() => {
    pictures = "one of sun, moon, tree, fish, boat, bell"
    help = run_command("--help").stdout
    expect help.lines().any(line => line.contains("--lobby PICTURE") and line.contains(pictures))
    expect run_command("--seed 1 --lobby {each("cat", "Bell", "1")}")
      == refusal("--lobby has to be {pictures}")
  })
}

test "a quick run doesn't wait for the notice" with scenarios {
  with_tool(() => {
    expect start_command(each("--seed 1", "--seed 1 --level easy")).wait_for_exit(1s) == 0
  })
}

test "a reader that goes away ends the tool with 141" with scenarios {
  with_tool(() => {
    process = start_command("")
    process.close_output()
    expect process.wait_for_exit(1m) == 141
  })
}
