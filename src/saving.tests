// What the command does with --out.
import server/scenarios { CommandResult, check_concurrent, read_file, run_command, write_file }
import ./main { with_tool }
import ./puzzle { Level }
import ./recordings {
  extremes_session, lobby_session, printed_in, saved_names, seed_1, seed_1_with_answer,
}

// The files and their names.

test "--out makes the folder, saves the pictures, and prints the same puzzle" with scenarios {
  with_tool(() => {
    expect run_command("--seed 1 --answer --out club/may") == CommandResult {
      stdout: seed_1_with_answer,
      stderr: "saved hotel-5-3-1-sheet.svg and hotel-5-3-1-key.svg\n",
    }

    expect read_file("club/may/hotel-5-3-1-sheet.svg") is some(svg) and svg.contains("--seed 1<")
    expect read_file("club/may/hotel-5-3-1-key.svg") is some(other) and other.contains("The key")
  })
}

test "a large puzzle is saved as several pages, and each file is named" with scenarios {
  with_tool(() => {
    puzzle = "--rooms 7 --pictures 2 --seed 1"
    expect run_command("{puzzle} --out club") == CommandResult {
      stdout: run_command(puzzle).stdout,
      stderr: "saved hotel-7-2-1-sheet.svg, hotel-7-2-1-sheet-2.svg, hotel-7-2-1-key.svg, "
        + "hotel-7-2-1-key-2.svg, hotel-7-2-1-key-3.svg and hotel-7-2-1-key-4.svg\n",
    }

    expect read_file("club/hotel-7-2-1-sheet.svg") is some(one) and one.contains("Page 1 of 2")
    expect read_file("club/hotel-7-2-1-sheet-2.svg") is some(two) and two.contains("Page 2 of 2")
    expect read_file("club/hotel-7-2-1-key-2.svg") is some(key) and key.contains("Page 2 of 4")
  })
}

test "only --solution saves a solution, and it changes neither sheet nor key" with scenarios {
  with_tool(() => {
    _ = run_command("--seed 1 --out plain")
    expect run_command("--seed 1 --solution --out club").stderr
      == "saved hotel-5-3-1-sheet.svg, hotel-5-3-1-key.svg and hotel-5-3-1-solution.svg\n"

    expect read_file("plain/hotel-5-3-1-solution.svg") is none
    for name in ["hotel-5-3-1-key.svg", "hotel-5-3-1-sheet.svg"] {
      expect read_file("club/{name}") is some(svg) and read_file("plain/{name}") == svg
    }
  })
}

test "with --level, files have the seed that was found, and differ only in the command"
    with scenarios {
  with_tool(() => {
    _ = run_command("--seed 2 --out plain")
    expect run_command("--seed 1 --level easy --out club").stderr
      == "saved hotel-5-3-2-sheet.svg, hotel-5-3-2-key.svg and hotel-5-3-2-key-2.svg\n"

    name = "hotel-5-3-2-{each("sheet", "key", "key-2")}.svg"
    plain = read_file("plain/{name}") else panic("the page wasn't saved")
    expect plain.contains("--seed 2<")
    expect read_file("club/{name}") == plain.replace("--seed 2<", "--seed 2 --level easy<")
  })
}

test "if the lobby has the picture already, the files differ only in name and command"
    with scenarios {
  with_tool(() => {
    usual = run_command("--seed 1 --solution --out plain")
    expect run_command("--seed 1 --lobby moon --solution --out club").stderr
      == usual.stderr.replace("5-3-1-", "5-3-1-moon-")

    page = each("sheet", "key", "solution")
    plain = read_file("plain/hotel-5-3-1-{page}.svg") else panic("the page wasn't saved")
    expect plain.contains("--seed 1<")
    expect read_file("club/hotel-5-3-1-moon-{page}.svg")
      == plain.replace("--seed 1<", "--seed 1 --lobby moon<")
  })
}

// A folder that has pages already.

test "saving a puzzle again replaces its files" with scenarios {
  with_tool(() => {
    _ = run_command("--seed 1 --out whole")
    write_file("club/hotel-5-3-1-key.svg", "half a key")
    expect run_command("--seed 1 --out club").exit_code == 0
    for name in ["hotel-5-3-1-key.svg", "hotel-5-3-1-sheet.svg"] {
      expect read_file("club/{name}") is some(svg) and read_file("whole/{name}") == svg
    }
  })
}

test "saving again without --solution leaves the earlier solution as it was" with scenarios {
  with_tool(() => {
    _ = run_command("--rooms 3 --seed 0 --answer --solution -o club/may")
    earlier = read_file("club/may/hotel-3-2-0-solution.svg") else panic("it wasn't saved")
    expect run_command("--rooms 3 --seed 0 -o club/may") == CommandResult {
      stdout: printed_in(extremes_session, "--rooms 3 --seed 0 -o club/may"),
      stderr: "saved hotel-3-2-0-sheet.svg and hotel-3-2-0-key.svg\n",
    }

    expect read_file("club/may/hotel-3-2-0-solution.svg") == earlier
  })
}

test "one seed's pages with two pictures lie side by side" with scenarios {
  with_tool(() => {
    expect run_command("--seed 1 --lobby bell --solution --out club").exit_code == 0
    expect run_command("--seed 1 --lobby sun --out club").exit_code == 0
    for page in ["bell-sheet", "bell-key", "bell-solution", "sun-sheet", "sun-key"] {
      picture = page.cut('-').0
      expect read_file("club/hotel-5-3-1-{page}.svg") is some(svg)
        and svg.contains("--lobby {picture}<")
    }

    expect read_file("club/hotel-5-3-1-sun-solution.svg") is none
  })
}

// Earlier versions left the picture out of the name. Seed 1 has the moon in its lobby.
test "a page with a chosen lobby, under a name without it, is kept if its pictures differ"
    with scenarios {
  with_tool(() => {
    (picture, page) = (each(Picture.all), each("key", "solution", "sheet"))
    _ = run_command("--seed 1 --lobby {picture} --solution --out earlier")
    earlier = read_file("earlier/hotel-5-3-1-{picture}-{page}.svg") else panic("it wasn't saved")
    name = "hotel-5-3-1-{page}.svg"
    write_file("club/{name}", earlier)

    result = run_command("--seed 1 --solution --out club")
    if picture == :moon {
      expect result.exit_code == 0
      expect read_file("club/{name}") == earlier.replace(" --lobby moon", "")
    } else {
      expect read_file("club/{name}") == earlier
      expect result.exit_code == 1 and result.stdout == ""
      expect result.stderr.ends_with(
        "hotel: \"{name}\" was saved with --lobby {picture}; move it or rename it first\n"
      )
    }
  })
}

// This is written out, so that it stays as earlier versions saved it if the imprint's words change.
fn earlier_key(picture: Picture) -> Text {
  `<svg xmlns="http://www.w3.org/2000/svg"><text>hotel --rooms 5 --pictures 3 --seed 1 `
    + "--lobby {picture}</text></svg>\n"
}

test "an earlier key with other pictures is named and left alone, and nothing is saved"
    with scenarios {
  with_tool(() => {
    write_file("club/hotel-5-3-1-key.svg", earlier_key(:bell))
    expect run_command("--seed 1 --out club") == CommandResult {
      exit_code: 1,
      stderr: "hotel: \"hotel-5-3-1-key.svg\" was saved with --lobby bell; move it or rename it first\n",
    }

    expect read_file("club/hotel-5-3-1-key.svg") == earlier_key(:bell)
    expect read_file("club/hotel-5-3-1-sheet.svg") is none
  })
}

test "an earlier key with the same pictures is replaced" with scenarios {
  with_tool(() => {
    write_file("club/hotel-5-3-1-key.svg", earlier_key(:moon))
    expect run_command("--seed 1 --out club") == CommandResult {
      stdout: seed_1,
      stderr: "saved hotel-5-3-1-sheet.svg and hotel-5-3-1-key.svg\n",
    }

    expect read_file("club/hotel-5-3-1-key.svg") is some(svg) and svg.contains("--seed 1<")
  })
}

// There are few sizes and seeds, so that two orders often differ in just one option.
data Order {
  is_larger: Bool,
  is_next_seed: Bool,
  lobby_picture: Picture?,
  level: Level?,
  solution: Bool,
}

fn Order.command(self) -> Text {
  var command =
    "--rooms {if @is_larger { 5 } else { 4 }} --seed {if @is_next_seed { 2 } else { 1 }}"
  if @lobby_picture is some(picture) { command += " --lobby {picture}" }
  if @level is some(level) { command += " --level {level}" }
  if @solution { command += " --solution" }
  "{command} --out club"
}

type Orders = List<Order> where it.size <= 5

test "whatever is saved in one folder, a page is replaced only by one of the same puzzle" (
  orders: Orders,
) with scenarios {
  with_tool(() => {
    var puzzles = Map<Text, Text>(), pages = Map<Text, Text>()
    for order in orders {
      result = run_command(order.command())
      expect result.exit_code == 0

      printed = result.stdout.cut_text("\nhotel --").0
      for name in saved_names(result.stderr) {
        expect puzzles.get_or_insert(name, printed) == printed
        pages[name] = read_file("club/{name}") else panic("the page wasn't saved")
      }

      for name, page in pages { expect read_file("club/{name}") == page }
    }
  })
}

test "two runs can save in one folder at the same time" with scenarios {
  with_tool(() => {
    check_concurrent("--rooms 3 --seed 1 --out club", "--rooms 3 --seed {each(1, 2)} --out club")
  })
}

// Pages that can't be saved.

test "a folder that can't be made is reported, and nothing is printed" with scenarios {
  with_tool(() => {
    write_file("club", "a file")
    result = run_command("--out club")
    expect result.exit_code == 1 and result.stdout == "" and result.stderr.starts_with("hotel: ")
    expect result.stderr.contains("folder")
  })
}

// A page can't be saved where a folder has its name. Writing a file inside makes the folder.
fn put_folder_in_the_way(path: Str) { write_file("{path}/note.txt", "This folder is in the way.") }

test "no sheet is saved without its key" with scenarios {
  with_tool(() => {
    put_folder_in_the_way("club/hotel-5-3-1-key.svg")
    expect run_command("--seed 1 --out club").exit_code == 1
    expect read_file("club/hotel-5-3-1-sheet.svg") is none
  })
}

// Blocks each page in turn. Just those before it have to be saved and named, and then it's named.
fn expect_saved_in_order(options: Str, stem: Str, pages: [Str]) {
  names: List<Text> = pages.map(page => "{stem}-{page}.svg")
  blocked = each(0..names.size)
  put_folder_in_the_way("club/{names[blocked]}")
  result = run_command("{options} --out club")
  expect result.exit_code == 1 and result.stdout == ""

  (saved, some(failure)) = result.stderr.cut_text("hotel: ") else panic("nothing was reported")
  expect failure.contains(names[blocked])
  expect saved.is_empty() == (blocked == 0)
  for index, name in names {
    expect (read_file("club/{name}") is not none) == (index < blocked)
    expect saved.contains(name) == (index < blocked)
  }
}

test "a page that can't be saved is named, after those that were, and no more are" with scenarios {
  pages = ["key", "key-2", "key-3", "key-4", "sheet", "sheet-2"]
  with_tool(() => expect_saved_in_order("--rooms 7 --pictures 2 --seed 1", "hotel-7-2-1", pages))
}

test "the solution is saved after the key and before the sheet" with scenarios {
  options = "--rooms 10 --pictures 2 --seed 146 --solution"
  pages = ["key", "key-2", "key-3", "key-4", "solution", "solution-2", "sheet"]
  with_tool(() => expect_saved_in_order(options, "hotel-10-2-146", pages))
}

test "no page of the sheet is saved if a folder is in the way of the key's second" with scenarios {
  with_tool(() => {
    put_folder_in_the_way("club/hotel-10-2-146-key-2.svg")
    expect run_command("--rooms 10 --pictures 2 --seed 146 --out club") == CommandResult {
      exit_code: 1,
      stderr: "saved hotel-10-2-146-key.svg\nhotel: \"club/hotel-10-2-146-key-2.svg\": it's a folder\n",
    }

    expect read_file("club/hotel-10-2-146-sheet{each("", "-2", "-3")}.svg") is none
  })
}

test "the key is saved, and no sheet is, if a folder is in the way of the solution" with scenarios {
  with_tool(() => {
    put_folder_in_the_way("club/hotel-5-3-2-solution.svg")
    expect run_command("--seed 1 --level easy --solution --out club") == CommandResult {
      exit_code: 1,
      stderr: "saved hotel-5-3-2-key.svg and hotel-5-3-2-key-2.svg\n"
        + "hotel: \"club/hotel-5-3-2-solution.svg\": it's a folder\n",
    }

    expect read_file("club/hotel-5-3-2-key.svg") is not none
    expect read_file("club/hotel-5-3-2-sheet.svg") is none
  })
}

test "a save that fails partway leaves another picture's pages as they were" with scenarios {
  with_tool(() => {
    expect run_command("--seed 2 --lobby bell --out club").stderr
      == "saved hotel-5-3-2-bell-sheet.svg, hotel-5-3-2-bell-key.svg and hotel-5-3-2-bell-key-2.svg\n"

    names = ["sheet", "key", "key-2"].map(page => "club/hotel-5-3-2-bell-{page}.svg")
    before = names.map(name => read_file(name))
    put_folder_in_the_way("club/hotel-5-3-2-sun-key-2.svg")
    expect run_command("--seed 2 --lobby sun --out club") == CommandResult {
      exit_code: 1,
      stderr: "saved hotel-5-3-2-sun-key.svg\nhotel: \"club/hotel-5-3-2-sun-key-2.svg\": it's a folder\n",
    }

    expect names.map(name => read_file(name)) == before
  })
}

test "--lobby has no use for the names without a picture" with scenarios {
  with_tool(() => {
    put_folder_in_the_way("club/hotel-5-3-1-key.svg")
    expect run_command("--seed 1 --lobby moon --out club") == CommandResult {
      stdout: printed_in(lobby_session, "--seed 1 --lobby moon"),
      stderr: "saved hotel-5-3-1-moon-sheet.svg and hotel-5-3-1-moon-key.svg\n",
    }
  })
}
