# Map the Endless Hotel

Makes mapping puzzles. Every room of a hotel has a picture, a red door and a blue door, and the
doors are one-way. From a few guests' diaries, work out the only map that fits:

    Ada      moon -red-> tree -red-> moon -blue-> sun
    Basil    moon -red-> tree -blue-> sun -red-> tree -blue-> sun -blue-> tree
                  -blue-> sun -blue-> tree -red-> tree -red-> tree
    Cleo     moon -blue-> tree -blue-> sun -red-> tree -blue-> sun -red-> tree
                  -red-> moon -red-> moon -blue-> tree -red-> tree

That hotel has five rooms. The program wires one up in secret, adds a walk against each rival map
that it can find, and then trims the diaries and last steps that aren't needed.

## Running it

    stet build -o out/hotel

    out/hotel                                    # print a new puzzle of five rooms
    out/hotel --seed 1 --answer                  # the puzzle above, and its answer
    out/hotel --seed 1 --lobby bell              # the same puzzle, with a bell for each moon
    out/hotel --level easy --solution            # one for beginners, and how to solve it
    out/hotel --rooms 7 --pictures 2 --out club  # a harder one, also saved as SVG in club/

| Option | |
|-|-|
| `--rooms N` | 3 to 10, counting the lobby. The default is 5. |
| `--pictures N` | 2 to 6, and fewer than the rooms. Fewer is harder. The default is 3, or 2 for three rooms. |
| `--seed N` | Which puzzle to make. The default is a random one. |
| `--lobby PICTURE` | Hang `sun`, `moon`, `tree`, `fish`, `boat` or `bell` in the lobby, so that every diary starts with it. |
| `--level easy`, `medium` or `hard` | Count up from the seed, and take the first puzzle of this level. |
| `--answer` | Print the map and each guest's route too. |
| `--solution` | Print the level, and how to solve it a door at a time. With `--out`, save that too, as `…-solution.svg`. |
| `-o`, `--out DIR` | Save `hotel-ROOMS-PICTURES-SEED-sheet.svg` and `…-key.svg` in this folder. With `--lobby`, the picture follows the seed. Later pages are `…-sheet-2.svg`, `…-key-2.svg` and so on. |

The sheet has the diaries and a blank map. The key has the real map, and each diary traced over it.
Each takes as many pages of A4 as it needs, and every page ends with the command that makes the same
puzzle again. Printed at full size, the sheet's picture frames are at least 9 mm wide. The key's are
at least 4 mm, or 8 mm on the real map of seven rooms or more, and its room names are at least 6 points.
Its step numbers are at least 4 points, and any that won't fit on their arrow go in a note on that walk's
map, which names the door. The solution's words are at least 9 points.

`--lobby` keeps the seed's puzzle and its solution, and changes only the pictures. The chosen picture
replaces the lobby's old one, wherever that hung. If other rooms had the chosen picture already, they
get the old one, so that there's still just one answer: `--seed 1 --lobby sun` swaps the moons and the
suns.

`--level` tries the given or random seed, and counts up from there until a puzzle has that level. After
4294967295 comes 0. The seed that it finds is the same with or without `--lobby`, and goes in the file
names and the command, so making the puzzle again needs no search.

It exits with 2 for a wrong option, and with 1 if it can't save or print.

## Printing

Open a page in a browser, and print it on A4 without changing any setting. Each page asks for A4 with
no added margins, so it takes one sheet, at full size. If your browser has kept other settings, choose
A4, no margins, a scale of 100%, and no headers or footers.

On smaller paper, the pages come out smaller than promised above. That includes US Letter, which is
shorter than A4: choose "Fit to paper" there, and they print at about 94%.

## Levels and solutions

A solution draws one door in each move, and says why the door can't lead anywhere else. `Ada#2` is
Ada's second step:

    Ada#2: 101 -red-> 102 (new), forced
      not Lobby: Ada#3 and Cleo#1 disagree
    Ada#3: 102 -blue-> 103 (new), forced
    Basil#2: 101 -blue-> 103, what-if
      not new: dead end at Basil#5 after Basil#3

In an `easy` puzzle, every move is *forced*: each other choice clashes as soon as it's drawn. A
`medium` one needs a *what-if*, where you pencil in a choice and follow it to a dead end. In a `hard`
one even that runs out, and a door is *given* as a hint. NOTES.md has the exact rules.

## How long a puzzle can take

Most puzzles take a few milliseconds. With ten rooms and two pictures, a rare seed takes most of a
minute, and `--level easy` takes about 5 seconds on average. An unlucky run may take minutes, and the
program never gives up. If the whole search has found no puzzle after 5 seconds, standard error gets this
line once, and the work goes on. Time spent on saving and printing doesn't count.

    hotel: still working; a large hotel with few pictures can take minutes

## What's proved

Every puzzle is checked before it's printed, and that check is proved to pass only a puzzle where:

- each diary starts in the lobby, and is true of the answer;
- any map with as many rooms that fits the diaries is the answer, with its rooms renamed;
- no map with fewer rooms fits;
- every door is used in at least one diary.

`--lobby` changes the pictures after that check, and is proved to keep all four true.

More is proved of every puzzle that's made, and needs no check:

- The answer has as many rooms as were asked for.
- No diary is spare, and nor is any diary's last step. Without it, another map would fit that has no
  more rooms than the answer. Steps in the middle of a diary can be spare, and often are.
- With `--lobby`, the lobby has the chosen picture, and every diary starts with it. The doors and the
  guests' routes are those of the seed's usual puzzle, and two rooms look alike just if they did there.
  If the lobby had the picture already, the puzzle is unchanged.

The claims are on `Puzzle` and `make` in src/puzzle.stet, and src/rules.stet defines their terms.
The compiler also holds `make` to its seed and options: it can't read a clock, a file or the
system's random numbers.

These are proved of solutions and levels, in src/solution.stet, deduction.stet, choices.stet and
levels.stet:

- A solution draws every door of the answer once, to the room that it really leads to, and never
  rejects that choice.
- Each clash that's found is true, however the map is finished: it would take too many rooms, or the
  named step sees the wrong picture, or the two named steps enter one room and note different pictures.
- After a choice that's said to have a dead end, no map can fit the diaries without too many rooms.
- `--level` counts up to the first seed whose puzzle the program rates at that level, and gives that
  seed's puzzle, with any `--lobby` picture.

Forced and what-if moves are worked out from the diaries, the number of rooms and the doors drawn so
far. Only a given move is copied from the answer.

It's only tested that the moves and the rating are those of the club's rules, so an `easy` puzzle isn't
proved to be easy. It's also only tested that every other choice gets its reason, under the right move
and room name, that the right rooms are marked `(new)`, and that a dead end names the right steps.

The page breaks are proved too, in src/paging.stet. Each diary, map, walk or move goes on just one
page, in order. No page is blank or too full, and a page ends only when the next thing won't fit.
Listing what goes on the pages, measuring what fits, and drawing each page are only tested.

The proofs don't say that a puzzle, a solution or a seed is ever found, and they cover nothing else
about how those are printed, drawn or saved.

## What's only tested

- **That the program always arrives at a puzzle.** If one failed the check, it would stop with an
  error, and print nothing. slow/speeds.py, which is run by hand, times 60,000 puzzles of the hardest
  sizes, and test/speed.py times the slowest of them. slow/speeds.py also runs the slowest seed that's
  known, 136338, which takes about 40 seconds.
- **That a slow run says once that it's still working, and a quick one doesn't.** test/waiting.py watches
  a slow seed and a slow search, and the other Python scripts check each run that they make.
- **That a seed keeps its puzzle from one version to the next.** test/seeds.py compares 50 seeds of
  every size with stored digests. A change that touched only rarer puzzles could get past it.
- **That the text shows the puzzle that was checked.** It's read back for generated diaries and
  routes, and for the answer at every size. No line is wider than 80 columns.
- **That a solution has the moves, reasons and level that the club's rules give, in their order and
  with the key's names.** test/reasons.py compares 451 solutions, word for word, with those of a slow
  model in test/pencil.py. test/solve.py reads the same words back from the saved pages, and checks
  that moves are bold and never split.
- **That `--level` finds a puzzle, and the command on its pages makes it again,** for every level at
  every size, in test/levels.py. It tries each `--lobby` too, at the default size.
- **That `--lobby` changes neither the solution nor the seed that `--level` finds.** src/levels.tests
  tries generated seeds, up to six rooms. test/lobby.py compares the printed puzzle, answer and solution
  with and without the option, for every picture at every size.
- **That the sheet and the key show the puzzle too, and the sheet's map is blank.** test/solve.py
  reads 81 saved sheets, of every size, page by page, by their shapes and where they lie. It solves
  each with its own solver, and compares the names, numbers, diaries and arrows with the key and the
  printed text. It knows the pictures and doors by test/expected/icons.svg, which was checked by eye.
- **That everything is a quarter of an inch from the paper's edge, and nothing covers a clue or a
  step number,** in test/layout.py. It estimates how wide words are, since that depends on the
  reader's fonts.
- **That pages are large enough, and no paper is wasted.** test/layout.py measures the frames, names
  and solutions on saved pages, and checks that the next thing wouldn't have fitted. A page is never
  shrunk past a fixed scale, and the key's sizes are tested at that scale for every number of rooms. A
  diary too long for a page would stop the program, but a guest takes at most 24 steps, and those fit.
- **That every step's number is in the key, at 4 points or more.** test/steps.py measures 351 keys, and
  test/solve.py reads each step's door back from its arrow or its note. A note that found no space would
  stop the program, so src/trace.tests draws generated 24-step walks, and checks that their maps have
  space for notes on eight doors. The worst of 400,000 such walks needed them on four.
- **That a page prints on one sheet of A4, at full size.** Every page that the scripts read has to ask
  for that. test/printing.py prints six from Chromium, if it's installed, and measures the PDFs. No other
  browser is tried, and no printer.
- That the pictures are shared out evenly, and the other rules for wiring in NOTES.md, on two
  puzzles of every size.
- That arrows keep clear of other rooms, doors and arrowheads, however many lead to one room.
- **That saving never replaces a page that has other pictures.** src/main.tests saves generated runs of
  puzzles in one folder, and tries each picture under its old name.
- The handling of options and files, including the order that pages are saved in, and what happens
  when one can't be.
