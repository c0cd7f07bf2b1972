# Map the Endless Hotel

This program makes mapping puzzles for a puzzle club. Every room of a hotel has a picture, a red door
and a blue door, and the doors are one-way. Puzzlers are told how many rooms there are, and work out the
only map that fits a few guests' diaries. These diaries come from a hotel of five rooms:

    Ada      moon -red-> tree -red-> moon -blue-> sun
    Basil    moon -red-> tree -blue-> sun -red-> tree -blue-> sun -blue-> tree
                  -blue-> sun -blue-> tree -red-> tree -red-> tree
    Cleo     moon -blue-> tree -blue-> sun -red-> tree -blue-> sun -red-> tree
                  -red-> moon -red-> moon -blue-> tree -red-> tree

The program wires a hotel up in secret, adds a walk against each rival map that it can find, and then
trims the diaries and last steps that aren't needed.

## Making and printing a puzzle

From the project's top, these commands build the program and make the puzzle above:

    stet build -o out/hotel
    out/hotel --seed 1 --out club

The puzzle is printed as text, and saved as two pages in the folder `club`. Hand out the *sheet*,
`hotel-5-3-1-sheet.svg`, which has the diaries and a blank map. Keep the *key*, `hotel-5-3-1-key.svg`,
which has the real map and each diary traced over it. A larger puzzle takes more pages, named
`…-sheet-2.svg` and so on. Every page ends with the command that makes the same puzzle again.

To print a page, open it in a browser and print it on A4 without changing any setting. It takes one
sheet, at full size. If your browser has kept other settings, choose A4, no margins, a scale of 100%,
and no headers or footers. US Letter is shorter than A4, so choose "Fit to paper" there, and the pages
print at about 94% of the sizes that NOTES.md promises.

## Options

| Option | What it does |
|-|-|
| `--rooms N` | The hotel has 3 to 10 rooms, counting the lobby. The default is 5. |
| `--pictures N` | It has 2 to 6 pictures, and fewer than its rooms. Fewer is harder. The default is 3, or 2 for three rooms. |
| `--seed N` | This number, from 0 to 4294967295, chooses the puzzle. The default is a random one. |
| `--lobby PICTURE` | The lobby gets the `sun`, `moon`, `tree`, `fish`, `boat` or `bell`. |
| `--level LEVEL` | The puzzle is `easy`, `medium` or `hard`. |
| `--answer` | The map and each guest's route are printed too. |
| `--solution` | The puzzle's level is printed too, with how to solve it a door at a time. |
| `-o`, `--out DIR` | The sheet, the key and any solution are saved in this folder. Their names have the rooms, the pictures, the seed and any `--lobby` picture, as in `hotel-5-3-1-bell-solution.svg`. |

`--lobby` keeps the seed's puzzle and its solution, and changes only the pictures. The chosen picture
replaces the lobby's old one, wherever that hung. If other rooms had the chosen picture already, they
get the old one, so that there's still just one answer: `--seed 1 --lobby sun` swaps the moons and the
suns.

`--level` tries the given or random seed, and counts up from there until a puzzle has that level. After
4294967295 comes 0. The seed that it finds is the same with or without `--lobby`, and goes in the file
names and the command, so making the puzzle again needs no search.

The program exits with 2 for a wrong option, and with 1 if it can't save or print.

## Levels and solutions

A solution draws one door in each move, and says why the door can't lead anywhere else. `Ada#2` is
Ada's second step:

    Ada#2: 101 -red-> 102 (new), forced
      not Lobby: Ada#3 and Cleo#1 disagree
    Ada#3: 102 -blue-> 103 (new), forced
    Basil#2: 101 -blue-> 103, what-if
      not new: dead end at Basil#5 after Basil#3

In an `easy` puzzle, every move is *forced*: each other choice clashes as soon as it's drawn. A
`medium` one needs a *what-if*, where you pencil in a choice and follow it to a dead end. In a `hard`
one even that runs out, and a door is *given* as a hint. NOTES.md has the exact rules.

## How long a puzzle can take

Most puzzles take a few milliseconds. With ten rooms and two pictures, a rare seed takes most of a
minute, and `--level easy` takes about 5 seconds on average. An unlucky run may take minutes, and the
program never gives up. If the whole search has found no puzzle after 5 seconds, standard error gets this
line once, and the work goes on. Time spent on saving and printing doesn't count.

    hotel: still working; a large hotel with few pictures can take minutes

## What's proved

These hold for every puzzle that the program makes. The claims are in src/puzzle.stet, and
src/rules.stet defines their terms.

- Each diary starts in the lobby and is true of the answer, and every door is used. No smaller map fits
  the diaries, and one of the same size fits only if it's the answer with its rooms renamed. This is
  checked on every run, and the check is proved to pass no other puzzle.
- The answer has as many rooms as were asked for. Without any one diary, or its last step, another map
  would fit that has no more rooms.
- `--lobby` keeps all of that true, and hangs the chosen picture in the lobby. The doors and the walks
  don't change, and two rooms look alike just if they did before.

These are proved in src/solution.stet, clashes.stet, deduction.stet, levels.stet and paging.stet.

- A solution draws every door of the answer once, to the right room, and never rejects that choice.
- Each clash that the solver finds is true. Where it finds a dead end, no map can fit the diaries
  without too many rooms.
- `--level` gives the puzzle of the first seed, counting up, that the program rates at that level.
- The page breaks put each thing on just one page, in order. By the program's own measure of what fits,
  no page is blank or too full, and a page ends only when the next thing won't fit.

## What's only tested

- The program arrives at a puzzle, a solution and a seed of each level, and says so if it's slow. A
  puzzle that failed its check would stop the program with an error.
- A seed keeps its puzzle from one version to the next, and its hotel is wired as NOTES.md says.
- A solution has the moves and the level that the club's rules give, so an `easy` puzzle isn't proved to
  be easy. Each reason stands under the right move, and names the right rooms and steps.
- `--lobby` changes neither the solution nor the seed that `--level` finds.
- The printed text and the saved pages show the puzzle that was checked, and the sheet's map is blank.
- Everything fits on its page at the promised size, no paper is wasted, and nothing covers a clue or a
  step number. The widths of words are estimated, and the doors' letters aren't measured.
- A page prints on one sheet of A4. This is tried only in Chromium, and with no printer.
- Options are read, and files are named and saved, as this page and NOTES.md say.

To check a change, run `stet prove --thorough` and then `stet test --thorough --scripts`. The longest
tests of speed are in slow/speeds.py, which you run by hand.
