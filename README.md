# Map the Endless Hotel

Makes mapping puzzles. Every room of a hotel has a picture, a red door and a blue door, and the
doors are one-way. From a few guests' diaries, work out the only map that fits:

    Ada      moon -red-> tree -red-> moon -blue-> sun
    Basil    moon -red-> tree -blue-> sun -red-> tree -blue-> sun -blue-> tree
                  -blue-> sun -blue-> tree -red-> tree -red-> tree
    Cleo     moon -blue-> tree -blue-> sun -red-> tree -blue-> sun -red-> tree
                  -red-> moon -red-> moon -blue-> tree -red-> tree

That hotel has five rooms. The program wires one up in secret, adds a walk against each rival map
that it can find, and then trims the diaries and last steps that aren't needed.

## Running it

    stet build -o out/hotel

    out/hotel                                    # print a new puzzle of five rooms
    out/hotel --seed 1 --answer                  # the puzzle above, and its answer
    out/hotel --rooms 7 --pictures 2 --out club  # a harder one, also saved as SVG in club/

| Option | |
|-|-|
| `--rooms N` | 3 to 10, counting the lobby. The default is 5. |
| `--pictures N` | 2 to 6, and fewer than the rooms. Fewer is harder. The default is 3, or 2 for three rooms. |
| `--seed N` | Which puzzle to make. The default is a random one. |
| `--answer` | Print the map and each guest's route too. |
| `-o`, `--out DIR` | Save `hotel-ROOMS-PICTURES-SEED-sheet.svg` and `…-key.svg` in this folder. |

The sheet has the diaries and a blank map. The key has the real map, and each diary traced over it.
Each is one page of A4, so the key to a large hotel is easier to read on a screen. Both end with the
command that makes the same puzzle again.

Most puzzles take a few milliseconds. With ten rooms and two pictures, the slowest of 5,000 seeds
took 3 seconds. It exits with 2 for a wrong option, and with 1 if it can't save.

## What's proved

Every puzzle is checked before it's printed, and that check is proved to pass only a puzzle where:

- each diary starts in the lobby, and is true of the answer;
- any map with as many rooms that fits the diaries is the answer, with its rooms renamed;
- no map with fewer rooms fits;
- every door is used in at least one diary.

It's also proved that the answer has as many rooms as were asked for. The claims are on `Puzzle` and
`make` in src/puzzle.stet, and src/rules.stet defines their terms.

## What's only tested

- That the program always arrives at a puzzle that passes the check. If it didn't, it would stop
  with an error, and print nothing.
- That no diary or last step is spare. For three rooms, this is compared with trying every map.
- That the text and the pictures show the puzzle that was checked, and the sheet's map is blank.
  test/solve.py solves a saved sheet of each size with its own solver, and compares the result with
  the arrows and step numbers in the key.
- That a seed gives the same puzzle each time, that arrows keep clear of other rooms, and the
  handling of options and files.
