# Notes

## Open questions
- **Does "trims what isn't needed" cover detours in the middle of a diary?** Taken as no: only whole
  diaries and last steps go. In about two of three five-room puzzles, a round trip could be cut out
  too, such as Basil's second and third steps in `--seed 1`. Cutting them would give shorter diaries
  that wander less, and would change the puzzles that most seeds give, against rule 7.
- **Should the seed be on the puzzle sheet?** It is, so that the key can be made again. But a puzzler
  who has the program can print the answer with it. It could be on the key alone.
- **Should a large puzzle take more than one page?** Taken as no. With ten rooms and two pictures, a
  sheet can shrink to under half its usual size, which is hard to write on.
- **Should a slow seed be given up on?** Taken as no. A rare hotel of ten rooms and two pictures takes
  many seconds, with no limit. Wiring another in its place would change that seed's puzzle.
- **How many are "a handful" of rooms and "a few" pictures?** Taken as 3 to 10 rooms and 2 to 6
  pictures, with fewer pictures than rooms, so that some rooms always look alike.
- **Is the lobby one of the stated rooms?** Taken as yes. It has a picture and two doors like any
  other, and renaming rooms never moves it.

## Rules that must always hold
1. The diaries are true: each starts in the lobby, and can be walked on the key's map.
2. If my map has the stated number of rooms and fits the diaries, it's the key's map, apart from
   the rooms' names.
3. No map with fewer rooms fits the diaries.
4. Every door is used in at least one diary.
5. Without any one diary, or its last step, another map would fit.
6. The puzzle sheet doesn't give the map away, and the key traces the diaries that are on the sheet.
7. The same seed and options give the same puzzle, so I can print its key later.

## Other rules
- Every room of the secret hotel can be reached from every other. A room's two doors lead to
  different rooms, at most one door leads back into its own room, and the pictures are shared out
  evenly. Puzzlers aren't told any of this and don't need it: maps that break it are ruled out too.
- Trimming doesn't look for the fewest clues possible.
- Diaries are listed shortest first. The rooms are Lobby, 101, 102 and so on, in the order that the
  diaries first enter them, and stand in the same places on the sheet and the key.
- Doors are marked R and B, so that a black-and-white copy can be solved.
- In the key, step numbers are drawn smaller where they'd otherwise hide a door, a picture, other
  numbers or the head of an arrow that the guest took.
- In the key, a room that four or more doors lead to has smaller doors and arrowheads. The corners
  of neighboring ones can touch, but never hide a door's letter.
- Guests after the sixteenth are called Guest 17, and so on.
- `--out` makes its folder, replaces files of the same name, and names them on standard error. The
  key is saved before the sheet, and the puzzle is printed only after both.
