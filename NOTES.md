# Notes

## Rules that must always hold
1. The diaries are true: each starts in the lobby, and can be walked on the key's map.
2. If my map has the stated number of rooms and fits the diaries, it's the key's map, apart from
   the rooms' names.
3. No map with fewer rooms fits the diaries.
4. Every door is used in at least one diary.
5. Without any one diary, or its last step, another map would fit.
6. Taken together, the sheet's pages show every diary once, whole and in order, and none of the
   answer or the solution. The key's pages trace those same diaries.
7. The same seed and options give the same puzzle and printed text, so I can print its key later.
   The command on a page makes that page again, with the same pictures.
8. At every size and seed, a page asks the browser for A4 with no added margins, and so prints on one
   sheet at full size. Nothing on it is then smaller than this:
   - On the sheet, picture frames are 9 mm wide. The writing and the lines to write on keep their
     proportion to the frames.
   - In the key, room names are 6 points, and picture frames are 4 mm wide. From seven rooms up, the
     real map's frames are 8 mm wide. Every step's number is shown, at 4 points or more.
   - On the solution's pages, every word is at least 9 points, including the command.
9. A solution draws every door once, as the key has it. Every reason that it gives is true, and
   follows from the puzzle and the earlier moves alone.
10. A puzzle made with `--level` has that level.
11. In a puzzle made with `--lobby`, the lobby has the picture that I chose, and every diary starts
    with it.
12. Saving a puzzle never replaces a page that has other pictures, and never deletes a file.

## How we solve
Start with only the lobby drawn. Follow each diary along the drawn doors. Its guest *waits* at the
first undrawn one. That door's *choices* are each drawn room with the picture seen next, and a new
room. Once drawn, a choice *clashes* for the first of these reasons that holds:
1. `too many rooms`: the drawn rooms, plus one for each of the diaries' pictures not yet drawn,
   outnumber the hotel's.
2. `Ada#3 sees the wrong picture`, meaning Ada's third step. It names the first such guest's first
   such step.
3. `Ada#3 and Cleo#1 disagree`: two guests wait at the same door, go on by the same doors, and see
   different pictures. It names the first such guest and their first such partner, where they first
   differ.

Each move draws one door. It's of the first possible kind, for the first waiting guest whose door
allows it:
- `forced`: just one choice doesn't clash.
- `what-if`: just one choice neither clashes nor has a *dead end*. To look for a dead end, draw the
  choice and make forced moves, stopping as soon as some waiting guest's choices all clash.
  `dead end at Cleo#1 after Basil#4, Basil#5` names the first such guest's step, and any moves made.
- `given`: the door is copied from the answer, as a hint.

A puzzle is `hard` if any move is given, else `medium` if any is a what-if, else `easy`.

## Other rules
### The puzzle and its text
- Every room of the secret hotel can be reached from every other. A room's two doors lead to
  different rooms, at most one door leads back into its own room, and the pictures are shared out
  evenly. Puzzlers aren't told any of this and don't need it: maps that break it are ruled out too.
- Trimming doesn't look for the fewest clues possible. Detours in the middle of a diary stay, since
  they're what makes the hotel seem endless.
- Diaries are listed shortest first. Guests after the sixteenth are called Guest 17, and so on.
- The rooms are Lobby, 101, 102 and so on, in the order that the diaries first enter them.
- The solution is printed last, after any answer. Its rooms have the key's names, so new ones can
  turn up out of order. Under a forced or what-if move, each other choice gets its reason: the lobby,
  then rooms by number, then new. Lines over 80 columns wrap at spaces, indented by four. That includes
  the space in a name such as Guest 17.
- The command that makes a puzzle again has the rooms, the pictures and the puzzle's own seed. Then
  come `--lobby` and `--level`, in that order, each just if it was given, even if it changed nothing.

### The pages
- Every page has the title, and says whether it's the puzzle, the key or the solution. Where there
  are several, each says "Page 2 of 3" at the top. The three are counted separately.
- The sheet has the instructions, the diaries in order, and then the blank map with its tip. Its
  instructions add that the lines under the pictures are for room numbers. The key has the real map,
  and then the walks in order. The solution's pages have the printed solution's lines, with each
  move's own in bold.
- No diary, map, walk or move is split between pages. A new page starts only when the next thing
  won't fit on this one, even if the page is shrunk a little. So one page can be drawn up to a tenth
  smaller than the next.
- The rooms stand in the same places on the sheet and the key. Doors are marked R and B, so that a
  black-and-white copy can be solved.
- The key's walks stand two to a row. From seven rooms up, the real map is as wide as the page. From
  six rooms up, the names on the key's small maps are larger in proportion to their rooms. A diary
  of over 12 steps is drawn a little smaller there, so that four walks can usually share a page.
- In the key, a room that four or more doors lead to has smaller doors and arrowheads. The corners
  of neighboring ones can touch, but never hide a door's letter.
- In the key, step numbers are drawn smaller where they'd otherwise hide a door, a picture, other
  numbers or the head of an arrow that the guest took. If they'd then print under 4 points on their
  page, they go in a note on that walk's map, such as "102's red door, steps 2,3,4". It has the door's
  color, is written at 6 points, and stands as near its arrow as there's space. It covers an arrow's
  line only if there's no other space, and covers nothing else. A door gets a note for each eight of its
  steps.

### Saving
`--out` makes its folder, and saves all of the key's pages, then any solution's, then the sheet's.
Standard error names every file that was saved, starting with the sheet's, and only then is the puzzle
printed. A file of the same name is replaced, unless its command has `--lobby` with another picture than
this puzzle's lobby has, as a page from an earlier version may. Such a page is left alone, and I'm asked
to move it or rename it. Then, as whenever a page can't be saved, it's named on standard error, no more
are saved, no puzzle is printed, and the exit code is 1. The pages that were saved before it stay.
