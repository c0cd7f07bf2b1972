# Reviews

## 2027-01-09, a second review, at ba86750
**No bug was found.** This one looked where the review below didn't. That one's four questions are
still open.

### For the owner to decide
1. **A browser's usual margins shrink the pages below the promised sizes.** README.md promises them
   only "at full size". Printed to an A4 PDF by Chromium with its default margins, a page comes out at
   91%. The first sheet of `--rooms 10 --pictures 2 --seed 54` then has frames of 8.2 mm, not 9. With
   `--seed 146` at that size, the key has frames of 3.9 mm and room names of 5.8 points, and the
   solution has words of 8.2. With no margins, a page prints at full size. On US Letter, each page takes
   two sheets, and the command that matches a sheet to its key lands on the second. Should the pages
   ask the browser for A4 and no margins, or README.md say how to print them?
2. **Saving a seed again without `--solution` leaves its old solution, with the old command.** After
   `--seed 1 --lobby bell --solution --out club` and then `--seed 1 --lobby sun --out club`, the sheet
   and key end with `--lobby sun`, and the solution with `--lobby bell`. It names no pictures, so it's
   still right, but it looks like another puzzle's. Decide this with the fourth question below.

### What was tried
- The ticket's rule that nothing changes without `--lobby`. For 1,500 puzzles of all sizes, with seeds
  from the whole range, the text and every file matched those of 960cd18, byte for byte. So did those
  of a `stet release` build. The 21 cases in examples.jsonl and ticket.jsonl gave the expected text and
  exit codes.
- Real fonts, where the tests only estimate. On 297 pages measured in Chromium, in Liberation Serif
  and the wider DejaVu Serif, no words covered others or a frame, or ran into a side margin. Georgia,
  the pages' first choice, wasn't there to try. A page of a key could still be read in gray.
- 5,700 keys, searched for arrows that run together on the real map, step numbers that lie on two
  arrows of one color, and gray arrowheads hidden by numbers. There were none.
- 600 runs sent an interrupt, a terminate or a kill, about 60 of them in the middle of saving. No page
  was half written, and no sheet lacked its key or solution. Some left a hidden temporary file, which
  saving again removed.
- `--out` with a name that isn't UTF-8, with `..`, and with a pipe, a hard link or a link to the key in
  a page's place. Standard error closed or full, an empty environment, and seeds such as `010` and `1e3`.
- Repeated searches for each level at each size. All ended, and `easy` with ten rooms and two pictures
  was the rarest, as README.md says.
- 295,000 seeds with ten rooms and two pictures: 20,000 to 70,000, and 255,000 to 500,000. None failed,
  and the slowest, 319728, took 15 seconds on a busy machine.

## 2027-01-09, at 9483eef
**No bug was found.**

### For the owner to decide
README.md or NOTES.md allows each of these, but a user could mind.
1. **`--lobby` can change more rooms than the ticket asks.** With `--seed 1 --lobby sun`, room 103
   goes from the sun to the moon. This is the open question in NOTES.md. A second solver agrees that
   the ticket's own rule would leave at least 36 maps that fit, some with four rooms, which SPEC.md
   rules out. So the swap looks right. Do you want it?
2. **Step numbers in the key can be too small to read.** Room names have a least size, and these have
   none. On page 3 of the key of `--rooms 9 --pictures 3 --seed 908065`, "2,3,4,5,6,12" prints at 2.3
   points. In about one key in 900, some are shrunk to half size or less. The diary below the map
   still gives the route. Should they have a least size?
3. **A rare seed seems to hang.** `--rooms 10 --pictures 2 --seed 136338` prints nothing for 36
   seconds, three times the slowest in README.md. A search for a level pays that too if it passes the
   seed: `--seed 136300 --level easy` at that size took 49. Four of 155,000 seeds took over 10 seconds,
   and none took a minute. Should the program say that it's still working?
4. **Saving a seed with a second `--lobby` replaces the first one's files, without a warning.** If
   that save fails partway, the folder has both: with a folder in the way of `hotel-5-3-2-key-2.svg`,
   `--seed 2 --lobby sun` left a sun key beside the earlier bell sheet, and exited with 1. Either can
   be made again from the command on its pages. Should the file names have the picture?

### What was tried
- 7,000 random puzzles of all sizes, over half with `--lobby`. The diaries were true, used every door
  and fitted 80 columns. Each also passed the checks in test/solve.py, layout.py and reasons.py. Up to
  seven rooms, a solver found a rival whenever a diary or a last step was dropped.
- 58,000 more keys, searched for crowded step numbers. In the 67 most shrunken, they hid nothing.
- 155,000 seeds from 100,000 up, with ten rooms, two pictures and `--solution`. None failed.
- Options at and past their limits, empty, repeated or misspelled, and `--level` past the last seed.
- `--out` with odd names, links, a file or a folder in the way, a write cut short, and six runs at
  once. Printing to a full disk and to a closed output. Each failure was reported, and left no page
  half written.
- Sheets, keys and a solution, by eye in Chromium.
