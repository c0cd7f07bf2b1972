# Reviews

## 2027-01-09, at 9483eef
**No bug was found.**

### For the owner to decide
README.md or NOTES.md allows each of these, but a user could mind.
1. **`--lobby` can change more rooms than the ticket asks.** With `--seed 1 --lobby sun`, room 103
   goes from the sun to the moon. This is the open question in NOTES.md. A second solver agrees that
   the ticket's own rule would leave at least 36 maps that fit, some with four rooms, which SPEC.md
   rules out. So the swap looks right. Do you want it?
2. **Step numbers in the key can be too small to read.** Room names have a least size, and these have
   none. On page 3 of the key of `--rooms 9 --pictures 3 --seed 908065`, "2,3,4,5,6,12" prints at 2.3
   points. In about one key in 900, some are shrunk to half size or less. The diary below the map
   still gives the route. Should they have a least size?
3. **A rare seed seems to hang.** `--rooms 10 --pictures 2 --seed 136338` prints nothing for 36
   seconds, three times the slowest in README.md. A search for a level pays that too if it passes the
   seed: `--seed 136300 --level easy` at that size took 49. Four of 155,000 seeds took over 10 seconds,
   and none took a minute. Should the program say that it's still working?
4. **Saving a seed with a second `--lobby` replaces the first one's files, without a warning.** If
   that save fails partway, the folder has both: with a folder in the way of `hotel-5-3-2-key-2.svg`,
   `--seed 2 --lobby sun` left a sun key beside the earlier bell sheet, and exited with 1. Either can
   be made again from the command on its pages. Should the file names have the picture?

### What was tried
- 7,000 random puzzles of all sizes, over half with `--lobby`. The diaries were true, used every door
  and fitted 80 columns. Each also passed the checks in test/solve.py, layout.py and reasons.py. Up to
  seven rooms, a solver found a rival whenever a diary or a last step was dropped.
- 58,000 more keys, searched for crowded step numbers. In the 67 most shrunken, they hid nothing.
- 155,000 seeds from 100,000 up, with ten rooms, two pictures and `--solution`. None failed.
- Options at and past their limits, empty, repeated or misspelled, and `--level` past the last seed.
- `--out` with odd names, links, a file or a folder in the way, a write cut short, and six runs at
  once. Printing to a full disk and to a closed output. Each failure was reported, and left no page
  half written.
- Sheets, keys and a solution, by eye in Chromium.
