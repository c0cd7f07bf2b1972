# Notes

## Open questions
- **How many are "a handful" of rooms and "a few" pictures?** Taken as 3 to 10 rooms and 2 to 6
  pictures, with fewer pictures than rooms, so that some rooms always look alike.
- **Is the lobby one of the stated rooms?** Taken as yes. It has a picture and two doors like any
  other, and renaming rooms never moves it.

## Rules that must always hold
1. The diaries are true: each starts in the lobby, and can be walked on the key's map.
2. If my map has the stated number of rooms and fits the diaries, it's the key's map, apart from
   the rooms' names.
3. No map with fewer rooms fits the diaries.
4. Every door is used in at least one diary.
5. Nothing is spare: without any one diary, or its last step, another map would fit.
6. The puzzle sheet doesn't give the map away, and the key traces the diaries that are on the sheet.
7. The same seed and options give the same puzzle, so I can print its key later.
