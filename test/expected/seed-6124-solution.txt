Solution (hard)

Ada#3 is Ada's third step. Two steps disagree if they must enter the same room,
but show different pictures. For a dead end, pencil in the choice and the forced
moves listed: no choice is then left for that step. A given move is a hint.

Ada#1: Lobby -red-> 101 (new), forced
Ada#2: 101 -red-> 102 (new), forced
  not 101: Ada#3 sees the wrong picture
Basil#3: 102 -blue-> 105 (new), forced
  not Lobby: Cleo#1 and Dev#4 disagree
Dev#4: 105 -blue-> 106 (new), forced
  not 101: Dev#5 sees the wrong picture
  not 102: Ada#5 and Dev#7 disagree
Dev#5: 106 -red-> 107 (new), forced
  not Lobby: Dev#7 sees the wrong picture
  not 105: Basil#5 and Dev#7 disagree
Ada#3: 102 -red-> 103 (new), given
Ada#4: 103 -red-> 104 (new), given
Ada#5: 104 -red-> 102, given
Basil#4: 105 -red-> 101, given
Cleo#1: Lobby -blue-> Lobby, given
Nadia#7: 104 -blue-> 108 (new), forced
  not 101: Nadia#9 sees the wrong picture
  not 102: Nadia#8 sees the wrong picture
  not 104: Nadia#9 sees the wrong picture
  not 106: Nadia#8 sees the wrong picture
Cleo#6: 103 -blue-> 105, what-if
  not Lobby: Cleo#7 sees the wrong picture
  not 103: Cleo#7 sees the wrong picture
  not 107: dead end at Femi#3 after Edith#7
  not new: dead end at Otto#9 after Edith#7
Dev#6: 107 -red-> 106, what-if
  not 101: Dev#7 sees the wrong picture
  not 102: dead end at Femi#3 after Edith#7
  not 104: Dev#7 sees the wrong picture
  not 108: Dev#7 and Nadia#8 disagree
  not new: dead end at Otto#9 after Edith#7
Greta#8: 107 -blue-> 102, what-if
  not 101: Greta#9 sees the wrong picture
  not 104: Greta#9 sees the wrong picture
  not 106: dead end at Femi#3 after Edith#7
  not 108: Greta#9 and Nadia#8 disagree
  not new: dead end at Otto#9 after Edith#7
Nadia#8: 108 -red-> 101, what-if
  not 102: Nadia#9 sees the wrong picture
  not 104: dead end at Femi#3 after Edith#7
  not 106: Nadia#9 sees the wrong picture
  not 108: Nadia#10 sees the wrong picture
  not new: dead end at Otto#9 after Edith#7
Edith#7: 101 -blue-> Lobby, given
Otto#9: 108 -blue-> 109 (new), forced
  not Lobby: Otto#11 sees the wrong picture
  not 103: Otto#11 sees the wrong picture
  not 105: Otto#11 sees the wrong picture
  not 107: Guest 17#12 sees the wrong picture
Jun#8: 106 -blue-> 101, forced
  not 102: Kofi#8 sees the wrong picture
  not 104: Jun#9 sees the wrong picture
  not 106: Jun#9 sees the wrong picture
  not 108: Kofi#9 sees the wrong picture
  not new: too many rooms
Otto#10: 109 -red-> 102, forced
  not 101: Otto#11 sees the wrong picture
  not 104: Otto#11 sees the wrong picture
  not 106: Priya#13 sees the wrong picture
  not 108: Otto#11 sees the wrong picture
  not new: too many rooms
Guest 17#11: 109 -blue-> 108, forced
  not 101: Guest 17#13 sees the wrong picture
  not 102: Guest 17#12 sees the wrong picture
  not 104: Guest 17#13 sees the wrong picture
  not 106: Guest 17#12 sees the wrong picture
  not new: too many rooms
