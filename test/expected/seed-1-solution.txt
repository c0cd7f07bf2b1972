Solution (medium)

Ada#3 is Ada's third step. Two steps disagree if they must enter the same room,
but show different pictures. For a dead end, pencil in the choice and the forced
moves listed: no choice is then left for that step. A given move is a hint.

Ada#1: Lobby -red-> 101 (new), forced
Ada#2: 101 -red-> 102 (new), forced
  not Lobby: Ada#3 and Cleo#1 disagree
Ada#3: 102 -blue-> 103 (new), forced
Basil#2: 101 -blue-> 103, what-if
  not new: dead end at Basil#5 after Basil#3
Basil#3: 103 -red-> 101, what-if
  not new: dead end at Cleo#1 after Basil#4, Basil#5
Basil#5: 103 -blue-> 104 (new), forced
  not 101: Basil#8 sees the wrong picture
Basil#6: 104 -blue-> 103, forced
  not new: too many rooms
Basil#8: 104 -red-> 104, forced
  not 101: Basil#9 sees the wrong picture
  not new: too many rooms
Cleo#1: Lobby -blue-> 104, what-if
  not 101: dead end at Cleo#7
  not new: too many rooms
Cleo#7: 102 -red-> Lobby, forced
  not 102: Cleo#8 sees the wrong picture
  not new: too many rooms
