$ hotel --rooms 3 --seed 0 --answer --solution -o club/may
saved hotel-3-2-0-sheet.svg, hotel-3-2-0-key.svg and hotel-3-2-0-solution.svg
Map the Endless Hotel

The hotel seems to go on forever, but it has just 3 rooms, counting the lobby.
Every room has one picture, a red door and a blue door. Rooms can have the same
picture. Doors are one-way, and may lead to any room, even back into the same
one. Each guest set out from the lobby, and noted every door and picture. Only
one map fits their diaries. Draw it!

Ada      moon -blue-> moon -blue-> bell
Basil    moon -red-> bell -red-> moon -red-> moon -red-> moon
Cleo     moon -red-> bell -red-> moon -blue-> bell -blue-> moon -red-> bell

Room   Picture  Red door to  Blue door to
Lobby  _____    _____        _____
101    _____    _____        _____
102    _____    _____        _____

To match the key, call the first new room in the diaries 101, and so on.

hotel --rooms 3 --pictures 2 --seed 0

Answer

Room   Picture  Red door to  Blue door to
Lobby  moon     102          101
101    moon     101          102
102    bell     101          Lobby

Ada      Lobby 101 102
Basil    Lobby 102 101 101 101
Cleo     Lobby 102 101 102 Lobby 102

Solution (easy)

Ada#3 is Ada's third step. Two steps disagree if they must enter the same room,
but show different pictures. For a dead end, pencil in the choice and the forced
moves listed: no choice is then left for that step. A given move is a hint.

Ada#1: Lobby -blue-> 101 (new), forced
  not Lobby: Ada#2 sees the wrong picture
Ada#2: 101 -blue-> 102 (new), forced
Basil#1: Lobby -red-> 102, forced
  not new: too many rooms
Basil#2: 102 -red-> 101, forced
  not Lobby: Basil#3 sees the wrong picture
  not new: too many rooms
Basil#3: 101 -red-> 101, forced
  not Lobby: Basil#4 sees the wrong picture
  not new: too many rooms
Cleo#4: 102 -blue-> Lobby, forced
  not 101: Cleo#5 sees the wrong picture
  not new: too many rooms
$ hotel --rooms 3 --seed 0 -o club/may
saved hotel-3-2-0-sheet.svg and hotel-3-2-0-key.svg
Map the Endless Hotel

The hotel seems to go on forever, but it has just 3 rooms, counting the lobby.
Every room has one picture, a red door and a blue door. Rooms can have the same
picture. Doors are one-way, and may lead to any room, even back into the same
one. Each guest set out from the lobby, and noted every door and picture. Only
one map fits their diaries. Draw it!

Ada      moon -blue-> moon -blue-> bell
Basil    moon -red-> bell -red-> moon -red-> moon -red-> moon
Cleo     moon -red-> bell -red-> moon -blue-> bell -blue-> moon -red-> bell

Room   Picture  Red door to  Blue door to
Lobby  _____    _____        _____
101    _____    _____        _____
102    _____    _____        _____

To match the key, call the first new room in the diaries 101, and so on.

hotel --rooms 3 --pictures 2 --seed 0
$ hotel --rooms 6 --pictures 5 --seed 4294967295 --answer
Map the Endless Hotel

The hotel seems to go on forever, but it has just 6 rooms, counting the lobby.
Every room has one picture, a red door and a blue door. Rooms can have the same
picture. Doors are one-way, and may lead to any room, even back into the same
one. Each guest set out from the lobby, and noted every door and picture. Only
one map fits their diaries. Draw it!

Ada      sun -red-> boat -red-> tree -blue-> tree
Basil    sun -red-> boat -red-> tree -red-> moon -red-> bell -red-> sun
Cleo     sun -red-> boat -blue-> moon -red-> bell -blue-> moon -red-> sun
Dev      sun -blue-> moon -blue-> boat -blue-> moon -red-> bell -blue-> moon
             -blue-> bell

Room   Picture  Red door to  Blue door to
Lobby  _____    _____        _____
101    _____    _____        _____
102    _____    _____        _____
103    _____    _____        _____
104    _____    _____        _____
105    _____    _____        _____

To match the key, call the first new room in the diaries 101, and so on.

hotel --rooms 6 --pictures 5 --seed 4294967295

Answer

Room   Picture  Red door to  Blue door to
Lobby  sun      101          103
101    boat     102          103
102    tree     103          102
103    moon     104          101
104    bell     Lobby        105
105    moon     Lobby        104

Ada      Lobby 101 102 102
Basil    Lobby 101 102 103 104 Lobby
Cleo     Lobby 101 103 104 105 Lobby
Dev      Lobby 103 101 103 104 105 104
