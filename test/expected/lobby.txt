$ hotel --seed 1 --lobby bell --answer --out club
saved hotel-5-3-1-bell-sheet.svg and hotel-5-3-1-bell-key.svg
Map the Endless Hotel

The hotel seems to go on forever, but it has just 5 rooms, counting the lobby.
Every room has one picture, a red door and a blue door. Rooms can have the same
picture. Doors are one-way, and may lead to any room, even back into the same
one. Each guest set out from the lobby, and noted every door and picture. Only
one map fits their diaries. Draw it!

Ada      bell -red-> tree -red-> bell -blue-> sun
Basil    bell -red-> tree -blue-> sun -red-> tree -blue-> sun -blue-> tree
              -blue-> sun -blue-> tree -red-> tree -red-> tree
Cleo     bell -blue-> tree -blue-> sun -red-> tree -blue-> sun -red-> tree
              -red-> bell -red-> bell -blue-> tree -red-> tree

Room   Picture  Red door to  Blue door to
Lobby  _____    _____        _____
101    _____    _____        _____
102    _____    _____        _____
103    _____    _____        _____
104    _____    _____        _____

To match the key, call the first new room in the diaries 101, and so on.

hotel --rooms 5 --pictures 3 --seed 1 --lobby bell

Answer

Room   Picture  Red door to  Blue door to
Lobby  bell     101          104
101    tree     102          103
102    bell     Lobby        103
103    sun      101          104
104    tree     104          103

Ada      Lobby 101 102 103
Basil    Lobby 101 103 101 103 104 103 104 104 104
Cleo     Lobby 104 103 101 103 101 102 Lobby 104 104
$ hotel --seed 1 --lobby moon
Map the Endless Hotel

The hotel seems to go on forever, but it has just 5 rooms, counting the lobby.
Every room has one picture, a red door and a blue door. Rooms can have the same
picture. Doors are one-way, and may lead to any room, even back into the same
one. Each guest set out from the lobby, and noted every door and picture. Only
one map fits their diaries. Draw it!

Ada      moon -red-> tree -red-> moon -blue-> sun
Basil    moon -red-> tree -blue-> sun -red-> tree -blue-> sun -blue-> tree
              -blue-> sun -blue-> tree -red-> tree -red-> tree
Cleo     moon -blue-> tree -blue-> sun -red-> tree -blue-> sun -red-> tree
              -red-> moon -red-> moon -blue-> tree -red-> tree

Room   Picture  Red door to  Blue door to
Lobby  _____    _____        _____
101    _____    _____        _____
102    _____    _____        _____
103    _____    _____        _____
104    _____    _____        _____

To match the key, call the first new room in the diaries 101, and so on.

hotel --rooms 5 --pictures 3 --seed 1 --lobby moon
$ hotel --seed 5 --lobby sun --answer
Map the Endless Hotel

The hotel seems to go on forever, but it has just 5 rooms, counting the lobby.
Every room has one picture, a red door and a blue door. Rooms can have the same
picture. Doors are one-way, and may lead to any room, even back into the same
one. Each guest set out from the lobby, and noted every door and picture. Only
one map fits their diaries. Draw it!

Ada      sun -red-> sun -blue-> tree -blue-> tree -blue-> sun
Basil    sun -red-> sun -red-> fish -blue-> tree -blue-> sun -red-> sun
Cleo     sun -red-> sun -blue-> tree -red-> sun -blue-> tree -blue-> tree
             -red-> sun -red-> fish
Dev      sun -blue-> sun -blue-> sun -blue-> sun -blue-> sun -red-> sun
             -blue-> tree -red-> sun -red-> fish -red-> sun -red-> sun

Room   Picture  Red door to  Blue door to
Lobby  _____    _____        _____
101    _____    _____        _____
102    _____    _____        _____
103    _____    _____        _____
104    _____    _____        _____

To match the key, call the first new room in the diaries 101, and so on.

hotel --rooms 5 --pictures 3 --seed 5 --lobby sun

Answer

Room   Picture  Red door to  Blue door to
Lobby  sun      101          Lobby
101    sun      104          102
102    tree     101          103
103    tree     101          Lobby
104    fish     Lobby        103

Ada      Lobby 101 102 103 Lobby
Basil    Lobby 101 104 103 Lobby 101
Cleo     Lobby 101 102 101 102 103 101 104
Dev      Lobby Lobby Lobby Lobby Lobby 101 102 101 104 Lobby 101
$ hotel --rooms 3 --seed 1 --lobby fish
Map the Endless Hotel

The hotel seems to go on forever, but it has just 3 rooms, counting the lobby.
Every room has one picture, a red door and a blue door. Rooms can have the same
picture. Doors are one-way, and may lead to any room, even back into the same
one. Each guest set out from the lobby, and noted every door and picture. Only
one map fits their diaries. Draw it!

Ada      fish -red-> fish -blue-> tree -red-> fish -blue-> fish
Basil    fish -blue-> fish -red-> fish -red-> fish -blue-> fish -blue-> fish
              -red-> fish -blue-> tree -blue-> fish -blue-> tree

Room   Picture  Red door to  Blue door to
Lobby  _____    _____        _____
101    _____    _____        _____
102    _____    _____        _____

To match the key, call the first new room in the diaries 101, and so on.

hotel --rooms 3 --pictures 2 --seed 1 --lobby fish
$ hotel --seed 1 --level easy --lobby tree --answer --solution
Map the Endless Hotel

The hotel seems to go on forever, but it has just 5 rooms, counting the lobby.
Every room has one picture, a red door and a blue door. Rooms can have the same
picture. Doors are one-way, and may lead to any room, even back into the same
one. Each guest set out from the lobby, and noted every door and picture. Only
one map fits their diaries. Draw it!

Ada      tree -red-> bell -red-> boat -blue-> bell -red-> boat
Basil    tree -red-> bell -red-> boat -red-> bell -red-> bell
Cleo     tree -red-> bell -red-> boat -red-> bell -blue-> boat -red-> tree
Dev      tree -red-> bell -blue-> boat -blue-> bell -red-> bell -red-> boat
Edith    tree -red-> bell -red-> boat -blue-> bell -blue-> boat -red-> tree
              -blue-> tree

Room   Picture  Red door to  Blue door to
Lobby  _____    _____        _____
101    _____    _____        _____
102    _____    _____        _____
103    _____    _____        _____
104    _____    _____        _____

To match the key, call the first new room in the diaries 101, and so on.

hotel --rooms 5 --pictures 3 --seed 2 --lobby tree --level easy

Answer

Room   Picture  Red door to  Blue door to
Lobby  tree     101          Lobby
101    bell     102          104
102    boat     103          101
103    bell     101          104
104    boat     Lobby        103

Ada      Lobby 101 102 101 102
Basil    Lobby 101 102 103 101
Cleo     Lobby 101 102 103 104 Lobby
Dev      Lobby 101 104 103 101 102
Edith    Lobby 101 102 101 104 Lobby Lobby

Solution (easy)

Ada#3 is Ada's third step. Two steps disagree if they must enter the same room,
but show different pictures. For a dead end, pencil in the choice and the forced
moves listed: no choice is then left for that step. A given move is a hint.

Ada#1: Lobby -red-> 101 (new), forced
Ada#2: 101 -red-> 102 (new), forced
Basil#3: 102 -red-> 103 (new), forced
  not 101: Basil#4 sees the wrong picture
Cleo#4: 103 -blue-> 104 (new), forced
  not 102: Cleo#5 sees the wrong picture
Ada#3: 102 -blue-> 101, forced
  not 103: Ada#4 and Basil#4 disagree
  not new: too many rooms
Cleo#5: 104 -red-> Lobby, forced
  not new: too many rooms
Dev#2: 101 -blue-> 104, forced
  not 102: Dev#4 sees the wrong picture
  not new: too many rooms
Dev#3: 104 -blue-> 103, forced
  not 101: Dev#4 sees the wrong picture
  not new: too many rooms
Basil#4: 103 -red-> 101, forced
  not 103: Dev#5 sees the wrong picture
  not new: too many rooms
Edith#6: Lobby -blue-> Lobby, forced
  not new: too many rooms
$ hotel --lobby moon --rooms 10 --pictures 4 --seed 4294967200 --level medium --solution --out club
saved hotel-10-4-4294967207-moon-sheet.svg, hotel-10-4-4294967207-moon-sheet-2.svg, hotel-10-4-4294967207-moon-key.svg, hotel-10-4-4294967207-moon-key-2.svg, hotel-10-4-4294967207-moon-key-3.svg, hotel-10-4-4294967207-moon-solution.svg and hotel-10-4-4294967207-moon-solution-2.svg
Map the Endless Hotel

The hotel seems to go on forever, but it has just 10 rooms, counting the lobby.
Every room has one picture, a red door and a blue door. Rooms can have the same
picture. Doors are one-way, and may lead to any room, even back into the same
one. Each guest set out from the lobby, and noted every door and picture. Only
one map fits their diaries. Draw it!

Ada      moon -red-> bell -blue-> bell -red-> boat -blue-> fish
Basil    moon -blue-> bell -blue-> bell -red-> boat -red-> fish -blue-> bell
              -red-> boat
Cleo     moon -blue-> bell -blue-> bell -blue-> boat -red-> boat -red-> fish
              -red-> bell -blue-> boat
Dev      moon -blue-> bell -blue-> bell -blue-> boat -blue-> fish -blue-> bell
              -red-> fish -red-> moon -red-> boat -red-> fish
Edith    moon -blue-> bell -blue-> bell -red-> boat -blue-> bell -blue-> boat
              -blue-> fish -red-> moon -blue-> bell -blue-> boat
Femi     moon -blue-> bell -red-> fish -blue-> moon -red-> bell -red-> boat
              -red-> boat -red-> fish -blue-> bell -blue-> bell

Room   Picture  Red door to  Blue door to
Lobby  _____    _____        _____
101    _____    _____        _____
102    _____    _____        _____
103    _____    _____        _____
104    _____    _____        _____
105    _____    _____        _____
106    _____    _____        _____
107    _____    _____        _____
108    _____    _____        _____
109    _____    _____        _____

To match the key, call the first new room in the diaries 101, and so on.

hotel --rooms 10 --pictures 4 --seed 4294967207 --lobby moon --level medium

Solution (medium)

Ada#3 is Ada's third step. Two steps disagree if they must enter the same room,
but show different pictures. For a dead end, pencil in the choice and the forced
moves listed: no choice is then left for that step. A given move is a hint.

Ada#1: Lobby -red-> 101 (new), forced
Basil#1: Lobby -blue-> 104 (new), forced
  not 101: Ada#4 and Edith#4 disagree
Basil#2: 104 -blue-> 105 (new), forced
  not 101: Ada#2 and Cleo#3 disagree
  not 104: Cleo#3 sees the wrong picture
Basil#3: 105 -red-> 106 (new), forced
Basil#4: 106 -red-> 107 (new), forced
Cleo#3: 105 -blue-> 102 (new), forced
  not 106: Cleo#4 sees the wrong picture
Dev#4: 102 -blue-> 103 (new), forced
  not 107: Basil#6 and Dev#6 disagree
Femi#2: 104 -red-> 108 (new), forced
  not 103: Dev#5 and Femi#3 disagree
  not 107: Basil#5 and Femi#3 disagree
Ada#2: 101 -blue-> 101, what-if
  not 104: Ada#3 sees the wrong picture
  not 105: Ada#4 and Edith#4 disagree
  not new: dead end at Dev#7 after Ada#3, Cleo#4, Femi#3, Dev#5
Ada#3: 101 -red-> 102, what-if
  not 106: Ada#4 and Edith#4 disagree
  not new: dead end at Dev#7 after Dev#5
Cleo#4: 102 -red-> 106, what-if
  not 102: Cleo#5 sees the wrong picture
  not new: dead end at Dev#7 after Dev#5
Basil#5: 107 -blue-> 101, what-if
  not 104: Basil#6 sees the wrong picture
  not 105: dead end at Femi#4 after Femi#3
  not new: dead end at Dev#7 after Dev#5
Edith#4: 106 -blue-> 105, what-if
  not 101: Edith#5 sees the wrong picture
  not 104: Edith#5 sees the wrong picture
  not new: dead end at Edith#7 after Edith#5
Edith#7: 103 -red-> 109 (new), forced
  not Lobby: Edith#9 sees the wrong picture
Cleo#6: 107 -red-> 105, forced
  not 101: Cleo#7 sees the wrong picture
  not 104: Cleo#7 sees the wrong picture
  not new: too many rooms
Dev#5: 103 -blue-> 104, forced
  not 101: Dev#6 sees the wrong picture
  not 105: Dev#6 sees the wrong picture
  not new: too many rooms
Dev#7: 108 -red-> 109, forced
  not Lobby: Dev#8 sees the wrong picture
  not new: too many rooms
Dev#8: 109 -red-> 106, forced
  not 102: Dev#9 sees the wrong picture
  not new: too many rooms
Edith#8: 109 -blue-> 105, forced
  not 101: Edith#9 sees the wrong picture
  not 104: Edith#9 sees the wrong picture
  not new: too many rooms
Femi#3: 108 -blue-> Lobby, forced
  not 109: Femi#4 sees the wrong picture
  not new: too many rooms
$ hotel --seed 1 --lobby sun --answer --solution --out club
saved hotel-5-3-1-sun-sheet.svg, hotel-5-3-1-sun-key.svg and hotel-5-3-1-sun-solution.svg
Map the Endless Hotel

The hotel seems to go on forever, but it has just 5 rooms, counting the lobby.
Every room has one picture, a red door and a blue door. Rooms can have the same
picture. Doors are one-way, and may lead to any room, even back into the same
one. Each guest set out from the lobby, and noted every door and picture. Only
one map fits their diaries. Draw it!

Ada      sun -red-> tree -red-> sun -blue-> moon
Basil    sun -red-> tree -blue-> moon -red-> tree -blue-> moon -blue-> tree
             -blue-> moon -blue-> tree -red-> tree -red-> tree
Cleo     sun -blue-> tree -blue-> moon -red-> tree -blue-> moon -red-> tree
             -red-> sun -red-> sun -blue-> tree -red-> tree

Room   Picture  Red door to  Blue door to
Lobby  _____    _____        _____
101    _____    _____        _____
102    _____    _____        _____
103    _____    _____        _____
104    _____    _____        _____

To match the key, call the first new room in the diaries 101, and so on.

hotel --rooms 5 --pictures 3 --seed 1 --lobby sun

Answer

Room   Picture  Red door to  Blue door to
Lobby  sun      101          104
101    tree     102          103
102    sun      Lobby        103
103    moon     101          104
104    tree     104          103

Ada      Lobby 101 102 103
Basil    Lobby 101 103 101 103 104 103 104 104 104
Cleo     Lobby 104 103 101 103 101 102 Lobby 104 104

Solution (medium)

Ada#3 is Ada's third step. Two steps disagree if they must enter the same room,
but show different pictures. For a dead end, pencil in the choice and the forced
moves listed: no choice is then left for that step. A given move is a hint.

Ada#1: Lobby -red-> 101 (new), forced
Ada#2: 101 -red-> 102 (new), forced
  not Lobby: Ada#3 and Cleo#1 disagree
Ada#3: 102 -blue-> 103 (new), forced
Basil#2: 101 -blue-> 103, what-if
  not new: dead end at Basil#5 after Basil#3
Basil#3: 103 -red-> 101, what-if
  not new: dead end at Cleo#1 after Basil#4, Basil#5
Basil#5: 103 -blue-> 104 (new), forced
  not 101: Basil#8 sees the wrong picture
Basil#6: 104 -blue-> 103, forced
  not new: too many rooms
Basil#8: 104 -red-> 104, forced
  not 101: Basil#9 sees the wrong picture
  not new: too many rooms
Cleo#1: Lobby -blue-> 104, what-if
  not 101: dead end at Cleo#7
  not new: too many rooms
Cleo#7: 102 -red-> Lobby, forced
  not 102: Cleo#8 sees the wrong picture
  not new: too many rooms
$ hotel --seed 2 --lobby bell --out club
saved hotel-5-3-2-bell-sheet.svg, hotel-5-3-2-bell-key.svg and hotel-5-3-2-bell-key-2.svg
Map the Endless Hotel

The hotel seems to go on forever, but it has just 5 rooms, counting the lobby.
Every room has one picture, a red door and a blue door. Rooms can have the same
picture. Doors are one-way, and may lead to any room, even back into the same
one. Each guest set out from the lobby, and noted every door and picture. Only
one map fits their diaries. Draw it!

Ada      bell -red-> moon -red-> boat -blue-> moon -red-> boat
Basil    bell -red-> moon -red-> boat -red-> moon -red-> moon
Cleo     bell -red-> moon -red-> boat -red-> moon -blue-> boat -red-> bell
Dev      bell -red-> moon -blue-> boat -blue-> moon -red-> moon -red-> boat
Edith    bell -red-> moon -red-> boat -blue-> moon -blue-> boat -red-> bell
              -blue-> bell

Room   Picture  Red door to  Blue door to
Lobby  _____    _____        _____
101    _____    _____        _____
102    _____    _____        _____
103    _____    _____        _____
104    _____    _____        _____

To match the key, call the first new room in the diaries 101, and so on.

hotel --rooms 5 --pictures 3 --seed 2 --lobby bell
