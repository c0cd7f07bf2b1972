$ hotel --seed 1 --level easy --answer --solution --out club
saved hotel-5-3-2-sheet.svg, hotel-5-3-2-key.svg, hotel-5-3-2-key-2.svg and hotel-5-3-2-solution.svg
Map the Endless Hotel

The hotel seems to go on forever, but it has just 5 rooms, counting the lobby.
Every room has one picture, a red door and a blue door. Rooms can have the same
picture. Doors are one-way, and may lead to any room, even back into the same
one. Each guest set out from the lobby, and noted every door and picture. Only
one map fits their diaries. Draw it!

Ada      moon -red-> bell -red-> boat -blue-> bell -red-> boat
Basil    moon -red-> bell -red-> boat -red-> bell -red-> bell
Cleo     moon -red-> bell -red-> boat -red-> bell -blue-> boat -red-> moon
Dev      moon -red-> bell -blue-> boat -blue-> bell -red-> bell -red-> boat
Edith    moon -red-> bell -red-> boat -blue-> bell -blue-> boat -red-> moon
              -blue-> moon

Room   Picture  Red door to  Blue door to
Lobby  _____    _____        _____
101    _____    _____        _____
102    _____    _____        _____
103    _____    _____        _____
104    _____    _____        _____

To match the key, call the first new room in the diaries 101, and so on.

hotel --rooms 5 --pictures 3 --seed 2 --level easy

Answer

Room   Picture  Red door to  Blue door to
Lobby  moon     101          Lobby
101    bell     102          104
102    boat     103          101
103    bell     101          104
104    boat     Lobby        103

Ada      Lobby 101 102 101 102
Basil    Lobby 101 102 103 101
Cleo     Lobby 101 102 103 104 Lobby
Dev      Lobby 101 104 103 101 102
Edith    Lobby 101 102 101 104 Lobby Lobby

Solution (easy)

Ada#3 is Ada's third step. Two steps disagree if they must enter the same room,
but show different pictures. For a dead end, pencil in the choice and the forced
moves listed: no choice is then left for that step. A given move is a hint.

Ada#1: Lobby -red-> 101 (new), forced
Ada#2: 101 -red-> 102 (new), forced
Basil#3: 102 -red-> 103 (new), forced
  not 101: Basil#4 sees the wrong picture
Cleo#4: 103 -blue-> 104 (new), forced
  not 102: Cleo#5 sees the wrong picture
Ada#3: 102 -blue-> 101, forced
  not 103: Ada#4 and Basil#4 disagree
  not new: too many rooms
Cleo#5: 104 -red-> Lobby, forced
  not new: too many rooms
Dev#2: 101 -blue-> 104, forced
  not 102: Dev#4 sees the wrong picture
  not new: too many rooms
Dev#3: 104 -blue-> 103, forced
  not 101: Dev#4 sees the wrong picture
  not new: too many rooms
Basil#4: 103 -red-> 101, forced
  not 103: Dev#5 sees the wrong picture
  not new: too many rooms
Edith#6: Lobby -blue-> Lobby, forced
  not new: too many rooms
$ hotel --seed 4294967295 --level hard
Map the Endless Hotel

The hotel seems to go on forever, but it has just 5 rooms, counting the lobby.
Every room has one picture, a red door and a blue door. Rooms can have the same
picture. Doors are one-way, and may lead to any room, even back into the same
one. Each guest set out from the lobby, and noted every door and picture. Only
one map fits their diaries. Draw it!

Ada      tree -red-> sun -red-> fish -red-> sun
Basil    tree -blue-> fish -red-> sun -blue-> fish -blue-> tree -red-> tree
              -blue-> fish
Cleo     tree -blue-> fish -blue-> tree -red-> sun -blue-> fish -blue-> tree
              -blue-> sun
Dev      tree -blue-> fish -blue-> tree -blue-> fish -red-> sun -blue-> fish
              -red-> fish -red-> fish

Room   Picture  Red door to  Blue door to
Lobby  _____    _____        _____
101    _____    _____        _____
102    _____    _____        _____
103    _____    _____        _____
104    _____    _____        _____

To match the key, call the first new room in the diaries 101, and so on.

hotel --rooms 5 --pictures 3 --seed 3 --level hard
$ hotel --rooms 10 --pictures 3 --seed 3 --level medium --solution --out club
saved hotel-10-3-3-sheet.svg, hotel-10-3-3-sheet-2.svg, hotel-10-3-3-key.svg, hotel-10-3-3-key-2.svg, hotel-10-3-3-key-3.svg, hotel-10-3-3-key-4.svg, hotel-10-3-3-solution.svg and hotel-10-3-3-solution-2.svg
Map the Endless Hotel

The hotel seems to go on forever, but it has just 10 rooms, counting the lobby.
Every room has one picture, a red door and a blue door. Rooms can have the same
picture. Doors are one-way, and may lead to any room, even back into the same
one. Each guest set out from the lobby, and noted every door and picture. Only
one map fits their diaries. Draw it!

Ada      moon -blue-> sun -red-> sun -blue-> moon -blue-> moon
Basil    moon -blue-> sun -blue-> moon -red-> moon -red-> fish -blue-> sun
Cleo     moon -red-> moon -blue-> fish -blue-> fish -red-> sun -blue-> sun
Dev      moon -blue-> sun -red-> sun -red-> sun -red-> sun -red-> sun
              -blue-> sun
Edith    moon -blue-> sun -red-> sun -red-> sun -blue-> sun -blue-> moon
              -red-> fish
Femi     moon -red-> moon -red-> fish -red-> sun -blue-> moon -blue-> moon
              -red-> fish -blue-> moon -red-> moon
Greta    moon -red-> moon -blue-> fish -red-> fish -blue-> sun -blue-> moon
              -red-> fish -red-> sun -red-> sun -blue-> sun
Hugo     moon -blue-> sun -blue-> moon -blue-> sun -red-> sun -blue-> moon
              -red-> fish -red-> sun -red-> sun -blue-> moon
Ines     moon -red-> moon -blue-> fish -red-> fish -blue-> sun -red-> sun
              -red-> sun -red-> sun -blue-> sun -red-> sun -blue-> moon

Room   Picture  Red door to  Blue door to
Lobby  _____    _____        _____
101    _____    _____        _____
102    _____    _____        _____
103    _____    _____        _____
104    _____    _____        _____
105    _____    _____        _____
106    _____    _____        _____
107    _____    _____        _____
108    _____    _____        _____
109    _____    _____        _____

To match the key, call the first new room in the diaries 101, and so on.

hotel --rooms 10 --pictures 3 --seed 3 --level medium

Solution (medium)

Ada#3 is Ada's third step. Two steps disagree if they must enter the same room,
but show different pictures. For a dead end, pencil in the choice and the forced
moves listed: no choice is then left for that step. A given move is a hint.

Ada#1: Lobby -blue-> 101 (new), forced
Ada#2: 101 -red-> 102 (new), forced
  not 101: Ada#3 and Dev#6 disagree
Ada#3: 102 -blue-> 103 (new), forced
  not Lobby: Ada#4 sees the wrong picture
Cleo#1: Lobby -red-> 104 (new), forced
  not Lobby: Cleo#2 sees the wrong picture
  not 103: Ada#4 and Cleo#2 disagree
Cleo#2: 104 -blue-> 107 (new), forced
Cleo#3: 107 -blue-> 108 (new), forced
  not 107: Cleo#4 and Greta#3 disagree
Cleo#4: 108 -red-> 109 (new), forced
  not 101: Basil#2 and Cleo#5 disagree
  not 102: Cleo#5 sees the wrong picture
Femi#2: 104 -red-> 105 (new), forced
  not 107: Femi#3 and Greta#3 disagree
  not 108: Cleo#5 and Femi#4 disagree
Dev#3: 102 -red-> 109, what-if
  not 101: Basil#2 and Dev#6 disagree
  not 102: Dev#6 sees the wrong picture
  not new: dead end at Basil#5 after Basil#2, Edith#4, Femi#3, Ada#4, Edith#6,
    Femi#7, Greta#3
Femi#3: 105 -red-> 102, what-if
  not 101: Femi#5 and Hugo#3 disagree
  not 109: Cleo#5 and Femi#4 disagree
  not new: dead end at Basil#5 after Basil#2, Femi#4, Ada#4, Femi#6, Femi#7,
    Greta#3
Ada#4: 103 -blue-> 103, what-if
  not Lobby: Femi#6 sees the wrong picture
  not 104: dead end at Dev#4 after Basil#2, Basil#3, Basil#4, Cleo#5, Greta#3,
    Basil#5
  not new: dead end at Basil#5 after Basil#2, Cleo#5, Edith#6, Dev#4, Femi#6,
    Femi#7, Greta#3
Basil#2: 101 -blue-> Lobby, what-if
  not 103: Hugo#3 sees the wrong picture
  not 104: Basil#3 sees the wrong picture
  not new: dead end at Dev#4 after Basil#3, Cleo#5, Edith#6, Greta#3, Basil#5
Greta#3: 107 -red-> 105, what-if
  not 107: Greta#4 sees the wrong picture
  not 108: dead end at Greta#4 after Femi#6
  not new: dead end at Greta#4
Basil#5: 105 -blue-> 106 (new), forced
  not 101: Greta#6 sees the wrong picture
  not 102: Greta#9 and Hugo#9 disagree
  not 109: Cleo#5 and Greta#5 disagree
Femi#6: 103 -red-> 108, forced
  not 105: Femi#7 sees the wrong picture
  not 107: Femi#7 sees the wrong picture
  not new: too many rooms
Femi#7: 108 -blue-> Lobby, forced
  not 103: Femi#8 sees the wrong picture
  not 104: Femi#8 sees the wrong picture
  not new: too many rooms
Greta#5: 106 -blue-> 104, forced
  not Lobby: Greta#6 sees the wrong picture
  not 103: Greta#9 and Hugo#9 disagree
  not new: too many rooms
Cleo#5: 109 -blue-> 106, what-if
  not 101: Edith#6 sees the wrong picture
  not 102: dead end at Dev#4 after Ines#5
  not 109: Edith#5 sees the wrong picture
  not new: too many rooms
Dev#4: 109 -red-> 102, what-if
  not 101: Dev#6 sees the wrong picture
  not 106: dead end at Dev#5
  not 109: Hugo#9 sees the wrong picture
  not new: too many rooms
Ines#5: 106 -red-> 101, forced
  not 102: Ines#8 sees the wrong picture
  not 106: Ines#8 sees the wrong picture
  not 109: Ines#10 sees the wrong picture
  not new: too many rooms
$ hotel --rooms 10 --pictures 2 --seed 240 --level easy
Map the Endless Hotel

The hotel seems to go on forever, but it has just 10 rooms, counting the lobby.
Every room has one picture, a red door and a blue door. Rooms can have the same
picture. Doors are one-way, and may lead to any room, even back into the same
one. Each guest set out from the lobby, and noted every door and picture. Only
one map fits their diaries. Draw it!

Ada      tree -red-> bell -red-> bell -blue-> bell -blue-> bell
Basil    tree -red-> bell -blue-> tree -red-> bell -blue-> tree -blue-> tree
Cleo     tree -red-> bell -blue-> tree -blue-> tree -blue-> tree -red-> tree
Dev      tree -red-> bell -blue-> tree -blue-> tree -blue-> tree -blue-> tree
              -red-> tree
Edith    tree -red-> bell -red-> bell -red-> tree -red-> bell -red-> bell
              -red-> tree
Femi     tree -red-> bell -red-> bell -blue-> bell -red-> bell -blue-> tree
              -blue-> bell
Greta    tree -blue-> tree -red-> tree -blue-> bell -red-> bell -red-> bell
              -blue-> bell
Hugo     tree -red-> bell -blue-> tree -red-> bell -red-> bell -red-> bell
              -red-> bell -red-> bell
Ines     tree -blue-> tree -blue-> tree -red-> bell -blue-> tree -red-> bell
              -red-> bell -red-> tree
Jun      tree -blue-> tree -red-> tree -red-> tree -blue-> tree -red-> tree
              -blue-> tree -red-> tree -blue-> bell -blue-> bell
Kofi     tree -blue-> tree -red-> tree -red-> tree -red-> bell -red-> bell
              -blue-> bell -red-> bell -blue-> bell -red-> bell -blue-> tree

Room   Picture  Red door to  Blue door to
Lobby  _____    _____        _____
101    _____    _____        _____
102    _____    _____        _____
103    _____    _____        _____
104    _____    _____        _____
105    _____    _____        _____
106    _____    _____        _____
107    _____    _____        _____
108    _____    _____        _____
109    _____    _____        _____

To match the key, call the first new room in the diaries 101, and so on.

hotel --rooms 10 --pictures 2 --seed 274 --level easy
