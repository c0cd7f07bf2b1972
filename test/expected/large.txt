$ hotel --rooms 7 --pictures 2 --seed 1 --out club
saved hotel-7-2-1-sheet.svg, hotel-7-2-1-sheet-2.svg, hotel-7-2-1-key.svg, hotel-7-2-1-key-2.svg, hotel-7-2-1-key-3.svg and hotel-7-2-1-key-4.svg
Map the Endless Hotel

The hotel seems to go on forever, but it has just 7 rooms, counting the lobby.
Every room has one picture, a red door and a blue door. Rooms can have the same
picture. Doors are one-way, and may lead to any room, even back into the same
one. Each guest set out from the lobby, and noted every door and picture. Only
one map fits their diaries. Draw it!

Ada      sun -blue-> boat -blue-> sun -red-> boat
Basil    sun -red-> boat -red-> sun -blue-> boat -red-> sun -blue-> boat
Cleo     sun -red-> boat -blue-> sun -blue-> boat -blue-> sun -blue-> boat
Dev      sun -blue-> boat -red-> sun -red-> sun -blue-> sun -blue-> boat
Edith    sun -blue-> boat -red-> sun -blue-> sun -blue-> boat -red-> sun
             -red-> sun -blue-> sun
Femi     sun -red-> boat -blue-> sun -blue-> boat -red-> sun -red-> sun
             -blue-> sun -red-> boat
Greta    sun -red-> boat -blue-> sun -blue-> boat -red-> sun -red-> sun
             -red-> boat -red-> sun -blue-> boat
Hugo     sun -red-> boat -red-> sun -blue-> boat -blue-> sun -blue-> boat
             -red-> sun -red-> sun -red-> boat -blue-> boat -red-> sun
             -blue-> sun
Ines     sun -red-> boat -red-> sun -red-> sun -red-> sun -red-> sun
             -blue-> boat -blue-> sun -blue-> boat -red-> sun -red-> sun
             -red-> boat -red-> sun -red-> boat

Room   Picture  Red door to  Blue door to
Lobby  _____    _____        _____
101    _____    _____        _____
102    _____    _____        _____
103    _____    _____        _____
104    _____    _____        _____
105    _____    _____        _____
106    _____    _____        _____

To match the key, call the first new room in the diaries 101, and so on.

hotel --rooms 7 --pictures 2 --seed 1
$ hotel --rooms 10 --pictures 2 --seed 146 --out club
saved hotel-10-2-146-sheet.svg, hotel-10-2-146-sheet-2.svg, hotel-10-2-146-sheet-3.svg, hotel-10-2-146-key.svg, hotel-10-2-146-key-2.svg, hotel-10-2-146-key-3.svg and hotel-10-2-146-key-4.svg
Map the Endless Hotel

The hotel seems to go on forever, but it has just 10 rooms, counting the lobby.
Every room has one picture, a red door and a blue door. Rooms can have the same
picture. Doors are one-way, and may lead to any room, even back into the same
one. Each guest set out from the lobby, and noted every door and picture. Only
one map fits their diaries. Draw it!

Ada      bell -blue-> tree -red-> bell -blue-> tree -blue-> tree -red-> bell
              -blue-> bell -blue-> tree
Basil    bell -blue-> tree -blue-> tree -red-> bell -red-> tree -red-> tree
              -red-> bell -blue-> tree -red-> bell -red-> tree
Cleo     bell -blue-> tree -blue-> tree -red-> bell -red-> tree -red-> tree
              -red-> bell -red-> bell -blue-> bell -blue-> tree
Dev      bell -blue-> tree -red-> bell -blue-> tree -blue-> tree -red-> bell
              -red-> tree -red-> tree -blue-> bell -blue-> tree
Edith    bell -blue-> tree -blue-> tree -blue-> tree -blue-> tree -blue-> tree
              -blue-> tree -red-> bell -blue-> bell -red-> bell -red-> bell
Femi     bell -red-> bell -blue-> tree -red-> bell -blue-> tree -blue-> tree
              -red-> bell -red-> tree -red-> tree -blue-> bell -red-> bell
              -red-> bell
Greta    bell -blue-> tree -red-> bell -blue-> tree -blue-> tree -red-> bell
              -red-> tree -blue-> tree -blue-> bell -blue-> bell -red-> tree
              -blue-> tree
Hugo     bell -red-> bell -blue-> tree -red-> bell -blue-> tree -blue-> tree
              -red-> bell -red-> tree -red-> tree -red-> bell -red-> bell
              -red-> tree -blue-> bell
Ines     bell -blue-> tree -blue-> tree -blue-> tree -red-> bell -red-> bell
              -blue-> tree -blue-> tree -red-> bell -red-> tree -blue-> tree
              -red-> tree -red-> bell -red-> tree
Jun      bell -red-> bell -red-> bell -red-> bell -red-> bell -blue-> tree
              -blue-> tree -red-> bell -red-> tree -blue-> tree -blue-> bell
              -red-> bell -red-> bell -red-> tree
Kofi     bell -red-> bell -red-> bell -blue-> tree -red-> bell -blue-> tree
              -blue-> tree -red-> bell -red-> tree -red-> tree -red-> bell
              -red-> bell -red-> tree -red-> tree
Lena     bell -blue-> tree -red-> bell -red-> bell -red-> bell -blue-> tree
              -blue-> tree -red-> bell -red-> tree -red-> tree -red-> bell
              -red-> bell -blue-> bell -red-> bell -red-> bell

Room   Picture  Red door to  Blue door to
Lobby  _____    _____        _____
101    _____    _____        _____
102    _____    _____        _____
103    _____    _____        _____
104    _____    _____        _____
105    _____    _____        _____
106    _____    _____        _____
107    _____    _____        _____
108    _____    _____        _____
109    _____    _____        _____

To match the key, call the first new room in the diaries 101, and so on.

hotel --rooms 10 --pictures 2 --seed 146
$ hotel --rooms 10 --pictures 2 --seed 6124 --out club
saved hotel-10-2-6124-sheet.svg, hotel-10-2-6124-sheet-2.svg, hotel-10-2-6124-sheet-3.svg, hotel-10-2-6124-key.svg, hotel-10-2-6124-key-2.svg, hotel-10-2-6124-key-3.svg, hotel-10-2-6124-key-4.svg, hotel-10-2-6124-key-5.svg and hotel-10-2-6124-key-6.svg
Map the Endless Hotel

The hotel seems to go on forever, but it has just 10 rooms, counting the lobby.
Every room has one picture, a red door and a blue door. Rooms can have the same
picture. Doors are one-way, and may lead to any room, even back into the same
one. Each guest set out from the lobby, and noted every door and picture. Only
one map fits their diaries. Draw it!

Ada      tree -red-> moon -red-> moon -red-> tree -red-> moon -red-> moon
              -red-> tree
Basil    tree -red-> moon -red-> moon -blue-> tree -red-> moon -red-> moon
              -red-> tree
Cleo     tree -blue-> tree -blue-> tree -red-> moon -red-> moon -red-> tree
              -blue-> tree -blue-> moon
Dev      tree -red-> moon -red-> moon -blue-> tree -blue-> moon -red-> tree
              -red-> moon -red-> tree
Edith    tree -blue-> tree -blue-> tree -red-> moon -red-> moon -blue-> tree
              -red-> moon -blue-> tree
Femi     tree -red-> moon -blue-> tree -red-> moon -red-> moon -red-> tree
              -blue-> tree -red-> moon -red-> moon
Greta    tree -blue-> tree -blue-> tree -red-> moon -red-> moon -blue-> tree
              -blue-> moon -red-> tree -blue-> moon -red-> tree
Hugo     tree -red-> moon -blue-> tree -red-> moon -red-> moon -blue-> tree
              -blue-> moon -red-> tree -blue-> moon -blue-> tree
Ines     tree -red-> moon -blue-> tree -red-> moon -red-> moon -red-> tree
              -red-> moon -blue-> moon -red-> moon -blue-> tree
Jun      tree -blue-> tree -red-> moon -blue-> tree -red-> moon -red-> moon
              -blue-> tree -blue-> moon -blue-> moon -blue-> tree
Kofi     tree -red-> moon -blue-> tree -red-> moon -red-> moon -blue-> tree
              -blue-> moon -blue-> moon -red-> moon -red-> tree
Lena     tree -blue-> tree -red-> moon -blue-> tree -red-> moon -red-> moon
              -blue-> tree -blue-> moon -red-> tree -red-> moon -blue-> moon
Milo     tree -blue-> tree -red-> moon -blue-> tree -blue-> tree -red-> moon
              -red-> moon -red-> tree -red-> moon -red-> moon -blue-> tree
Nadia    tree -blue-> tree -blue-> tree -red-> moon -red-> moon -red-> tree
              -red-> moon -blue-> moon -red-> moon -red-> moon -red-> tree
Otto     tree -blue-> tree -red-> moon -blue-> tree -red-> moon -red-> moon
              -red-> tree -red-> moon -blue-> moon -blue-> tree -red-> moon
              -red-> tree
Priya    tree -blue-> tree -blue-> tree -blue-> tree -red-> moon -blue-> tree
              -red-> moon -red-> moon -red-> tree -red-> moon -blue-> moon
              -blue-> tree -red-> moon -blue-> tree
Guest 17 tree -red-> moon -blue-> tree -blue-> tree -blue-> tree -red-> moon
              -red-> moon -red-> tree -red-> moon -blue-> moon -blue-> tree
              -blue-> moon -red-> moon -red-> moon

Room   Picture  Red door to  Blue door to
Lobby  _____    _____        _____
101    _____    _____        _____
102    _____    _____        _____
103    _____    _____        _____
104    _____    _____        _____
105    _____    _____        _____
106    _____    _____        _____
107    _____    _____        _____
108    _____    _____        _____
109    _____    _____        _____

To match the key, call the first new room in the diaries 101, and so on.

hotel --rooms 10 --pictures 2 --seed 6124
$ hotel --rooms 10 --pictures 6 --seed 342821 --answer --out club
saved hotel-10-6-342821-sheet.svg, hotel-10-6-342821-sheet-2.svg, hotel-10-6-342821-key.svg, hotel-10-6-342821-key-2.svg and hotel-10-6-342821-key-3.svg
Map the Endless Hotel

The hotel seems to go on forever, but it has just 10 rooms, counting the lobby.
Every room has one picture, a red door and a blue door. Rooms can have the same
picture. Doors are one-way, and may lead to any room, even back into the same
one. Each guest set out from the lobby, and noted every door and picture. Only
one map fits their diaries. Draw it!

Ada      boat -blue-> sun -blue-> moon
Basil    boat -red-> sun -red-> boat -red-> boat -red-> sun
Cleo     boat -blue-> sun -red-> bell -blue-> fish -blue-> moon
Dev      boat -blue-> sun -red-> bell -blue-> fish -red-> boat
Edith    boat -red-> sun -blue-> moon -red-> fish -red-> fish -red-> fish
Femi     boat -red-> sun -blue-> moon -red-> fish -blue-> moon -blue-> tree
              -blue-> moon
Greta    boat -blue-> sun -red-> bell -red-> moon -red-> fish -blue-> moon
              -blue-> tree -red-> tree -blue-> moon
Hugo     boat -blue-> sun -red-> bell -red-> moon -red-> fish -blue-> moon
              -red-> fish -blue-> moon -blue-> tree -red-> tree -red-> fish
              -red-> boat -blue-> moon

Room   Picture  Red door to  Blue door to
Lobby  _____    _____        _____
101    _____    _____        _____
102    _____    _____        _____
103    _____    _____        _____
104    _____    _____        _____
105    _____    _____        _____
106    _____    _____        _____
107    _____    _____        _____
108    _____    _____        _____
109    _____    _____        _____

To match the key, call the first new room in the diaries 101, and so on.

hotel --rooms 10 --pictures 6 --seed 342821

Answer

Room   Picture  Red door to  Blue door to
Lobby  boat     103          101
101    sun      105          102
102    moon     107          108
103    sun      104          102
104    boat     Lobby        102
105    bell     102          106
106    fish     104          102
107    fish     107          102
108    tree     109          102
109    tree     106          102

Ada      Lobby 101 102
Basil    Lobby 103 104 Lobby 103
Cleo     Lobby 101 105 106 102
Dev      Lobby 101 105 106 104
Edith    Lobby 103 102 107 107 107
Femi     Lobby 103 102 107 102 108 102
Greta    Lobby 101 105 102 107 102 108 109 102
Hugo     Lobby 101 105 102 107 102 107 102 108 109 106 104 102
$ hotel --rooms 10 --pictures 2 --seed 54 --out club
saved hotel-10-2-54-sheet.svg, hotel-10-2-54-sheet-2.svg, hotel-10-2-54-key.svg, hotel-10-2-54-key-2.svg, hotel-10-2-54-key-3.svg and hotel-10-2-54-key-4.svg
Map the Endless Hotel

The hotel seems to go on forever, but it has just 10 rooms, counting the lobby.
Every room has one picture, a red door and a blue door. Rooms can have the same
picture. Doors are one-way, and may lead to any room, even back into the same
one. Each guest set out from the lobby, and noted every door and picture. Only
one map fits their diaries. Draw it!

Ada      sun -blue-> moon -blue-> sun -red-> sun -blue-> sun
Basil    sun -blue-> moon -red-> moon -blue-> sun -red-> moon -blue-> moon
             -blue-> moon
Cleo     sun -red-> sun -red-> moon -red-> moon -blue-> sun -red-> moon
             -blue-> moon -red-> sun
Dev      sun -blue-> moon -blue-> sun -blue-> moon -red-> moon -blue-> sun
             -red-> moon -red-> moon -red-> sun
Edith    sun -blue-> moon -red-> moon -red-> sun -blue-> sun -blue-> moon
             -blue-> moon -blue-> sun -blue-> moon
Femi     sun -red-> sun -red-> moon -red-> moon -blue-> sun -blue-> moon
             -blue-> moon -red-> moon -blue-> sun
Greta    sun -red-> sun -blue-> sun -blue-> moon -red-> moon -blue-> sun
             -red-> moon -red-> moon -blue-> sun
Hugo     sun -red-> sun -blue-> sun -red-> sun -blue-> moon -red-> moon
             -blue-> sun -blue-> moon -blue-> moon -red-> moon -red-> sun
Ines     sun -red-> sun -blue-> sun -red-> sun -blue-> moon -red-> moon
             -blue-> sun -blue-> moon -blue-> moon -blue-> sun -red-> sun
             -red-> sun
Jun      sun -red-> sun -blue-> sun -red-> sun -red-> sun -red-> moon
             -red-> moon -blue-> sun -blue-> moon -red-> sun -red-> sun
             -red-> moon
Kofi     sun -red-> sun -red-> moon -blue-> sun -blue-> moon -red-> moon
             -red-> sun -red-> sun -blue-> moon -blue-> sun -red-> sun
             -red-> moon
Lena     sun -red-> sun -red-> moon -red-> moon -red-> sun -red-> sun
             -red-> sun -red-> sun -red-> moon -blue-> sun -red-> sun
             -red-> moon

Room   Picture  Red door to  Blue door to
Lobby  _____    _____        _____
101    _____    _____        _____
102    _____    _____        _____
103    _____    _____        _____
104    _____    _____        _____
105    _____    _____        _____
106    _____    _____        _____
107    _____    _____        _____
108    _____    _____        _____
109    _____    _____        _____

To match the key, call the first new room in the diaries 101, and so on.

hotel --rooms 10 --pictures 2 --seed 54
$ hotel --rooms 9 --pictures 3 --seed 908065 --answer --out club
saved hotel-9-3-908065-sheet.svg, hotel-9-3-908065-sheet-2.svg, hotel-9-3-908065-key.svg, hotel-9-3-908065-key-2.svg and hotel-9-3-908065-key-3.svg
Map the Endless Hotel

The hotel seems to go on forever, but it has just 9 rooms, counting the lobby.
Every room has one picture, a red door and a blue door. Rooms can have the same
picture. Doors are one-way, and may lead to any room, even back into the same
one. Each guest set out from the lobby, and noted every door and picture. Only
one map fits their diaries. Draw it!

Ada      sun -blue-> bell -red-> boat -red-> boat
Basil    sun -red-> boat -blue-> bell -blue-> sun -red-> sun -blue-> boat
             -red-> bell -red-> sun -red-> bell
Cleo     sun -blue-> bell -blue-> sun -red-> sun -blue-> boat -red-> bell
             -blue-> boat -red-> bell -red-> sun -blue-> sun -red-> boat
Dev      sun -blue-> bell -red-> boat -blue-> bell -blue-> sun -red-> sun
             -blue-> boat -red-> bell -blue-> boat -blue-> bell -red-> boat
Edith    sun -red-> boat -blue-> bell -red-> boat -blue-> bell -blue-> sun
             -red-> sun -blue-> boat -red-> bell -blue-> boat -red-> bell
             -red-> sun -red-> sun
Femi     sun -blue-> bell -red-> boat -blue-> bell -red-> boat -blue-> bell
             -red-> boat -blue-> bell -blue-> sun -red-> sun -blue-> boat
             -blue-> bell -red-> boat
Greta    sun -red-> boat -red-> boat -red-> boat -red-> boat -red-> boat
             -red-> boat -blue-> bell -blue-> sun -red-> sun -red-> bell
             -blue-> boat -red-> boat

Room   Picture  Red door to  Blue door to
Lobby  _____    _____        _____
101    _____    _____        _____
102    _____    _____        _____
103    _____    _____        _____
104    _____    _____        _____
105    _____    _____        _____
106    _____    _____        _____
107    _____    _____        _____
108    _____    _____        _____

To match the key, call the first new room in the diaries 101, and so on.

hotel --rooms 9 --pictures 3 --seed 908065

Answer

Room   Picture  Red door to  Blue door to
Lobby  sun      102          101
101    bell     102          103
102    boat     102          101
103    sun      104          Lobby
104    sun      107          105
105    boat     106          101
106    bell     104          108
107    bell     103          102
108    boat     107          101

Ada      Lobby 101 102 102
Basil    Lobby 102 101 103 104 105 106 104 107
Cleo     Lobby 101 103 104 105 106 108 107 103 Lobby 102
Dev      Lobby 101 102 101 103 104 105 106 108 101 102
Edith    Lobby 102 101 102 101 103 104 105 106 108 107 103 104
Femi     Lobby 101 102 101 102 101 102 101 103 104 105 101 102
Greta    Lobby 102 102 102 102 102 102 101 103 104 107 102 102
$ hotel --rooms 10 --pictures 2 --seed 133 --answer --out club
saved hotel-10-2-133-sheet.svg, hotel-10-2-133-sheet-2.svg, hotel-10-2-133-key.svg, hotel-10-2-133-key-2.svg, hotel-10-2-133-key-3.svg and hotel-10-2-133-key-4.svg
Map the Endless Hotel

The hotel seems to go on forever, but it has just 10 rooms, counting the lobby.
Every room has one picture, a red door and a blue door. Rooms can have the same
picture. Doors are one-way, and may lead to any room, even back into the same
one. Each guest set out from the lobby, and noted every door and picture. Only
one map fits their diaries. Draw it!

Ada      moon -blue-> tree -red-> moon -blue-> tree
Basil    moon -red-> tree -red-> tree -blue-> tree -blue-> tree -blue-> tree
Cleo     moon -blue-> tree -blue-> moon -blue-> moon -red-> tree -red-> tree
Dev      moon -red-> tree -blue-> moon -red-> moon -blue-> moon -blue-> tree
              -red-> moon -blue-> moon
Edith    moon -blue-> tree -blue-> moon -blue-> moon -blue-> tree -blue-> tree
              -red-> moon -red-> moon
Femi     moon -blue-> tree -blue-> moon -blue-> moon -blue-> tree -red-> moon
              -blue-> moon -blue-> tree -blue-> moon -blue-> moon -blue-> tree
              -red-> moon -red-> tree -red-> moon -red-> tree -red-> moon
              -red-> tree
Greta    moon -blue-> tree -blue-> moon -red-> tree -red-> moon -blue-> tree
              -red-> tree -red-> moon -blue-> tree -blue-> moon -blue-> moon
              -blue-> tree -red-> moon -red-> tree -blue-> moon -red-> tree
              -red-> moon -red-> moon

Room   Picture  Red door to  Blue door to
Lobby  _____    _____        _____
101    _____    _____        _____
102    _____    _____        _____
103    _____    _____        _____
104    _____    _____        _____
105    _____    _____        _____
106    _____    _____        _____
107    _____    _____        _____
108    _____    _____        _____
109    _____    _____        _____

To match the key, call the first new room in the diaries 101, and so on.

hotel --rooms 10 --pictures 2 --seed 133

Answer

Room   Picture  Red door to  Blue door to
Lobby  moon     103          101
101    tree     102          105
102    moon     105          103
103    tree     104          102
104    tree     Lobby        104
105    moon     101          106
106    moon     103          107
107    tree     108          101
108    moon     109          Lobby
109    tree     108          105

Ada      Lobby 101 102 103
Basil    Lobby 103 104 104 104 104
Cleo     Lobby 101 105 106 103 104
Dev      Lobby 103 102 105 106 107 108 Lobby
Edith    Lobby 101 105 106 107 101 102 105
Femi     Lobby 101 105 106 107 108 Lobby 101 105 106 107 108 109 108 109 108 109
Greta    Lobby 101 105 101 102 103 104 Lobby 101 105 106 107 108 109 105 101 102
         105
