Map the Endless Hotel

The hotel seems to go on forever, but it has just 5 rooms, counting the lobby.
Every room has one picture, a red door and a blue door. Rooms can have the same
picture. Doors are one-way, and may lead to any room, even back into the same
one. Each guest set out from the lobby, and noted every door and picture. Only
one map fits their diaries. Draw it!

Ada      moon -red-> tree -red-> moon -blue-> sun
Basil    moon -red-> tree -blue-> sun -red-> tree -blue-> sun -blue-> tree
              -blue-> sun -blue-> tree -red-> tree -red-> tree
Cleo     moon -blue-> tree -blue-> sun -red-> tree -blue-> sun -red-> tree
              -red-> moon -red-> moon -blue-> tree -red-> tree

Room   Picture  Red door to  Blue door to
Lobby  _____    _____        _____
101    _____    _____        _____
102    _____    _____        _____
103    _____    _____        _____
104    _____    _____        _____

To match the key, call the first new room in the diaries 101, and so on.

hotel --rooms 5 --pictures 3 --seed 1

Answer

Room   Picture  Red door to  Blue door to
Lobby  moon     101          104
101    tree     102          103
102    moon     Lobby        103
103    sun      101          104
104    tree     104          103

Ada      Lobby 101 102 103
Basil    Lobby 101 103 101 103 104 103 104 104 104
Cleo     Lobby 104 103 101 103 101 102 Lobby 104 104
