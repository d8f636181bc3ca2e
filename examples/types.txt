room             |10 May|11 May|12 May|13 May|
floor 1
101 (quad)       |   [Ali##]   |      |      |
102 (quad)       |      |   [Omar========]   |
103 (double)     |      |      |      |      |
104 (double)     |   [Huda########]   |      |
floor 2
201 (Haram view) |      |      |      |      |
