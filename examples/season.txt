# Dar al-Safa, east wing
room |10 May|11 May|12 May|13 May|14 May|15 May|16 May|17 May|
floor 1
101  |[Amin###########]   |      |   {Kano===============}   |
102  |      |   [Yusuf=======]   |   {Kano===============}   |
103  |   [Fatima####################]   |      |      |      |
floor 2
201  |   {Izmir#######}   |   [Idris==============]   |      |
202  |   {Izmir#######}   |      |      |   [Zainab=========]|
203  |      |   [Bilal=======]   |      |      |      |      |
one floor: {Kano}
