LK-101 ee89 e846 86e4 446a 2223 088d
LK-102 ee89 e446 8ae4 486a 2223 048d
LK-103 cea9 c846 86ec 446a 022b 08ad
LK-104 ee89 e442 8ae4 486a 2223 048d
LK-105 ee89 e846 86e4 446a 2223 088d
