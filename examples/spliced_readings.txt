LK-201 8880 e660 4c40 22a0
LK-202 8880 e460 4c40 20a0
LK-203 aaa0 ee60 6e60 2aa0
LK-204 8880 e660 4c20 22c0
LK-205 aaa0 ee60 6e60 2aa0
