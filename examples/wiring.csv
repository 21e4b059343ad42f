from,to,door,name
1,1,1,lock
2,2,1,sensor
3,3,1,lamp
4,5,2,lock
5,6,2,sensor
6,7,2,lamp
7,9,3,lock
8,10,3,sensor
9,11,3,lamp
10,13,4,lock
11,14,4,sensor
12,15,4,lamp
13,16,,ground
