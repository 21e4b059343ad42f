from,to,door,name,splice
1,1,1,lock,
4,2,1,supply,S1
5,3,1,ground,S2
2,5,2,lock,
4,6,2,supply,S1
5,7,2,ground,S2
3,9,3,lock,
4,10,3,supply,S1
5,11,3,ground,S2
