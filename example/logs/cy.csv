time,event,x,y
0.0,pos,1.5,2.5
1.3,pos,9.5,2.5
1.6,pos,11.5,0.5
1.9,pos,13.5,2.5
5.0,pos,31.0,2.5
6.0,pos,24.0,2.5
7.0,pos,30.0,2.5
8.0,pos,25.0,2.5
10.0,pos,34.0,2.5
