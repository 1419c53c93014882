time,event,x,y
0.0,pos,1.5,2.5
1.0,pos,7.5,2.5
1.3,pos,9.0,1.0
1.6,death,11.0,3.0
2.6,restart
2.7,pos,1.5,2.5
4.0,pos,9.5,2.5
4.3,pos,11.5,0.5
4.6,pos,13.5,2.5
7.5,pos,31.0,2.5
8.5,pos,25.0,2.5
9.5,pos,30.0,2.5
10.5,pos,24.0,2.5
13.0,pos,38.5,2.5
13.0,finish
