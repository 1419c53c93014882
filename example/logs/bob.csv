time,event,x,y
0.0,pos,1.5,2.5
1.0,pos,7.5,2.5
1.3,pos,9.0,1.0
1.6,death,10.5,3.0
2.6,restart
2.7,pos,1.5,2.5
3.9,pos,8.5,2.5
4.2,pos,10.0,1.0
4.5,death,12.0,3.0
6.0,quit
