game,offense,defense,margin
g1,a,b,3
g1,b,a,3
g1,a,c,1
g1,c,a,0
g1,b,c,1
g1,c,b,1
g2,w,x,1
g2,x,w,2
g2,w,y,3
g2,y,w,1
g2,w,z,0
g2,z,w,2
g2,x,y,2
g2,y,x,3
g2,x,z,0
g2,z,x,0
g2,y,z,1
g2,z,y,0
