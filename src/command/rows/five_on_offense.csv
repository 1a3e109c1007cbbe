game,offense,defense,margin
g1,a,b,1
g2,a,c,1
g1,a,d,0
g2,a,e,0
g1,a,f,3
g2,b,a,0
g1,b,c,3
g2,b,d,3
g1,b,e,1
g2,b,f,2
g1,c,a,0
g2,c,b,3
g1,c,d,0
g2,c,e,0
g1,c,f,2
g2,d,a,2
g1,d,b,2
g2,d,c,0
g1,d,e,0
g2,d,f,3
g1,e,a,2
g2,e,b,1
g1,e,c,1
g2,e,d,2
g1,e,f,3
g2,p q,a,2
g1,p r,a,0
