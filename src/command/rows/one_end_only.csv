game,offense,defense,margin
g1,d f,a b,2
g1,d f,b c,1
g1,b e,d f,0
g1,a e,c d,3
g1,b e,a c,3
g1,a c,d e,0
g1,c d,e f,3
g1,b e,d f,2
g2,a c,d e,3
g2,a d,b f,0
g2,c f,a d,2
g2,b f,c e,2
g2,a f,c d,2
g2,a c,d e,0
g2,c e,b f,2
g2,c e,a d,2
g1,a y,b x,3
g2,new,c d,2
