game,offense,defense,margin
g1,a b,c d,3
g1,c d,a b,0
g1,b e,c d,0
g1,c d,b e,3
g1,a d,b c,0
g1,b c,a d,3
g1,a d,b c,2
g1,b c,a d,1
g1,b e,a d,0
g1,a d,b e,3
g2,a d,b e,3
g2,b e,a d,0
g2,d e,a b,0
g2,a b,d e,3
g2,a d,b e,2
g2,b e,a d,1
g2,c e,a d,2
g2,a d,c e,1
g2,a b,c e,2
g2,c e,a b,1
