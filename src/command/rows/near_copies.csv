game,offense,defense,margin
g1,e a,b c,2
g1,b d,c e,1
g1,c e,d b,2
g1,d a,b c,0
g1,a c,e b,0
g1,b c,d e,3
g1,e a,c b,0
g1,d c,a e,2
g1,a e,d c,0
g2,a e,c b,0
g2,d b,c e,1
g2,e a,d c,0
g2,c b,d e,3
g2,e c,d b,2
g2,a e,b c,2
g2,c d,a e,2
g2,c a,e b,0
g2,a d,b c,0
g3,e b,a c,0
g3,b a,d e,0
g3,c a,e b,0
g3,d a,b c,2
g3,a e,b d,3
g3,b a,d e,1
g3,e d,b c,2
g3,d a,e c,2
g3,a e,c b,0
g3,e b,c a,3
g4,e b,a c,1
g4,b a,d e,0
g4,c a,e b,0
g4,d a,b c,2
g4,a e,b d,3
g4,b a,d e,1
g4,e d,b c,2
g4,d a,e c,2
g4,a e,c b,0
g4,e b,c a,3
