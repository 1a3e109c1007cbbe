game,offense,defense,margin
8,a d,e b,2
8,b a,e d,0
8,a e,d b,2
8,a c,b d,3
8,e d,a c,0
8,b d,a e,0
8,b d,e c,3
8,a e,c d,3
8,a e,d b,0
8,c a,d b,1
8,d e,a b,0
7,e b,a c,0
7,b a,d e,0
7,c a,e b,0
7,d a,b c,2
7,a e,b d,3
7,b a,d e,1
7,e d,b c,2
7,d a,e c,2
7,a e,c b,0
7,e b,c a,3
08,d a,e b,2
08,e a,d b,0
08,a b,e d,0
08,a c,d b,1
08,e d,a b,0
08,e a,c d,3
08,d b,a e,0
08,d b,e c,3
08,c a,b d,3
08,e a,d b,2
08,d e,a c,0
70,b e,c a,3
70,e a,c b,0
70,a c,e b,0
70,d e,b c,2
70,a b,d e,0
70,e a,b d,3
70,b e,a c,0
70,a d,b c,2
70,a b,d e,1
70,a d,e c,2
007,e a,c b,0
007,a b,d e,0
007,d e,b c,2
007,a b,d e,1
007,a d,e c,2
007,b e,c a,3
007,a c,e b,0
007,b e,a c,0
007,a d,b c,2
007,e a,b d,3
