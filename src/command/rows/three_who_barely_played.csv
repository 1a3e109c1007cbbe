game,offense,defense,margin
g1,b e,a f,0
g1,d e,a c,2
g1,b d,a c,0
g1,d e,a f,3
g1,b c,e d,2
g1,c e,f a,2
g1,d a,c f,2
g1,e f,b d,2
g1,e b,f d,0
g1,e f,c b,2
g1,a tenday-signing,b c,3
g1,x b,c d,2
g1,y c,a e,0
g2,d f,e c,2
g2,c b,a e,0
g2,d f,b e,0
g2,f c,a e,1
g2,e d,a b,0
g2,f e,a d,2
g2,e f,d c,0
g2,c e,f b,1
g2,d c,b e,2
g2,a b,e c,2
g2,d e,tenday-signing f,0
g2,x e,a f,3
g2,b d,y a,2
g3,b a,d e,2
g3,a f,e b,3
g3,f b,d e,0
g3,f e,d c,3
g3,f d,e c,0
g3,d c,f e,0
g3,b e,f a,0
g3,f e,a b,3
g3,d c,f b,0
g3,b a,c e,3
g3,c f,x d,0
g3,y f,b e,1
g3,a c,y b,2
