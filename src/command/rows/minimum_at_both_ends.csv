game,offense,defense,margin
g1,a f,e b,0
g1,d e,c f,2
g1,b e,f a,0
g1,e b,d f,3
g1,b d,c f,2
g1,b c,f e,1
g1,b d,c e,2
g1,b a,f d,0
g1,f a,e d,0
g1,a d,f e,0
g1,x b,c d,2
g1,y c,a e,0
g1,z a,b f,3
g2,f c,e d,0
g2,e c,a d,1
g2,a b,c f,0
g2,e c,f b,2
g2,e c,d b,1
g2,d c,e f,2
g2,a c,f d,3
g2,b a,d c,0
g2,a f,e b,1
g2,a f,c d,3
g2,x e,a f,3
g2,b d,y a,2
g2,z c,d e,2
g3,e a,b d,3
g3,d c,f b,2
g3,e f,c d,3
g3,b d,e c,2
g3,e f,d b,3
g3,e f,d b,3
g3,a f,e b,2
g3,a c,e f,0
g3,b f,e c,3
g3,f a,c b,2
g3,c f,x d,0
g3,y f,b e,1
g3,a c,y b,2
g3,z d,a b,0
g3,z e,c f,3
