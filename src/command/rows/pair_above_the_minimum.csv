game,offense,defense,margin
g1,b e,f d,2
g1,d e,f b,3
g1,a c,f b,2
g1,a b,d f,1
g1,d e,b f,3
g1,b e,c f,0
g1,d f,a e,2
g1,a c,f d,0
g1,a c,e b,0
g1,c d,b e,2
g1,x b,c d,2
g1,t u,a b,2
g1,c d,t u,0
g2,d e,a c,0
g2,b f,e c,2
g2,e d,f b,3
g2,f d,c b,2
g2,a c,b e,1
g2,a d,e f,1
g2,e a,d c,2
g2,e f,a d,2
g2,d f,e c,2
g2,c e,f d,1
g2,x e,a f,3
g2,t u,e f,3
g2,a e,t u,2
g3,d c,b a,3
g3,f a,e d,2
g3,e d,b f,0
g3,d e,c f,2
g3,e f,a c,3
g3,a d,b f,1
g3,c e,f d,0
g3,c e,f a,3
g3,f e,a c,2
g3,a d,c f,2
g3,c f,x d,0
g3,t u,b d,0
g3,c f,t u,1
