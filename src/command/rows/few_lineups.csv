game,offense,defense,margin
g1,f g a,e d c,2
g1,e d c,f g a,2
g2,a h i,f b e,0
g2,f b e,a h i,0
g3,h f e,c g i,2
g3,c g i,h f e,0
g4,f e a,d g b,1
g4,d g b,f e a,2
g5,f c h,g e a,1
g5,g e a,f c h,3
