game,offense,defense,margin
g1,a b,f k,0
g1,k l,e j,3
g1,d j,a c,2
g1,g k,f i,3
g1,h i,a e,0
g1,f h,g l,2
g1,c i,k l,0
g1,a d,c f,0
g2,c i,f k,3
g2,i k,c h,2
g2,i l,f j,2
g2,c h,g l,1
g2,d i,e h,2
g2,i l,f h,2
g2,f j,h i,2
g2,d k,c f,3
g2,new,a b,2
