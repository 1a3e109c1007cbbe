game,offense,defense,margin
g1,a b,f k,0
g1,k l,e j,3
g1,d j,a c,2
g1,g k,f i,3
g1,h i,a e,0
g1,f h,g l,2
g1,c i,k l,0
g1,a d,c f,0
g2,c i,f k,3
g2,i k,c h,2
g2,i l,f j,2
g2,c h,g l,1
g2,d i,e h,2
g2,i l,f h,2
g2,f j,h i,2
g2,d k,c f,3
g2,new,a b,2
g3,r s,p u,2
g3,p q,o x,2
g3,s w,o r,3
g3,t w,q s,0
g3,r s,o y,2
g3,q r,s w,1
g3,p t,u y,3
g3,q r,v y,2
g3,p w,o s,2
g3,s x,r w,2
g3,u x,s y,2
g3,q r,s w,0
g3,o p,s v,3
g3,v w,q t,1
g3,p r,u y,1
