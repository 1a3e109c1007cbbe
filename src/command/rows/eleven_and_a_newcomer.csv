game,offense,defense,margin
g1,d j,c i,2
g1,h j,a b,2
g1,e i,d j,1
g1,h i,j k,2
g1,c k,d j,3
g1,a g,b c,3
g1,a e,j k,2
g1,g j,i k,1
g2,h j,c f,0
g2,a c,d h,2
g2,g k,e j,3
g2,g j,f k,3
g2,d f,a e,3
g2,c k,b f,1
g2,d k,e i,0
g2,new,a b,2
