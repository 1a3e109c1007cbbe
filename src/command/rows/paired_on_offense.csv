game,offense,defense,margin
g1,c f h,d e g,1
g1,c d e,a b g,3
g1,c d h,a b g,1
g1,d g h,c e f,2
g1,d f h,b c e,0
g1,c d e,a b f,3
g1,a b f,c g h,2
g1,a b h,d e f,0
g1,a b d,c g h,0
g1,a b f,c e g,3
g1,c e f,a b d,1
g1,c d e,b g h,2
g2,e f h,a d g,0
g2,e f h,a b d,3
g2,d e h,a b c,3
g2,a b h,c d f,3
g2,d f g,a c h,0
g2,c e f,a b d,2
g2,c e f,b d g,2
g2,d f g,a b e,3
g2,c d f,a b e,1
g2,e g h,a c f,0
g2,d f g,a c e,2
g2,a b g,c e h,0
