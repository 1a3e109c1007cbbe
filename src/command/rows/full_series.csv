game,offense,defense,margin
g1,a b c d e,u v w x y,3
g1,u v w x y,a b c d e,3
g2,a b c d e,u v w x z,3
g2,u v w x z,a b c d e,1
g3,a b c d e,u v w y z,2
g3,u v w y z,a b c d e,1
g1,a b c d e,u v x y z,0
g1,u v x y z,a b c d e,1
g2,a b c d e,u w x y z,3
g2,u w x y z,a b c d e,2
g3,a b c d e,v w x y z,3
g3,v w x y z,a b c d e,0
g1,a b c d f,u v w x y,3
g1,u v w x y,a b c d f,0
g2,a b c d f,u v w x z,2
g2,u v w x z,a b c d f,1
g3,a b c d f,u v w y z,2
g3,u v w y z,a b c d f,3
g1,a b c d f,u v x y z,2
g1,u v x y z,a b c d f,2
g2,a b c d f,u w x y z,0
g2,u w x y z,a b c d f,2
g3,a b c d f,v w x y z,3
g3,v w x y z,a b c d f,0
g1,a b c e f,u v w x y,0
g1,u v w x y,a b c e f,2
g2,a b c e f,u v w x z,1
g2,u v w x z,a b c e f,2
g3,a b c e f,u v w y z,2
g3,u v w y z,a b c e f,1
g1,a b c e f,u v x y z,1
g1,u v x y z,a b c e f,0
g2,a b c e f,u w x y z,2
g2,u w x y z,a b c e f,3
g3,a b c e f,v w x y z,0
g3,v w x y z,a b c e f,1
g1,a b d e f,u v w x y,0
g1,u v w x y,a b d e f,1
g2,a b d e f,u v w x z,3
g2,u v w x z,a b d e f,3
g3,a b d e f,u v w y z,1
g3,u v w y z,a b d e f,1
g1,a b d e f,u v x y z,0
g1,u v x y z,a b d e f,3
g2,a b d e f,u w x y z,3
g2,u w x y z,a b d e f,2
g3,a b d e f,v w x y z,0
g3,v w x y z,a b d e f,2
g1,a c d e f,u v w x y,3
g1,u v w x y,a c d e f,2
g2,a c d e f,u v w x z,3
g2,u v w x z,a c d e f,3
g3,a c d e f,u v w y z,1
g3,u v w y z,a c d e f,0
g1,a c d e f,u v x y z,3
g1,u v x y z,a c d e f,2
g2,a c d e f,u w x y z,1
g2,u w x y z,a c d e f,1
g3,a c d e f,v w x y z,1
g3,v w x y z,a c d e f,1
g1,b c d e f,u v w x y,2
g1,u v w x y,b c d e f,0
g2,b c d e f,u v w x z,2
g2,u v w x z,b c d e f,3
g3,b c d e f,u v w y z,0
g3,u v w y z,b c d e f,1
g1,b c d e f,u v x y z,2
g1,u v x y z,b c d e f,2
g2,b c d e f,u w x y z,2
g2,u w x y z,b c d e f,3
g3,b c d e f,v w x y z,3
g3,v w x y z,b c d e f,2
