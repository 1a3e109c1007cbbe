game,offense,defense,margin
g1,a1 a2 a4 a6 a7,b2 b3 b4 b5 b6,2
g1,b2 b3 b4 b5 b6,a1 a2 a4 a6 a7,3
g1,a1 a2 a3 a5 a7,b1 b3 b4 b5 b6,2
g1,b1 b3 b4 b5 b6,a1 a2 a3 a5 a7,0
g1,a1 a3 a4 a5 a6,b1 b2 b3 b4 b6,3
g1,b1 b2 b3 b4 b6,a1 a3 a4 a5 a6,2
g1,a1 a3 a4 a5 a6,b1 b3 b4 b5 b6,3
g1,b1 b3 b4 b5 b6,a1 a3 a4 a5 a6,2
g1,a2 a3 a4 a6 a7,b1 b2 b3 b5 b6,3
g1,b1 b2 b3 b5 b6,a2 a3 a4 a6 a7,2
g1,a1 a3 a4 a6 a7,b1 b3 b4 b5 b6,3
g1,b1 b3 b4 b5 b6,a1 a3 a4 a6 a7,0
g1,a2 a3 a5 a6 a7,b1 b2 b4 b5 b6,2
g1,b1 b2 b4 b5 b6,a2 a3 a5 a6 a7,0
g1,a1 a2 a3 a6 a7,b1 b2 b3 b5 b6,0
g1,b1 b2 b3 b5 b6,a1 a2 a3 a6 a7,3
g2,a3 a4 a5 a6 a7,b2 b3 b4 b5 b6,2
g2,b2 b3 b4 b5 b6,a3 a4 a5 a6 a7,2
g2,a1 a2 a3 a6 a7,b1 b2 b3 b4 b5,0
g2,b1 b2 b3 b4 b5,a1 a2 a3 a6 a7,0
g2,a1 a3 a5 a6 a7,b2 b3 b4 b5 b6,0
g2,b2 b3 b4 b5 b6,a1 a3 a5 a6 a7,0
g2,a1 a2 a3 a6 a7,b1 b3 b4 b5 b6,0
g2,b1 b3 b4 b5 b6,a1 a2 a3 a6 a7,3
g2,a1 a4 a5 a6 a7,b1 b3 b4 b5 b6,0
g2,b1 b3 b4 b5 b6,a1 a4 a5 a6 a7,0
g2,a1 a2 a3 a4 a6,b1 b3 b4 b5 b6,2
g2,b1 b3 b4 b5 b6,a1 a2 a3 a4 a6,0
g2,a1 a2 a3 a5 a7,b1 b2 b3 b4 b5,2
g2,b1 b2 b3 b4 b5,a1 a2 a3 a5 a7,0
g2,a2 a3 a4 a6 a7,b1 b2 b3 b4 b6,0
g2,b1 b2 b3 b4 b6,a2 a3 a4 a6 a7,0
