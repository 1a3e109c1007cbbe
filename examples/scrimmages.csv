game,offense,defense,margin
g1,p01 p02 p08 p11 p14,p03 p04 p06 p07 p13,2
g1,p03 p04 p06 p07 p13,p01 p02 p08 p11 p14,2
g1,p03 p04 p08 p13 p14,p01 p02 p07 p10 p11,0
g1,p01 p02 p07 p10 p11,p03 p04 p08 p13 p14,0
g1,p01 p02 p11 p13 p14,p06 p07 p08 p09 p10,3
g1,p06 p07 p08 p09 p10,p01 p02 p11 p13 p14,0
g1,p06 p08 p10 p12 p14,p01 p02 p07 p09 p11,0
g1,p01 p02 p07 p09 p11,p06 p08 p10 p12 p14,2
g1,p03 p04 p08 p09 p14,p01 p02 p07 p10 p12,2
g1,p01 p02 p07 p10 p12,p03 p04 p08 p09 p14,0
g1,p07 p08 p11 p12 p14,p03 p05 p06 p09 p13,3
g1,p03 p05 p06 p09 p13,p07 p08 p11 p12 p14,2
g1,p01 p02 p07 p10 p14,p03 p05 p06 p09 p12,0
g1,p03 p05 p06 p09 p12,p01 p02 p07 p10 p14,2
g1,p01 p02 p06 p08 p13,p07 p09 p10 p12 p14,2
g1,p07 p09 p10 p12 p14,p01 p02 p06 p08 p13,0
g2,p06 p07 p10 p12 p14,p01 p02 p09 p11 p13,0
g2,p01 p02 p09 p11 p13,p06 p07 p10 p12 p14,2
g2,p06 p10 p11 p12 p13,p01 p02 p07 p09 p14,0
g2,p01 p02 p07 p09 p14,p06 p10 p11 p12 p13,0
g2,p07 p09 p12 p13 p14,p03 p05 p06 p08 p10,0
g2,p03 p05 p06 p08 p10,p07 p09 p12 p13 p14,3
g2,p06 p08 p09 p10 p13,p01 p02 p07 p11 p14,2
g2,p01 p02 p07 p11 p14,p06 p08 p09 p10 p13,0
g2,p01 p02 p06 p07 p13,p08 p09 p10 p11 p14,3
g2,p08 p09 p10 p11 p14,p01 p02 p06 p07 p13,3
g2,p01 p02 p03 p04 p08,p06 p10 p11 p12 p14,2
g2,p06 p10 p11 p12 p14,p01 p02 p03 p04 p08,0
g2,p01 p02 p03 p05 p10,p07 p09 p12 p13 p14,2
g2,p07 p09 p12 p13 p14,p01 p02 p03 p05 p10,0
g2,p06 p07 p11 p13 p14,p03 p05 p09 p10 p12,0
g2,p03 p05 p09 p10 p12,p06 p07 p11 p13 p14,0
g3,p07 p09 p10 p11 p13,p03 p04 p08 p12 p14,0
g3,p03 p04 p08 p12 p14,p07 p09 p10 p11 p13,2
g3,p03 p05 p07 p11 p13,p06 p08 p09 p12 p14,0
g3,p06 p08 p09 p12 p14,p03 p05 p07 p11 p13,2
g3,p03 p04 p07 p11 p13,p01 p02 p09 p10 p14,2
g3,p01 p02 p09 p10 p14,p03 p04 p07 p11 p13,0
g3,p03 p05 p07 p09 p14,p01 p02 p10 p11 p12,0
g3,p01 p02 p10 p11 p12,p03 p05 p07 p09 p14,3
g3,p03 p04 p07 p08 p12,p01 p02 p10 p11 p13,0
g3,p01 p02 p10 p11 p13,p03 p04 p07 p08 p12,0
g3,p01 p02 p03 p05 p13,p06 p07 p08 p09 p14,0
g3,p06 p07 p08 p09 p14,p01 p02 p03 p05 p13,0
g3,p01 p02 p03 p05 p14,p06 p08 p09 p11 p13,0
g3,p06 p08 p09 p11 p13,p01 p02 p03 p05 p14,0
g3,p01 p02 p03 p04 p12,p06 p07 p09 p13 p14,2
g3,p06 p07 p09 p13 p14,p01 p02 p03 p04 p12,0
g4,p07 p08 p09 p11 p13,p01 p02 p06 p12 p14,0
g4,p01 p02 p06 p12 p14,p07 p08 p09 p11 p13,3
g4,p06 p09 p11 p12 p14,p01 p02 p07 p10 p13,2
g4,p01 p02 p07 p10 p13,p06 p09 p11 p12 p14,2
g4,p03 p05 p08 p09 p13,p06 p07 p10 p12 p14,2
g4,p06 p07 p10 p12 p14,p03 p05 p08 p09 p13,0
g4,p01 p02 p10 p12 p13,p03 p05 p07 p11 p14,3
g4,p03 p05 p07 p11 p14,p01 p02 p10 p12 p13,2
g4,p06 p07 p09 p10 p14,p01 p02 p08 p11 p13,0
g4,p01 p02 p08 p11 p13,p06 p07 p09 p10 p14,2
g4,p01 p02 p07 p10 p12,p03 p04 p08 p09 p14,0
g4,p03 p04 p08 p09 p14,p01 p02 p07 p10 p12,2
g4,p06 p07 p09 p11 p12,p01 p02 p08 p10 p14,2
g4,p01 p02 p08 p10 p14,p06 p07 p09 p11 p12,2
g4,p07 p09 p10 p12 p14,p03 p05 p06 p08 p11,0
g4,p03 p05 p06 p08 p11,p07 p09 p10 p12 p14,3
g5,p06 p08 p12 p13 p14,p01 p02 p07 p09 p10,0
g5,p01 p02 p07 p09 p10,p06 p08 p12 p13 p14,2
g5,p07 p08 p11 p12 p14,p01 p02 p06 p09 p13,0
g5,p01 p02 p06 p09 p13,p07 p08 p11 p12 p14,0
g5,p07 p08 p10 p12 p13,p03 p04 p09 p11 p14,0
g5,p03 p04 p09 p11 p14,p07 p08 p10 p12 p13,3
g5,p03 p04 p08 p09 p10,p01 p02 p06 p13 p14,0
g5,p01 p02 p06 p13 p14,p03 p04 p08 p09 p10,2
g5,p03 p05 p08 p12 p13,p01 p02 p07 p09 p14,2
g5,p01 p02 p07 p09 p14,p03 p05 p08 p12 p13,0
g5,p01 p02 p03 p05 p10,p06 p07 p11 p13 p14,0
g5,p06 p07 p11 p13 p14,p01 p02 p03 p05 p10,0
g5,p03 p04 p11 p12 p13,p01 p02 p06 p07 p09,0
g5,p01 p02 p06 p07 p09,p03 p04 p11 p12 p13,2
g5,p07 p09 p10 p12 p14,p01 p02 p03 p04 p06,0
g5,p01 p02 p03 p04 p06,p07 p09 p10 p12 p14,2
g6,p03 p05 p06 p09 p10,p07 p08 p11 p12 p13,2
g6,p07 p08 p11 p12 p13,p03 p05 p06 p09 p10,0
g6,p01 p02 p03 p04 p10,p06 p07 p08 p09 p11,2
g6,p06 p07 p08 p09 p11,p01 p02 p03 p04 p10,2
g6,p03 p04 p09 p10 p14,p01 p02 p06 p07 p13,0
g6,p01 p02 p06 p07 p13,p03 p04 p09 p10 p14,2
g6,p01 p02 p10 p12 p13,p03 p04 p06 p07 p14,2
g6,p03 p04 p06 p07 p14,p01 p02 p10 p12 p13,0
g6,p06 p07 p08 p10 p12,p01 p02 p03 p04 p13,3
g6,p01 p02 p03 p04 p13,p06 p07 p08 p10 p12,2
g6,p01 p02 p06 p07 p08,p03 p05 p09 p11 p12,0
g6,p03 p05 p09 p11 p12,p01 p02 p06 p07 p08,3
g6,p01 p02 p03 p04 p11,p08 p09 p10 p13 p14,0
g6,p08 p09 p10 p13 p14,p01 p02 p03 p04 p11,0
g6,p06 p07 p08 p12 p14,p03 p04 p09 p10 p13,2
g6,p03 p04 p09 p10 p13,p06 p07 p08 p12 p14,0
