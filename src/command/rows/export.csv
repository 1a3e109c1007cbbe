Margin, Game ,period,Defense,Offense
+3, g1 ,1,d  b,"e c"
+3, g2 ,2,b  d,"e a"
+2, g3 ,3,e  d,"a b"
+2, g1 ,4,c  a,"b d"
+2, g2 ,1,c  d,"b a"
+0, g3 ,2,d  a,"c b"
+0, g1 ,3,a  c,"b d"

+0, g2 ,4,e  c,"a b"
+0, g3 ,1,a  d,"c e"
+1, g1 ,2,e  a,"b d"
+0, g2 ,3,a  e,"d b"
+2, g3 ,4,d  a,"c e"
+3, g1 ,1,b  y,"a x"
-1, g2 ,2,d  x,"c y"
+2, g3 ,3,a  y,"e x"
