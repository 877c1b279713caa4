x,height
0,0
40,-0.8
110,-3.2
170,-2.6
205,-1.5
230,-1.1
245,-1.4
270,-0.6
400,2.5
