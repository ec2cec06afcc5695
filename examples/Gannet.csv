time,x,y
09:59:52,-20,-45
10:00:15,20,15
10:01:49,230,230
10:04:39,-160,610
10:06:12,18,850
10:06:30,30,905
10:06:41,5,930
10:06:54,-35,915
10:10:08,-470,470
10:10:31,-505,405
10:10:57,-470,330
10:14:33,-40,-210
10:14:47,0,-232
10:15:01,35,-205
10:15:39,110,-110
10:16:29,25,25
