time,x,y
09:59:52,-20,-45
10:00:17,20,15
10:02:01,230,230
10:05:09,-160,610
10:06:46,-30,860
10:07:03,-32,910
10:07:17,0,935
10:07:33,35,905
10:07:53,20,850
10:08:18,-40,810
10:11:52,-540,440
10:12:10,-580,405
10:12:26,-555,365
10:16:52,-40,-210
10:17:08,0,-232
10:17:23,35,-205
10:18:05,110,-110
10:19:00,25,25
