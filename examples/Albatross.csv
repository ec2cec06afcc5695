time,x,y
09:59:52,-20,-45
10:00:15,20,15
10:01:52,230,230
10:04:48,-160,610
10:06:24,18,850
10:06:42,30,905
10:06:53,5,930
10:07:07,-35,915
10:10:51,-540,440
10:11:08,-580,405
10:11:23,-555,365
10:15:32,-40,-210
10:15:47,0,-232
10:16:01,35,-205
10:16:40,110,-110
10:17:31,25,25
