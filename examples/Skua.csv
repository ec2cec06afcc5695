time,x,y
09:59:52,-20,-45
10:00:16,20,15
10:01:56,230,230
10:04:58,-160,610
10:06:38,18,850
10:06:57,30,905
10:07:09,5,930
10:07:23,-35,915
10:11:14,-540,440
10:11:32,-580,405
10:11:48,-555,365
10:16:01,-30,-185
10:16:23,30,-215
10:16:38,60,-180
10:17:07,110,-110
10:18:00,25,25
