time,x,y
09:59:52,-20,-45
10:00:16,20,15
10:01:56,230,230
10:04:58,-160,610
10:06:32,-30,860
10:06:49,-32,910
10:07:03,0,935
10:07:18,35,905
10:07:37,20,850
10:07:46,45,840
10:08:10,60,910
10:08:35,5,960
10:09:00,-55,915
10:09:22,-45,850
10:09:39,0,825
10:09:55,25,865
10:10:08,30,905
10:10:20,5,930
10:10:34,-35,915
10:14:25,-540,440
10:14:43,-580,405
10:14:59,-555,365
10:19:16,-40,-210
10:19:31,0,-232
10:19:46,35,-205
10:20:26,110,-110
10:21:19,25,25
