time,plow,route,milepost,direction,blade
2027-01-07 19:30,4,Highway 12,0,east,down
2027-01-07 19:38,4,Highway 12,2.8,east,down
2027-01-07 19:46,4,Highway 12,5.5,east,down
2027-01-07 19:54,4,Highway 12,8.5,east,down
2027-01-07 20:02,4,Highway 12,11.2,east,down
2027-01-07 20:10,4,Highway 12,13.9,east,down
2027-01-07 20:18,4,Highway 12,16.9,east,down
2027-01-07 20:21,4,Highway 12,18,east,down
2027-01-07 20:27,4,Highway 12,18,west,down
2027-01-07 20:35,4,Highway 12,14.7,west,down
2027-01-07 20:43,4,Highway 12,11.3,west,down
2027-01-07 20:50,9,Ridge Road,0,north,down
2027-01-07 20:51,4,Highway 12,8.5,west,down
2027-01-07 20:58,9,Ridge Road,2.4,north,down
2027-01-07 20:59,4,Highway 12,5.4,west,down
2027-01-07 21:06,9,Ridge Road,4.7,north,down
2027-01-07 21:07,4,Highway 12,2.6,west,down
2027-01-07 21:14,4,Highway 12,0,west,down
2027-01-07 21:14,9,Ridge Road,7.2,north,down
2027-01-07 21:22,9,Ridge Road,9.4,north,down
2027-01-07 21:25,4,Highway 12,0,east,down
2027-01-07 21:30,9,Ridge Road,12,north,down
2027-01-07 21:33,4,Highway 12,2.7,east,down
2027-01-07 21:36,9,Ridge Road,12,south,down
2027-01-07 21:41,4,Highway 12,5.5,east,down
2027-01-07 21:44,9,Ridge Road,9.1,south,down
2027-01-07 21:49,4,Highway 12,9,east,down
2027-01-07 21:52,9,Ridge Road,6.7,south,down
2027-01-07 21:57,4,Highway 12,12.3,east,down
2027-01-07 22:00,9,Ridge Road,4.6,south,down
2027-01-07 22:05,4,Highway 12,15.7,east,down
2027-01-07 22:08,9,Ridge Road,2.4,south,down
2027-01-07 22:11,4,Highway 12,18,east,down
2027-01-07 22:15,9,Ridge Road,0,south,down
2027-01-07 22:17,4,Highway 12,18,west,down
2027-01-07 22:25,4,Highway 12,15.2,west,down
2027-01-07 22:33,4,Highway 12,12.3,west,down
2027-01-07 22:40,15,Quarry Lane,0,north,down
2027-01-07 22:41,4,Highway 12,9.1,west,down
2027-01-07 22:48,15,Quarry Lane,1.9,north,down
2027-01-07 22:49,4,Highway 12,5.9,west,down
2027-01-07 22:56,15,Quarry Lane,4.2,north,down
2027-01-07 22:57,4,Highway 12,2.5,west,down
2027-01-07 23:03,4,Highway 12,0,west,down
2027-01-07 23:04,15,Quarry Lane,6.3,north,down
2027-01-07 23:07,15,Quarry Lane,7,north,down
2027-01-07 23:13,15,Quarry Lane,7,south,down
2027-01-07 23:20,4,Highway 12,0,east,down
2027-01-07 23:21,15,Quarry Lane,4.9,south,down
2027-01-07 23:28,4,Highway 12,2.7,east,down
2027-01-07 23:29,15,Quarry Lane,2.9,south,down
2027-01-07 23:30,9,Ridge Road,0,north,down
2027-01-07 23:36,4,Highway 12,5.9,east,down
2027-01-07 23:37,15,Quarry Lane,1.1,south,down
2027-01-07 23:38,9,Ridge Road,2.7,north,down
2027-01-07 23:41,15,Quarry Lane,0,south,down
2027-01-07 23:44,4,Highway 12,9.1,east,down
2027-01-07 23:46,9,Ridge Road,5.2,north,down
2027-01-07 23:52,4,Highway 12,12.1,east,down
2027-01-07 23:54,9,Ridge Road,7.6,north,down
2027-01-08 00:00,4,Highway 12,14.9,east,down
2027-01-08 00:02,9,Ridge Road,9.8,north,down
2027-01-08 00:08,4,Highway 12,18,east,down
2027-01-08 00:09,9,Ridge Road,12,north,down
2027-01-08 00:14,4,Highway 12,18,west,down
2027-01-08 00:15,9,Ridge Road,12,south,down
2027-01-08 00:22,4,Highway 12,15.3,west,down
2027-01-08 00:23,9,Ridge Road,9.5,south,down
2027-01-08 00:30,4,Highway 12,11.8,west,down
2027-01-08 00:31,9,Ridge Road,7.2,south,down
2027-01-08 00:38,4,Highway 12,8.4,west,down
2027-01-08 00:39,9,Ridge Road,5,south,down
2027-01-08 00:46,4,Highway 12,5.3,west,down
2027-01-08 00:47,9,Ridge Road,2.8,south,down
2027-01-08 00:54,4,Highway 12,2.4,west,down
2027-01-08 00:55,9,Ridge Road,0.5,south,down
2027-01-08 00:57,9,Ridge Road,0,south,down
2027-01-08 01:00,4,Highway 12,0,west,down
2027-01-08 01:10,15,Quarry Lane,0,north,down
2027-01-08 01:18,15,Quarry Lane,2.2,north,down
2027-01-08 01:20,4,Highway 12,0,east,down
2027-01-08 01:25,15,Quarry Lane,4,north,down
2027-01-08 01:28,4,Highway 12,3.1,east,down
2027-01-08 01:50,9,Ridge Road,0,north,down
2027-01-08 01:58,9,Ridge Road,2.3,north,down
2027-01-08 02:00,4,Highway 12,16,east,down
2027-01-08 02:05,4,Highway 12,18,east,down
2027-01-08 02:06,9,Ridge Road,4.5,north,down
2027-01-08 02:11,4,Highway 12,18,west,down
2027-01-08 02:14,9,Ridge Road,7,north,down
2027-01-08 02:19,4,Highway 12,15,west,down
2027-01-08 02:22,9,Ridge Road,9.3,north,down
2027-01-08 02:27,4,Highway 12,12.2,west,down
2027-01-08 02:30,9,Ridge Road,12,north,down
2027-01-08 02:35,4,Highway 12,9.4,west,down
2027-01-08 02:36,9,Ridge Road,12,south,down
2027-01-08 02:43,4,Highway 12,6,west,down
2027-01-08 02:44,9,Ridge Road,9.8,south,up
2027-01-08 02:51,4,Highway 12,3.4,west,down
2027-01-08 02:52,9,Ridge Road,7.2,south,up
2027-01-08 02:59,4,Highway 12,0.7,west,down
2027-01-08 03:00,9,Ridge Road,4.5,south,up
2027-01-08 03:01,4,Highway 12,0,west,down
2027-01-08 03:08,9,Ridge Road,2,south,down
2027-01-08 03:14,9,Ridge Road,0,south,down
2027-01-08 03:50,15,Quarry Lane,0,north,down
2027-01-08 03:58,15,Quarry Lane,2.3,north,down
2027-01-08 04:05,15,Quarry Lane,4,north,down
2027-01-08 04:20,4,Highway 12,0,east,down
2027-01-08 04:28,4,Highway 12,2.9,east,down
2027-01-08 04:36,4,Highway 12,6,east,down
2027-01-08 04:44,4,Highway 12,9,east,down
2027-01-08 04:52,4,Highway 12,11.9,east,down
2027-01-08 05:00,4,Highway 12,15.4,east,down
2027-01-08 05:07,4,Highway 12,18,east,down
2027-01-08 05:13,4,Highway 12,18,west,down
2027-01-08 05:21,4,Highway 12,15,west,down
2027-01-08 05:29,4,Highway 12,12.2,west,down
2027-01-08 05:37,4,Highway 12,9,west,down
2027-01-08 05:40,9,Ridge Road,0,north,down
2027-01-08 05:45,4,Highway 12,6.2,west,down
2027-01-08 05:48,9,Ridge Road,2.5,north,down
2027-01-08 05:53,4,Highway 12,3.2,west,down
2027-01-08 05:56,9,Ridge Road,4.9,north,down
2027-01-08 06:01,4,Highway 12,0,west,down
2027-01-08 06:04,9,Ridge Road,7.3,north,down
2027-01-08 06:12,9,Ridge Road,9.5,north,down
2027-01-08 06:20,9,Ridge Road,12,north,down
2027-01-08 06:26,9,Ridge Road,12,south,down
2027-01-08 06:34,9,Ridge Road,9.7,south,down
2027-01-08 06:40,4,Highway 12,0,east,down
2027-01-08 06:42,9,Ridge Road,6.8,south,down
2027-01-08 06:48,4,Highway 12,2.9,east,down
2027-01-08 06:50,9,Ridge Road,4,south,down
2027-01-08 06:56,4,Highway 12,6,east,down
2027-01-08 06:58,9,Ridge Road,1.5,south,down
2027-01-08 07:03,9,Ridge Road,0,south,down
2027-01-08 07:04,4,Highway 12,9.5,east,down
2027-01-08 07:12,4,Highway 12,12.2,east,down
2027-01-08 07:20,15,Quarry Lane,0,north,down
2027-01-08 07:20,4,Highway 12,14.8,east,down
2027-01-08 07:28,15,Quarry Lane,2.1,north,down
2027-01-08 07:28,4,Highway 12,17.6,east,down
2027-01-08 07:29,4,Highway 12,18,east,down
2027-01-08 07:35,4,Highway 12,18,west,down
2027-01-08 07:36,15,Quarry Lane,4.3,north,down
2027-01-08 07:43,4,Highway 12,14.8,west,down
2027-01-08 07:44,15,Quarry Lane,6.4,north,down
2027-01-08 07:47,15,Quarry Lane,7,north,down
2027-01-08 07:51,4,Highway 12,12,west,down
2027-01-08 07:53,15,Quarry Lane,7,south,down
2027-01-08 07:59,4,Highway 12,9.1,west,down
2027-01-08 08:01,15,Quarry Lane,5,south,down
2027-01-08 08:07,4,Highway 12,6.3,west,down
2027-01-08 08:09,15,Quarry Lane,2.9,south,down
2027-01-08 08:15,4,Highway 12,3.3,west,down
2027-01-08 08:17,15,Quarry Lane,0.8,south,down
2027-01-08 08:20,15,Quarry Lane,0,south,down
2027-01-08 08:23,4,Highway 12,0.6,west,down
2027-01-08 08:25,4,Highway 12,0,west,down
2027-01-08 09:00,9,Ridge Road,0,north,down
2027-01-08 09:08,9,Ridge Road,2.3,north,down
2027-01-08 09:16,9,Ridge Road,4.7,north,down
2027-01-08 09:24,9,Ridge Road,7,north,down
2027-01-08 09:30,4,Highway 12,0,east,down
2027-01-08 09:32,9,Ridge Road,9.3,north,down
2027-01-08 09:38,4,Highway 12,3.4,east,down
2027-01-08 09:40,9,Ridge Road,12,north,down
2027-01-08 09:46,4,Highway 12,6.9,east,down
2027-01-08 09:46,9,Ridge Road,12,south,down
2027-01-08 09:54,4,Highway 12,10.2,east,down
2027-01-08 09:54,9,Ridge Road,9.7,south,down
2027-01-08 10:00,15,Quarry Lane,0,north,down
2027-01-08 10:02,4,Highway 12,13.7,east,down
2027-01-08 10:02,9,Ridge Road,7.5,south,down
2027-01-08 10:08,15,Quarry Lane,2.3,north,down
2027-01-08 10:10,4,Highway 12,16.3,east,down
2027-01-08 10:10,9,Ridge Road,4.7,south,down
2027-01-08 10:14,4,Highway 12,18,east,down
2027-01-08 10:15,15,Quarry Lane,4,north,down
2027-01-08 10:18,9,Ridge Road,2.1,south,down
2027-01-08 10:20,4,Highway 12,18,west,down
2027-01-08 10:21,15,Quarry Lane,4,south,down
2027-01-08 10:25,9,Ridge Road,0,south,down
2027-01-08 10:28,4,Highway 12,14.5,west,down
2027-01-08 10:29,15,Quarry Lane,2.3,south,down
2027-01-08 10:36,4,Highway 12,11.2,west,down
2027-01-08 10:38,15,Quarry Lane,0,south,down
2027-01-08 10:44,4,Highway 12,8.2,west,down
2027-01-08 10:52,4,Highway 12,4.7,west,down
2027-01-08 11:00,4,Highway 12,1.5,west,down
2027-01-08 11:04,4,Highway 12,0,west,down
