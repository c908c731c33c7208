place,date,begins,ends
Bettles,2027-04-01,2027-04-01 22:04,2027-04-02 06:14
Bettles,2027-04-02,2027-04-02 22:08,2027-04-03 06:10
Bettles,2027-04-03,2027-04-03 22:11,2027-04-04 06:06
Bettles,2027-04-04,2027-04-04 22:15,2027-04-05 06:01
Bettles,2027-04-05,2027-04-05 22:18,2027-04-06 05:57
Bettles,2027-04-06,2027-04-06 22:22,2027-04-07 05:53
Bettles,2027-04-07,2027-04-07 22:25,2027-04-08 05:49
Bettles,2027-04-08,2027-04-08 22:29,2027-04-09 05:45
Bettles,2027-04-09,2027-04-09 22:32,2027-04-10 05:41
Bettles,2027-04-10,2027-04-10 22:36,2027-04-11 05:37
Bettles,2027-04-11,2027-04-11 22:39,2027-04-12 05:33
Bettles,2027-04-12,2027-04-12 22:43,2027-04-13 05:29
Bettles,2027-04-13,2027-04-13 22:47,2027-04-14 05:25
Bettles,2027-04-14,2027-04-14 22:50,2027-04-15 05:21
Bettles,2027-04-15,2027-04-15 22:54,2027-04-16 05:17
Bettles,2027-04-16,2027-04-16 22:58,2027-04-17 05:13
Bettles,2027-04-17,2027-04-17 23:01,2027-04-18 05:09
Bettles,2027-04-18,2027-04-18 23:05,2027-04-19 05:04
Bettles,2027-04-19,2027-04-19 23:09,2027-04-20 05:00
Bettles,2027-04-20,2027-04-20 23:12,2027-04-21 04:56
Bettles,2027-04-21,2027-04-21 23:16,2027-04-22 04:52
Bettles,2027-04-22,2027-04-22 23:20,2027-04-23 04:48
Bettles,2027-04-23,2027-04-23 23:24,2027-04-24 04:44
Bettles,2027-04-24,2027-04-24 23:28,2027-04-25 04:40
Bettles,2027-04-25,2027-04-25 23:31,2027-04-26 04:35
Bettles,2027-04-26,2027-04-26 23:35,2027-04-27 04:31
Bettles,2027-04-27,2027-04-27 23:39,2027-04-28 04:27
Bettles,2027-04-28,2027-04-28 23:43,2027-04-29 04:23
Bettles,2027-04-29,2027-04-29 23:47,2027-04-30 04:19
Bettles,2027-04-30,2027-04-30 23:51,2027-05-01 04:14
Bettles,2027-05-01,2027-05-01 23:55,2027-05-02 04:10
Bettles,2027-05-02,2027-05-02 23:59,2027-05-03 04:06
Bettles,2027-05-03,2027-05-04 00:03,2027-05-04 04:02
Bettles,2027-05-04,2027-05-05 00:07,2027-05-05 03:57
Bettles,2027-05-05,2027-05-06 00:11,2027-05-06 03:53
Bettles,2027-05-06,2027-05-07 00:16,2027-05-07 03:49
Bettles,2027-05-07,2027-05-08 00:20,2027-05-08 03:44
Bettles,2027-05-08,2027-05-09 00:24,2027-05-09 03:40
Bettles,2027-05-09,2027-05-10 00:29,2027-05-10 03:36
Bettles,2027-05-10,2027-05-11 00:33,2027-05-11 03:31
Bettles,2027-05-11,2027-05-12 00:37,2027-05-12 03:27
Bettles,2027-05-12,2027-05-13 00:42,2027-05-13 03:22
Bettles,2027-05-13,2027-05-14 00:46,2027-05-14 03:18
Bettles,2027-05-14,2027-05-15 00:51,2027-05-15 03:13
Bettles,2027-05-15,2027-05-16 00:56,2027-05-16 03:09
Bettles,2027-05-16,2027-05-17 01:00,2027-05-17 03:04
Bettles,2027-05-17,2027-05-18 01:05,2027-05-18 02:59
Bettles,2027-05-18,2027-05-19 01:10,2027-05-19 02:55
Bettles,2027-05-19,2027-05-20 01:15,2027-05-20 02:50
Bettles,2027-05-20,2027-05-21 01:20,2027-05-21 02:45
Bettles,2027-05-21,2027-05-22 01:25,2027-05-22 02:40
Bettles,2027-05-22,2027-05-23 01:30,2027-05-23 02:35
Bettles,2027-05-23,2027-05-24 01:36,2027-05-24 02:29
Bettles,2027-05-24,2027-05-25 01:41,2027-05-25 02:24
Bettles,2027-05-25,2027-05-26 01:47,2027-05-26 02:19
Bettles,2027-05-26,2027-05-27 01:53,2027-05-27 02:13
Bettles,2027-05-27,2027-05-28 02:00,2027-05-28 02:07
Bettles,2027-05-28,,
Bettles,2027-05-29,,
Bettles,2027-05-30,,
Bettles,2027-05-31,,
Bettles,2027-06-01,,
Bettles,2027-06-02,,
Bettles,2027-06-03,,
Bettles,2027-06-04,,
Bettles,2027-06-05,,
Bettles,2027-06-06,,
Bettles,2027-06-07,,
Bettles,2027-06-08,,
Bettles,2027-06-09,,
Bettles,2027-06-10,,
Bettles,2027-06-11,,
Bettles,2027-06-12,,
Bettles,2027-06-13,,
Bettles,2027-06-14,,
Bettles,2027-06-15,,
Bettles,2027-06-16,,
Bettles,2027-06-17,,
Bettles,2027-06-18,,
Bettles,2027-06-19,,
Bettles,2027-06-20,,
Bettles,2027-06-21,,
Bettles,2027-06-22,,
Bettles,2027-06-23,,
Bettles,2027-06-24,,
Bettles,2027-06-25,,
Bettles,2027-06-26,,
Bettles,2027-06-27,,
Bettles,2027-06-28,,
Bettles,2027-06-29,,
Bettles,2027-06-30,,
Bettles,2027-07-01,,
Bettles,2027-07-02,,
Bettles,2027-07-03,,
Bettles,2027-07-04,,
Bettles,2027-07-05,,
Bettles,2027-07-06,,
Bettles,2027-07-07,,
Bettles,2027-07-08,,
Bettles,2027-07-09,,
Bettles,2027-07-10,,
Bettles,2027-07-11,,
Bettles,2027-07-12,,
Bettles,2027-07-13,,
Bettles,2027-07-14,2027-07-15 02:12,2027-07-15 02:13
Bettles,2027-07-15,2027-07-16 02:05,2027-07-16 02:20
Bettles,2027-07-16,2027-07-17 01:59,2027-07-17 02:26
Bettles,2027-07-17,2027-07-18 01:54,2027-07-18 02:32
Bettles,2027-07-18,2027-07-19 01:48,2027-07-19 02:37
Bettles,2027-07-19,2027-07-20 01:43,2027-07-20 02:43
Bettles,2027-07-20,2027-07-21 01:38,2027-07-21 02:48
Bettles,2027-07-21,2027-07-22 01:33,2027-07-22 02:53
Bettles,2027-07-22,2027-07-23 01:28,2027-07-23 02:58
Bettles,2027-07-23,2027-07-24 01:23,2027-07-24 03:03
Bettles,2027-07-24,2027-07-25 01:18,2027-07-25 03:08
Bettles,2027-07-25,2027-07-26 01:14,2027-07-26 03:13
Bettles,2027-07-26,2027-07-27 01:09,2027-07-27 03:17
Bettles,2027-07-27,2027-07-28 01:04,2027-07-28 03:22
Bettles,2027-07-28,2027-07-29 01:00,2027-07-29 03:26
Bettles,2027-07-29,2027-07-30 00:55,2027-07-30 03:31
Bettles,2027-07-30,2027-07-31 00:51,2027-07-31 03:35
Bettles,2027-07-31,2027-08-01 00:46,2027-08-01 03:40
Bettles,2027-08-01,2027-08-02 00:42,2027-08-02 03:44
Bettles,2027-08-02,2027-08-03 00:37,2027-08-03 03:48
Bettles,2027-08-03,2027-08-04 00:33,2027-08-04 03:52
Bettles,2027-08-04,2027-08-05 00:29,2027-08-05 03:57
Bettles,2027-08-05,2027-08-06 00:24,2027-08-06 04:01
Bettles,2027-08-06,2027-08-07 00:20,2027-08-07 04:05
Bettles,2027-08-07,2027-08-08 00:16,2027-08-08 04:09
Bettles,2027-08-08,2027-08-09 00:11,2027-08-09 04:13
Bettles,2027-08-09,2027-08-10 00:07,2027-08-10 04:17
Bettles,2027-08-10,2027-08-11 00:03,2027-08-11 04:21
Bettles,2027-08-11,2027-08-11 23:59,2027-08-12 04:25
Bettles,2027-08-12,2027-08-12 23:55,2027-08-13 04:29
Bettles,2027-08-13,2027-08-13 23:50,2027-08-14 04:33
Bettles,2027-08-14,2027-08-14 23:46,2027-08-15 04:36
Bettles,2027-08-15,2027-08-15 23:42,2027-08-16 04:40
Bettles,2027-08-16,2027-08-16 23:38,2027-08-17 04:44
Bettles,2027-08-17,2027-08-17 23:34,2027-08-18 04:48
Bettles,2027-08-18,2027-08-18 23:29,2027-08-19 04:51
Bettles,2027-08-19,2027-08-19 23:25,2027-08-20 04:55
Bettles,2027-08-20,2027-08-20 23:21,2027-08-21 04:59
Bettles,2027-08-21,2027-08-21 23:17,2027-08-22 05:02
Bettles,2027-08-22,2027-08-22 23:13,2027-08-23 05:06
Bettles,2027-08-23,2027-08-23 23:09,2027-08-24 05:10
Bettles,2027-08-24,2027-08-24 23:05,2027-08-25 05:13
Bettles,2027-08-25,2027-08-25 23:01,2027-08-26 05:17
Bettles,2027-08-26,2027-08-26 22:56,2027-08-27 05:20
Bettles,2027-08-27,2027-08-27 22:52,2027-08-28 05:24
Bettles,2027-08-28,2027-08-28 22:48,2027-08-29 05:27
Bettles,2027-08-29,2027-08-29 22:44,2027-08-30 05:31
Bettles,2027-08-30,2027-08-30 22:40,2027-08-31 05:34
Bettles,2027-08-31,2027-08-31 22:36,2027-09-01 05:38
Fairbanks,2027-04-01,2027-04-01 21:45,2027-04-02 06:04
Fairbanks,2027-04-02,2027-04-02 21:48,2027-04-03 06:00
Fairbanks,2027-04-03,2027-04-03 21:51,2027-04-04 05:57
Fairbanks,2027-04-04,2027-04-04 21:54,2027-04-05 05:53
Fairbanks,2027-04-05,2027-04-05 21:57,2027-04-06 05:49
Fairbanks,2027-04-06,2027-04-06 22:00,2027-04-07 05:46
Fairbanks,2027-04-07,2027-04-07 22:03,2027-04-08 05:42
Fairbanks,2027-04-08,2027-04-08 22:06,2027-04-09 05:38
Fairbanks,2027-04-09,2027-04-09 22:10,2027-04-10 05:35
Fairbanks,2027-04-10,2027-04-10 22:13,2027-04-11 05:31
Fairbanks,2027-04-11,2027-04-11 22:16,2027-04-12 05:27
Fairbanks,2027-04-12,2027-04-12 22:19,2027-04-13 05:24
Fairbanks,2027-04-13,2027-04-13 22:22,2027-04-14 05:20
Fairbanks,2027-04-14,2027-04-14 22:25,2027-04-15 05:17
Fairbanks,2027-04-15,2027-04-15 22:29,2027-04-16 05:13
Fairbanks,2027-04-16,2027-04-16 22:32,2027-04-17 05:09
Fairbanks,2027-04-17,2027-04-17 22:35,2027-04-18 05:06
Fairbanks,2027-04-18,2027-04-18 22:38,2027-04-19 05:02
Fairbanks,2027-04-19,2027-04-19 22:41,2027-04-20 04:58
Fairbanks,2027-04-20,2027-04-20 22:45,2027-04-21 04:55
Fairbanks,2027-04-21,2027-04-21 22:48,2027-04-22 04:51
Fairbanks,2027-04-22,2027-04-22 22:51,2027-04-23 04:47
Fairbanks,2027-04-23,2027-04-23 22:54,2027-04-24 04:44
Fairbanks,2027-04-24,2027-04-24 22:58,2027-04-25 04:40
Fairbanks,2027-04-25,2027-04-25 23:01,2027-04-26 04:36
Fairbanks,2027-04-26,2027-04-26 23:04,2027-04-27 04:33
Fairbanks,2027-04-27,2027-04-27 23:08,2027-04-28 04:29
Fairbanks,2027-04-28,2027-04-28 23:11,2027-04-29 04:26
Fairbanks,2027-04-29,2027-04-29 23:14,2027-04-30 04:22
Fairbanks,2027-04-30,2027-04-30 23:18,2027-05-01 04:18
Fairbanks,2027-05-01,2027-05-01 23:21,2027-05-02 04:15
Fairbanks,2027-05-02,2027-05-02 23:25,2027-05-03 04:11
Fairbanks,2027-05-03,2027-05-03 23:28,2027-05-04 04:08
Fairbanks,2027-05-04,2027-05-04 23:31,2027-05-05 04:04
Fairbanks,2027-05-05,2027-05-05 23:35,2027-05-06 04:00
Fairbanks,2027-05-06,2027-05-06 23:38,2027-05-07 03:57
Fairbanks,2027-05-07,2027-05-07 23:42,2027-05-08 03:53
Fairbanks,2027-05-08,2027-05-08 23:45,2027-05-09 03:50
Fairbanks,2027-05-09,2027-05-09 23:49,2027-05-10 03:46
Fairbanks,2027-05-10,2027-05-10 23:52,2027-05-11 03:43
Fairbanks,2027-05-11,2027-05-11 23:56,2027-05-12 03:39
Fairbanks,2027-05-12,2027-05-12 23:59,2027-05-13 03:36
Fairbanks,2027-05-13,2027-05-14 00:03,2027-05-14 03:32
Fairbanks,2027-05-14,2027-05-15 00:06,2027-05-15 03:29
Fairbanks,2027-05-15,2027-05-16 00:10,2027-05-16 03:25
Fairbanks,2027-05-16,2027-05-17 00:13,2027-05-17 03:22
Fairbanks,2027-05-17,2027-05-18 00:17,2027-05-18 03:18
Fairbanks,2027-05-18,2027-05-19 00:20,2027-05-19 03:15
Fairbanks,2027-05-19,2027-05-20 00:24,2027-05-20 03:12
Fairbanks,2027-05-20,2027-05-21 00:27,2027-05-21 03:08
Fairbanks,2027-05-21,2027-05-22 00:31,2027-05-22 03:05
Fairbanks,2027-05-22,2027-05-23 00:34,2027-05-23 03:02
Fairbanks,2027-05-23,2027-05-24 00:38,2027-05-24 02:58
Fairbanks,2027-05-24,2027-05-25 00:41,2027-05-25 02:55
Fairbanks,2027-05-25,2027-05-26 00:45,2027-05-26 02:52
Fairbanks,2027-05-26,2027-05-27 00:48,2027-05-27 02:49
Fairbanks,2027-05-27,2027-05-28 00:51,2027-05-28 02:45
Fairbanks,2027-05-28,2027-05-29 00:55,2027-05-29 02:42
Fairbanks,2027-05-29,2027-05-30 00:58,2027-05-30 02:39
Fairbanks,2027-05-30,2027-05-31 01:01,2027-05-31 02:36
Fairbanks,2027-05-31,2027-06-01 01:05,2027-06-01 02:33
Fairbanks,2027-06-01,2027-06-02 01:08,2027-06-02 02:31
Fairbanks,2027-06-02,2027-06-03 01:11,2027-06-03 02:28
Fairbanks,2027-06-03,2027-06-04 01:14,2027-06-04 02:25
Fairbanks,2027-06-04,2027-06-05 01:17,2027-06-05 02:22
Fairbanks,2027-06-05,2027-06-06 01:20,2027-06-06 02:20
Fairbanks,2027-06-06,2027-06-07 01:23,2027-06-07 02:17
Fairbanks,2027-06-07,2027-06-08 01:26,2027-06-08 02:15
Fairbanks,2027-06-08,2027-06-09 01:28,2027-06-09 02:13
Fairbanks,2027-06-09,2027-06-10 01:31,2027-06-10 02:10
Fairbanks,2027-06-10,2027-06-11 01:33,2027-06-11 02:08
Fairbanks,2027-06-11,2027-06-12 01:36,2027-06-12 02:07
Fairbanks,2027-06-12,2027-06-13 01:38,2027-06-13 02:05
Fairbanks,2027-06-13,2027-06-14 01:40,2027-06-14 02:03
Fairbanks,2027-06-14,2027-06-15 01:41,2027-06-15 02:02
Fairbanks,2027-06-15,2027-06-16 01:43,2027-06-16 02:01
Fairbanks,2027-06-16,2027-06-17 01:44,2027-06-17 02:00
Fairbanks,2027-06-17,2027-06-18 01:45,2027-06-18 02:00
Fairbanks,2027-06-18,2027-06-19 01:46,2027-06-19 01:59
Fairbanks,2027-06-19,2027-06-20 01:47,2027-06-20 01:59
Fairbanks,2027-06-20,2027-06-21 01:47,2027-06-21 01:59
Fairbanks,2027-06-21,2027-06-22 01:48,2027-06-22 01:59
Fairbanks,2027-06-22,2027-06-23 01:47,2027-06-23 02:00
Fairbanks,2027-06-23,2027-06-24 01:47,2027-06-24 02:01
Fairbanks,2027-06-24,2027-06-25 01:46,2027-06-25 02:02
Fairbanks,2027-06-25,2027-06-26 01:46,2027-06-26 02:03
Fairbanks,2027-06-26,2027-06-27 01:45,2027-06-27 02:04
Fairbanks,2027-06-27,2027-06-28 01:43,2027-06-28 02:06
Fairbanks,2027-06-28,2027-06-29 01:42,2027-06-29 02:08
Fairbanks,2027-06-29,2027-06-30 01:40,2027-06-30 02:10
Fairbanks,2027-06-30,2027-07-01 01:39,2027-07-01 02:12
Fairbanks,2027-07-01,2027-07-02 01:37,2027-07-02 02:14
Fairbanks,2027-07-02,2027-07-03 01:35,2027-07-03 02:17
Fairbanks,2027-07-03,2027-07-04 01:32,2027-07-04 02:20
Fairbanks,2027-07-04,2027-07-05 01:30,2027-07-05 02:22
Fairbanks,2027-07-05,2027-07-06 01:28,2027-07-06 02:25
Fairbanks,2027-07-06,2027-07-07 01:25,2027-07-07 02:28
Fairbanks,2027-07-07,2027-07-08 01:22,2027-07-08 02:31
Fairbanks,2027-07-08,2027-07-09 01:20,2027-07-09 02:34
Fairbanks,2027-07-09,2027-07-10 01:17,2027-07-10 02:37
Fairbanks,2027-07-10,2027-07-11 01:14,2027-07-11 02:40
Fairbanks,2027-07-11,2027-07-12 01:11,2027-07-12 02:43
Fairbanks,2027-07-12,2027-07-13 01:08,2027-07-13 02:47
Fairbanks,2027-07-13,2027-07-14 01:05,2027-07-14 02:50
Fairbanks,2027-07-14,2027-07-15 01:02,2027-07-15 02:53
Fairbanks,2027-07-15,2027-07-16 00:59,2027-07-16 02:57
Fairbanks,2027-07-16,2027-07-17 00:56,2027-07-17 03:00
Fairbanks,2027-07-17,2027-07-18 00:53,2027-07-18 03:03
Fairbanks,2027-07-18,2027-07-19 00:49,2027-07-19 03:07
Fairbanks,2027-07-19,2027-07-20 00:46,2027-07-20 03:10
Fairbanks,2027-07-20,2027-07-21 00:43,2027-07-21 03:14
Fairbanks,2027-07-21,2027-07-22 00:39,2027-07-22 03:17
Fairbanks,2027-07-22,2027-07-23 00:36,2027-07-23 03:21
Fairbanks,2027-07-23,2027-07-24 00:33,2027-07-24 03:24
Fairbanks,2027-07-24,2027-07-25 00:29,2027-07-25 03:27
Fairbanks,2027-07-25,2027-07-26 00:26,2027-07-26 03:31
Fairbanks,2027-07-26,2027-07-27 00:22,2027-07-27 03:34
Fairbanks,2027-07-27,2027-07-28 00:19,2027-07-28 03:38
Fairbanks,2027-07-28,2027-07-29 00:15,2027-07-29 03:41
Fairbanks,2027-07-29,2027-07-30 00:12,2027-07-30 03:45
Fairbanks,2027-07-30,2027-07-31 00:08,2027-07-31 03:48
Fairbanks,2027-07-31,2027-08-01 00:05,2027-08-01 03:51
Fairbanks,2027-08-01,2027-08-02 00:01,2027-08-02 03:55
Fairbanks,2027-08-02,2027-08-02 23:58,2027-08-03 03:58
Fairbanks,2027-08-03,2027-08-03 23:54,2027-08-04 04:02
Fairbanks,2027-08-04,2027-08-04 23:51,2027-08-05 04:05
Fairbanks,2027-08-05,2027-08-05 23:47,2027-08-06 04:08
Fairbanks,2027-08-06,2027-08-06 23:44,2027-08-07 04:12
Fairbanks,2027-08-07,2027-08-07 23:40,2027-08-08 04:15
Fairbanks,2027-08-08,2027-08-08 23:37,2027-08-09 04:18
Fairbanks,2027-08-09,2027-08-09 23:33,2027-08-10 04:22
Fairbanks,2027-08-10,2027-08-10 23:29,2027-08-11 04:25
Fairbanks,2027-08-11,2027-08-11 23:26,2027-08-12 04:28
Fairbanks,2027-08-12,2027-08-12 23:22,2027-08-13 04:32
Fairbanks,2027-08-13,2027-08-13 23:18,2027-08-14 04:35
Fairbanks,2027-08-14,2027-08-14 23:15,2027-08-15 04:38
Fairbanks,2027-08-15,2027-08-15 23:11,2027-08-16 04:41
Fairbanks,2027-08-16,2027-08-16 23:08,2027-08-17 04:45
Fairbanks,2027-08-17,2027-08-17 23:04,2027-08-18 04:48
Fairbanks,2027-08-18,2027-08-18 23:00,2027-08-19 04:51
Fairbanks,2027-08-19,2027-08-19 22:57,2027-08-20 04:54
Fairbanks,2027-08-20,2027-08-20 22:53,2027-08-21 04:57
Fairbanks,2027-08-21,2027-08-21 22:49,2027-08-22 05:01
Fairbanks,2027-08-22,2027-08-22 22:46,2027-08-23 05:04
Fairbanks,2027-08-23,2027-08-23 22:42,2027-08-24 05:07
Fairbanks,2027-08-24,2027-08-24 22:38,2027-08-25 05:10
Fairbanks,2027-08-25,2027-08-25 22:35,2027-08-26 05:13
Fairbanks,2027-08-26,2027-08-26 22:31,2027-08-27 05:16
Fairbanks,2027-08-27,2027-08-27 22:27,2027-08-28 05:19
Fairbanks,2027-08-28,2027-08-28 22:24,2027-08-29 05:22
Fairbanks,2027-08-29,2027-08-29 22:20,2027-08-30 05:25
Fairbanks,2027-08-30,2027-08-30 22:16,2027-08-31 05:29
Fairbanks,2027-08-31,2027-08-31 22:13,2027-09-01 05:32
