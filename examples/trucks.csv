truck,arrives,kg,heat
trade-1,6:09:00,9900,13600
trade-2,6:16:00,6900,14000
trade-3,6:56:00,8300,13200
house-4,8:04:00,8700,7900
trade-5,8:25:00,6900,12700
house-6,8:27:00,11700,9800
house-7,8:37:00,9600,8800
trade-8,8:39:00,11600,12400
food-9,8:42:00,8500,5200
house-10,8:44:00,10100,9800
house-11,8:54:00,7100,9600
food-12,8:57:00,9800,4700
trade-13,9:01:00,10800,12400
house-14,9:01:00,11100,9000
house-15,9:06:00,7100,9200
trade-16,9:11:00,6400,12500
house-17,9:12:00,10100,9200
house-18,9:21:00,9900,8600
trade-19,9:22:00,11600,13900
trade-20,9:28:00,10500,13900
house-21,9:30:00,8300,9400
house-22,9:35:00,9400,10300
trade-23,9:42:00,11700,14400
trade-24,10:04:00,8500,13200
house-25,10:07:00,8800,10000
trade-26,10:11:00,6000,13000
house-27,10:11:00,11700,9100
trade-28,10:12:00,9900,13300
trade-29,10:19:00,8400,13200
house-30,10:21:00,9200,7900
trade-31,10:31:00,10000,14300
trade-32,10:49:00,11000,13100
food-33,11:27:00,10800,5500
trade-34,11:33:00,7400,14700
trade-35,11:38:00,10900,12400
house-36,11:40:00,11900,8400
food-37,11:46:00,7900,5100
food-38,11:49:00,7000,5900
trade-39,11:52:00,10300,13000
food-40,12:05:00,9300,5400
house-41,12:13:00,10800,8000
house-42,12:25:00,6200,8700
food-43,12:26:00,6700,5500
food-44,12:38:00,11600,5600
trade-45,13:01:00,11600,12700
house-46,13:13:00,10100,9000
house-47,13:18:00,11600,7900
trade-48,13:28:00,8300,12200
trade-49,13:43:00,6900,13800
trade-50,13:45:00,6900,13800
house-51,13:52:00,9000,10300
food-52,13:58:00,8400,5200
house-53,13:58:00,11500,8500
trade-54,13:59:00,8500,13100
trade-55,14:00:00,8100,13700
trade-56,14:02:00,6300,14500
food-57,14:03:00,7700,4700
house-58,14:08:00,11000,9100
food-59,14:11:00,7000,5000
trade-60,14:22:00,11200,12200
house-61,14:23:00,7400,7700
trade-62,14:24:00,11800,13700
trade-63,14:29:00,10600,14400
house-64,14:31:00,11400,9200
trade-65,14:32:00,9700,12800
food-66,14:45:00,9000,5800
house-67,14:52:00,11900,10000
trade-68,14:53:00,10700,12300
house-69,14:59:00,7600,8600
trade-70,15:07:00,10000,14200
food-71,15:11:00,11700,5400
house-72,15:17:00,11600,9000
food-73,15:27:00,9800,5700
trade-74,15:36:00,9000,13300
food-75,15:37:00,7100,4800
trade-76,15:45:00,9300,13900
food-77,16:16:00,7200,4900
house-78,16:27:00,11000,9100
house-79,17:18:00,6700,10300
trade-80,17:41:00,11300,12200
