TITLE: Feast
FCM: NON-DROP FRAME

001  AX      V  C      10:00:04:00 10:00:06:00 01:00:00:00 01:00:02:00
* FROM CLIP NAME: market.mov

002  AX      V  C      10:00:06:00 10:00:06:00 01:00:02:00 01:00:02:00
002  AX      V  D 012  14:30:00:00 14:30:03:00 01:00:02:00 01:00:05:00
* FROM CLIP NAME: market.mov
* TO CLIP NAME: wedding feast.mov

003  DRONE1  V  C      09:00:58:10 09:01:02:10 01:00:05:00 01:00:09:00
