# The drives and clips for feast.edl, which gives the shots.
rate 25
pool 60MB

drive usb 55MB/s seek 20ms
drive laptop 900MB/s seek 0.1ms

clip market.mov 2MB on usb
clip wedding_feast.mov 2MB on usb
clip DRONE1 4MB on usb
