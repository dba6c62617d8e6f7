# A wedding in Lagos: a long arrival, a dance montage, and a dissolve to the vows.
rate 25
pool 200MB

drive lacie 110MB/s seek 60ms
drive pocket 80MB/s seek 150ms
drive laptop 900MB/s seek 0.1ms

clip arrival 2MB on lacie
clip drums 2MB on pocket
clip dancers 2.5MB on pocket
clip vows 2MB on lacie
clip aerial 6MB on pocket

shot arrival 0-299

shot drums 100-103
shot dancers 900-903
shot drums 100-103      # a repeat, which stays in the pool
shot dancers 904-907    # follows on from 903, so it needs no seek
shot drums 2400-2402
shot dancers 50-52
shot drums 700-702
shot dancers 3100-3102

shot arrival 800-999
dissolve 50             # both clips are on one drive
shot vows 0-249
shot aerial 500-649     # more than its drive can deliver
