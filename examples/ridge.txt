# From the farm over the ridge to the village. The first two hops share a channel.
seed 7
hop channel=1 rate=250k queue=4 overhead=1ms loss=20% backoff=2ms
hop channel=1 rate=250k queue=4 overhead=1ms burst=60ms every=500ms backoff=2ms
hop channel=6 rate=1M queue=8
interference channel=6 from=400ms until=450ms

# A download, and a call that starts in the middle of it.
frame 0 data d1 size=1200
frame 0 data d2 size=1200
frame 0 data d3 size=1200
frame 0 data d4 size=1200
frame 0 data d5 size=1200
frame 20ms voice a1 size=60
frame 40ms voice a2 size=60
frame 400ms voice a3 size=60
frame 500ms voice a4 size=60
end
