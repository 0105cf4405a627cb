# The farm is site 0, a house at the relay is site 1, and the village is site 2.
# The way back from the village is slower and noisier.
seed 7
hop channel=1 rate=250k queue=4 overhead=1ms
hop channel=1 rate=250k queue=4 overhead=1ms back_rate=125k back_loss=30% backoff=2ms

# The farm calls the village, while the house sends a photo to the farm.
frame 0 voice a1 size=60
frame 0 data d1 size=1200 from=1 to=0
frame 0 data d2 size=1200 from=1 to=0
wait 1s

# The call arrived at 5840, and the village answers at once.
frame 5840 voice b1 size=60 from=2 to=0
wait 1s
end
