# Notes

## Rules that must always hold
1. Each frame that I send is reported exactly once, and never before I sent it. It's either dropped, or delivered with the bytes that I sent.
2. Two hops that share a channel never transmit at the same moment, and nor do a hop's two directions.
3. No queue holds more frames than its size.
4. The same seed, frames and moves at the same times give me the same reports, however they're split up on the way, whoever else is using the server, and whether I use `wait`, `advance` or neither.
5. Data never takes a turn from voice that's ready to go, and never waits in a queue that turns voice away.
6. A frame crosses only the hops between its two sites, in order. It's delivered only once it has crossed them all, and dropped only at one of them.
7. Moving a hop never drops a frame by itself, or changes the order of the frames in its queues. A hop that's on the air finishes that attempt on its old channel, which it keeps busy and whose spells can spoil it. Neither direction starts on the new channel before then, even with voice.
8. A hop's bursts are as likely to cover one moment as any other.
9. Within README.md's limits, I get every report and the last line, however slowly I read and whatever I send afterwards. Once my test is over, a full server may take my place only if my system has the whole reply and I've sent nothing past my test.

## Other rules
- A lost attempt takes as long as one that gets through. Acknowledgments are never lost, so no frame is duplicated.
- A queue that has never sent has been quiet since 0.
- Voice doesn't cut off a frame that's on the air, but enough of it can starve data.
- Frames of one class between the same two sites, in the same direction, are delivered in order. One that's waiting for a retry holds up the rest of its class in that queue, and if it's voice, the data too. Other queues may use the channel meanwhile, including the hop's other one.
- Hops on different channels don't affect each other, so a relay can receive on one while it sends on another.
- If several things spoil an attempt, a burst is named before interference, and interference before noise.
- A seed gives a hop the same bursts whatever the traffic is. If `seed` is given twice, the later one counts.
- A chain with no hops delivers each frame at once. Its only site is 0, so no frame may give `from` and `to`, and every `retune` is a bad line.
- Only a frame that a `wait` itself delivers stops it, and not one that an earlier line reported. If it stops early, later lines may name any time from that moment on.
- A shutdown stops a test at its next line, even if more have arrived. The test has about 3.5 s to finish the line in hand and up to 5 s more to empty its chain, and then its connection is reset.
- The minute's silence only counts while the server is waiting for a line. While it's waiting for room for a report, the ten minutes apply, and a late line is still obeyed.
