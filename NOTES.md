# Notes

## Open questions
- Should a chain carry replies too? SPEC.md speaks only of frames that are poured in and return, so a chain runs one way.
- Does a queue's size count the frame that is on the air? Here it does, so a frame that has to be retried always has a place.
- How far does voice's priority go? Here voice goes first on its hop and on a shared channel, and takes the place of waiting data in a full queue. So enough voice can starve data.
- May frames come out of order? Here an earlier timestamp ends the test with an error, since reports that were already sent might be wrong.
- Does a last line need its newline? Here it does, since a frame that was cut off could pass for a whole one. So a script that ends in a bare `end` gets its reports and then `error`, after a minute if the caller doesn't close its side. The alternative is to accept just `end` there, once the input is closed.
- How long may a shutdown take? Here a test has about 3.5 s to finish the line in hand, and up to 5 s more to empty its chain. A slow reader with full queues is reset with reports missing. Waiting for every caller would keep rule 1, but one of them could hold up a restart for hours.

## Rules that must always hold
1. Each frame that I send is reported exactly once, as delivered or dropped.
2. Two hops that share a channel never transmit at the same moment.
3. No queue holds more frames than its size.
4. The same seed and frames give me the same results, however they're split up on the way and whoever else is using the server.
5. A frame comes back with the bytes that I sent, and never before I sent it.
6. Data never takes a turn from voice that's ready to go, and never waits in a queue that turns voice away.

## Other rules
- An attempt takes the overhead plus the frame's bits over the rate, rounded up to a microsecond. A lost one takes just as long. Acknowledgments are never lost, so no frame is duplicated.
- Within one microsecond, transmissions end (the last hop's first), then the caller's frames enter, and then transmissions start.
- A free channel goes to a hop with voice, then to the hop that has been quiet longest, and then to the one nearest the end. Voice doesn't cut off a frame that's on the air.
- Frames of one class are delivered in order. One that's waiting for a retry holds up the rest of its class on that hop, and if it's voice, the data too. Other hops may use the channel meanwhile.
- Hops on different channels don't affect each other, so a relay can receive on one while it sends on another.
- A spell includes `from` but not `until`. Where an attempt overlaps several, only the worst counts. A spell on a channel that no hop uses does nothing.
- If several things spoil an attempt, a burst is named before interference, and interference before noise.
- A seed gives a hop the same bursts whatever the traffic is. If `seed` is given twice, the later one counts.
- A chain with no hops delivers each frame at once.
- Times go up to 10^16 microseconds, rates up to 100G, and `overhead` and `backoff` up to 10s.
- A shutdown stops a test at its next line, even if more have arrived. The test has a few seconds to finish its reports, and then its connection is reset.
- A caller who finds no room gets only `error the server is full`. One who loses its place gets that line after its frames' reports.
- After a bad line, the server takes and ignores up to 16 MiB more, so that a caller can finish sending before it reads.
