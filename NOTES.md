# Notes

## Open questions
- Should a chain carry replies too? SPEC.md speaks only of frames that are poured in and return, so a chain runs one way.
- Does a queue's size count the frame that is on the air? Here it does, so a frame that has to be retried always has a place.
- How far does voice's priority go? Here voice goes first on its hop and on a shared channel, and takes the place of waiting data in a full queue. So enough voice can starve data.

## Rules that must always hold
1. Each frame that I send is reported exactly once, as delivered or dropped.
2. Two hops that share a channel never transmit at the same moment.
3. No queue holds more frames than its size.
4. The same seed and frames give me the same results, however they're split up on the way and whoever else is using the server.
5. A frame comes back with the bytes that I sent, and never before I sent it.
6. Data never takes a turn, or a place in a queue, that voice could have had.
