# Reviews

## 2027-01-07, of de55c85

One bug, in how a connection ends. I found no wrong result from the simulation.

### Bug: a caller who sends anything after `end` can lose reports

This script was cut short by putting an `end` part of the way down. It's 530 KB, and is sent at 30 KB a second before anything is read:

    import socket, time
    frames = [f"frame {i * 50}ms data aa\n" for i in range(23000)]
    script = "".join(["hop channel=1 rate=1M queue=10\n", *frames[:3000], "end\n", *frames[3000:], "end\n"]).encode()
    s = socket.create_connection(("127.0.0.1", 9000))
    try:
        for i in range(0, len(script), 1500):
            s.sendall(script[i:i + 1500])
            time.sleep(0.05)
    except OSError as e:
        print(e)
    lines = s.makefile().read().splitlines()
    print(len(lines), lines[-1])

**The right answer** is 3,000 `delivered` lines, and then `done delivered=3000 dropped=0`. SPEC.md has every frame reported exactly once, and README.md says that below 16 MiB "you may send it all first, however slow your link is". Nothing says that `end` has to be the last line.

**What it did:** the connection was reset after 10 s, while the caller was still sending. Only 1,848 reports came, and no `done` or `error`. The same script gets all 3,000 if it's sent at once, or if that `end` is a bad line such as `stop`.

It depends on the size of the reply, so another machine may need other numbers. With 2,000 to 4,000 frames before the `end`, reports were lost. With 100 or 1,000 the send failed, but the reply could still be read. With 6,000 or more all was well. A 12 MB script at 1 MB a second lost reports too.

A comment is enough, even from a caller who's reading. Send that hop, the first 10,000 of those frames and `end`, all at once. Then read 10 KB a second, and send `# still here` every 10 s, as a caller might to avoid the minute's silence. The connection was reset during report 6,428. Without the comments, all 10,000 came, and `done`.

### For the owner to decide

Each of these is as README.md or NOTES.md describes it, but could hurt a user.

- **A move doesn't save the frame that's on the air.** Send `hop channel=1 rate=8k queue=2 retries=0; interference channel=1 from=2ms until=1s; frame 0 data aa size=100; retune 1ms hop=1 channel=2; frame 2ms voice bb from=1 to=0; end`. Frame 1 is dropped by a spell that began after the move, and the voice waits 98 ms while channel 2 is silent. This is the open question in NOTES.md.
- **Overlapping spells don't add up.** Two spells of 50% on one channel lost 50% of the attempts, where two separate sources would lose 75%. Only NOTES.md says so, and a rehearsal could look better than the real link.
- **A reply that isn't taken is lost.** A caller who waited 70 s before reading got 1,818 of 20,000 reports, and then a reset. After 50 s it got them all. One who sent 48 MiB without reading was reset too.

### What I tried

All of it was on the built server, over TCP.

- 8,000 drawn scripts against a separate model in Python, with up to 64 hops, traffic both ways, moves on and off the air, `wait`, `advance`, ties, full queues and the latest times. Every reply was the same, byte for byte. Their chances of loss were 0% or 100%, so I checked others by their shares of 40,000 frames, for noise, `back_loss`, retries, bursts and spells.
- About 40 odd or bad lines, and both examples in README.md. A byte order mark, and a time with spare zeros such as `1.5000ms`, are refused with an error.
- 16 MiB sent before reading, fast and slowly; slow readers; half-closes; silence; and a bad line with megabytes after it.
- 300 callers at once, of whom 83 were served and the rest told that the server was full. Shutdowns with up to 20 callers, idle or busy, lost no report.
- Full queues of the largest frames both ways with 10,000 spells (3 s, and at most 111 MB), and 5 million moves (2 s). An hour's two-way call took 1 s over 5 hops, and 22 s over 64. None of these held up another caller.
