# Reviews

## 2027-01-07, of de55c85

One bug, in how a connection ends. I found no wrong result from the simulation.

### Bug: a caller who sends anything after `end` can lose reports

This script was cut short by putting an `end` part of the way down. It's 530 KB, and is sent at 30 KB a second before anything is read:

    import socket, time
    frames = [f"frame {i * 50}ms data aa\n" for i in range(23000)]
    script = "".join(["hop channel=1 rate=1M queue=10\n", *frames[:3000], "end\n", *frames[3000:], "end\n"]).encode()
    s = socket.create_connection(("127.0.0.1", 9000))
    try:
        for i in range(0, len(script), 1500):
            s.sendall(script[i:i + 1500])
            time.sleep(0.05)
    except OSError as e:
        print(e)
    lines = s.makefile().read().splitlines()
    print(len(lines), lines[-1])

**The right answer** is 3,000 `delivered` lines, and then `done delivered=3000 dropped=0`. SPEC.md has every frame reported exactly once, and README.md says that below 16 MiB "you may send it all first, however slow your link is". Nothing says that `end` has to be the last line.

**What it did:** the connection was reset after 10 s, while the caller was still sending. Only 1,848 reports came, and no `done` or `error`. The same script gets all 3,000 if it's sent at once, or if that `end` is a bad line such as `stop`.

It depends on the size of the reply, so another machine may need other numbers. With 2,000 to 4,000 frames before the `end`, reports were lost. With 100 or 1,000 the send failed, but the reply could still be read. With 6,000 or more all was well. A 12 MB script at 1 MB a second lost reports too.

A comment is enough, even from a caller who's reading. Send that hop, the first 10,000 of those frames and `end`, all at once. Then read 10 KB a second, and send `# still here` every 10 s, as a caller might to avoid the minute's silence. The connection was reset during report 6,428. Without the comments, all 10,000 came, and `done`.

### For the owner to decide

Each of these is as README.md or NOTES.md describes it, but could hurt a user.

- **A move doesn't save the frame that's on the air.** Send `hop channel=1 rate=8k queue=2 retries=0; interference channel=1 from=2ms until=1s; frame 0 data aa size=100; retune 1ms hop=1 channel=2; frame 2ms voice bb from=1 to=0; end`. Frame 1 is dropped by a spell that began after the move, and the voice waits 98 ms while channel 2 is silent. This is the open question in NOTES.md.
- **Overlapping spells don't add up.** Two spells of 50% on one channel lost 50% of the attempts, where two separate sources would lose 75%. Only NOTES.md says so, and a rehearsal could look better than the real link.
- **A reply that isn't taken is lost.** A caller who waited 70 s before reading got 1,818 of 20,000 reports, and then a reset. After 50 s it got them all. One who sent 48 MiB without reading was reset too.

### What I tried

All of it was on the built server, over TCP.

- 8,000 drawn scripts against a separate model in Python, with up to 64 hops, traffic both ways, moves on and off the air, `wait`, `advance`, ties, full queues and the latest times. Every reply was the same, byte for byte. Their chances of loss were 0% or 100%, so I checked others by their shares of 40,000 frames, for noise, `back_loss`, retries, bursts and spells.
- About 40 odd or bad lines, and both examples in README.md. A byte order mark, and a time with spare zeros such as `1.5000ms`, are refused with an error.
- 16 MiB sent before reading, fast and slowly; slow readers; half-closes; silence; and a bad line with megabytes after it.
- 300 callers at once, of whom 83 were served and the rest told that the server was full. Shutdowns with up to 20 callers, idle or busy, lost no report.
- Full queues of the largest frames both ways with 10,000 spells (3 s, and at most 111 MB), and 5 million moves (2 s). An hour's two-way call took 1 s over 5 hops, and 22 s over 64. None of these held up another caller.

## 2027-01-07, of f15911a

A second review of the same code, which looked where the first didn't. It found one more bug, again in getting the reply to the caller. The first review's bug is still open.

### Bug: a caller who reads steadily but slowly is reset, and loses most of its reports

This sends a five-minute call of 20 frames a second (190 KB), and plays the reports back at that pace. It sends nothing after `end`, and never stops reading:

    import socket, time
    frames = "".join(f"frame {i * 50}ms voice aa size=60\n" for i in range(6000))
    s = socket.create_connection(("127.0.0.1", 9000))
    s.sendall(f"hop channel=1 rate=1M queue=10\n{frames}end\n".encode())
    for line in s.makefile():
        print(line, end="")
        time.sleep(0.05)

**The right answer** is 6,000 `delivered` lines, and then `done delivered=6000 dropped=0`. SPEC.md has every frame reported exactly once. README.md says "a caller who sends or reads slowly still gets its whole answer", and none of its reasons for a reset applies. The nearest is that you "neither send nor read for a minute".

**What it did:** 1,736 reports came, and then `Connection reset by peer`, with no `done` or `error`. The server logged nothing. Without the sleep, all 6,000 came. A `while read` loop in bash with the same sleep lost the same reports.

It isn't Python's buffering. A caller that called `recv` every 0.1 s, at 1,400 bytes a second, was reset 60 s after it connected. The numbers depend on the sockets' buffers, so another machine may need others:

- With 20,000 frames, every pace that I tried from 500 to 1,800 bytes a second was reset, and from 2,100 up all was well. With Ethernet's segment size (`TCP_MAXSEG` of 1448), 2,100 was reset too, and 3,500 was fine.
- At 20 lines a second, 5,000 frames or fewer came whole. At one line a second, 3,000 frames were enough to lose reports.

### For the owner to decide

- **Bursts nearly always miss traffic that's in step with `every`.** Send `hop channel=1 rate=1M queue=4 retries=0 burst=100ms every=1s`, and then `frame Ns data aa size=60` for N from 0 to 9999, as a heartbeat would. The link is out for 10% of the time, but only 11 frames (0.1%) are dropped. Sent half a second later, 1,152 are. With `burst=600ms`, it's 21 frames on the second, and all 10,000 on the half second. Other seeds do the same. A burst always lies wholly within its period, which is a fair reading of README.md, so I don't call it a bug. But round times are what people will write, and nothing warns them that the link will look a hundred times better than it is.
- **A small machine takes very few callers,** however small their tests are. With `STET_MEMORY` at 1G it served 4 at once, at 2G 7, and at 4G 14. The rest got `error the server is full`. At 256M it let in four callers who each filled the largest queues both ways, and then reset two for lack of memory, with no reports. README.md doesn't say how much memory to allow.
- **A line may have at most 8,448 bytes, counting its comment.** A longer one ends the test with a clear error, but README.md and NOTES.md don't give this limit.

### What I tried

All of it was on the built server, over TCP.

- About 50 steady readers, from 1 to 100 lines a second, with 1,000 to 180,000 frames, for up to seven minutes. Also callers who go on after 70 s of silence, and one who hangs up in the middle of a heavy test, whose place was soon free.
- Whether luck is independent. I compared the losses of 4,000 frames across 11 seeds, 5 hops, and noise, spells and bursts, in every pair and shifted by up to 3 frames. None were more alike than chance allows.
- A caller who sends `frame` and `wait` in turn, in one write or two. 500 round trips took 0.03 s.
- Memory limits from 128M to 4G, the largest tests at once, and newcomers to a full server. Only callers who hadn't yet sent a whole line lost their places.
- A restart on the same port, a second copy there (refused), port 0, IPv6 and `localhost`.
- About 40 more odd inputs: CRLF, tabs, comments that aren't UTF-8 or that look like commands, a frame or a script sent twice, a report sent back in, and numbers with signs, exponents or too many digits. Each was read rightly or refused with an error.
