# Bad Radio Link Rehearsal

A TCP server that returns your frames as a chain of weak radio hops would deliver them, with queuing, bursts of loss and retries. Frames can go either way, between any two sites, and a hop can move to another channel during a test. Time is simulated, so an hour of traffic takes seconds, and the same seed and frames always give the same results.

## Try it

    stet build
    tmp/main --listen 127.0.0.1:9000

Then send it [examples/ridge.txt](examples/ridge.txt) from another terminal, with bash or any TCP client:

    (cat examples/ridge.txt >&0; cat) <>/dev/tcp/127.0.0.1/9000

The reply is:

    dropped 5 class=data sent=0 at=0 losses=0 hop=1 why=queue_full
    dropped 4 class=data sent=0 at=20000 losses=0 hop=1 why=displaced
    delivered 1 class=data sent=0 at=91320 losses=0 bytes=d1
    delivered 6 class=voice sent=20000 at=91800 losses=1 bytes=a1
    delivered 7 class=voice sent=40000 at=93880 losses=0 bytes=a2
    delivered 2 class=data sent=0 at=304000 losses=2 bytes=d2
    delivered 3 class=data sent=0 at=343400 losses=0 bytes=d3
    dropped 8 class=voice sent=400000 at=407760 losses=4 hop=3 why=interference
    delivered 9 class=voice sent=500000 at=506320 losses=0 bytes=a4
    done delivered=6 dropped=3

[examples/call.txt](examples/call.txt) has traffic both ways. Send it in the same way:

    # The farm is site 0, a house at the relay is site 1, and the village is site 2.
    # The way back from the village is slower and noisier.
    seed 7
    hop channel=1 rate=250k queue=4 overhead=1ms
    hop channel=1 rate=250k queue=4 overhead=1ms back_rate=125k back_loss=30% backoff=2ms

    # The farm calls the village, while the house sends a photo to the farm.
    frame 0 voice a1 size=60
    frame 0 data d1 size=1200 from=1 to=0
    frame 0 data d2 size=1200 from=1 to=0
    wait 1s

    # The call arrived at 5840, and the village answers at once.
    frame 5840 voice b1 size=60 from=2 to=0
    wait 1s
    end

The reply is:

    delivered 1 class=voice sent=0 at=5840 losses=0 bytes=a1
    time 5840
    delivered 4 class=voice sent=5840 at=13600 losses=0 bytes=b1 from=2 to=0
    time 13600
    delivered 2 class=data sent=0 at=53000 losses=0 bytes=d1 from=1 to=0
    delivered 3 class=data sent=0 at=92400 losses=0 bytes=d2 from=1 to=0
    done delivered=4 dropped=0

The server saves nothing and has no sign-in, so listen only where you trust the callers.

## How much memory to allow

Set the limit with `STET_MEMORY`, and the number of cores with `STET_CORES`. Without them, the server may use all that its machine or container has.

    STET_MEMORY=2G STET_CORES=4 tmp/main --listen 127.0.0.1:9000

- **Allow 288M for each caller** that you want served at once, so 2G serves 7 and 4G serves 14. Each place has room for the largest test, however small its own is. Further callers get `error the server is full`.
- **Allow at least 384M for each core** to be safe for the largest tests, which is 1536M on four cores. However low the limit is, each core lets in one caller, and may let in another from a second address. One with the largest queues full both ways uses about 110 MB, and is reset with no reports if memory runs out. If all callers are at one address, 192M for each core is enough. On a small machine, set `STET_CORES=1`.

These figures were measured by hand, on Linux.

## The protocol

A connection runs one test, in lines of text. Every line needs its newline, even the last. `#` starts a comment. A time is whole microseconds, or has a unit, as in `1.5ms` or `2s`. Replies always use microseconds. Zeros at the end of a fraction never matter in a time, a rate or a percentage. A value that's finer than a microsecond, a bit a second or 0.0001% is refused, and so is a point in a plain number such as `queue`. A line may have 8,448 bytes, counting its comment.

A chain of N hops has sites 0 to N, and hop k joins site k-1 to site k. Travel toward N is outward, and toward 0 is back.

First describe the chain. These lines get no reply.

| Line | Meaning |
|-|-|
| `seed N` | Chooses the luck. It's 0 by default |
| `hop channel=N rate=R queue=N …` | Adds the next hop. Hops are numbered from 1, and have the same number both ways |
| `interference channel=N from=TIME until=TIME [loss=P%]` | An attempt on that channel that overlaps the spell is lost with this chance, by default 100% |

| A hop's field | Meaning | Default |
|-|-|-|
| `channel=N` | From 0 to 255, until a `retune` moves it. Hops on the same channel take turns | required |
| `rate=R` | Bits a second, as in `9600`, `250k` or `5.5M` | required |
| `queue=N` | The frames that it can hold in each direction, counting the one on the air | required |
| `overhead=TIME` | What each attempt takes besides its bytes | 0 |
| `loss=P%` | The chance that noise spoils an attempt | 0% |
| `burst=TIME every=TIME` | In each period of `every`, it loses everything for `burst`. That begins at any microsecond of the period with equal chance, and whatever would run past the period's end covers its start instead | none |
| `retries=N` | Further attempts after a loss, up to 15 | 3 |
| `backoff=TIME` | The wait before a frame's first retry, which doubles for each later one | 0 |
| `back_rate=R` | Replaces `rate` going back | `rate` |
| `back_loss=P%` | Replaces `loss` going back | `loss` |

The two directions share everything else, and a burst or a spell covers the same moments in both. Each direction has its own queue, with its own room, order and waits for a retry. A frame that starts at a relay joins the same queue as those passing through in its direction.

Both directions use the hop's channel, so they never transmit together. A free channel goes to a queue with voice that's ready, and then to the queue that has been quiet longest, timing each direction separately. Ties go by this order: the outward queues from the last hop to the first, and then the back queues from the first hop to the last. Transmissions that end in the same microsecond end in that order too.

Then run the test. Times mustn't go back.

| Line | Meaning |
|-|-|
| `frame TIME CLASS HEX [size=N] [from=SITE to=SITE]` | Sends a frame, of class `voice` or `data`. With `size`, it takes N bytes on the air, though you only give the first few. It goes from site 0 to the last, unless you give both `from` and `to`, which must be different sites of the chain. Frames are numbered from 1, in one sequence |
| `retune TIME hop=N channel=C` | Runs the chain up to that time, and moves hop N to channel C, in both directions. Both fields are required, in either order. The hop has to be in the chain, and C may be any channel from 0 to 255. It has no reply of its own, and takes no frame number |
| `advance TIME` | Runs the chain up to that time, and then replies `time TIME`. |
| `wait TIME` | Is like `advance`, but stops early at the first microsecond in which it delivers a frame. Drops don't stop it. It reports everything that ends in that microsecond, and then replies `time T`, where T is the moment at which it stopped. No transmission has yet started at T, so a frame that you send at T competes for the channel like any other. Use it if your software answers what arrives |
| `end` | Runs the chain until it's empty, replies `done delivered=N dropped=N`, and closes |

A hop that has moved takes turns with any others on its new channel, and meets that channel's spells. It keeps everything else: its rates, noise and bursts, its queued frames with their retries and waits, and how long each direction has been quiet. You may move it any number of times, and naming the channel that it already has changes nothing. Within one microsecond, a move comes after transmissions end and before any start, in order with your other lines.

If the hop has a frame on the air, that attempt finishes on the old channel. It keeps that channel busy, and meets that channel's spells. The hop moves as the attempt ends, so neither direction starts on the new channel before then, and other hops may use it meanwhile.

Each frame gets one `delivered` or `dropped` line, once your times have reached the moment `at` which that happens. `losses` counts its lost attempts on all hops. If the frame gave its sites, its line ends in ` from=A to=B`. A drop names its `hop`, and says `why`:

- `queue_full`: there was no room for it.
- `displaced`: it was the newest waiting data, and voice took its place in a full queue.
- `noise`, `burst` or `interference`: it ran out of retries, and this spoiled the last one.

A bad line, a minute's silence, the end of your input or a shutdown also ends the test, and so may a line that takes over a minute to arrive while the server is full. The frames that were accepted are still reported, and the last line is then `error` and the reason, in place of `done`. If there's neither, the reports were cut short.

You see the connection close straight after the last line. Whether a test ends by `end`, a bad line or silence, up to 16 MiB more input is ignored, however slowly it comes. Close your side when you've finished, or you keep your place for ten minutes. A full server may take it back sooner, but only if you've sent nothing past your test, and your system already has the whole reply. Anything that you send after that is answered by a reset.

A test may have 64 hops, queues of 10,000 frames in all (counting each hop's `queue` once), 10,000 spells, and any number of frames of up to 4,096 bytes. If you send more than 16 MiB, counting what follows the test, read the replies as you go, or the connection stalls and is reset. Below that you may send it all first, however slow your link is.

The server only gives up on a reply once ten minutes pass with no sign of you sending or taking anything. Reading about 1 KB a second is safe. It can't see each read, because your system takes the reply in steps: about 130 KB, or a few times that once fast reading has grown its buffer. If your receive buffer is over 8 MB, read faster, or send a comment every few minutes.

## What's proved and what's tested

Proved of the server's reply, provided that your lines were read correctly:

- If the reply ends in `done`, each frame that you sent has had exactly one line, with its own number, class and time, any sites that it gave, and its bytes if it was delivered. No other frame is reported, and the two counts are right.
- The same goes for a test that ends early with `error`, except that it has no counts, and your last command may not have been obeyed.
- No frame is skipped, and your frames go into the chain that you described.
- Each hop is given the channel that you last named for it, in its `hop` line or a `retune`.
- A `wait` stops early only if it has delivered a frame. Whatever it delivers arrives at the time in its reply. By then every transmission that ends in that microsecond has ended, and none has started in it.
- After a write has failed, the server writes nothing more to you, so a report can't be sent twice.

Proved of the simulation, for every chain within the limits and all frames and moves, in both directions at once:

- A run comes to an end, and no step of it panics or overflows the clock.
- A frame crosses only the hops between its two sites, once each and in order. A delivered frame has got through them all. A dropped one names one of them, and has got through just those before it.
- A frame never comes back before it was sent, or sooner than the hops that it crossed could carry it.
- A transmission takes the hop's overhead plus its bits over the rate for its direction, rounded up.
- Two hops never transmit on one channel at the same moment, and a hop's two directions never transmit together, even during a move.
- A transmission starts on the channel that its hop was last given, and stays there until it ends.
- A move changes nothing but its hop's channel. It drops no frame, and leaves each queue's order, retries and waits as they were.
- No queue holds more than the size that you gave it, and a frame is only reported as `queue_full` or `displaced` if the named hop's queue for its direction was full.
- A queue doesn't turn voice away while data waits in it. Data never starts while any queue on its channel has voice that's ready to go, and ready voice never waits on a silent channel. A hop that's moved while it's on the air counts as on its old channel until that attempt ends.
- A frame has all of its retries on each hop, and is only given up as lost when it has none left. No retry starts before its wait is over, and that wait doubles each time.

The compiler checks that the simulation uses no clock, outside randomness or other input.

It isn't proved that the reply reaches you. The proofs trust Stet's libraries to split the lines and to send the bytes, and would allow a server that refused every test or reset every connection. A connection is reset, and reports can be lost, if you show no sign for ten minutes while a reply waits, send more than 16 MiB without reading or after the test's end, send after losing your place on a full server, or outlast a shutdown.

Only tested:

- That each line is read as the command that it spells, and that a valid test is run to its end.
- That `advance` and `wait` lines are obeyed, and that they and `retune` use the time that you name.
- Exact arrival times, turn-taking and ties, the order of frames, `losses`, and whether a loss is put down to noise, a burst or interference. There are examples, and both the chain and the whole server are compared with a slow model, with up to 15 retries and with channels, rates, sites and moves that vary.
- Which attempts are lost: noise, `back_loss`, bursts (which cover each moment equally often, and each period for just `burst`), the spells of the channel that an attempt is on, and that a clean link loses none. The model shares that code, so it has tests of its own, which include that thousands of spells don't slow it down.
- That the same seed and frames give the same results, with or without `wait` and `advance`, wherever a script is cut into pieces, and whoever else is calling.
- That a caller who sends or reads slowly, or sends more after its test, still gets its whole answer within the limits above. slow/patience.stet tries such callers on the built server, in real time.
- When replies are sent, and ending early on a bad line, silence, a shutdown or a full server. test/run.stet tries the built server with the largest chain, full queues both ways, many moves and many callers.

Outside the simulation's steps, arithmetic and indexes that aren't proved safe are checked as it runs, and a failure would end just that connection. So would running out of memory.

## The code

In src/, talk.stet runs a connection, protocol.stet and fields.stet read its lines, and replies.stet writes the server's. caller.stet sends them, waits for a caller who isn't reading yet, and closes. chain.stet is the simulation, which moves frames between the queues of queue.stet (two for each hop), books the air in channels.stet, and asks air.stet what's lost. script.stet, journey.stet and progress.stet only define terms and lemmas for the claims. NOTES.md has the finer rules.
