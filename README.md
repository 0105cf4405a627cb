# Bad Radio Link Rehearsal

This is a TCP server that shows you how your software would cope with a poor radio link, before you install anything on a rooftop. You describe a chain of hops and send it timestamped frames. It tells you when each frame would arrive, or where and why it would be dropped, after queuing, bursts of loss and retries.

Frames can go either way between any two sites, and a hop can move to another channel during a test. Time is simulated, so an hour of traffic takes seconds, and the same seed and frames always give the same results.

## Run a test

Build the server and start it:

    stet build
    tmp/main --listen 127.0.0.1:9000

It saves nothing and has no sign-in, so listen only where you trust the callers.

A test is a script that describes a chain and then sends frames along it. This one is [examples/ridge.txt](examples/ridge.txt):

    # From the farm over the ridge to the village. The first two hops share a channel.
    seed 7
    hop channel=1 rate=250k queue=4 overhead=1ms loss=20% backoff=2ms
    hop channel=1 rate=250k queue=4 overhead=1ms burst=60ms every=500ms backoff=2ms
    hop channel=6 rate=1M queue=8
    interference channel=6 from=400ms until=450ms

    # A download, and a call that starts in the middle of it.
    frame 0 data d1 size=1200
    frame 0 data d2 size=1200
    frame 0 data d3 size=1200
    frame 0 data d4 size=1200
    frame 0 data d5 size=1200
    frame 20ms voice a1 size=60
    frame 40ms voice a2 size=60
    frame 400ms voice a3 size=60
    frame 500ms voice a4 size=60
    end

Each `frame` line gives the time at which it's sent, its class and its bytes in hex. Here `size` makes a frame take longer on the air than its one byte would. Send the script from another terminal, with bash or any TCP client:

    (cat examples/ridge.txt >&0; cat) <>/dev/tcp/127.0.0.1/9000

The reply is:

    dropped 5 class=data sent=0 at=0 losses=0 hop=1 why=queue_full
    dropped 4 class=data sent=0 at=20000 losses=0 hop=1 why=displaced
    delivered 1 class=data sent=0 at=91320 losses=0 bytes=d1
    delivered 6 class=voice sent=20000 at=91800 losses=1 bytes=a1
    delivered 7 class=voice sent=40000 at=93880 losses=0 bytes=a2
    delivered 2 class=data sent=0 at=304000 losses=2 bytes=d2
    delivered 3 class=data sent=0 at=343400 losses=0 bytes=d3
    dropped 8 class=voice sent=400000 at=407760 losses=4 hop=3 why=interference
    delivered 9 class=voice sent=500000 at=506320 losses=0 bytes=a4
    done delivered=6 dropped=3

Each frame gets one line, in the order that things happened. The frames are numbered from 1 as you sent them, and the times are microseconds.

- Frame 5 was dropped at once, because the first hop's queue holds only four frames.
- Frame 4 gave up its place in that queue to the first voice frame, which is frame 6.
- Frame 6 was sent at 20 ms and arrived at 91.8 ms, after one lost attempt. It overtook frames 2 and 3, since voice goes first.
- Frame 8 met the interference on the third hop, and lost its first attempt and all three retries.

### Answer what arrives

[examples/call.txt](examples/call.txt) has traffic both ways, and uses `wait` to stop the clock when a frame arrives. Send it in the same way:

    # The farm is site 0, a house at the relay is site 1, and the village is site 2.
    # The way back from the village is slower and noisier.
    seed 7
    hop channel=1 rate=250k queue=4 overhead=1ms
    hop channel=1 rate=250k queue=4 overhead=1ms back_rate=125k back_loss=30% backoff=2ms

    # The farm calls the village, while the house sends a photo to the farm.
    frame 0 voice a1 size=60
    frame 0 data d1 size=1200 from=1 to=0
    frame 0 data d2 size=1200 from=1 to=0
    wait 1s

    # The call arrived at 5840, and the village answers at once.
    frame 5840 voice b1 size=60 from=2 to=0
    wait 1s
    end

The reply is:

    delivered 1 class=voice sent=0 at=5840 losses=0 bytes=a1
    time 5840
    delivered 4 class=voice sent=5840 at=13600 losses=0 bytes=b1 from=2 to=0
    time 13600
    delivered 2 class=data sent=0 at=53000 losses=0 bytes=d1 from=1 to=0
    delivered 3 class=data sent=0 at=92400 losses=0 bytes=d2 from=1 to=0
    done delivered=4 dropped=0

## The protocol

A connection runs one test, in lines of text. Every line needs its newline, even the last, and `#` starts a comment.

A time is whole microseconds, or has a unit, as in `1.5ms` or `2s`. Replies always use microseconds. Zeros at the end of a fraction never matter in a time, a rate or a percentage. A value that's finer than a microsecond, a bit a second or 0.0001% is refused, and so is a point in a plain number such as `queue`.

### Describe the chain

A chain of N hops has sites 0 to N, and hop k joins site k-1 to site k. Travel toward N is outward, and toward 0 is back.

These lines come first, and get no reply.

| Line | Meaning |
|-|-|
| `seed N` | Chooses the luck. It's 0 by default |
| `hop channel=N rate=R queue=N …` | Adds the next hop. Hops are numbered from 1, and have the same number both ways |
| `interference channel=N from=TIME until=TIME [loss=P%]` | Adds a spell, which includes `from` but not `until`. An attempt on that channel that overlaps it is lost with this chance, by default 100% |

| A hop's field | Meaning | Default |
|-|-|-|
| `channel=N` | The channel that it uses until a `retune` moves it | required |
| `rate=R` | Bits a second, as in `9600`, `250k` or `5.5M` | required |
| `queue=N` | The frames that it can hold in each direction, counting the one on the air | required |
| `overhead=TIME` | What each attempt takes besides its bytes | 0 |
| `loss=P%` | The chance that noise spoils an attempt | 0% |
| `burst=TIME every=TIME` | In each period of `every`, it loses everything for `burst`. That begins at any microsecond of the period with equal chance, and whatever would run past the period's end covers its start instead | none |
| `retries=N` | Further attempts after a loss | 3 |
| `backoff=TIME` | The wait before a frame's first retry, which doubles for each later one | 0 |
| `back_rate=R` | Replaces `rate` going back | `rate` |
| `back_loss=P%` | Replaces `loss` going back | `loss` |

Overlapping spells don't add up, since only the worst one that an attempt meets counts. Two spells of 50% on one channel lose 50% of the attempts, and not 75%. To rehearse two sources at once, give one spell with their combined loss.

### Send the traffic

These lines follow the description. Their times mustn't go back.

| Line | Meaning |
|-|-|
| `frame TIME CLASS HEX [size=N] [from=SITE to=SITE]` | Sends a frame, of class `voice` or `data`. With `size`, it takes N bytes on the air, though you only give the first few. It goes from site 0 to the last, unless you give both `from` and `to`, which must be different sites of the chain. Frames are numbered from 1, in one sequence |
| `retune TIME hop=N channel=C` | Runs the chain up to that time, and moves hop N to channel C, in both directions. Both fields are required, in either order. The hop has to be in the chain. It has no reply of its own, and takes no frame number |
| `advance TIME` | Runs the chain up to that time, and then replies `time TIME` |
| `wait TIME` | Is like `advance`, but stops early at the first microsecond in which it delivers a frame. Drops don't stop it. It reports everything that ends in that microsecond, and then replies `time T`, where T is the moment at which it stopped. No transmission has yet started at T, so a frame that you send at T competes for the channel like any other. Use it if your software answers what arrives |
| `end` | Runs the chain until it's empty, and ends the test |

### Read the reports

Each frame gets one `delivered` or `dropped` line, once your times have reached the moment `at` which that happens. `losses` counts its lost attempts on all hops. If the frame gave its sites, its line ends in ` from=A to=B`. A drop names its `hop`, and says `why`:

- `queue_full`: there was no room for it.
- `displaced`: it was the newest waiting data, and voice took its place in a full queue.
- `noise`, `burst` or `interference`: it ran out of retries, and this spoiled the last one.

### How frames travel

An attempt to send a frame takes the hop's `overhead` plus the frame's bits over the rate, rounded up to a microsecond.

Each direction of a hop has its own queue, with its own room, order and waits for a retry. A frame that starts at a relay joins the same queue as those passing through in its direction. Apart from `back_rate` and `back_loss`, the two directions share the hop's fields, and a burst or a spell covers the same moments in both.

Hops on one channel take turns, and so do a hop's two directions. A free channel goes to a queue with voice that's ready, and then to the queue that has been quiet longest. Ties go by this order: the outward queues from the last hop to the first, and then the back queues from the first hop to the last.

Within one microsecond, transmissions end first, in that same order. Then your frames enter and your hops move, in the order of your lines, and then transmissions start.

A hop that has moved takes turns with any others on its new channel, and meets that channel's spells. It keeps everything else: its rates, noise and bursts, its queued frames with their retries and waits, and how long each direction has been quiet. You may move it any number of times, and naming the channel that it already has changes nothing.

If the hop has a frame on the air, that attempt finishes on the old channel. It keeps that channel busy, and meets that channel's spells. The hop moves as the attempt ends, so neither direction starts on the new channel before then, and other hops may use it meanwhile.

### How a test ends

However a test ends, the frames that were accepted are carried to the end and reported. The last line then says what ended it, and you see the connection close. If a reply has no `done` or `error` line, it was cut short by one of the resets below.

| What ended it | The last line |
|-|-|
| You sent `end` | `done delivered=N dropped=N` |
| You sent a bad line | `error line N:` and what's wrong with it |
| You closed your side before `end` | `error the input stopped before end` |
| You were silent for a minute | `error nothing came for too long` |
| The server was told to stop | `error the server is shutting down` |
| The server had no room for you, or gave your place to a newcomer | `error the server is full` |

During a test, a full server only takes your place if your first line takes more than a few seconds to arrive, or a later one more than a minute.

Whatever you send after `end`, a bad line or that silence is ignored. Close your side when you've finished, or you keep your place on the server for ten minutes. A full server may take it back after 5 s, but only if you've sent nothing past your test and your system already has the whole reply.

### Limits

A line that goes past one of these limits is a bad line. A test may have any number of frames and moves.

| What | The most |
|-|-|
| A line, counting its comment | 8,448 bytes |
| A frame | 4,096 bytes |
| Hops | 64 |
| Room in the queues, counting each hop's `queue` once | 10,000 frames |
| Spells of interference | 10,000 |
| A channel's number, which starts at 0 | 255 |
| A rate | 100G |
| `retries` | 15 |
| `overhead` and `backoff` | 10s |
| Any other time | 10^16 microseconds |

The connection is reset, and reports can be lost, in these cases:

- **You send more than 16 MiB without reading,** counting what follows the test. Below that you may send it all first, however slow your link is. Above it, read the replies as you go.
- **You send more than 16 MiB after the test has ended.** Up to that much may come as slowly as you like.
- **Ten minutes pass with no sign of you** sending or taking anything while a reply waits. Reading about 1 KB a second is safe. The server can't see each read, because your system takes the reply in steps of about 130 KB, or a few times that once fast reading has grown its buffer. If your receive buffer is over 8 MB, read faster, or send a comment every few minutes.
- **You send something after a full server has taken back your place.** Some systems then throw away the part of the reply that you haven't read.
- **The server is shutting down,** and your test takes more than a few seconds to finish.
- **The server runs out of memory,** which the next section shows how to avoid.

## How much memory to allow

Set the limit with `STET_MEMORY`, and the number of cores with `STET_CORES`. Without them, the server may use all that its machine or container has.

    STET_MEMORY=2G STET_CORES=4 tmp/main --listen 127.0.0.1:9000

- **Allow 288M for each caller** that you want served at once, so 2G serves 7 and 4G serves 14. Each place has room for the largest test, however small its own is. Further callers are told that the server is full.
- **Allow at least 384M for each core** to be safe for the largest tests, which is 1536M on four cores. However low the limit is, each core lets in one caller, and may let in another from a second address. One with the largest queues full both ways uses about 110 MB. If all callers are at one address, 192M for each core is enough. On a small machine, set `STET_CORES=1`.

These figures were measured by hand, on Linux.

## What's proved and what's tested

The compiler proves some rules for every input. The rest are only tested, on examples and on inputs drawn at random.

### Proved

These hold of the server's reply, provided that your lines were read correctly:

- If the reply ends in `done`, each frame that you sent has had exactly one line, with its own number, class and time, any sites that it gave, and its bytes if it was delivered. No other frame is reported, and the two counts are right.
- The same goes for a test that ends early with `error`, except that it has no counts, and your last command may not have been obeyed.
- No frame is skipped, and your frames go into the chain that you described.
- Each hop is given the channel that you last named for it, in its `hop` line or a `retune`.
- A `wait` stops early only if it has delivered a frame. Whatever it delivers arrives at the time in its reply. By then every transmission that ends in that microsecond has ended, and none has started in it.
- After a write has failed, the server writes nothing more to you, so a report can't be sent twice.

These hold of the simulation, for every chain within the limits and all frames and moves, in both directions at once:

- A run comes to an end, and no step of it panics or overflows the clock.
- A frame crosses only the hops between its two sites, once each and in order. A delivered frame has got through them all. A dropped one names one of them, and has got through just those before it.
- A frame never comes back before it was sent, or sooner than the hops that it crossed could carry it.
- A transmission takes the hop's overhead plus its bits over the rate for its direction, rounded up.
- Two hops never transmit on one channel at the same moment, and a hop's two directions never transmit together, even during a move.
- A transmission starts on the channel that its hop was last given, and stays there until it ends.
- A move changes nothing but its hop's channel. It drops no frame, and leaves each queue's order, retries and waits as they were.
- No queue holds more than the size that you gave it, and a frame is only reported as `queue_full` or `displaced` if the named hop's queue for its direction was full.
- A queue doesn't turn voice away while data waits in it. Data never starts while any queue on its channel has voice that's ready to go, and ready voice never waits on a silent channel. A hop that's moved while it's on the air counts as on its old channel until that attempt ends.
- A frame has all of its retries on each hop, and is only given up as lost when it has none left. No retry starts before its wait is over, and that wait doubles each time.

The compiler checks that the simulation uses no clock, outside randomness or other input.

It isn't proved that the reply reaches you. The proofs trust Stet's libraries to split the lines and to send the bytes, and would allow a server that refused every test or reset every connection. Outside the simulation's steps, arithmetic and indexes that aren't proved safe are checked as it runs, and a failure would end just that connection.

### Only tested

- Each line is read as the command that it spells, and a valid test is run to its end.
- `advance` and `wait` lines are obeyed, and they and `retune` use the time that you name.
- Exact arrival times, turn-taking and ties, the order of frames, `losses`, and the cause given for a loss are tested by examples. Both the chain and the whole server are also compared with a slow model, with up to 15 retries and with channels, rates, sites and moves that vary.
- The right attempts are lost to noise, `back_loss`, bursts and the spells of the channel that they're on, and a clean link loses none. Bursts cover each moment equally often, and each period for just `burst`. Only the worst of overlapping spells counts, and thousands of spells don't slow a test down. The model shares this code, so it has tests of its own.
- The same seed and frames give the same results, with or without `wait` and `advance`, wherever a script is cut into pieces, and whoever else is calling.
- A caller who sends or reads slowly, or sends more after its test, still gets its whole answer within the limits above.
- Replies are sent as soon as they're due, and a test ends early on a bad line, silence, a shutdown or a full server.
- The built server copes with the largest chain, full queues both ways, many moves and many callers.

To check all of this, run `stet prove --thorough` and then `stet test --thorough --scripts`. That leaves out slow/patience.stet, which tries slow callers on the built server in real time, and takes about 17 minutes.

## The code

The program is in src/. [NOTES.md](NOTES.md) has the rules that must always hold, and the finer ones that this page leaves out.

| Files | What they do |
|-|-|
| main.stet, talk.stet | They listen, and run one test on each connection |
| protocol.stet, fields.stet, planning.stet | They read the caller's lines, and build a plan within the limits |
| replies.stet, caller.stet | They write the server's lines, wait for a slow caller to take them, and close |
| plan.stet, frames.stet | They define a chain's description, its frames and their reports |
| chain.stet | It runs the simulation, which moves frames from queue to queue |
| queue.stet, layout.stet, channels.stet | They hold a hop's frames for one direction, put those queues in order, and book the air |
| air.stet, interference.stet | They decide which attempts are lost |
| chain_terms.stet, talk_terms.stet, script.stet, journey.stet, progress.stet | They only define terms and lemmas for the claims |

The tests are beside the code, or in these places:

| Files | What they do |
|-|-|
| src/main.tests, src/scenes/ | They run the whole server on a simulated network, with a file for each subject |
| src/model.tests, src/draws.tests, src/drawn_chain.tests | They hold the slow model, draw tests from a seed, and try the chain on those |
| src/helpers.tests | It runs a chain, and writes a caller's lines, for the other tests |
| test/run.stet, slow/patience.stet | They try the built server on real sockets |
| test/built_server.stet, test/traffic.stet | They start that server, and make long runs of frames, which the scenes use too |
