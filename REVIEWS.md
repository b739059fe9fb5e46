# Reviews

## 2027-01-06, at b1e164e

I read the code, and ran the built server and simulator over sockets. I found two bugs, and neither moves water or a gate unsafely.

### Bugs
1. **A controller that takes 550 ms to answer has its gate opened and shut over and over, and no boat gets through.**
   - Input: staircase.json, and the simulator at its usual speed. Connect it through a relay that delays chamber 0's connection by 275 ms each way, and loses nothing. Send `resume` and `request Ash up 17000 2100 800`.
   - Right answer: `done Ash`, by rule 7. The controller keeps to the protocol, and answers each poll well within the second for which a reading is fresh. With a round trip of 450 ms, the passage takes 37 s. If the link is too slow to work with, the gate should be left alone and somebody told.
   - What it did: in 200 s it ordered `open-gate 0` 46 times and `shut-gate 0` 65 times, and never waved Ash in. The boater heard nothing after `resumed`, and nobody heard `offline`. The status only shows the chamber as `stale` now and then. With 600 ms at chamber 2, or 800 ms at chamber 1, Ash is let in and then stranded inside in the same way.
2. **After a restart, a boat that the status shows inside is treated as not inside, while the controller above it is away.**
   - Input: staircase.json. Take Ash up until `arrived Ash chamber 0`. Then send `halt`, type `cut 1` at the simulator, and restart the server. Six seconds later the status has `chamber 0 unsettled … boat=Ash,up`, and `strike Ash` gets `refused inside`. Now a boater sends `follow Ash`.
   - Right answer: `following Ash chamber 0`, as it was just before the restart. README.md offers `follow` for a boat that's inside, and chamber 0's controller is reporting this one.
   - What it did: `refused not-inside`, until chamber 1's controller came back. If the boater then asks again, Ash is queued, and the status lists it both inside and waiting. `promote Ash` then gets `promoted Ash`, and `strike Ash` tells the boater `canceled Ash`, with the boat still in the chamber. It's guided through after `restore 1`, with no boater listening.

### For the owner to decide
These are documented or look deliberate. I saw each, and each could hurt a user.
- **A promotion can do nothing at all, and still be answered `promoted`** (the open question in NOTES.md). It needs no earlier promotion, only ordinary traffic. Queue one boat up, six down and three up, each `alone`, and resume. Once the third follower is waved in, queue Work and promote it. All six down boats go before Work, though the ticket says that it's next. Only `status` shows that.
- **A gate can be ordered shut on a late boat.** A struck boat that started into the gateway just as `shut-gate 0` went out had the gate stopped only at the next reading, 100 ms later.
- **A boat that leaves as it was told to is reported `lost`, if a halt comes first.** I waved Ash out, sent `halt` a second later, and had it leave by the open gate half a second after that.
- **A paddle that jams open raises no alarm.** With one reported open and the water 20 mm from the top of the wall, the controller was told `stop` at each tick. The lockkeeper heard nothing, and the chamber was only listed as `unsettled`.
- **A restart drops the queue and its promotions.** Waiting boaters just see their connections close.
- **A stranger can fill the queue, or take a boater's place.** After 1,000 made-up requests a real one got `refused queue-full`. After a boater lost its connection, a stranger's `follow Ash` left it with `refused name-in-use`.

### What I tried without finding a bug
- 48 random runs on 1 to 5 uneven chambers, with promotions, strikes, cancels, absent boats, halts, lost controllers and restarts. I checked the events against my own model of the queue. There was no mishap, stuck boat, wrong turn or order in a halt.
- The limits of size and of sharing, to the millimeter. The largest and smallest chambers, a 100 mm rise between two of 4 m, and areas that differ 100 times, which took 348 transfers.
- Odd names and numbers, CRLF, lines of 512 and 513 bytes, lines cut short, the other role's token, `promote` from a boater, and 20 requests for one name at once.
- Floods of lines from strangers and lockkeepers during a passage, which didn't slow it.
- 100 chambers and 1,000 boats, with every controller lost and restored twice, 499 promotions, every boater hanging up at once, and a restart.

I didn't try taking the spare connections by reconnecting, which NOTES.md names as a gap.
