# Reviews

## 2027-01-06, at b1e164e

I read the code, and ran the built server and simulator over sockets. I found two bugs, and neither moves water or a gate unsafely.

### Bugs
1. **A controller that takes 550 ms to answer has its gate opened and shut over and over, and no boat gets through.**
   - Input: staircase.json, and the simulator at its usual speed. Connect it through a relay that delays chamber 0's connection by 275 ms each way, and loses nothing. Send `resume` and `request Ash up 17000 2100 800`.
   - Right answer: `done Ash`, by rule 7. The controller keeps to the protocol, and answers each poll well within the second for which a reading is fresh. With a round trip of 450 ms, the passage takes 37 s. If the link is too slow to work with, the gate should be left alone and somebody told.
   - What it did: in 200 s it ordered `open-gate 0` 46 times and `shut-gate 0` 65 times, and never waved Ash in. The boater heard nothing after `resumed`, and nobody heard `offline`. The status only shows the chamber as `stale` now and then. With 600 ms at chamber 2, or 800 ms at chamber 1, Ash is let in and then stranded inside in the same way.
2. **After a restart, a boat that the status shows inside is treated as not inside, while the controller above it is away.**
   - Input: staircase.json. Take Ash up until `arrived Ash chamber 0`. Then send `halt`, type `cut 1` at the simulator, and restart the server. Six seconds later the status has `chamber 0 unsettled … boat=Ash,up`, and `strike Ash` gets `refused inside`. Now a boater sends `follow Ash`.
   - Right answer: `following Ash chamber 0`, as it was just before the restart. README.md offers `follow` for a boat that's inside, and chamber 0's controller is reporting this one.
   - What it did: `refused not-inside`, until chamber 1's controller came back. If the boater then asks again, Ash is queued, and the status lists it both inside and waiting. `promote Ash` then gets `promoted Ash`, and `strike Ash` tells the boater `canceled Ash`, with the boat still in the chamber. It's guided through after `restore 1`, with no boater listening.

### For the owner to decide
These are documented or look deliberate. I saw each, and each could hurt a user.
- **A promotion can do nothing at all, and still be answered `promoted`** (the open question in NOTES.md). It needs no earlier promotion, only ordinary traffic. Queue one boat up, six down and three up, each `alone`, and resume. Once the third follower is waved in, queue Work and promote it. All six down boats go before Work, though the ticket says that it's next. Only `status` shows that.
- **A gate can be ordered shut on a late boat.** A struck boat that started into the gateway just as `shut-gate 0` went out had the gate stopped only at the next reading, 100 ms later.
- **A boat that leaves as it was told to is reported `lost`, if a halt comes first.** I waved Ash out, sent `halt` a second later, and had it leave by the open gate half a second after that.
- **A paddle that jams open raises no alarm.** With one reported open and the water 20 mm from the top of the wall, the controller was told `stop` at each tick. The lockkeeper heard nothing, and the chamber was only listed as `unsettled`.
- **A restart drops the queue and its promotions.** Waiting boaters just see their connections close.
- **A stranger can fill the queue, or take a boater's place.** After 1,000 made-up requests a real one got `refused queue-full`. After a boater lost its connection, a stranger's `follow Ash` left it with `refused name-in-use`.

### What I tried without finding a bug
- 48 random runs on 1 to 5 uneven chambers, with promotions, strikes, cancels, absent boats, halts, lost controllers and restarts. I checked the events against my own model of the queue. There was no mishap, stuck boat, wrong turn or order in a halt.
- The limits of size and of sharing, to the millimeter. The largest and smallest chambers, a 100 mm rise between two of 4 m, and areas that differ 100 times, which took 348 transfers.
- Odd names and numbers, CRLF, lines of 512 and 513 bytes, lines cut short, the other role's token, `promote` from a boater, and 20 requests for one name at once.
- Floods of lines from strangers and lockkeepers during a passage, which didn't slow it.
- 100 chambers and 1,000 boats, with every controller lost and restored twice, 499 promotions, every boater hanging up at once, and a restart.

I didn't try taking the spare connections by reconnecting, which NOTES.md names as a gap.

## 2027-01-06, at d5eeee3

The code is the same as in the review above, so I looked elsewhere. The simulator's boats move the instant that they're waved, so I also ran the built server against a canal and controllers of my own, with boats that take time to start. I found one new bug, and a wider case of bug 2 above. Neither moves water or a gate unsafely.

### Bugs
1. **A boat that leaves as it was told to is reported `lost`, and the whole staircase halts, though nothing has failed.**
   - Input: staircase.json, with controllers that keep to the protocol over a round trip of 250 ms. Send `resume` and `request Ash up 17000 2100 800`. Ash starts through gate 3 4.7 s after the wave reaches its controller, and takes 1.5 s. The readings show the gate `crossing`, and then open with the chamber empty. Nobody sends `halt`.
   - Right answer: `done Ash`. It was waved out less than 5 seconds before, and the readings showed it going. NOTES.md keeps `lost` for a boat that vanishes.
   - What it did: `proceed Ash gate 3`, `lost Ash`, `halted`, so every other boat waits for a lockkeeper. It did so in all 11 runs with a start from 4.55 to 4.8 s, and said `done` for each start that I tried outside those. It happened at 4.7 s with a round trip of 300 ms too, but not in my runs at 450 ms, or at 150 ms or less.
2. **After a restart, `follow` is refused for a boat that's crossing a gate, even with every controller connected.** So bug 2 above needs no lost controller.
   - Input: staircase.json, and the simulator at `--speed 10`. Take Ash up, and restart the server just after `proceed Ash gate 3`. Once all three controllers are online, the status has `chamber 2 unsettled … gates=shut,crossing … boat=Ash,up`. Now send `follow Ash`.
   - Right answer: `following Ash chamber 2`, and then `done Ash`, as without the restart. README.md offers `follow` for a boat that's inside.
   - What it did: `refused not-inside`. Ash then dropped out of the status, and the lockkeeper heard neither `done` nor `lost`. At an inner gate of five chambers it was refused too, and asking again got `queued Ash up 1`, though that boat was then guided through properly.

### For the owner to decide
These are documented or look deliberate. I saw each, and each could hurt a user.
- **A gate can be shut in front of a boat that has just been told to proceed, in ordinary traffic.** The review above saw this after a strike, but it needs none, and the boater is never told that the wave is off.
  - With no fault at all: take four chambers 24000, 19000, 19000 and 19000 long, each 4400 wide with a rise of 3000. Ash and Birch ask to go down, each `alone`, and Birch is `absent`, to stand for a slow boat. `shut-gate 4` came 3.6 s after `proceed Birch gate 4`, as Ash needed water. In a random run it came after 0.8 s.
  - With a distant controller lost: on staircase.json, `cut 2` just after `proceed Ash gate 0` brought `shut-gate 0` 0.2 s after the wave. With a round trip of 120 ms, a cut a second after the wave, and a boat that started 1.05 to 1.15 s after the wave, **the order arrived with the boat in the gateway.**
- **A millimeter can stop the staircase, with no word to anyone.** I lowered the upper pound by 1 mm while the top chamber was full and shut, and a boat going down was never let in. With chamber 1's gauge reading 1 mm high, a boat going up was stranded in chamber 0. I waited 90 s each time. The status said `running`, with every chamber `confirmed`. The simulator's gauges and pounds are exact, so only other controllers would meet this.
- **A waiting boater who sends `limits` or an empty line loses its place.** It gets `error bad-line`, and the boat is `canceled`. README.md doesn't say that `limits` has to come before `request`. An empty line disconnects a lockkeeper too, so a `halt` just after one was dropped, and the staircase ran on.
- **Strangers who keep reconnecting can keep a lockkeeper from signing in** (the gap in NOTES.md). With 1,024 file descriptors, the queue was full at 668 boats. Then 400 strangers who said nothing, and reconnected within 4 s, got a lockkeeper `error full` in 16 of 28 tries. Strangers who sent bad lines kept nobody out. A lost controller got back at once, and a lockkeeper who was already connected stayed so.

### What I tried without finding a bug
- 60 random runs of five boats on 1 to 6 uneven chambers, with each boat starting up to 3 s late at every gate. Two thirds had round trips that varied up to 240 ms, and one third lost controllers too. Every boat was `done`, with no flood, grounding, forced gate or opposing boats.
- Paddles that overshoot their cutoffs by 5 to 25 mm, and an upper pound that's 30 mm high or low from the start.
- Freezing the server or the simulator 22 times, for up to 3.5 s, while a pair and an opposing boat went through.
- A dimensions' file that's empty, cut short, doubled, a link or a folder, or has a byte order mark, a repeated or misspelled key, a fraction, or 0 or 101 chambers. Tokens with commas, quotes, spaces or accents, and listening on IPv6.
- A `halt` whose second half came 130 s after its first, and a boater who waited in silence for as long.
- 400,000 instructions from one lockkeeper, and 20,000 boaters who came and went. The server's memory stayed under 4 MB.
