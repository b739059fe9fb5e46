# Staircase lock session controller

This is a TCP server that queues boats and guides them through a staircase of canal locks. It keeps the gates and the water safe even when it loses touch with part of the staircase. It comes with a simulator of the water and the machinery, so you can run it all on one computer.

## How a staircase works

A staircase lifts boats through *chambers* that are built end to end, so that one chamber's upper gate is the next one's lower gate. The canal at the foot and the canal at the top are the two *pounds*. Beside each gate is a *paddle*, which is a valve that lets water down from one side to the other. A gate can open once the water is level on both sides.

Three kinds of client connect to the server:

- A **boater** asks to take a boat up or down, which is the boat's *heading*. When the gate ahead is open, the server *waves* the boat through, and the boater hears `proceed`. A boat is *waved in* at its first gate, and *waved out* at its last.
- A **controller** looks after one chamber. The server polls it for a *reading* of the level, the gates, the paddles and the boats there, and sends it orders. A reading is *fresh* for 1 second from when it was asked for. The chamber is *confirmed* while it has a fresh one that was asked for after everything there had come to rest.
- A **lockkeeper** watches, and can *halt* the staircase and resume it. A lockkeeper can also *strike off* a boat that doesn't come, or *promote* one to the front of the queue.

If a reading shows a boat that the server isn't guiding, as after a restart, that boat is *taken over* and guided on from there.

## Running it

Build both programs into tmp/:

    stet build
    stet build src/sim/main.stet

Then run this in bash. It starts them, signs in as a lockkeeper, and takes up a boat that's 17 m long and 2.1 m wide, and reaches 0.8 m below the water.

    export KEEPER_TOKEN=$(od -An -N16 -tx1 /dev/urandom | tr -d ' ')
    export CONTROLLER_TOKEN=$(od -An -N16 -tx1 /dev/urandom | tr -d ' ')
    tmp/main --listen 127.0.0.1:7400 --layout staircase.json 2>tmp/server.log & server=$!
    sleep 1
    tmp/sim --server 127.0.0.1:7400 --layout staircase.json 2>tmp/sim.log & sim=$!
    sleep 2

    exec 3<>/dev/tcp/127.0.0.1/7400    # the lockkeeper
    printf 'keeper %s\nresume\n' "$KEEPER_TOKEN" >&3
    head -n 6 <&3

    exec 4<>/dev/tcp/127.0.0.1/7400    # a boater
    echo 'request Kingfisher up 17000 2100 800' >&4
    cat <&4
    kill $sim $server

It takes about 35 seconds, and prints this. The lines from `status halted` to `resumed` are the lockkeeper's, and the rest after them are the boater's.

    listening on 127.0.0.1:7400
    status halted
    chamber 0 confirmed level=0 gates=shut,shut paddles=shut,shut
    chamber 1 confirmed level=3000 gates=shut,shut paddles=shut,shut
    chamber 2 confirmed level=5600 gates=shut,shut paddles=shut,shut
    end
    resumed
    queued Kingfisher up 1
    proceed Kingfisher gate 0
    arrived Kingfisher chamber 0
    proceed Kingfisher gate 1
    arrived Kingfisher chamber 1
    proceed Kingfisher gate 2
    arrived Kingfisher chamber 2
    proceed Kingfisher gate 3
    done Kingfisher

**The server always starts halted,** and nothing moves until a lockkeeper sends `resume`. Any line-based client, such as `nc`, will do. The two tokens are the secrets with which lockkeepers and controllers sign in. Each is one word, and they have to differ.

The simulator runs 30 times faster than life, which `--speed` changes. With `--console`, typing `cut 1` disconnects chamber 1's controller, and `restore 1` brings it back. After `absent Kingfisher` that boat ignores being waved in, until `present Kingfisher`. The simulated canal does whatever it's told, and exits with 1 if that leads to a mishap, such as a flood, a gate opened against water, a third boat in a chamber or two that don't fit it.

## Describing your staircase

[staircase.json](staircase.json) lists the chambers from the bottom up, and `--layout` can name a file of your own. The chambers may all differ.

| Field | Meaning | Range |
|-|-|-|
| `length_mm`, `width_mm` | the chamber's size | up to 1 km and 100 m |
| `rise_mm` | from its low level to its high level | 100 mm to 50 m |
| `depth_mm` | from its bed to its low level | 200 mm to 50 m |
| `freeboard_mm` | from its high level to the top of its wall | 100 mm to 50 m |

Chambers and gates are numbered from 0 at the bottom, so chamber 1 lies between gates 1 and 2. A paddle has its gate's number. Levels are millimeters above the lower pound. A chamber holds one boat or a pair, and boats of one heading follow each other through. Water that one chamber lacks is fetched from above, and any surplus is spilled below.

### Sharing

Two boats of one heading share the chambers if together they take no more room than the largest boat that fits, which is what `limits` replies. They may lie abreast with 100 mm between them, or in line with 500 mm. A boat whose request ends in `alone` never shares.

When a boat has arrived by itself in its first chamber, the earliest waiting boat that may share with it is waved in as its *partner*, before the entrance is shut. A boat *passes* another if it asked later and is waved in first. Only a partner or a promoted boat may pass boats of its own heading, and no boat is passed more than three times. If there's no such partner, or a lost controller or a promoted boat keeps it out, the boat goes on by itself. The server never waits for a request, or reopens a gate, to make a pair. Once a partner has been waved in, the first boat waits until it arrives or is struck off.

At each later gate, the first boat is waved first, and the gate stays open until its partner has followed. After a restart, pairs are taken over from the readings. A boat that's taken over gets no new partner.

## Protocol

Each message is a line of words, of at most 512 bytes. From a lockkeeper who has signed in, or a boater with a boat, a line that isn't understood gets `refused bad-line`, changes nothing, and leaves the connection open. That includes a bad name after `strike` or `promote`. From anyone else it gets `error bad-line`, as does any longer line, and every `error` closes the connection. A client that signs in with the wrong token gets `error bad-token`, and may get `error try-later` after many such tries.

### Boaters

| Send | Reply |
|-|-|
| `limits`, at any time | `limits LENGTH BEAM DRAFT`, the largest boat that fits, in millimeters |
| `request NAME up\|down LENGTH BEAM DRAFT`, which may end in `alone` | `queued NAME HEADING PLACE`, or `refused` with `too-long`, `too-wide`, `too-deep`, `name-in-use` or `queue-full` |
| `follow NAME`, to pick up a boat that's inside | `following NAME chamber N`, `following NAME entering`, or `refused` with `not-inside`, `name-in-use` or `queue-full` |
| `cancel`, once queued | `canceled NAME`, or `refused not-waiting` if the boat has been waved in |

A name is 1 to 32 ASCII letters, digits, `-` or `_`. A boat's beam is its width, and its draft is how far it reaches below the water.

Once its boat is queued, a boater hears `proceed NAME gate N` and `arrived NAME chamber N` as the simulated boat moves. If it doesn't move, `proceed` is repeated, at most once every 5 seconds. It hears `promoted NAME` if a lockkeeper promotes the boat. Both boaters of a pair hear `sharing FIRST PARTNER` once, before the partner's first `proceed`. The connection closes after `done NAME`, `canceled NAME` or `lost NAME`. Boaters also hear `halted`, `resumed`, `offline N`, `slow N` and `online N`, and those that are in force come before `queued` or `following`.

**A `proceed` is good for 5 seconds,** at every gate. Until the boat has gone through, that gate is ordered shut only on readings that were asked for more than 5 seconds after its latest `proceed`, and a gate that's waiting to be shut gets no further one. Halts and stops still act at once.

A boat that has been waved out, and is gone while that gate has stayed open or `crossing`, which means that a boat is in the gateway, is `done`, however late, even in a halt. A boat that vanishes from its chamber is `lost`, and that halts the staircase.

After a restart, a boat is inside as soon as the status shows it in a chamber, for `follow`, `request`, `strike` and `promote` alike. One that's found with its exit open or crossing counts as waved out.

### Lockkeepers

Send `keeper TOKEN`, and then any of `status`, `halt`, `resume`, `strike NAME` and `promote NAME`. A lockkeeper hears every event above, and each order as `ordered …`. The status is also sent on signing in:

    status running
    chamber 0 unsettled level=1412 gates=shut,shut paddles=shut,open boat=Kingfisher,up
    chamber 1 unsettled level=3965 gates=shut,shut paddles=open,shut
    chamber 2 confirmed level=5600 gates=shut,shut paddles=shut,shut
    waiting Heron down
    end

Gates and paddles give the lower end first. There's a `boat=` for each boat, in the order that they came in, and a `waiting` line has ` alone` if the request did, and then ` promoted` if the boat is. Waiting boats are listed from the front of the queue. A chamber is `confirmed`, `unsettled` while there's work at one of its gates, `stale`, `slow` or `offline`. The last three show its last known state. A boat is *entering* from when it's first waved in until it's seen inside or canceled. It's listed as `entering NAME HEADING` before the waiting boats, with ` struck` at the end while a strike is pending.

`strike NAME` strikes off a boat, such as one that's waved in and never comes. It may be sent during a halt. The server never strikes a boat by itself.

| The boat | What happens |
|-|-|
| is waiting | It's `canceled` at once. |
| is entering | Every lockkeeper hears `striking NAME`. The boat is waved no more, and its entrance gate is shut once its last `proceed` has run out. It's `canceled` when that chamber is confirmed with the gate shut and without the boat, and no other boat is let in before then. The strike stays pending during a halt, even if the gate is already shut, and while that chamber's controller is lost or slow. If the boat is seen inside first, the strike lapses, and it's guided through as usual. |
| is inside | The lockkeeper who asked gets `refused inside`. |
| is none of those | The lockkeeper who asked gets `refused no-such-boat`. |

`promote NAME` sends a waiting boat to the front of the queue, behind any that were promoted before it. It may be sent during a halt. Its boater and every lockkeeper hear `promoted NAME`, and promoting it again only repeats that. If the boat isn't waiting, the lockkeeper who asked gets `refused not-waiting`.

A promoted boat is the next to be waved in, so no boat behind it follows others in or becomes a partner first. Boats that are inside or entering carry on. It may be given a partner or be one, and the promotion ends when it leaves the queue. **It's still never the fourth to pass a boat.** Boats that it would pass a fourth time go just before it, and the status lists them there.

### Controllers

Send `controller CHAMBER TOKEN`, and get `welcome CHAMBERS LENGTH WIDTH BED LOW HIGH WALL`. A controller senses both ends of its chamber, and works its lower gate and paddle. The top one works its upper ones too.

| The server sends | The controller |
|-|-|
| `poll SERIAL`, ten times a second | answers `reading SERIAL LEVEL END END`, and adds `NAME HEADING LENGTH BEAM DRAFT` for each of up to two boats, in the order that they came in |
| `order SERIAL open-gate N` or `shut-gate N` | swings the gate |
| `order SERIAL open-paddle N FLOOR CEILING` | lets water down until the upper side falls to FLOOR, the lower rises to CEILING, or they're level |
| `order SERIAL wave N NAME HEADING LENGTH BEAM DRAFT` | signals the boat through the gate |
| `stop` | drops its paddles and stills its gates |

An END is the gate (`shut`, `swinging`, `ajar`, `open` or `crossing`), the paddle (`shut` or `open`), and the level beyond the gate. The lower end comes first.

A controller must ignore an order unless SERIAL is that of its latest reading on this connection, taken within the last second and not followed by another order or a stop. It must also stop when its connection ends or is silent for 2 seconds. The server disconnects a controller that leaves a poll unanswered for 3 seconds (`error silent`) or answers the wrong one (`error not-polled`). A second controller for a chamber gets `error chamber-taken`, and one for a chamber that doesn't exist gets `error no-such-chamber`.

A controller is *slow* once three answers in a row have each taken longer than 500 ms, until ten in a row haven't or its connection ends. It stays connected, but work stops just as if it were lost. Boaters and lockkeepers hear `slow N` once, and `online N` when it recovers, and work then goes on with no `resume`.

## Limits

**What the server can't protect against**

- **Gauges and pounds have to be exact.** Two levels are equal only if they read the same to the millimeter. A millimeter's error can hold a boat up with no word to anyone, while the status says `running` and every chamber is `confirmed`.
- **A paddle that jams open raises no alarm.** The server relies on each paddle to drop when its order says. One that doesn't is told to stop ten times a second, but nobody hears of it, and the status only shows its chambers as `unsettled`.
- **A restart drops the queue,** with its promotions, since nothing is saved. Waiting boaters see their connections close, and have to ask again. The boats inside are taken over from the readings.
- **A lockkeeper who floods the server without reading can be disconnected before its `halt` is read.** Any client that falls 256 KB behind gets `error too-far-behind`. Until its connection ends, what it sends takes effect at once, whether or not it's reading.
- **A late boat isn't protected.** That's one that starts more than 5 seconds after its `proceed`, or whose `proceed` came before a restart. A gate is ordered shut on a reading that's up to a second old, so if such a boat starts within that second, the gate is only told to stop once a reading shows the boat there.
- **The network has to be one that you trust.** There's no encryption, everyone uses one port, and boaters don't sign in. So an attacker can fill the queue, or take each spare connection as it's freed. Lockkeepers and controllers who are connected stay so, but no other could then sign in.

**Sizes and times**

- A staircase has 1 to 100 chambers. Water is moved a chamberful at a time, so one very small chamber among large ones can make a passage take thousands of transfers.
- A boat has to fit the shortest and the narrowest chamber, and its draft may be at most the least `depth_mm`, less 120 mm.
- At most 1,000 boats wait, or fewer if the server has too few file descriptors to keep some free for controllers and lockkeepers.
- A line has at most 512 bytes, a name 32 and a token 498.
- A controller's link has to be fast enough for each poll to be answered within 500 ms, there and back.
- A client with no role, which hasn't signed in and has no boat, is disconnected once it's idle for a minute, or a reply has waited 5 seconds for it to read. While fewer than 32 connections are free, it gets `error full` after its reply to `limits` or a refusal.
- When the server has no connection to spare, a newcomer gets `error full`, unless a client with no role has been idle for 5 seconds, which is then dropped to make room.

## What's proved

`stet prove` proves that the code keeps these rules for every input.

**Orders.** Every order that the server decides to send has passed the *interlock*, which is the safety check in src/interlock.stet. These hold of the readings that it has, each of which comes from a report by that chamber's own controller.

- An order is made only if each chamber beside its gate has a connected controller that isn't down as slow, and that answered a poll sent in the last second and after the last work there was over. The two have to agree on the gate, the paddle and both levels. Only the controller that works a gate can report that work as over.
- A gate is ordered open only if the levels on both sides are equal, and all the gates and paddles of those chambers are shut. It's ordered shut only if no boat is in the gateway, and for each wave there since the server started, readings on both sides have shown the boat through, or were asked for more than 5 seconds after it.
- A paddle is ordered open only if those gates are shut, its ceiling is at least 50 mm below the lower chamber's wall, and its floor leaves 100 mm over the upper chamber's bed and under each boat there. Each bed and wall is where the user's dimensions put it.
- A boat is only waved through an open gate, in still water, into a chamber where it floats. That chamber is empty, or holds just one boat, of the same heading, and the two fit within `limits`. Of two boats in a chamber, only the first is waved on.
- A boat is waved in only if every chamber has a fresh reading and none shows an opposing boat. Unless the last boat to be waved had the same heading, every chamber also has to be confirmed at rest.
- No order is made while the staircase is halted, and only a lockkeeper's `resume` ends a halt.
- The interlock refuses no order that keeps these rules, as src/promises.stet spells them out, unless the gate's controller has a poll to answer first.

**Stops.** The server decides what to do ten times a second, in a *tick*. Each tick puts out a stop for every gate with unfinished work, if the staircase is halted, a chamber beside it has no fresh reading, its paddle has taken the water past a safe level, or a reading shows something moving there or at the far end of those chambers that wasn't ordered. A halt, the end of a controller's session, and an answer that makes a controller slow all put out their stops at once.

**Roles.** A connection acts as a lockkeeper or a controller only after that role's token has been accepted.

**Turns.** The queue picks which waiting boat comes in next. What's proved here is its pick. That the boat it picks is the one that's waved in is only tested.

- A boat joins the back of the queue exactly if it fits every chamber, no boat that's waiting or being guided has its name, and fewer than 1,000 are waiting, provided that there's a connection for its boater.
- At most three later boats are picked before any boat, partners and promoted boats included.
- While no boat is promoted, only a partner is picked before an earlier boat of its own heading.
- While promoted boats are waiting, the one that was promoted first is picked, and no other boat, even as a partner. But any boats that asked before it and have been passed three times are picked first, in the order that they asked.

**Sharing.** While no boat is promoted, the queue picks as a partner the earliest boat that it finds suitable, and none if that would be the fourth to pass a boat. That it finds every boat suitable that may share is only tested. No boat is waved in beside another if the server has either down as going alone.

**Strikes.** A boat is struck only when a lockkeeper's instruction names it. The strike itself sends nothing to any controller, leaves every other boat in its place, and is refused, with no change, exactly if the boat is neither waiting nor entering. While the server has a boat down as entering, no other is waved in, and while it's down as struck, nor is that one. The server forgets an entering boat only if it's struck, there's no halt, its chamber is confirmed with the entrance shut, and no chamber's last reading shows it.

**Promotions.** A boat is promoted only when a lockkeeper's instruction names it. The promotion itself sends nothing to any controller, drops no boat and changes nothing about any other, and is refused, with no change, exactly if the boat isn't waiting.

**Restarts.** As a reading is taken in, every boat that it shows comes to be guided, if it wasn't already. That such a boat counts as inside, and leaves the queue if it had asked again, is only tested.

**The simulated controller** carries out an order exactly if it relies on its latest reading, once, and within a second. A stop or a hang-up drops its paddles and stills its gates.

Those rules go by what the server has down about each boat. It's only tested that a boat is down as entering from its first wave until it's seen inside, that a pending strike isn't forgotten, and that `alone` is kept from the request to the last gate.

The proofs stop at the messages that the server has decided to send, and take the readings, the clock and the library's check of a token on trust. They're about calls that return, and don't rule out a panic.

## What's only tested

`stet test --scripts` tests the following, and none of it is proved.

- The rules above add up to a safe canal, with no flood, grounding or opposing boats inside. Generated runs cut, delay and restart the connections, and the simulated water judges the result.
- They keep a gate from being shut on a boat that starts within 5 seconds, and a gate that's waiting to be shut gets no further wave. Generated runs start boats late amid strikes, halts and lost controllers.
- Boats get through at all, and do so after any repair. That's tried on chambers that differ up to 30 times in area.
- Boats are waved in as the queue picks them, and are rightly reported as arrived, done or lost. No waiting boat is dropped without its boater being told.
- A partner does get waved in, is announced once and is waited for. No gate is shut between a pair, and a boat that's taken over gets no new partner. Generated runs take mixed fleets through halts, strikes, lost controllers and restarts.
- A struck boat's entrance does get shut, so that it's canceled and every other boat gets its turn. Generated runs strike boats amid halts, lost controllers and boats that come late.
- The status lists promoted boats where they'll go, with the others in the same order as before, and the right clients hear of a promotion. The queue is compared with a plain model, and generated runs promote boats amid halts, strikes, lost controllers and restarts.
- The same wave is repeated at most once every 5 seconds, and the status lists every boat that's waiting or entering.
- A controller's session ends when it hangs up or falls silent. It's down as slow after the right answers, and clients hear of that.
- A halt is heard from a lockkeeper who is behind with reading or has sent stray lines, and stray lines cost no boater its place. Clients without a token can't keep the connections that lockkeepers and controllers need.
- Orders and stops reach the right controller, and nothing is kept for one that reconnects.
- A simulated controller hangs up when its connection ends or is silent for 2 seconds, and its paddles drop at the floor or the ceiling that they were given.
- The tokens aren't logged, and nothing that an outsider hears depends on them.
- The settings, the dimensions' file and the protocol are read rightly, with their limits of size and time. The built programs work at 100 chambers with 1,000 boats waiting.

## What's checked at run time

The ranges of dimensions, levels and drafts, the form of names, and that the two tokens differ, are checked as they're read. Indexes and arithmetic have guards. If one failed in a tick, it would end the server, and every controller would then stop.
