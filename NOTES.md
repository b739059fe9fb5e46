# Notes

## Open questions about the spec
- **Does rule 16 outrank the limit on falling behind?** Here it doesn't. A lockkeeper who sends thousands of lines faster than it reads the replies still gets `error too-far-behind`, and a `halt` that the server hasn't read when that connection ends is lost. The alternative is to hear such a client for as long as it keeps sending, and then a runaway one would never be disconnected.

## Rules that must always hold
1. A gate opens only when fresh readings show equal levels on both sides, and no open paddle could disturb them.
2. A paddle opens only when the affected chambers' gates are shut, and the transfer won't flood a chamber or ground a boat, including either of a pair.
3. Boats heading opposite ways are never inside together, so none is let in against a pair until both are out.
4. When a controller is lost or slow, work around its chamber stops, and resumes only after its actual state is confirmed.
5. A stale command is never carried out or replayed.
6. When the lockkeeper halts the staircase, nothing starts until a lockkeeper resumes it.
7. Every boat gets its turn, however many come the other way. So does every other boat once one is struck off.
8. A strike never makes the server forget a boat that's inside or on its way in, however late the boat or the readings are.
9. Only a lockkeeper can strike a boat, and a strike moves nothing during a halt.
10. A boat is never waved into an occupied chamber unless that holds just one boat, of its own heading, and the two fit. A boat that asked to go alone never shares.
11. No boat is passed more than three times, partners and promoted boats included.
12. Only a lockkeeper can promote a boat, and a promotion moves no gate or water during a halt.
13. A promotion drops no boat from the queue, and the other waiting boats keep their order among themselves.
14. Short of a restart, a boat that starts within 5 seconds of its `proceed` never has that gate ordered shut on it.
15. A boat that leaves by the open gate that it was waved through is reported `done`, once, and never `lost`.
16. No earlier line of up to 512 bytes keeps a lockkeeper's `halt` from being obeyed.

## Other rules
- In a halt, paddles drop and gates stop where they are, but a boat in a gateway finishes its move.
- A transfer may rely on its cutoffs. Each paddle order carries a floor and a ceiling, and the controller drops the paddle at either, or when it loses the server. A paddle that jams open is outside the model.
- A lost controller stops work at the two gates and two paddles of its chamber, and at a neighbor's as well if an order at their shared gate is unaccounted for. Boats elsewhere carry on, but no new boat is let in until every controller is back.
- The network is trusted. There's no second port, and boaters have no tokens. So an attacker can fill the queue, or take each spare connection as it's freed by reconnecting and sending bad lines. Lockkeepers and controllers who are connected stay so, but no other could then sign in.
- Levels are equal when they read the same to the millimeter. A reading is fresh for 1 second from when it was asked for.
- Nothing is ordered at a gate while the two controllers beside it disagree about it or about their levels.
- A controller that leaves a poll unanswered for 3 seconds, or answers the wrong one, is disconnected. A second controller for a chamber gets `error chamber-taken`.
- No order relies on a slow controller's readings, but they still show where boats are, and can account for an order, so that a neighbor's other gate may be worked.
- Work resumes by itself once a lost controller's state is confirmed. It doesn't need the lockkeeper.
- A gate or paddle that moves without an order is told to stop, even during other work at that gate, and so is any work at the other end of its chambers. A paddle that takes the water past a safe level is told to stop too.
- Boats go in the order that they asked, except that a boat may pass opposing ones to follow boats of its own heading that are inside, and a partner or a promoted boat may pass boats of either heading. A boat gets no partner that would be the fourth to pass another.
- A boat is passed when one that asked later is waved in before it, even if it's promoted itself. So a promotion that ends in a cancel or a strike has passed nobody.
- Promoted boats go first, in the order that they were first promoted, as far as rule 11 allows. `status` lists them where they'll really go, so one may come after boats that it would be the fourth to pass. It moves up again if a boat ahead of it drops out and that leaves a pass to spare.
- While a promoted boat is waiting, only the boat at the front of the queue may come in, whether by itself or as a partner. So a promoted boat gets no partner from behind another that's promoted.
- Once a partner has been waved in, the first boat waits for it with the entrance open, even if a controller is then lost. A lost controller only sends a boat on by itself before `sharing`.
- A controller whose reading is stale keeps a partner out, just as a lost one does.
- A boat that asks after the first has arrived, as in a halt, can still become its partner if the entrance is standing open.
- A gate is held open for a partner even if a boat further on needs water through those chambers. So a partner that never comes can hold that boat up too, until it's struck off.
- If a gate leaves its open position without an order while it's between the boats of a pair, it's shut, and each goes on by itself.
- If one boat of a pair is lost, the other goes on after `resume`. It may get a new partner if its entrance is still open.
- A boat that doesn't act on a wave, at any gate, is waved again once 5 seconds have passed, and no sooner. It isn't while that gate is waiting to be shut, but the waves go on if the need to shut it passes first, as when a lost controller comes back.
- A boat's draft may be at most the least `depth_mm`, less 120 mm.
- A waiting boat loses its place when its boater disconnects. One that has been waved in keeps its turn regardless, unless a lockkeeper strikes it off.
- A wave keeps its gate from being ordered shut even if the gate has since moved and is only ajar.
- A gate is ordered shut on a reading that's up to a second old. If a boat whose wave has run out starts into the gateway within that second, the gate is only told to stop once a reading shows the boat there.
- A strike stays pending throughout a halt, even if the entrance is already shut.
- A boater isn't told of a pending strike, and striking the boat again only repeats `striking NAME`.
- A boat is `arrived`, and no longer entering, when its chamber is confirmed. But while any chamber's last reading has its name, a strike doesn't cancel it as an entering boat, and never gets `refused no-such-boat`.
- At most 1,000 boats wait, or fewer if the server has too few file descriptors to keep some free for controllers and lockkeepers.
- Nothing is saved. After a restart the queue is empty, the boats inside are taken over from the readings, and nothing moves until every controller has reported once.
- Any boat that a reading shows, and that the server isn't guiding, is taken over at once. It's only `arrived` once that chamber is confirmed, so a boater may hear that after `following`, and hears none if the boat moves on first.
- Two boats that are taken over count as a pair if they may share, and are in one chamber or have an open gate between them. Two in one chamber that don't fit within `limits` go on one at a time.
- If a boat is found inside under the name of one that's waiting, they count as the same boat when their heading, length, beam and draft match. Otherwise the waiting one is `canceled`, and has to ask again. Asking again with `alone` doesn't part a pair that's already inside.
- A boat that was waved out is also `done` if it's found gone with its exit no longer open, since the gate may have been moved behind it. It's `lost` if it was last confirmed inside during a halt, with that gate shut, or 5 seconds or more after its latest wave, and the gate hasn't been seen crossing since.
- The simulator judges whether two boats fit with the same 100 mm and 500 mm, but by the size of the chamber that they're in, and not by `limits`.
- A client that falls 256 KB behind is disconnected, and so is one with no role that's idle for a minute. Until its connection ends, what it sends takes effect at once, whether or not it's reading.
- While fewer than 32 connections are free, a client with no role gets `error full` after its reply to `limits` or a refusal. At any time, it's dropped if a reply has to wait 5 seconds for it to read.
- When the server has no connection to spare, a newcomer gets `error full`, unless a client with no role has been idle for 5 seconds, which is then dropped to make room.
