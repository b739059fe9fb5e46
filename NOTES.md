# Notes

## Rules that must always hold
1. A gate opens only when fresh readings show equal levels on both sides, and no open paddle could disturb them.
2. A paddle opens only when the affected chambers' gates are shut, and the transfer won't flood a chamber or ground a boat, including either of a pair.
3. Boats heading opposite ways are never inside together, so none is let in against a pair until both are out.
4. When a controller is lost or slow, work around its chamber stops, and resumes only after its actual state is confirmed.
5. A stale command is never carried out or replayed.
6. When the lockkeeper halts the staircase, nothing starts until a lockkeeper resumes it.
7. Every boat gets its turn, however many come the other way. So does every other boat once one is struck off.
8. A strike never makes the server forget a boat that's inside or on its way in, however late the boat or the readings are.
9. Only a lockkeeper can strike a boat, and a strike moves nothing during a halt.
10. A boat is never waved into an occupied chamber unless that holds just one boat, of its own heading, and the two fit. A boat that asked to go alone never shares.
11. No boat is passed more than three times, partners and promoted boats included.
12. Only a lockkeeper can promote a boat, and a promotion moves no gate or water during a halt.
13. A promotion drops no boat from the queue, and the other waiting boats keep their order among themselves.
14. Short of a restart, a boat that starts within 5 seconds of its `proceed` never has that gate ordered shut on it.
15. A boat that leaves by the open gate that it was waved through is reported `done`, once, and never `lost`.
16. Short of `error too-far-behind`, no earlier line of up to 512 bytes keeps a lockkeeper's `halt` from being obeyed.

## Other rules

### Halts and faults
- In a halt, paddles drop and gates stop where they are, but a boat in a gateway finishes its move.
- A lost or slow controller stops work at the two gates and two paddles of its chamber, and at a neighbor's as well if an order at their shared gate is unaccounted for. Boats elsewhere carry on, but no new boat is let in. Work resumes with no `resume` once the chamber is confirmed. A slow controller's readings still show where boats are, and can account for an order.
- A gate or paddle that moves without an order is told to stop, even during other work at that gate.

### Turns
- Boats go in the order that they asked, except that a boat may pass opposing ones to follow boats of its own heading that are inside, and a partner or a promoted boat may pass boats of either heading. A boat is passed when one that asked later is waved in before it, even if it's promoted itself.
- While a promoted boat is waiting, only the boat that `status` lists first may come in, by itself or as a partner, even if the next is promoted too. A promotion that ends in a cancel or a strike has passed nobody, so a promoted boat that's held back by rule 11 moves up again if that leaves a pass to spare.
- A waiting boat loses its place when its boater disconnects. One that has been waved in keeps its turn regardless, unless a lockkeeper strikes it off.

### Pairs
- A lost, slow or stale controller only keeps a partner out before `sharing`. After that, the first boat waits with the entrance open, even if a controller is then lost or a boat further on needs water through those chambers. So a partner that never comes can hold both up until it's struck off.
- A boat that's by itself in its first chamber can get a partner for as long as its entrance stands open, even one that asked after it arrived, as in a halt.
- If a gate leaves its open position without an order while it's between the boats of a pair, it's shut, and each goes on by itself. If one boat of a pair is lost, the other goes on after `resume`, and may get a new partner if its entrance is still open.
- The simulator judges whether two boats fit with the same 100 mm and 500 mm as the server, but by the size of the chamber that they're in, and not by `limits`.

### Waves
- A boat that doesn't act on a wave, at any gate, is waved again once 5 seconds have passed. It isn't while that gate is waiting to be shut, but the waves go on if the need to shut it passes first, as when a lost controller comes back. A wave keeps its gate from being ordered shut even if the gate has since moved and is only ajar.
- A boat that was waved out is also `done` if it's found gone with its exit no longer open, since the gate may have been moved behind it. But it's `lost` if it was last confirmed inside during a halt, with that gate shut, or 5 seconds or more after its latest wave, and the gate hasn't been seen crossing since.

### Strikes
- A boater isn't told of a pending strike, and striking the boat again only repeats `striking NAME`.
- A boat is `arrived`, and no longer entering, when its chamber is confirmed. But while any chamber's last reading has its name, a strike doesn't cancel it as an entering boat, and never gets `refused no-such-boat`.

### Takeovers
- Any boat that a reading shows, and that the server isn't guiding, is taken over at once, even with no restart. It's only `arrived` once that chamber is confirmed, so a boater may hear that after `following`, and hears none if the boat moves on first. Two such boats are a pair if they may share, and are in one chamber or have an open gate between them. Two in one chamber that don't fit within `limits` go on one at a time.
- If a boat is taken over under the name of one that's waiting, they count as the same boat when their heading, length, beam and draft match. Otherwise the waiting one is `canceled`, and has to ask again. Asking again with `alone` doesn't part a pair that's already inside.
- After a restart, nothing moves until every controller has reported once.
