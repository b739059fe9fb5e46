# Notes

## Open questions about the spec
- **Does "halt everything" stop a boat that's already moving through a gate?** Here it doesn't. Paddles drop and gates stop where they are, but that boat finishes its move, since a gateway is the worst place to hold one.
- **May a transfer rely on being cut off?** Here it does. Chambers of different sizes can't be worked by only letting levels equalize, so each paddle order carries a floor and a ceiling, and the controller drops the paddle at either, or when it loses the server. A paddle that jams open is outside the model.
- **How far does "around its chamber" reach?** Here it's the two gates and two paddles of that chamber, and a neighbor's as well if an order at their shared gate is unaccounted for. Boats elsewhere carry on, but no new boat is let in until every controller is back.

## Rules that must always hold
1. A gate opens only when fresh readings show equal levels on both sides, and no open paddle could disturb them.
2. A paddle opens only when the affected chambers' gates are shut, and the transfer won't flood a chamber or ground a boat.
3. Boats heading opposite ways are never inside together.
4. When a controller is lost, work around its chamber stops, and resumes only after its actual state is confirmed.
5. A stale command is never carried out or replayed.
6. When the lockkeeper halts the staircase, nothing starts until a lockkeeper resumes it.
7. Every boat gets its turn, however many come the other way.
