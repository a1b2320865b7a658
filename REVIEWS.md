# Reviews

## 2027-01-09, at 44b315c (after HURRY)
**No bug found in the program.** One sentence of README.md promised more than the program does or the tickets ask: see the first case below.

### What was tried
All of it was against the built server, over sockets.
- About 1,600 random sessions of every command, with three clients, 1 to 12 carriages and one tick at a time. A checker written for this review watched safety, motor starts, notices, the order of the line, circles of `behind`, and whether clearing the listed obstacles is enough. Once the vault was cleared, only `sealed` and `no_room` requests were left.
- About 2,200 sessions in which later OPENs, SECUREs and HURRYs kept coming. None starved an earlier request that only holds were keeping. A request is overdue at the 500th HURRY, and not at the 499th.
- About 1,300 sessions without HURRY, against the build from before that ticket. Every answer was the same.
- Odd lines (huge numbers, other digits, bad UTF-8, CRLF, 256 and 257 bytes), a notice during half a line, a connection cut in mid-line, 900 connections, ten idle minutes by the real clock, and 40 of the longest STATUS sent at once.
- 100 carriages with 500 requests, ordinary and urgent. The slowest `TICK 1000` took 0.9 s, and the slowest other command 10 ms.

### For the owner to decide
Each follows a rule in NOTES.md or README.md, but could hurt a user. They start a fresh server with `--manual-clock` and 8 carriages. A, B and C are clients.

1. **A later visitor can get into an aisle that's waiting to be secured.** README.md said that sending SECURE before DONE lets "nobody who asks later" in. After A's `SEAL 3 5`, `UNSEAL 4`, `OPEN 4R`, `TICK 60` and `SECURE 4`, B's `OPEN 4R` and `HURRY 3` bring `READY 3 4R`. So does B's `OPEN 4R` alone, if there was a `DROP 4` first. And after A's `OPEN 4R` and `SECURE 4`, B's `OPEN 4R` shares the opening. Should a SECURE keep these out?
2. **A SECURE is dropped if its client waits quietly for ten minutes.** With someone in aisle 8, B sends `SECURE 8` and waits. It gets `BYE idle` at 600 s, and the aisle stays open and unsealed after the person leaves. A waiting OPEN or a hold ends in the same way. A blank line or a mistyped command does it at once, with `ERR unknown`. Should a connection with a request count as idle?
3. **One blocked urgent request keeps an older SECURE waiting without limit.** A sends `LOCK 4`, `LOCK 5`, `GLITCH 4` and `SECURE 3 5`. B sends `OPEN 4R` and `HURRY 2`. After `INSPECT 4` and `TICK 1000`, the section is shut and clear but unsealed, and request 1 is `waiting behind:2`. It never becomes overdue, since that counts HURRYs and not time. A's `HURRY 1` frees it. Is this an exception to rule 11?
4. **A later SECURE can make a started opening lose to an urgent request.** With `--aisles 1`, A sends `OPEN 2R` and `TICK 1`, and B sends `OPEN 6R` and `HURRY 2`. A would be served first, as the ticket says. But if C now sends `SECURE 4`, the seal stops the motors, `TICK 60` brings `READY 2 6R`, and A is `waiting held:6`. Should a stopped opening keep its turn?
5. **Sealing over and over can stall an opening.** With `--aisles 1`, A sends `SEAL 7` and `OPEN 1R`. Before each tick, B sends `SECURE 3` and `UNSEAL 3`, or the same for aisle 4, by turns. After 2,000 ticks, nothing has moved, and A is still listed as `opening`. This is unlikely by accident. Is it an exception to rule 6?

These were seen too, but the owner has settled them: a later SECURE can leave an older one waiting for a locked carriage, a SECURE that's behind a repair keeps visitors out of an open aisle, and any client can unseal another's section.
