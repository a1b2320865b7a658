# Reviews
The bug and the questions below have all been fixed or settled since. NOTES.md has the rules that hold today.

## 2027-01-09, at 44b315c (after HURRY)
**No bug found in the program.** One sentence of README.md promised more than the program does or the tickets ask: see the first case below.

### What was tried
All of it was against the built server, over sockets.
- About 1,600 random sessions of every command, with three clients, 1 to 12 carriages and one tick at a time. A checker written for this review watched safety, motor starts, notices, the order of the line, circles of `behind`, and whether clearing the listed obstacles is enough. Once the vault was cleared, only `sealed` and `no_room` requests were left.
- About 2,200 sessions in which later OPENs, SECUREs and HURRYs kept coming. None starved an earlier request that only holds were keeping. A request is overdue at the 500th HURRY, and not at the 499th.
- About 1,300 sessions without HURRY, against the build from before that ticket. Every answer was the same.
- Odd lines (huge numbers, other digits, bad UTF-8, CRLF, 256 and 257 bytes), a notice during half a line, a connection cut in mid-line, 900 connections, ten idle minutes by the real clock, and 40 of the longest STATUS sent at once.
- 100 carriages with 500 requests, ordinary and urgent. The slowest `TICK 1000` took 0.9 s, and the slowest other command 10 ms.

### For the owner to decide
Each follows a rule in NOTES.md or README.md, but could hurt a user. They start a fresh server with `--manual-clock` and 8 carriages. A, B and C are clients.

1. **A later visitor can get into an aisle that's waiting to be secured.** README.md said that sending SECURE before DONE lets "nobody who asks later" in. After A's `SEAL 3 5`, `UNSEAL 4`, `OPEN 4R`, `TICK 60` and `SECURE 4`, B's `OPEN 4R` and `HURRY 3` bring `READY 3 4R`. So does B's `OPEN 4R` alone, if there was a `DROP 4` first. And after A's `OPEN 4R` and `SECURE 4`, B's `OPEN 4R` shares the opening. Should a SECURE keep these out?
2. **A SECURE is dropped if its client waits quietly for ten minutes.** With someone in aisle 8, B sends `SECURE 8` and waits. It gets `BYE idle` at 600 s, and the aisle stays open and unsealed after the person leaves. A waiting OPEN or a hold ends in the same way. A blank line or a mistyped command does it at once, with `ERR unknown`. Should a connection with a request count as idle?
3. **One blocked urgent request keeps an older SECURE waiting without limit.** A sends `LOCK 4`, `LOCK 5`, `GLITCH 4` and `SECURE 3 5`. B sends `OPEN 4R` and `HURRY 2`. After `INSPECT 4` and `TICK 1000`, the section is shut and clear but unsealed, and request 1 is `waiting behind:2`. It never becomes overdue, since that counts HURRYs and not time. A's `HURRY 1` frees it. Is this an exception to rule 11?
4. **A later SECURE can make a started opening lose to an urgent request.** With `--aisles 1`, A sends `OPEN 2R` and `TICK 1`, and B sends `OPEN 6R` and `HURRY 2`. A would be served first, as the ticket says. But if C now sends `SECURE 4`, the seal stops the motors, `TICK 60` brings `READY 2 6R`, and A is `waiting held:6`. Should a stopped opening keep its turn?
5. **Sealing over and over can stall an opening.** With `--aisles 1`, A sends `SEAL 7` and `OPEN 1R`. Before each tick, B sends `SECURE 3` and `UNSEAL 3`, or the same for aisle 4, by turns. After 2,000 ticks, nothing has moved, and A is still listed as `opening`. This is unlikely by accident. Is it an exception to rule 6?

These were seen too, but the owner has settled them: a later SECURE can leave an older one waiting for a locked carriage, a SECURE that's behind a repair keeps visitors out of an open aisle, and any client can unseal another's section.

## 2027-01-09, at 0bfb835 (a second look)
**One bug: a later request can take the aisle that one ahead of it is waiting to close.** It harms nobody's safety. The cases start a fresh server with `--manual-clock` and 8 carriages, and A to D are clients.

### The bug
1. A sends `OPEN 1L` (ready), `OPEN 4R` and `ENTER 8`.
2. B sends `OPEN 1L`, C sends `OPEN 3R`, and D sends `OPEN 8R`. C's request 4 is `waiting held:0 occupied:8`, and requests 3 and 5 are `waiting behind:2`.
3. A closes its connection. C then sends `LEAVE 8` and `TICK 1000`.

**The right answer:** when A goes, only B gets a READY, and D is `waiting behind:4`. The ticks then bring C `READY 4 3R`. NOTES.md says that a request may not overtake another "for an aisle that that one is waiting to close. If it's waiting for people or holds on both sides, that's the floor on both sides." C is waiting for just that, before A goes and after, and none of README.md's four exceptions applies. The program gives this answer if A sends `DONE 2` and `DONE 1` in place of closing.

**What it did:** when A went, B got `READY 3 1L` and D got `READY 5 8R`. After the ticks nothing had moved, and C was `waiting held:0 held:8`, which lasts until B or D lets go. It's the same by the real clock.

**One DONE does it too, even to an urgent request.** A sends `OPEN 2R`, `TICK 60`, `DONE 1`, `ENTER 8` and `SECURE 2 8`. B sends `OPEN 2R`, and C sends `OPEN 3R`. A, B and C each hurry their request (2, 3 and 4), and then D sends `OPEN 8R`. A's `DONE 2` should bring only `READY 3 2R`, but brings D's ordinary `READY 5 8R` as well. After `LEAVE 8` and `TICK 1000`, C's urgent request is `waiting held:2 held:8`. Without the HURRYs, the result is the same.

### What was tried
All of it was against the built server, over sockets. Only the first item found anything.
- 6,000 random sessions with four clients that often cancel and disconnect. A checker held each READY that came without a tick to the rule for taking turns, and seven sessions broke it as above.
- In those sessions, the listed obstacles were compared with every smallest set whose removal frees the request, wherever the vault had at most seven. None was ever missing, and a section never had one too many. A face may list one with too little floor behind it to be of use, which README.md allows.
- Connections: half-closed, reset just after a command, 10,000 resets with a request each, a holder that stops reading (dropped within about a minute), lines split across packets for 50 s, HTTP, a port in use, a full listener, and SIGTERM while the motors run.
- The real clock: the spacing of 20 motor starts (249 to 253 ms), a process paused for 3 s, and 30 clients that visit, hurry and drop out at once for 90 s.
- 1.5 million commands on one connection, with no growth in memory. Full vaults of SECUREs that wait for a visitor while the motors run: the slowest `TICK 1000` took 0.6 s.

### For the owner to decide
1. **A later, ordinary request can take the last floor from an urgent one that's waiting for the motors.** A sends `OPEN 2R` and `TICK 1`. B sends `OPEN 3R` and `HURRY 2`, and is `waiting motors`. C's `OPEN 8R` is ready at once, and after `TICK 1000`, B is `waiting held:2 held:8`. Had C asked just after A's READY, B would have gone first. The rule judges "with the carriages where they are", so B reserves only the floor that A is already taking. Should it reserve the floor that will be left?
2. **One visitor to a wide aisle takes up the room for two.** A sends `SECURE 0 7`, `TICK 60`, `UNSEAL 0 7` and `OPEN 8R`, so it holds an aisle of 1,800 mm. B's `OPEN 2R` is `waiting held:8` until A is done, though nobody is inside and 900 mm is to spare. Should a held, empty aisle give up what it has over 900 mm?
