# Rolling Vault Shelves
This TCP server simulates a vault whose shelves stand on motorized carriages, with room between them for only one or two aisles. A client asks for a shelf face, and the server opens its aisle by moving as few carriages as it can. A client can also have a section shut and sealed. The server works around people, dropped boxes, and locked or broken carriages, and says why a request has to wait.

    wall | aisle 0 | 1L [1] 1R | aisle 1 | 2L [2] 2R | aisle 2 | … | wall

## Running it
    stet build
    tmp/main --port 7000 --carriages 4

In another terminal, connect with a tool such as `nc 127.0.0.1 7000`, and type the lines that are marked `>`. This client visits face 2R, and has its aisle sealed afterward. `READY` and `SECURED` each take about five seconds to come.

    > OPEN 2R
    OK 1
    READY 1 2R
    > GAPS
    OK 0 0 900 0 900
    > ENTER 2
    OK
    > SECURE 2
    OK 2
    > REQUESTS
    OK 2
    request 1 2R ready
    request 2 secure:2-2 waiting occupied:2 held:2
    > LEAVE 2
    OK
    > DONE 1
    OK
    SECURED 2
    > GAPS
    OK 0 900 0 0 900

`--carriages` is from 1 to 100 (8 by default), and `--aisles` is 1 or 2 (2 by default). At first the last aisle is open, and so is aisle 0 if there's room for two. An open aisle is 900 mm wide, and a carriage rolls 50 mm in each tick of 250 ms. With `--manual-clock`, time passes only on TICK. The server listens only on 127.0.0.1, and keeps nothing across a restart.

## Commands
A command is one line. Its reply is `OK …` or `ERR word` (src/refusal.stet explains each word), and a listing is `OK n` followed by n lines. A refused command changes nothing. The notices `READY id face` and `SECURED id` can arrive between any two replies.

| Command | What it does |
|-|-|
| `OPEN face` | Asks for a face, such as `3L`, and replies `OK id`. From its `READY`, the aisle is held open. |
| `SECURE first [last]` | Asks for these aisles to be shut and sealed, and replies `OK id`. The request ends with its `SECURED`. |
| `DONE id` | Ends or cancels one of this connection's requests. |
| `HURRY id` | Makes one of this connection's requests urgent. |
| `GAPS` | Replies with every gap in millimeters, from aisle 0. |
| `REQUESTS` | Lists the requests that are ready, and then the others in their order in line. |
| `STATUS` | Lists each aisle, each carriage that's locked, broken or has its motor on, and the requests. |
| `SEAL first [last]`, `UNSEAL first [last]` | Seals these aisles, if they're shut and unoccupied, or unseals them. |
| `LOCK carriage`, `UNLOCK carriage` | Keeps a carriage in place, or frees it. |

These commands play the people and the machinery:

| Command | What happens |
|-|-|
| `ENTER aisle`, `LEAVE aisle` | Someone goes in or comes out. If nobody was counted in, LEAVE makes the count uncertain. |
| `DROP aisle`, `PICKUP aisle` | A box is dropped or picked up. |
| `GLITCH aisle`, `INSPECT aisle` | The head count becomes uncertain, or is confirmed. People who were counted still have to leave. |
| `BREAK carriage`, `REPAIR carriage` | A carriage breaks down or is repaired. |
| `TICK n` | From 1 to 1,000 ticks pass at once, even while the clock is running. |

A connection may have 20 requests, and the vault 500. They end when their connection does, but people and boxes stay. The server closes a connection after `ERR unknown`, `BYE idle`, `BYE too_long` (a line over 256 bytes), `BYE full` or `BYE shutdown`.

A connection is idle after ten minutes without a command or a notice, unless it's waiting for a request and holds no aisle. **To keep an aisle, send a command such as `GAPS` every few minutes.**

## Waiting
A request is listed as `ready`, `opening`, `closing`, or `waiting` with its reasons:

| Reason | Meaning |
|-|-|
| `occupied:A`, `uncertain:A`, `box:A`, `held:A` | Aisle A is in the way, and mustn't narrow. |
| `locked:C`, `broken:C` | Carriage C is in the way. |
| `sealed:A` | The request's own aisle is sealed, until someone unseals it. |
| `no_room` | Every aisle outside the section is sealed, so its floor has nowhere to go. |
| `behind:ID` | That request has to go first. |
| `motors` | The motors are busy with other work. |

Urgent requests are first in line and ordinary ones follow, each oldest first. A request may pass one that's stuck, but usually not for an aisle that that one is waiting to close. NOTES.md has the finer points.

- **Send DONE for one aisle before you wait for another,** since your own hold may be what's in the way.
- **To seal an aisle after your visit, send SECURE before DONE,** as above. Most who ask later then wait for the seal.
- **When several SECUREs between them name every unsealed aisle,** one has to be left with `no_room` until someone unseals. It needn't be the latest, and its motors may have started.

## What's proved
`stet prove` proves these of the controller, for any sequence of changes. The proofs stop short of the protocol and the clock, so a request counts as served when its notice is due.

- **Nobody is harmed.** No carriage rolls toward an aisle that has a counted person, an uncertain count, a box or a hold. A sealed aisle stays shut, and a locked or broken carriage stays where it is. Whoever enters a gap is counted, and a box, a glitch, a lock or a breakdown is always noted. Only the opposite command undoes one of those, or a seal.
- **No floor is lost.** The gaps always add up to the same length, and none is negative.
- **The fewest carriages move.** If an aisle can be opened safely, or a clear section shut, the server finds a plan. When its first motor starts, no safe way moves fewer carriages. At most one motor starts in a tick.
- **Work ends on time.** Unless it's obstructed or no longer wanted, an opening takes at most 17 ticks more than it has carriages to move, and a shutting 35. Once it has started, no hold and no SECURE's seal gets in its way, though a shutting can still lose its turn.
- **A notice is true.** A ready aisle stays fully open until its request ends. When a SECURE is served, all of its aisles are shut, sealed and empty. It seals no others, and none that an older request for a face is waiting for.
- **No request is lost.** A request for a real face or section is refused only at the limits above, or for `no_room`. It then waits until it's served or its own client ends it.
- **Nobody waits without a cause.** A request goes ahead as soon as it's safe, the motors allow it, and the rules for taking turns do. Each READY follows those rules, and each reason that's given for a wait is true.
- **The line keeps its order.** Only a request's own client can hurry it. A HURRY makes no other request urgent, cancels none and moves nothing.
- **A tick, a DONE, a HURRY and the end of a connection can't crash the controller.**

## What's only tested
`stet test --scripts` tests the rest. Much of it plays long random sessions against a separate model of the vault. The model works from what clients see, apart from the order of different clients' notices and whether a seal would stop the motors.

- Later requests can't keep an older one waiting forever, apart from the limit on SECUREs above, and requests never wait for each other in a circle.
- The motors and the seals go in line order to those who are free, so an urgent request gets them first.
- The obstacles that are listed are just those in the way, a SECURE's reasons come in the right order, and the motors stop for an obstacle only when they have to.
- The clock ticks every 250 ms, each notice reaches its client, an idle connection is closed on time, and a connection's requests end with it.
- Lines are read and worded correctly, each face leads to the right aisle, the other refusals are right, and no command crashes its connection.

## The code
These are all in src/.

- **rail** has the layout and the safety check on each move, and **conditions** has what's known of one aisle or carriage.
- **planner** picks the carriages that open an aisle, and **shutting** those that shut a section. **motors** moves them, and **obstacles** explains a wait.
- **requests** defines a request, and **line** their order. **turns** gives each a **verdict**, by the rules in **face_turn** and **secure_turn**.
- **vault** is the controller, which ties those together. **state** shares it and runs the clock, and **talk** handles a connection, with **protocol** and **report**.
- **specs/** has the terms that the claims of the vault and the motors use, **proofs/** has lemmas, and **model/** has the tests' model and its sessions.
