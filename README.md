# Rolling Vault Shelves
A TCP server that simulates motorized shelving with room for only one or two aisles. Clients ask for shelf faces, and it opens their aisles by moving the fewest carriages, around people, dropped boxes, sealed sections, and locked or broken carriages.

    stet build
    tmp/main --port 7000 --carriages 4

It listens on 127.0.0.1, and keeps nothing across a restart. `--carriages` is from 1 to 100 (8 by default), and `--aisles` is 1 or 2 (2 by default). With `--manual-clock`, time passes only on TICK.

    wall | aisle 0 | 1L [1] 1R | aisle 1 | 2L [2] 2R | aisle 2 | … | wall

An open aisle is 900 mm wide. At first the last aisle is open, and so is aisle 0 if there's room for two. A tick is 250 ms. In each tick, at most one motor starts, and a rolling carriage covers 50 mm.

Connect with a tool such as `nc 127.0.0.1 7000`, and type the lines that are marked `>`:

    > ENTER 0
    OK
    > OPEN 1R
    OK 1
    READY 1 1R
    > GAPS
    OK 900 900 0 0 0
    > OPEN 4L
    OK 2
    > REQUESTS
    OK 2
    request 1 1R ready
    request 2 4L waiting held:1
    > DONE 1
    OK
    READY 2 4L

## The protocol
A command is one line. Its reply is `OK …` or `ERR word` (src/refusal.stet explains each word), and a listing is `OK n` followed by n lines. A refused command changes nothing. `READY id face` can arrive between any two replies.

| Command | What it does |
|-|-|
| `OPEN face` | Asks for a face, such as `3L`, and replies `OK id`. From its `READY`, the aisle is held open. |
| `DONE id` | Ends or cancels one of this connection's requests. |
| `GAPS` | Replies with every gap in millimeters, from aisle 0. |
| `REQUESTS` | Lists the requests that are ready, and then the others, oldest first. |
| `STATUS` | Lists each aisle, each carriage that's locked, broken or has its motor on, and the requests. |
| `SEAL first [last]`, `UNSEAL first [last]` | Seals or unseals these aisles. Only shut, unoccupied aisles can be sealed. A sealed section rolls as one. |
| `LOCK carriage`, `UNLOCK carriage` | Keeps a carriage in place, or frees it. |

These commands play the people and the machinery:

| Command | What happens |
|-|-|
| `ENTER aisle`, `LEAVE aisle` | Someone goes in or comes out. If nobody was counted in, LEAVE makes the count uncertain. |
| `DROP aisle`, `PICKUP aisle` | A box is dropped or picked up. |
| `GLITCH aisle`, `INSPECT aisle` | The head count becomes uncertain, or is confirmed. People who were counted still have to leave. |
| `BREAK carriage`, `REPAIR carriage` | A carriage breaks down or is repaired. |
| `TICK n` | From 1 to 1,000 ticks pass at once. |

A request is `ready`, `opening`, or `waiting` with its reasons:

| Reason | Meaning |
|-|-|
| `occupied:A`, `uncertain:A`, `box:A`, `held:A` | Aisle A is in the way, and mustn't narrow. |
| `locked:C`, `broken:C` | Carriage C is in the way. |
| `sealed:A` | The request's own aisle is sealed. |
| `behind:ID` | That older request needs this aisle closed first, or will if this side is the first to clear. |
| `motors` | Another aisle is being opened. |

Obstacles are listed for the left side and then the right, nearest first, and only as far as the floor that is needed. Clearing one side may be enough.

**Send DONE for one aisle before you wait for another READY.** A client that waits for one READY while it holds another may wait forever, since its own hold may be what's in the way.

A connection may have 20 requests, and the vault 500. They end when their connection does, but people and boxes stay. The server closes a connection after `ERR unknown`, and after `BYE idle` (ten minutes without a command), `BYE too_long` (a line over 256 bytes), `BYE full` or `BYE shutdown`.

## What's proved
The proofs are about the controller (src/vault.stet and what it calls), for any sequence of changes. They stop short of the protocol and the clock.

**Safety**
- The gaps always add up to the same length, and none is negative.
- No carriage rolls toward an aisle that has a counted person, an uncertain count, a box or a hold. A sealed aisle stays shut, and a locked or broken carriage stays where it is.
- Whoever enters a gap is counted, and a dropped box, a glitch, a lock or a breakdown is always noted. If someone leaves an aisle where nobody was counted, its count becomes uncertain.
- A person, box, doubt, seal, lock or breakdown is forgotten only on the command that undoes it, at that place.
- The controller never trips the interlock, which is still checked at every step. A tick, a DONE and the end of a connection can't crash it.

**Motors**
- If any safe layout has an aisle open, the planner finds a plan, and no safe layout moves fewer carriages than that plan does.
- The motors move only that plan's carriages. "Fewest" is for the vault as it stands when the first motor starts, so an opening that's obstructed and planned again may move more in all.
- Unless it's obstructed or no longer wanted, an opening whose first motor has started keeps to its plan, takes at most 17 ticks more than it has carriages, and serves everyone who waited for that aisle.
- At most one motor starts in a tick, and nothing starts or moves between ticks.

**Requests**
- A request for a real face is refused only at the limits above. It waits until it's served, and only its own client can end it.
- A request is announced only while its aisle is fully open, and it stays that way until the request ends. An aisle is held just as long as it has a ready request.
- After each change, whoever still waits is waiting for room, for the motors, or for an older request that needs that aisle closed.
- A request is never judged free to go ahead of such an older one, except by a holder's right to ask again (NOTES.md). While the older one is blocked, that covers every plan that it could get, with the carriages where they are, whichever people leave and holds end.
- An aisle that can't be opened has at least one obstacle listed, and each is real. `behind` names an older request that needs the aisle closed, or is blocked and may need that, and `motors` means that another aisle is opening.

## What's only tested
Much of this is tested by long random sessions, against a model that knows only what clients see.
- That later requests can't keep an older one waiting forever, even if clients overlap and renew their requests, or one of two aisles stays in use. NOTES.md has the exceptions. That includes that the vault acts only on the requests that were judged free to go, oldest first.
- That the obstacles listed are all that's in the way, and that a plan counts as obstructed only when it is.
- That the clock ticks every 250 ms, that each READY reaches its client, and that a connection's requests end with it.
- Which aisle a face is in, the other refusals, the reading and wording of the protocol's lines, and that no command crashes its connection.

## The code
- **rail** has the layout and the interlock, and **conditions** has what's known of one aisle or carriage.
- **planner** picks the carriages, **motors** moves them, and **obstacles** explains a wait.
- **requests** decides who goes next, and **vault** ties these together. None of them waits or reads a clock. src/proofs/ has their lemmas and helper terms.
- **state** shares the vault and runs the clock. **talk** handles a connection, with **protocol** and **report**.
