# Rolling Vault Shelves
A TCP server that simulates motorized shelving with room for only one or two aisles. Clients ask for shelf faces, and it opens their aisles by moving the fewest carriages, around people, dropped boxes, sealed sections, and locked or broken carriages.

    stet build
    tmp/main --port 7000 --carriages 4

It listens on 127.0.0.1, and keeps nothing across a restart. `--carriages` is from 1 to 100 (8 by default), and `--aisles` is 1 or 2 (2 by default). With `--manual-clock`, time passes only on TICK.

    wall | aisle 0 | 1L [1] 1R | aisle 1 | 2L [2] 2R | aisle 2 | … | wall

An open aisle is 900 mm wide. At first the last aisle is open, and so is aisle 0 if there's room for two. A tick is 250 ms. In each tick, at most one motor starts, and a rolling carriage covers 50 mm.

Connect with a tool such as `nc 127.0.0.1 7000`, and type the lines that are marked `>`:

    > ENTER 0
    OK
    > OPEN 1R
    OK 1
    READY 1 1R
    > GAPS
    OK 900 900 0 0 0
    > OPEN 4L
    OK 2
    > REQUESTS
    OK 2
    request 1 1R ready
    request 2 4L waiting held:1
    > DONE 1
    OK
    READY 2 4L

## The protocol
A command is one line. Its reply is `OK …` or `ERR word` (src/refusal.stet explains each word), and a listing is `OK n` followed by n lines. A refused command changes nothing. `READY id face` can arrive between any two replies.

| Command | What it does |
|-|-|
| `OPEN face` | Asks for a face, such as `3L`, and replies `OK id`. From its `READY`, the aisle is held open. |
| `DONE id` | Ends or cancels one of this connection's requests. |
| `GAPS` | Replies with every gap in millimeters, from aisle 0. |
| `REQUESTS` | Lists the requests that are ready, and then the others, oldest first. |
| `STATUS` | Lists each aisle, each carriage that's locked, broken or has its motor on, and the requests. |
| `SEAL first [last]`, `UNSEAL first [last]` | Seals or unseals these aisles. Only shut, unoccupied aisles can be sealed. A sealed section rolls as one. |
| `LOCK carriage`, `UNLOCK carriage` | Keeps a carriage in place, or frees it. |

These commands play the people and the machinery:

| Command | What happens |
|-|-|
| `ENTER aisle`, `LEAVE aisle` | Someone goes in or comes out. If nobody was counted in, LEAVE makes the count uncertain. |
| `DROP aisle`, `PICKUP aisle` | A box is dropped or picked up. |
| `GLITCH aisle`, `INSPECT aisle` | The head count becomes uncertain, or is confirmed. People who were counted still have to leave. |
| `BREAK carriage`, `REPAIR carriage` | A carriage breaks down or is repaired. |
| `TICK n` | From 1 to 1,000 ticks pass at once. |

A request is `ready`, `opening`, or `waiting` with its reasons:

| Reason | Meaning |
|-|-|
| `occupied:A`, `uncertain:A`, `box:A`, `held:A` | Aisle A is in the way, and mustn't narrow. |
| `locked:C`, `broken:C` | Carriage C is in the way. |
| `sealed:A` | The request's own aisle is sealed. |
| `behind:ID` | That older request needs this aisle closed first. |
| `motors` | Another aisle is being opened. |

Obstacles are listed for the left side and then the right, nearest first, and only as far as the floor that is needed. Clearing one side may be enough.

A connection may have 20 requests, and the vault 500. They end when their connection does, but people and boxes stay. The server closes a connection after `ERR unknown`, and after `BYE idle` (ten minutes without a command), `BYE too_long` (a line over 256 bytes), `BYE full` or `BYE shutdown`.

## What's proved
- The gaps always add up to the same length, and none is negative.
- No carriage rolls toward an aisle that has a counted person, an uncertain count, a box or a hold. A sealed aisle stays shut, and a locked or broken carriage stays where it is.
- Whoever enters a gap is counted. A person, box, doubt, seal, lock or breakdown is forgotten only on the command that undoes it, at that place.
- A request is announced only while its aisle is fully open, and it stays that way until the request ends.
- If any safe layout has an aisle open, the planner finds a plan, and no safe layout moves fewer carriages than that plan does.

The rules about movement rest on an interlock that's checked at every step, and on a check of the gap whenever an aisle is held. Those are proved to let nothing unsafe through. That the controller never trips them is only tested. If it did, the change would be dropped, and the connection that asked for it would end, or the server if it was the clock's.

The rest is only tested, much of it by long random sessions against a model: that the motors move just the plan's carriages and start one at a time, that the reasons for waiting are true and complete, that newcomers can't starve an older request, which aisle a face is in, and the reading and wording of the protocol's lines.

## The code
- **rail** has the layout and the interlock, and **conditions** has what's known of one aisle or carriage.
- **planner** picks the carriages, **motors** moves them, and **obstacles** explains a wait.
- **requests** decides who goes next, and **vault** ties these together. None of them waits or reads a clock.
- **state** shares the vault and runs the clock. **talk** handles a connection, with **protocol** and **report**.
