# Rolling Vault Shelves
A TCP server that simulates motorized shelving with room for only one or two aisles. Clients ask for shelf faces, and it opens their aisles by moving the fewest carriages, around people, dropped boxes, sealed sections, and locked or broken carriages. They can also ask for a section to be shut and sealed.

    stet build
    tmp/main --port 7000 --carriages 4

It listens on 127.0.0.1, and keeps nothing across a restart. `--carriages` is from 1 to 100 (8 by default), and `--aisles` is 1 or 2 (2 by default). With `--manual-clock`, time passes only on TICK.

    wall | aisle 0 | 1L [1] 1R | aisle 1 | 2L [2] 2R | aisle 2 | … | wall

An open aisle is 900 mm wide. At first the last aisle is open, and so is aisle 0 if there's room for two. A tick is 250 ms. In each tick, at most one motor starts, and a rolling carriage covers 50 mm.

Connect with a tool such as `nc 127.0.0.1 7000`, and type the lines that are marked `>`:

    > ENTER 0
    OK
    > OPEN 1R
    OK 1
    READY 1 1R
    > GAPS
    OK 900 900 0 0 0
    > OPEN 4L
    OK 2
    > REQUESTS
    OK 2
    request 1 1R ready
    request 2 4L waiting held:1
    > DONE 1
    OK
    READY 2 4L

## A visit to a sealed aisle
This is a new server with 8 carriages. Aisles 3 to 5 are sealed, and the will is on face 4R.

    > SEAL 3 5
    OK
    > UNSEAL 4
    OK
    > OPEN 4R
    OK 1
    READY 1 4R
    > ENTER 4
    OK
    > SECURE 4
    OK 2
    > REQUESTS
    OK 2
    request 1 4R ready
    request 2 secure:4-4 waiting occupied:4 held:4
    > LEAVE 4
    OK
    > DONE 1
    OK
    SECURED 2
    > GAPS
    OK 0 0 900 0 0 0 0 0 900

Aisles 3 to 5 are sealed again. Send SECURE before DONE, as here, so that those who ask later wait for the seal. They can still get in first if they're hurried, if the aisle is still being opened, or if the SECURE is waiting for more than people and holds, such as a box.

## An urgent request
This is a new server with 8 carriages and `--aisles 1`. Request 1 is waiting for the floor of aisle 8, and a deed on face 8R is needed now.

    > ENTER 8
    OK
    > OPEN 2R
    OK 1
    > OPEN 8R
    OK 2
    > REQUESTS
    OK 2
    request 1 2R waiting occupied:8
    request 2 8R waiting behind:1
    > HURRY 2
    OK
    READY 2 8R

The line has the urgent requests first and then the ordinary ones, each oldest first, whichever was hurried first. An urgent request gets the motors first, and doesn't wait `behind` ordinary ones. This takes effect at once, but an opening or a shutting whose first motor has started is finished first, even if that seals the urgent request's aisle. Work that has to stop, as for a person or a SEAL, doesn't keep its turn. If an urgent request is blocked, others may overtake it as they would any blocked request.

Two of the vault's rules outrank a HURRY:
- **Nobody who asked first is sealed out.** An urgent SECURE still waits `behind` an older request for a face in its unsealed aisles, or an older SECURE whose floor has nowhere else to go.
- **A stream of urgent requests can't keep anyone waiting forever.** Once 500 later requests have been made urgent while a request waits, it's *overdue*, and takes its turn as if it were urgent.

## The protocol
A command is one line. Its reply is `OK …` or `ERR word` (src/refusal.stet explains each word), and a listing is `OK n` followed by n lines. A refused command changes nothing. The notices `READY id face` and `SECURED id` can arrive between any two replies.

| Command | What it does |
|-|-|
| `OPEN face` | Asks for a face, such as `3L`, and replies `OK id`. From its `READY`, the aisle is held open. |
| `SECURE first [last]` | Asks for these aisles to be shut and sealed, and replies `OK id`, or `ERR no_room` if every other aisle is sealed. With its `SECURED`, the request ends by itself. If it's canceled, it seals nothing. |
| `DONE id` | Ends or cancels one of this connection's requests. |
| `HURRY id` | Makes one of this connection's requests urgent, whether it's for a face or a section. Its errors are DONE's. If the request is ready or urgent already, nothing changes. |
| `GAPS` | Replies with every gap in millimeters, from aisle 0. |
| `REQUESTS` | Lists the requests that are ready, and then the others in their order in line. |
| `STATUS` | Lists each aisle, each carriage that's locked, broken or has its motor on, and the requests. |
| `SEAL first [last]`, `UNSEAL first [last]` | Seals or unseals these aisles. Only shut, unoccupied aisles can be sealed. A sealed section rolls as one. |
| `LOCK carriage`, `UNLOCK carriage` | Keeps a carriage in place, or frees it. |

These commands play the people and the machinery:

| Command | What happens |
|-|-|
| `ENTER aisle`, `LEAVE aisle` | Someone goes in or comes out. If nobody was counted in, LEAVE makes the count uncertain. |
| `DROP aisle`, `PICKUP aisle` | A box is dropped or picked up. |
| `GLITCH aisle`, `INSPECT aisle` | The head count becomes uncertain, or is confirmed. People who were counted still have to leave. |
| `BREAK carriage`, `REPAIR carriage` | A carriage breaks down or is repaired. |
| `TICK n` | From 1 to 1,000 ticks pass at once. |

A SECURE sends its section's floor to the nearest unsealed aisle on the left, on the right, or both, whichever moves the fewest carriages. In a tie, more goes to the left. That aisle may be in use, and may end up wider than 900 mm. Nothing moves while any aisle of the section is occupied, uncertain, held or has a box. A section that's already shut and clear is sealed at once, even while the motors are busy, unless they've started on work that would still part its carriages. It's then sealed as soon as that would stop no motor. A SECURE waits for older requests for faces in its unsealed aisles. It waits for a later one that has been hurried past it only if that aisle could be opened once all people leave and all holds end. The rest wait for it, with the exceptions in NOTES.md.

When several SECUREs between them name every unsealed aisle, one of them has to be left with `no_room` until someone unseals. It needn't be the latest, and its motors may have started.

A request is listed by its face, or as `secure:first-last`. It's `ready`, `opening`, `closing`, or `waiting` with its reasons:

| Reason | Meaning |
|-|-|
| `occupied:A`, `uncertain:A`, `box:A`, `held:A` | Aisle A is in the way, and mustn't narrow. |
| `locked:C`, `broken:C` | Carriage C is in the way. |
| `sealed:A` | The request's own aisle is sealed. |
| `no_room` | Every aisle outside the section is sealed. |
| `behind:ID` | That request, which is older or has been hurried, needs this aisle closed first, or will if this side is the first to clear. Or this aisle is open, and that request is for a face and waits only for the motors. For a SECURE, it's a request for a face in the section, or a SECURE whose floor has nowhere else to go. |
| `motors` | Another aisle is being opened, or another section shut. For a section that's shut already, the motors have started on work that would part its carriages. |

A face's obstacles are listed for the left side and then the right, nearest first, and only as far as the floor that is needed. Clearing one side may be enough. A section's are listed from left to right: all that's in its aisles and, only if every way of shutting is blocked by something else, what blocks each. Failing those, it gets the first that applies of `no_room`, `behind` and `motors`. It's `behind` another SECURE only when nothing else is keeping it.

**Send DONE for one aisle before you wait for another READY.** A client that waits for one READY while it holds another may wait forever, since its own hold may be what's in the way.

A connection may have 20 requests, and the vault 500, of both kinds together. They end when their connection does, but people and boxes stay. The server closes a connection after `ERR unknown`, and after `BYE idle`, `BYE too_long` (a line over 256 bytes), `BYE full` or `BYE shutdown`.

A connection gets `BYE idle` after ten minutes without a command, a READY or a SECURED. But while it has a request that's yet to be served, and holds no aisle, it may wait quietly for as long as that takes. **To keep an aisle, send a command such as `GAPS` every few minutes,** even while you're waiting for another request.

## What's proved
The proofs are about the controller (src/vault.stet and what it calls), for any sequence of changes. They stop short of the protocol and the clock. Below, a request is *served* when its READY or SECURED is due, and work is *obstructed* when a person, box, doubt, hold, lock, breakdown or new seal gets in its way.

**Safety**
- The gaps always add up to the same length, and none is negative.
- No carriage rolls toward an aisle that has a counted person, an uncertain count, a box or a hold. A sealed aisle stays shut, and a locked or broken carriage stays where it is.
- Whoever enters a gap is counted, and a dropped box, a glitch, a lock or a breakdown is always noted. If someone leaves an aisle where nobody was counted, its count becomes uncertain.
- A person, box, doubt, seal, lock or breakdown is forgotten only on the command that undoes it, at that place.
- A last safety check runs before each move, and the controller never trips it.
- A tick, a DONE, a HURRY and the end of a connection can't crash the controller.

**Motors**
- If any safe layout has an aisle open, the planner finds a plan, and no safe layout moves fewer carriages than that plan does.
- The same goes for shutting a clear section. Of the ways that move equally few, the plan is the one that sends most floor to the left.
- The motors move only that plan's carriages. "Fewest" is for the vault as it stands when the first motor starts, so work that's obstructed and planned again may move more in all.
- Once its first motor has started, work is never obstructed by a request's hold or a SECURE's seal.
- Unless it's obstructed or no longer wanted, an opening whose first motor has started keeps to its plan, takes at most 17 ticks more than it has carriages, and serves everyone who waited for that aisle.
- A shutting takes at most 35 ticks more than it has carriages, and runs only while nothing is in any aisle of its section. Once started, it goes on unless it's obstructed, canceled or would seal out an older request. The proof of that leaves out the moment when another request is served.
- At most one motor starts in a tick, and nothing starts or moves between ticks.

**Requests**
- A request for a real face or section is refused only at the limits above, or for `no_room`. It waits until it's served, and only its own client can end it.
- A request for a face is announced only while its aisle is fully open, and it stays that way until the request ends. An aisle is held just as long as it has a ready request.
- Nobody waits without a cause: something is in the way, the floor has nowhere to go, the motors are busy, or a request that's older or ahead in line has to go first.
- The rule for taking turns holds back a request for a face if one ahead of it in line needs that aisle closed. If the one ahead is waiting for people or holds, that's any aisle that could give it floor, with the carriages where they are. If the one ahead is for a face and waits only for the motors, it's any open aisle. Each READY follows this rule, counting the holds that were granted just before it, and goes to the first in line that's free to go. The rule has four exceptions, which NOTES.md spells out:
  - When an aisle is opened, everyone who's waiting for it is served, however late they asked.
  - A client that holds an aisle may ask for it again.
  - A request that's blocked by more than people and holds, such as a box or a broken carriage, keeps nobody out.
  - An urgent SECURE that has to let another request go first keeps out only later, ordinary ones.
- A blocked request has at least one obstacle listed, unless it's a SECURE with no room, and each one is really there.
- The other reasons are true too. `behind` names a request, older or ahead in line, that needs the aisle closed, may need that, waits only for the motors, or would be sealed out. `motors` means that the motors are working on something else, or would part a section that's shut already, and `no_room` that every other aisle is sealed.

**Hurrying**
- A HURRY is accepted just when its client has that request. One that's refused, or is for a request that's ready or urgent, changes nothing.
- A HURRY makes its own request urgent, and no other. It cancels none, moves no carriage and starts no motor.
- The line always has the urgent and overdue requests first and then the rest, each oldest first.

**Sealing**
- At the moment that a SECURE is served, every aisle that it named is shut and sealed, with no counted person, doubt, box or hold. Any client can unseal it after that, even before the notice is read.
- An aisle becomes sealed only by a SEAL that names it, or for a SECURE that names it and is served in the same change. So a SECURE seals all of its section or none of it, and nothing outside it.
- A SECURE, even an urgent one, never seals an aisle that an older request for a face is waiting for. A plain SEAL may.
- No SECURE is left waiting once its section is shut and clear, unless its seal would obstruct work that has started, or it would seal out an older request, or a visitor that's ahead of it in line and needs only people to leave and holds to end.

## What's only tested
Much of this is tested by long random sessions, against a model that knows only what clients see.
- That later requests can't keep an older OPEN or SECURE waiting forever, even if clients overlap and renew their requests, keep hurrying new ones, secure and unseal over and over, or are locked out, or if one of two aisles stays in use. NOTES.md has the exceptions.
- That the motors and the seals go in line order to those who are free, and that requests never wait for each other in a circle.
- That an urgent request gets the motors first, and that no answer changes if nobody sends HURRY.
- That the obstacles listed are just those that are in the way, that a section's reasons are just those above and in that order, and that a plan counts as obstructed only when it is.
- That the clock ticks every 250 ms, that each READY and SECURED reaches its client, that a connection is closed as idle just when it should be, and that its requests end with it.
- Which aisle a face is in, the other refusals, the reading and wording of the protocol's lines, and that no command crashes its connection.

## The code
- **rail** has the layout and the interlock, and **conditions** has what's known of one aisle or carriage.
- **planner** picks the carriages that open an aisle, and **shutting** those that shut a section. **motors** moves them, and **obstacles** explains a wait.
- **requests** decides who goes next, and **vault** ties these together. None of them waits or reads a clock. src/proofs/ has their lemmas and helper terms.
- **state** shares the vault and runs the clock. **talk** handles a connection, with **protocol** and **report**.
