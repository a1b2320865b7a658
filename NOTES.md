# Notes

## Rules that must always hold
1. Whether an aisle is being opened or a section shut, nothing closes in on me or on a box that I dropped. If the head count is uncertain, it's as if I were inside.
2. The gaps always add up to the same length, and no carriage runs into another.
3. A sealed section stays shut, whatever anyone asks for, until it's unsealed.
4. A locked or broken carriage never moves.
5. Once I'm told that my aisle is ready, it stays fully open until my request ends. It never narrows, however wide it is.
6. An aisle is opened, or a section shut, by moving as few carriages as possible.
7. No two motors start at the same moment.
8. When I'm told `SECURED`, every aisle that I named is shut and sealed, with nobody and no box inside. A SECURE seals all of its section or none of it, and nothing outside it.
9. If I have to wait, I'm told what for. Later requests can't keep me waiting forever, unless mine is one of several SECUREs that between them name every unsealed aisle.
10. Nobody behind me in line gets an aisle that I'm waiting to close, however many requests are freed at once. The exceptions are under "A face's turn".
11. A SECURE never seals an aisle that an older request for a face is waiting for, or the last aisle that could take an older SECURE's floor.
12. Only the connection that made a request can hurry it. HURRY cancels nobody's request, and no carriage moves until the next tick.
13. If I hold no aisle, waiting quietly never ends my request.

## Other rules
A *visitor* is a request for a face. It's *locked out* if its aisle couldn't be opened even if all people left and all holds ended. A box or an uncertain count is taken to stay.

### The motors
- The motors open one aisle or shut one section at a time. Once the first motor has started, that's finished before a request that has been hurried, or an older one that has become possible. Work that has to stop, as for a person or a SEAL, doesn't keep its turn.
- A plan is made afresh until its first motor starts, and then it's kept, even if a shorter way clears. Rule 6 is judged at that moment, and again if something gets in the way.
- If two plans for an opening move equally few carriages, the one that takes its floor from further left wins.
- A section's floor goes to the nearest unsealed aisle on the left, on the right, or both. In a tie, more goes to the left. That aisle may be in use, and may end up wider than 900 mm.
- Nothing moves for a section while any of its aisles is occupied, uncertain or held, or has a box.
- If nobody wants an aisle opened or a section shut any more, the motors stop where they are.
- A sealed section rolls as one block, so that it doesn't cut the vault in two. Locking one of its carriages keeps it in place, and so does an uncertain count in it.
- The ticks of a TICK command count as separate moments for rule 7.

### The line
- HURRY takes effect at once, and changes nothing if the request is ready or urgent already. Its errors are DONE's.
- Once 500 later requests have been hurried while it waits, a request is *overdue*, and takes its turn as the urgent ones do. That's the smallest number that lets all the rest of a full vault go first.

### A face's turn
- A visitor waits `behind` a request that's ahead of it in line and needs its aisle closed. If that one is waiting for people or holds on both sides, it needs the floor on both sides.
- While a visitor waits only for the motors, one that's behind it in line waits `behind` it if it would otherwise be served at once, even for an aisle that another client holds. A request that's `opening`, or a SECURE that waits for the motors, has no such effect.
- There are four exceptions:
  - When an aisle is opened, every request that's waiting for it is served, however recent, in their order in line.
  - A client that holds an aisle gets either face of it at once, whoever is waiting. But such a repeat earns no further one ahead of a request that was already waiting when the repeat was made, unless the further one is hurried past it.
  - A request that's blocked by more than people and holds, such as a box or a broken carriage, keeps no visitor waiting, even if it's urgent.
  - An urgent SECURE that *gives way* keeps only later, ordinary requests out of its section. It gives way while it has to let an ordinary request or another SECURE go first, or requests could wait for each other in a circle. It also does so while its section is clear and it waits for an urgent visitor who's locked out, if an ordinary request that a HURRY has passed is waiting, or that one could starve.
- A visitor may take floor that a blocked request ahead of it will need. If that leaves a box or someone who stays in the blocked one's way, it waits for that too.

### A SECURE's turn
- A SECURE is refused with `no_room` if every other aisle is sealed. One that's canceled seals nothing.
- Even an urgent SECURE waits `behind` an older request that rule 11 protects, whatever that one is waiting for. If that comes about while its section is closing, through an UNSEAL or another's seal, the motors stop. Rule 11 doesn't hold back a SEAL.
- An ordinary SECURE also waits for a later, urgent visitor to one of its unsealed aisles, unless that visitor is locked out or the shutting's first motor has started. In those cases it seals its section, and the visitor waits with `sealed:A`.
- A SECURE that's `behind` another request still keeps later ones out of its section, unless it gives way, even if that request is waiting for a repair.
- A SECURE may seal the aisle that one ahead of it would have sent its floor to, if there's another. That one then has more carriages to move, and may have to wait for one that's locked or broken.
- SECUREs for the very same section share the motors, and are all `closing`.
- A section is sealed as soon as it's shut and clear, whatever shut it, even while the motors are busy. But while work that has started would still part its carriages, its SECURE waits with `motors`, even if it's urgent or older. A SEAL doesn't wait: those motors stop, and their work is planned again.

### The reasons for a wait
- A face's obstacles are listed for the left side and then the right, nearest first, and only as far as the floor that's needed. Clearing one side may be enough.
- A section's obstacles are listed from left to right. They're all that's in its aisles and, only if every way of shutting is blocked by something else, what blocks each. Failing those, it gets the first that applies of `no_room`, `behind` a visitor, `motors`, and `behind` another SECURE.

### People and connections
- A person or a box can get into any gap that isn't 0, however narrow.
- There's no sign-in. Any client may unseal or unlock, even before a `SECURED` has been read.
- A client that takes over 30 seconds to finish a line gets `BYE idle`.
- A line may end with a carriage return before its line feed. A blank line gets `ERR unknown`, like any other that isn't a command.
