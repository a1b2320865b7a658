# Notes

## Rules that must always hold
1. An aisle never closes in on me or on a box that I dropped. If the head count is uncertain, it's as if I were inside.
2. The gaps always add up to the same length, and no carriage runs into another.
3. A sealed section stays shut, whatever anyone asks for, until it's unsealed.
4. A locked or broken carriage never moves.
5. Once I'm told that my aisle is ready, it stays fully open until my request ends.
6. My aisle is opened by moving as few carriages as possible. If I have to wait, I'm told what for, and later requests can't keep me waiting forever.
7. No two motors start at the same moment.
8. When I'm told `SECURED`, every aisle that I named is shut and sealed, with nobody and no box inside. A SECURE seals all of its section or none of it, and nothing outside it.
9. Shutting never closes in on a person, a box, an uncertain count or a held aisle.
10. A section is shut by moving as few carriages as possible.
11. A SECURE never seals an aisle that an older request for a face is waiting for, or the last aisle that could take an older SECURE's floor. Later requests can't keep it waiting forever, unless it's one of several SECUREs that between them name every unsealed aisle.
12. Only the connection that made a request can hurry it.
13. HURRY cancels nobody's request, and no carriage moves until the next tick.
14. If nobody sends HURRY, every answer is as it would be without that command.
15. If I hold no aisle, waiting quietly never ends my request.
16. Nobody behind me in line gets an aisle that I'm waiting to close, however many requests are freed at once. README.md lists the exceptions.

## Other rules
- The motors open one aisle or shut one section at a time. Once the first motor has started, that's finished before a request that has been hurried, or an older one that has become possible. Such a shutting seals its section even if a later request for a face in it is hurried, and that request then waits with `sealed:A`.
- A plan is made afresh until its first motor starts, and then it's kept, even if a shorter way clears. "As few as possible" in rules 6 and 10 is judged at that moment, and again if something gets in the way.
- The ticks of a TICK command count as separate moments for rule 7, though they pass at once. TICK works while the clock is running too.
- If two plans for an opening move equally few carriages, the one that takes its floor from further left wins.
- If nobody wants an aisle opened or a section shut any more, the motors stop where they are.
- A person or a box can get into any gap that isn't 0, however narrow.
- A held aisle never narrows, however wide it is. So one hold on an aisle of 1,800 mm takes up the room for two.
- A request may overtake one that's ahead of it in line, but not for an aisle that that one is waiting to close. If it's waiting for people or holds on both sides, that's the floor on both sides. A request that's blocked by anything but people and holds keeps no request for a face waiting.
- While a request for a face waits only for the motors, one that's behind it in line waits `behind` it if it would otherwise be served at once, even for an aisle that another client holds. That goes too when one command frees them all. A holder's repeat is still served, and so is everyone who's waiting for an aisle that has just been opened. A request that's `opening`, or a SECURE that waits for the motors, has no such effect.
- A request may take floor that a blocked one ahead of it will need. If that leaves a box or someone who stays in the blocked one's way, it waits for that too.
- A later SECURE may not seal the last aisle that could take an older one's floor. When it could otherwise go ahead, it waits `behind` the older, whatever that one is waiting for, even if its own motors have started.
- A SECURE may seal the aisle that one ahead of it would have sent its floor to, if there's another. That one then has more carriages to move, and may have to wait for one that's locked or broken.
- A later visitor may get into a section ahead of its SECURE in the ways that README.md lists.
- A SECURE that's `behind` another request keeps later ones out of its section, even if that request is waiting for a repair. An urgent SECURE has the exceptions below.
- A SECURE waits `behind` an older request for one of its unsealed faces, whatever that request is waiting for. Until its first motor starts, an ordinary SECURE waits for a later, urgent one too, but only if that aisle could be opened were all people to leave and all holds to end. A box or an uncertain count is taken to stay. Otherwise it goes ahead, and the visitor waits with `sealed:A`.
- An urgent SECURE is listed first, but still waits `behind` an older request for one of its unsealed faces, or an older SECURE that it would leave with no room.
- Once 500 later requests have been hurried while it waits, a request is *overdue*, and takes its turn as the urgent ones do. That's the smallest number that lets all the rest of a full vault go first.
- While an urgent SECURE has to let an ordinary request or another SECURE go first, it keeps only later, ordinary requests out of its section. Otherwise requests could wait for each other in a circle. It does the same while its section is clear and it waits `behind` an urgent visitor who needs more than people to leave and holds to end, if an ordinary request that a HURRY has passed is waiting. Otherwise those later requests could keep the ordinary one waiting until the carriages are unlocked.
- A client that holds an aisle gets either face of it at once, whoever is waiting. But such a repeat earns no further one ahead of a request that was already waiting when the repeat was made. That further OPEN waits `behind` the older request, unless it's hurried past it.
- When an aisle is opened for a request, every request that's waiting for it is served, however recent, in their order in line.
- SECUREs for the very same section share the motors, and are all `closing`.
- If an aisle of a closing section is unsealed while an older request waits for it, the motors stop, and the SECURE waits `behind` that request.
- A section is sealed as soon as it's shut and clear, whatever shut it. But while an opening or a shutting whose first motor has started would still part its carriages, its SECURE waits with `motors`, even if it's urgent or older. A SEAL doesn't wait: those motors stop, and their work is planned again.
- Asking for a sealed face doesn't break the seal. The request waits until someone unseals that aisle.
- A sealed section rolls as one block, so that it doesn't cut the vault in two. Locking one of its carriages keeps it in place, and so does an uncertain count in it.
- Any client may unseal or unlock. There's no sign-in, so the server listens only on the loopback address.
- A restart begins a new simulation, with no seals or locks.
- A client that takes over 30 seconds to finish a line gets `BYE idle`, and its requests end.
- A blank line, or one that isn't a command, gets `ERR unknown` and closes the connection, even if it has requests.
