# Notes

## Open questions
SPEC.md is a short brief, so these were decided here. The owner may want them otherwise.
- **May a client renew its hold for as long as it likes?** Not while an older request waits for that floor, or rule 6 would be false. Once it holds the aisle only by repeats that it made during that wait, its next OPEN there is `behind` the older request. If it waits for that READY before it sends DONE, both wait. The alternative is to refuse that OPEN with an error.
- **May a later request take floor that a blocked one will need?** It may, for an aisle that the older one isn't waiting to close. If that aisle has a box in it, or someone who stays, the floor is stuck there, and the older request now waits for that too. The alternative is to make the later request wait, perhaps for as long as the older one does.
- **Should a plan change when a shorter way clears?** It does until its first motor starts, and not after that, even if turning back would move fewer carriages in all. "As few as possible" in rule 6 is judged at that moment, and again if something gets in the way. The alternative is to stop the motors and start again, which leaves narrow gaps behind, and lets someone who steps in and out delay an opening again and again.
- **Should the vault survive a restart?** It doesn't. The people and the shelves are simulated together, so a restart begins a new simulation, with no seals or locks. A controller of real shelves would have to save those, and start with every head count uncertain.
- **Who may unseal or unlock?** Any client. There's no sign-in, so the server listens only on the loopback address.
- **Does asking for a sealed face break the seal?** No. The request waits until someone unseals that aisle.
- **May a sealed section roll?** Yes, as one block, so that it doesn't cut the vault in two. Lock one of its carriages to keep it in place.

## Rules that must always hold
1. An aisle never closes in on me or on a box that I dropped. If the head count is uncertain, it's as if I were inside.
2. The gaps always add up to the same length, and no carriage runs into another.
3. A sealed section stays shut, whatever anyone asks for, until it's unsealed.
4. A locked or broken carriage never moves.
5. Once I'm told that my aisle is ready, it stays fully open until my request ends.
6. My aisle is opened by moving as few carriages as possible. If I have to wait, I'm told what for, and later requests can't keep me waiting forever.
7. No two motors start at the same moment.

## Other rules
- One aisle is opened at a time. Once its first motor has started, it's finished before an older request that has become possible.
- The ticks of a TICK command count as separate moments for rule 7, though they pass at once. TICK works while the clock is running too.
- If two plans move equally few carriages, the one that takes its floor from further left wins.
- If nobody wants an aisle any more while it's opening, the motors stop where they are.
- A person or a box can get into any gap that isn't 0, however narrow.
- A request may overtake an older one, but not for an aisle that the older one is waiting to close. If the older one is waiting for people or holds on both sides, that's the floor on both sides. A request that waits for anything but people and holds keeps nobody waiting.
- A client that holds an aisle gets either face of it at once, whoever is waiting. But such a repeat earns no further one ahead of a request that was already waiting when the repeat was made.
- When an aisle opens, every request that's waiting for it is served, however recent.
- A client that takes over 30 seconds to finish a line gets `BYE idle`, and its requests end.
