# Reviews
The owner has since settled the twelve points below. 1 to 3, 7 to 9 and 11 were mended, and the rest
stay as they behave. README.md and NOTES.md give those as limits.

## 2027-01-07, at fcd3cab
**No bug found.** The release build was called from Rust, by callers that aren't committed.

### What was tried
- About 295,000 small plans with many ties, with and without stacking rules and a carry. Each box's
  stack was compared with an exact solver and the tie-breaks in NOTES.md, and all agreed.
- About 105,000 digs with 6 to 8 boxes in the way, among up to 84 stacks, against that solver. All
  agreed. Then yards that were bred to use up the search's effort, which led to point 5 below.
- About 165,000 pickups with a carry, half with stacking rules, and a crane that finds slots
  blocked, fails moves that it has made, and loses boxes. Every report's yard matched the real one.
- A crane that hangs, blocks the thread, panics, returns `Err` or calls the library back. A future
  that's dropped, or moved to another thread, and 3,000 pickups at once on one thread.
- Odd ids, bookings from before 1970 to the year 9999, time limits from a microsecond up, 20,000
  replans, and the largest yards in README.md, which take about as long as it says.

### For the owner to decide
These keep to README.md and NOTES.md, but could hurt a user. The stacks are in bays 0, 1, 2… of row
0, each listed from the ground up, with a limit of 3, and A is wanted.

1. **A fallen box goes unnamed if the survey fails too.** In [A B] [] [D], B's move fails and B is
   lost. If the survey is unavailable or rejected, the pickup ends for that reason. The sample
   controller's next pickup then surveys [A] [] [D] and delivers A, and B is never called missing.
   It's the same after `CalledOff`. Should the controller look for that box before it goes on?
2. **The sample controller's remembered yard can get around the stacking rules.** After a pickup it
   remembers [A B] [] [D], where every slot takes 40 feet. Someone then leaves T, of 20 feet, in bay
   1, and it's added to the rules. The crane is told to put the 40-foot B on T. README.md only asks
   the crane to refuse a wrong top box or a full stack. Should a pickup with rules survey first?
3. **A box that goes beyond the carry may cross the whole block just for a lower stack** (open
   questions 1 and 2). Take 20 bays and a carry of 1. Bay 0 is [A B], bay 1 is full, bays 2 to 18
   have one box each, bay 19 is empty, and nothing is booked. B goes to bay 19, though bay 2 would
   bury nothing. It also does if bay 1 is empty, and is found blocked once. The ticket was about
   saving this travel. Should the nearest bay win there?
4. **A booking can decide which box goes beyond the carry** (open question 2). In [A B C] [D E] [],
   with a carry of 1, B goes beyond it. If B and then D are booked, C goes instead. Only one box
   goes either way, but read box by box, the ticket's "never just to spare a booked box" forbids it.
5. **The search can settle for a needless burial in a block that's 9 high.** NOTES.md only expects
   that of "a very deep dig". With a limit of 9, the boxes in the way are due at 96, 5, 11, 78, 61,
   86, 81 and 81, from the top. The other stacks, as soonest booking/room, are 56/1 79/1 27/6 21/3
   61/1 8/1 19/1 36/7 15/1 59/1 14/3 40/1 12/7 13/5 36/2. The plan buries boxes due at 36, 40, 56,
   59 and 79, where another plan spares the last. That yard was bred for it. At 10 high, 7 of 5,672
   drawn digs fell short, all with a carry. None was found at 8 high or less, even by breeding.
6. **A truck can be turned away to spare one booking.** In [A R B] [] [] [D], R is a reefer and D is
   booked. Bays 1 and 2 have power and a limit of 1, and bay 2 stays blocked. B takes bay 1, R is
   sent to bay 2 six times, and the pickup ends as `too_many_failures`. The last ticket settled
   this, so it's listed only as a reminder.

## 2027-01-07, a second look, at 7c5ff84
**No bug found.** This looked where the review above didn't, again from Rust against the release.

### What was tried
- The ticket's "same answers as today", against a build of 0b01fad, from before the carry. 24,000
  plans and 8,000 faulty pickups, up to 40 high, matched it with no carry and with 4,000,000,000.
- About 24,000 digs with 5 to 7 boxes in the way, against trying every placement with all the
  tie-breaks in NOTES.md. Each was also mirrored to the last bays, with its bookings moved to around
  1970 and a stack added out of reach. All agreed.
- 72,000 pickups through the sample controller, in shifts with boxes arriving. All were delivered,
  with about a fifth fewer rehandles than always taking the lowest stack.
- A million pickups in one process, three in five of them dropped or aborted, then 30,000 on threads
  of their own, and 16 threads at once. Memory, threads and open files didn't build up.
- `move_ended` returning `Err` at each move, a pickup that's polled late or by a new waker, threads
  with 32 KB of stack, the largest options, and 100,000 long ids that are nearly alike.

### For the owner to decide
These go on from the six above, and the yards are written in the same way.

7. **One blocked bay can turn the same truck away again and again.** Take 3 bays of 6 rows. [A B] is
   in bay 0, the other stacks of bays 0 and 1 have one box each, and bay 2 is empty but blocked, as
   by a parked vehicle. B is sent to each row of bay 2, and the pickup ends as `too_many_failures`,
   with 11 clear stacks untried. Each new pickup makes the same six moves, since it remembers no
   block. Should the controller remember blocks, or a replan prefer another bay?
8. **So can one slot where moves time out.** In [A B] [] [], every move to bay 1 times out. B is
   sent there six times, which is half an hour by default, and never to bay 2. The next pickup does
   the same. Only `SlotBlocked` is held against a slot. Should a repeated failure be too?
9. **A failed move can leave a reefer without power, and nothing says so.** In [A R] [] [], R is a
   reefer, and only bay 2 has power. Bay 2 is blocked, so the crane sets R down in bay 1, and the
   survey shows that. The pickup ends with A delivered, and only the report's yard shows where R is.
   NOTES.md allows a box in the wrong place. Should the report name one that its move left there?
10. **Burials are counted by the boxes put on top, and not by the booked boxes underneath.** In
    [A B C] [D] [X E], D and then E are booked. C goes on E and B on D, though putting both on D
    would spare E. In [A B] [D E] [X F], with D, E and F due together, B buries D and E, and not F
    alone. Neither takes more rehandles, but NOTES.md's "bury the least" can be read the other way.
11. **The remembered yard of point 2 can also bury a booked box, with no stacking rules.** The
    controller remembers [A B] [] []. N then arrives in bay 1, and is booked. B is put on N, though
    bay 2 is empty.
12. **"A wide reach doesn't use that work up", in NOTES.md, has a limit,** though no real crane's
    reach comes near it. With a limit of 9, the boxes in the way are due at 50, 60, 59, 6, 5, 4, 3
    and 2, from the top. Three stacks, as soonest booking/room, are 70/2 80/1 10/8, and the rest are
    closed. Among 250,000 other stacks nothing is buried. Among 250,001, the box due at 50 is.
