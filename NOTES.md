# Notes

## Rules that must always hold
1. The crane is only ever told to lift the top container of a stack.
2. No move raises a stack above its height limit, or lifts or places a box outside the crane's
   reach.
3. A yard state that shows one container in two places, or a stack taller than its limit, is
   rejected, and no move is planned from it.
4. Every move that's issued ends as confirmed or reported failed. None is silently dropped.
5. After a move fails, the crane gets no other until it has reported the yard's actual state, and
   the new plan comes from that state alone.
6. A container is reported as delivered only if the crane confirmed its move to the truck.
7. A plan moves no box that it doesn't have to.
8. A pickup is never refused for want of room when there is room, or for want of a place when the
   boxes in the way can all be given suitable stacks in reach. That holds however deep the dig is,
   whichever slots were blocked, and whichever bays are troubled.
9. Once an accepted survey doesn't show the box whose move between stacks just failed, the crane
   gets no further move in that pickup, and the report names that box. The same goes for a pickup's
   `look_for` and its first survey, and no box is called missing otherwise. The controller in
   hosts/rust keeps this from one pickup to the next, even after one that was called off, dropped or
   aborted: it never moves the crane after losing a box between stacks, until it has named that box
   or seen it again. The pickup after the one that names it goes on.
10. A report's yard takes in every move that was issued, or else is left out, since a caller may
    plan its next pickup from it.
11. With stacking rules, the crane is never told to put a box on a stack that doesn't suit it, in
    the first plan or in a replan. A stack suits a box if its slot takes that length, has power if
    it's a reefer, and is approved if it's dangerous goods. It suits none if its slot isn't
    described, or if it holds a box that's undescribed or isn't of the slot's length.
12. A blocked slot is never used while the unblocked stacks, and the slots whose latest block is
    older, have room enough, even if those are in a troubled bay. That's judged as each plan is
    made, for all the boxes in the way. With stacking rules, it means that each of them can be given
    a stack that suits it.
13. Each plan takes as few boxes beyond the carry, and takes them as few bays beyond it in total, as
    the stacks that it may use allow, however deep the dig is. Those are the ones in reach, less the
    blocked slots and troubled bays that it leaves out. So no box goes beyond it just to spare a
    booked box, save a facility or win a tie.

## Other rules
Choosing stacks:
- Ids are compared exactly as they're spelled. A height limit is at most 255.
- "Due soon" has no cut-off. A box counts as buried when one that's due later, or isn't booked, is
  put above it. The box that's due soonest is protected first, even if that buries several that are
  due later.
- A box doesn't bury one that's due at the same time. A booking that's overdue is the most urgent.
- Facilities are saved a box at a time, from the top down, and not over the whole dig. So a plain
  box may take a slot with power, and leave a reefer below it to one that's also approved.
- A booking may decide which box goes beyond the carry, or which goes farther. Where neither that
  nor the facilities do, the higher box stays within it, or gets the shorter way beyond it.
- After the facilities and that, of stacks that bury nothing, a box goes on the one whose soonest
  pickup is closest to its own. Ties go to the lower stack, then the nearer. That gives way where it
  spares a later burial.
- The search for the best stacks does a fixed amount of work, some milliseconds' worth. A dig of 8
  or more boxes may get only the best found by then. A wide reach doesn't use that work up, short of
  README.md's limit.

Stacking rules:
- Entries for boxes or slots that aren't in the yard are ignored, and the wanted container and its
  slot needn't be described.
- A box that already stands in the wrong place doesn't make the yard flawed, and is only moved if
  it's in the way. A reefer or dangerous goods in the wrong slot doesn't close that stack.
- Too little room is counted without the stacking rules. An undescribed box is refused before one
  that has no suitable stack. A replan can end in any of these refusals.
- For the report's misplaced boxes, a box began the pickup where the caller's yard shows it, or the
  first survey if the pickup began with one. A box that isn't described suits no stack, so that goes
  for the wanted container too, if its move to the truck fails and leaves it on another stack.

Failures:
- When a plan needs blocked slots, they count as free one at a time, until there's enough, and the
  one whose latest block is the oldest comes first. The rest stay out of that plan. A slot takes its
  turn even if it suits none of the boxes, and one that counts as free is chosen like any other.
- Two failed moves make a bay troubled, whichever boxes and rows they were for. A move to the truck
  doesn't count.
- A move that succeeds erases neither a slot's block nor a bay's failures. Each replan works out
  afresh what it can leave out, and there's no pause between tries.
- Replans are counted over the whole pickup. So by default six failures end it, even if each move
  worked at its second try.
- A move that timed out isn't counted as a rehandle, even if the crane made it.
- If a move's answer is garbled, or is a timeout that comes early, the pickup waits for that move's
  deadline before it surveys, since the order may still reach the crane.
- If the move to the truck fails, and the survey doesn't show the container, the pickup ends as
  `delivery_unconfirmed`, for a person to look into. If there's no survey to go by, the reason says
  that, and the failed move to the truck is the last one in the report.
- A missing box comes before any other reason that an accepted survey could give, and that survey is
  the report's yard. A box that's in any listed stack, in reach or not, isn't missing.
- A survey that's rejected, unavailable or late ends the pickup, and isn't asked for again.
- If the caller's own yard state allows no plan, the pickup ends without a survey.
- The controller in hosts/rust drops a container's booking once its delivery is confirmed. It never
  changes its stacking rules by itself.
