# reshuffle

A library for a container terminal's crane controller, which is written in Rust. It plans the moves
that dig a container out of the yard's stacks, and keeps boxes that are due soon from being buried.
Given stacking rules, it puts each box only where it may stand, and given a carry, it keeps them
near the dig. It sends each move to the crane with a deadline. If one fails, it asks the crane
what's really in the yard, and plans again from that.

## Try it
Build the crate, and run the demo, which serves four trucks with a simulated crane:

    stet release reshuffle.stet --lib rust -o dist/rust
    cargo run --manifest-path hosts/rust/Cargo.toml

hosts/rust/src/lib.rs is a small controller to start from. In your own, add
`stet_reshuffle = { path = "…/dist/rust" }` to the dependencies.

```rust
use stet_reshuffle::{fetch, stet, Crane, Ending, Options, Pickup, Reach};

async fn serve_truck(crane: &impl Crane) -> Result<(), stet::CallError> {
    let reach = Reach { first_bay: 0, last_bay: 9, first_row: 0, last_row: 5 };
    let mut pickup = Pickup::with_defaults("A".into(), reach);
    pickup.due.insert("E".into(), std::time::SystemTime::now()); // E's truck is here too.

    // With `None` for the yard, the crane is asked for it first.
    let report = fetch(&pickup, None, &Options::default(), crane).await?;
    match report.ending {
        Ending::Delivered(id) => println!("{id} delivered, with {} rehandles", report.rehandles),
        Ending::Undelivered(reason) => println!("not delivered: {reason}"),
    }
    Ok(())
}
```

| Function | What it does |
|-|-|
| `fetch` | Carries out a pickup. Its report has the container or the reason it wasn't delivered, every move and how it ended, the count of rehandles, the yard as it was left, if that's known, and any boxes that failed moves left in the wrong place |
| `plan` | Returns the moves, and sends nothing to the crane |
| `find_flaw` | Says why a yard state would be rejected |

By default a move gets 5 minutes, a survey gets 1 minute, and a pickup may replan 5 times. `Options`
changes those.

## Stacking rules
With no rules, any box may go on any stack. To give some, for `plan` or for `fetch`, set the
pickup's `rules`. The sample controller has a field of the same name.

```rust
use stet_reshuffle::{BoxRule, Length, Pickup, Slot, SlotRule, StackingRules};

fn describe(pickup: &mut Pickup) {
    let reefer = BoxRule { length: Length::Feet40, is_reefer: true, is_dangerous: false };
    let powered = SlotRule { length: Length::Feet40, has_power: true, is_approved: false };

    let mut rules = StackingRules::default();
    rules.boxes.insert("R".into(), reefer);
    rules.slots.insert(Slot { bay: 2, row: 0 }, powered);
    pickup.rules = Some(rules);
}
```

A stack suits a box if its slot takes that length (20, 40 or 45 feet), has power if it's a reefer,
and is approved if it's dangerous goods. Describe every box and slot in reach, and keep that up to
date as boxes arrive. A stack takes nothing if its slot isn't described, or if it holds a box that's
undescribed or isn't of the slot's length. Empty rules are still rules.

Every box in the way gets a stack that suits it. Any carry comes next, then sparing boxes that are
due soon, and then each box takes the slot with the fewest facilities that it doesn't need. There
are two more refusals, which come after the others:

| Refusal | It names |
|-|-|
| `NotInRules` | The topmost box in the way that isn't described |
| `NoSuitableStack` | The first box, going down, that can't be placed along with all those above it |

**Weights aren't covered, and nor are the distances between classes of dangerous goods.**

### Boxes that a failed move leaves in the wrong place
A crane that can't finish a move may set the box down anywhere, such as a reefer where there's no
power. **Check the report's `misplaced`, even after a delivery.** It has the id and slot of each box
whose move failed, and that the report's yard shows on a stack that doesn't suit it, unless it began
the pickup there. Each is listed once, in order of first failure.

An empty list doesn't mean that all is well:
- It's empty with no stacking rules, and when the report has no yard, as after a failed survey or
  `CalledOff`. A pickup that's dropped or aborted has no list at all.
- It only covers that pickup's failed moves. No later report lists the box for being left there, and
  none lists a box that was already in the wrong place, or that another crane put there.
- The library doesn't move a listed box to a better place, and the pickup ends as it would have.

## Keeping rehandles near the dig
With no carry, a box in the way may go anywhere in reach. To keep it within some number of bays of
the wanted container's stack, for `plan` or for `fetch`, set the pickup's `carry`. The sample
controller has a field of the same name.

```rust
fn keep_near(pickup: &mut stet_reshuffle::Pickup) {
    pickup.carry = Some(2); // A dig in bay 7 uses bays 5 to 9, in any row that's in reach.
}
```

A carry of 0 means the same bay. It comes before sparing boxes and saving facilities, and doesn't
widen the reach. Each replan measures it from where the survey shows the container.

**A carry never turns a truck away, so it isn't a hard limit.** If the stacks within it can't take
every box, because they're full, don't suit the box, were found blocked or are in a troubled bay, as
few boxes as possible go beyond it. Those go as few bays beyond it as possible, in total, even if
that buries a booked box or uses a facility. To keep the crane out of a bay, narrow the reach.

## Troubled bays
Once two moves to stacks in one bay have failed, for any reason but `SpreaderWontLock`, that
pickup's later plans put no box in that bay, even if it's the dig's own. That comes before the
carry. It has limits:

- If the boxes in the way can't all be placed on unblocked stacks outside the troubled bays, no bay
  is left out of that plan, not even one of several. One slot may then still get every try.
- It takes two failures to find each bay, so three troubled bays can use up the default replans.
- The next pickup remembers none of it, and makes the same two tries. With the default options, two
  timeouts take ten minutes. If you know that a bay is closed, narrow the reach, or have the survey
  give its stacks a limit of what they hold.

## Your side
Implement the trait `Crane`, and run one pickup at a time on each crane.

- `perform` makes a move, and answers `Done`, `Failed`, or `CalledOff` to end the pickup, as after
  an operator's stop. `TimedOut` and `Canceled` both count as a timeout, which leads to a new plan.
  Keep answering `CalledOff` for as long as the stop lasts, since a move that has timed out can't be
  answered. Don't block the thread, or the deadline can't end the wait.
- The crane mustn't start a move after its deadline. It should fail one whose container isn't the
  one on top, or whose stack is full, since a yard that you pass to `fetch` is trusted until a move
  fails.
- `survey` reports the yard. It mustn't do so while an earlier move could still change it, even one
  from a pickup that was dropped.
- `move_ended` is told how each move ended. If you drop the future, or one of your methods returns
  `Err`, there's no report, and this is your record. So return a crane's trouble as `Failed`.

**Begin each pickup with a survey,** by passing `None` for the yard, as the sample controller does.
Only pass the last report's yard if nothing can have arrived, left or moved since. The library can't
see a box that's not in it, so it could put a 40-foot box on a 20-foot one, or bury a booked one.

If a move between stacks fails, and the survey shows its box in no stack, the pickup ends as
`ContainerMissing`, with that box's id. It may have fallen, so have someone look before you start
another pickup. A stale yard of yours that lists a box which had already left stops the pickup in
the same way, since the library can't tell the two apart. A new pickup goes on with the job.

**A pickup can end before it has looked for that box:** its survey may fail, or it may be called
off, dropped or aborted. Your controller then has to remember the box, as the sample one does:

1. In `move_ended`, keep the box's id if it's a failed move between stacks. Forget it at any other.
2. Give the id that you've kept as each pickup's `look_for`. That pickup begins with a survey, even
   if you pass a yard. If the box is in no stack, it makes no move, and ends as `ContainerMissing`.
3. Forget it when a report has a yard, since the box has then been seen or named.

The sample keeps the id in memory only. Save yours if it has to outlast a restart.

## Other limits
- Burials are counted by the boxes that are put on top, and not by the booked boxes underneath. So
  a plan may cover more booked boxes than it has to, though it takes no more rehandles.
- In a block that's 9 high or more, the search can settle for a burial that another plan would
  spare. So it can when the stacks in reach, times the boxes in the way, come to over two million.
- No box is moved twice. One that spares a booking may take the only clear place for a later box,
  and if that box's other slots stay blocked, the truck is turned away.

## What's proved
These hold for every input, and are about the yard state that the library was given or last
surveyed, and the stacking rules that it was given. Nothing can show that those match the real yard.
What's said of the report is about pickups that return one. The crane's answer only counts if it
comes before the library stops waiting. The proofs take Stet's own library on trust, and don't cover
any Rust.

Plans:
- Every planned move lifts the top container of a stack. None raises a stack above its limit, or
  touches one that's out of reach.
- A plan ends with the wanted container going to the truck. It has one move for each box above that
  container, and no others, which is the fewest possible.
- A plan is refused only for a reason that's true, such as too little room in reach.
- With stacking rules, every box is put on a stack that suits it. None is put above a box of another
  length, even one that the same plan put there.
- A plan is refused for want of a suitable stack only if there's no way to give one to every box in
  the way, however deep the dig is. Both refusals that come from the rules name the box that the
  table above says, and neither is given to a pickup with no rules.
- A plan takes as few boxes beyond the carry as possible, however deep the dig is, and so none if
  they can all stay within it. It also takes them as few bays beyond it as possible, in total. A
  replan does the same, among the stacks that it doesn't leave out as blocked or in a troubled bay.
- A carry is never the reason for a refusal.
- A yard state is found flawed exactly when it has a container in two places, a stack over its
  limit or a slot listed twice, and no plan is made from such a state. The container or slot that
  the flaw names is really at fault.

Within one pickup (the next remembers nothing of it):
- The crane gets only the latest plan's moves, in order. After a failure it gets none until there's
  been a new survey, and the next plan is made from that survey, with the same reach, stacking rules
  and carry.
- It gets no move once it has answered `CalledOff`, and a pickup makes no more than `max_replans`
  fresh attempts after its first.
- If a move between stacks fails, and an accepted survey doesn't show its box, the crane gets no
  more moves. The report names that box as missing, whatever other reason is true.
- A pickup with a `look_for` makes no move until a survey has shown that box, and names it as
  missing if its first survey is accepted and doesn't. No box is called missing otherwise. That the
  sample controller remembers which box to look for is only tested.
- Once the crane has answered `SlotBlocked` for a slot, a plan only uses it as a last resort: when
  the unblocked stacks, and the slots whose latest block is older, can't give every box in the way a
  suitable place.
- Once two moves to a bay have failed, other than by `SpreaderWontLock`, a plan puts no box there,
  if the unblocked stacks outside all such bays can give every box in the way a suitable place.
- Neither blocked slots nor troubled bays ever cause a refusal for want of room, or of a suitable
  stack. They can still use up the replans.
- The deadline that's sent with a move is `move_time` after the clock's reading. That the library
  stops waiting then is only tested.
- The library's code doesn't panic.

Reports:
- The report lists every move that was issued, and each was passed to `move_ended` once. A move is
  confirmed exactly when the crane answered `Done`, and the container is called delivered exactly
  when its move to the truck was confirmed.
- The count of rehandles is the number of moves between stacks that the crane answered `Done` to.
- The report's yard is the latest survey, or your own yard if there was none, with the moves that
  were confirmed since then. It never leaves out a move that was issued, since a failed one has to
  be followed by a survey. It has no flaw, and doesn't hold a container that was delivered.
- That yard is missing only when the pickup was canceled, a survey failed, or yours was flawed.
- `misplaced` has just the boxes that are described above, once each, and is empty if the report has
  no yard. Their order is only tested.
- A pickup gives up only for a reason that's true. For one, `too_many_failures` means that its
  replans were used up. For `survey_rejected` and `survey_timed_out`, it's only proved that the
  survey ended that way. That a sound survey which comes in time is accepted is only tested.

Each survey is checked for flaws at run time, as it arrives, and one with a flaw is never accepted.

## What's only tested
- The choice of stacks. Plans and replans are compared with trying every placement in small yards,
  and plans with an exact solver in blocks of 20 bays and 6 rows, 5 or 6 high, and with a known
  answer among up to 3,000 stacks, up to 8 high. The search's effort is limited, so it isn't sure to
  find the best in every yard.
- With stacking rules, the same comparisons, in blocks up to 8 high, and that a box takes the fewest
  facilities that it can. A dig of 8 among 3,000 stacks is planned in about a hundredth of a second.
- With a carry, the same comparisons in small yards and in blocks up to 8 high. Also that, when the
  stacks within it can take every box, the choice is the same as if there were no others, and that
  a tie gives the higher box the shorter way.
- That a plan chooses among the stacks of troubled bays as usual, when it can't leave them all out.
- That a move or a survey is given up on when its time is over, that an order which may still be on
  its way is waited out, and the default options.
- That a pickup with enough replans gets past slots that stay blocked, if the others have room.
  With stacking rules, they have to suit the boxes that are still in the way, and a box that has
  been moved may have taken the only clear place for a later one.
- Whether a move with no proper answer is called `timed_out` or `garbled`, and which reason is given
  when several are true and no box is missing.
- That `move_ended` is called even if the pickup is dropped or aborted.
- That the sample controller never moves the crane between losing a box and naming it or seeing it
  again, and that each of its pickups goes by a fresh survey. Both are tried in drawn shifts.
- Whole pickups with lost, late and slow messages, and the Rust controller. Its largest tests dig
  out a stack of 255 in a yard of 100,000 containers. That takes about a quarter of a second, or
  about a second with 20 replans for blocked slots, or with 10 and stacking rules.
