# reshuffle

At a container terminal, a truck often comes for a container that's buried under other boxes. This
library digs it out, for a crane controller that's written in Rust. It plans the fewest moves, and
tries not to bury the boxes whose trucks are due soon. It then sends each move to the crane with a
deadline. If one fails, it asks the crane what's really in the yard, and plans again from that.

Serving one truck is a *pickup*. A stack stands in a *slot*, which has a bay and a row. Moving a box
to another stack is a *rehandle*, and the crane's account of the yard is a *survey*.

## Try it
These commands build the crate, and run one pickup with a simulated crane:

    stet release reshuffle.stet --lib rust -o dist/rust
    cargo run --manifest-path hosts/rust/Cargo.toml --example first_pickup

The program is hosts/rust/examples/first_pickup.rs:

```rust
use controller::simulated::SimulatedCrane;
use stet_reshuffle::{fetch, stet, Ending, Options, Pickup, Reach, Slot, Stack, Yard};

fn stack(bay: u32, from_the_ground_up: &[&str]) -> Stack {
    Stack {
        slot: Slot { bay, row: 0 },
        height_limit: 3,
        containers: from_the_ground_up.iter().map(|id| id.to_string()).collect(),
    }
}

fn main() -> Result<(), stet::CallError> {
    let stacks = vec![stack(0, &["A", "B"]), stack(1, &["C"]), stack(2, &["D"])];
    let crane = SimulatedCrane::new(Yard { stacks }, []);

    // A truck has come for A, which is under B. C's truck is due too, so C shouldn't be buried.
    let reach = Reach {
        first_bay: 0,
        last_bay: 2,
        first_row: 0,
        last_row: 0,
    };
    let mut pickup = Pickup::with_defaults("A".into(), reach);
    pickup.due.insert("C".into(), std::time::SystemTime::now());

    // With `None` for the yard, the crane is asked for it first. Async code can await this call.
    let report = stet::block_on(fetch(&pickup, None, &Options::default(), &crane))?;
    for record in &report.moves {
        println!("{}: {:?}", record.issued, record.outcome);
    }

    match report.ending {
        Ending::Delivered(id) => println!("Delivered {id}. Rehandles: {}", report.rehandles),
        Ending::Undelivered(reason) => println!("Not delivered: {reason}"),
    }

    Ok(())
}
```

It prints:

```text
B from bay 0 row 0 to bay 2 row 0: Confirmed
A from bay 0 row 0 to the truck: Confirmed
Delivered A. Rehandles: 1
```

Without `--example first_pickup`, the same command runs a longer demo, in which some moves fail.
That uses the sample controller in hosts/rust/src/lib.rs, which you can start from. In your own
crate, add `stet_reshuffle = { path = "…/dist/rust" }` to the dependencies. The library has three
functions:

- `fetch` carries out a pickup. Its report has the container or the reason it wasn't delivered,
  every move and how it ended, the count of rehandles, the yard as it was left, if that's known, and
  any boxes that failed moves left in the wrong place.
- `plan` returns the moves, and sends nothing to the crane.
- `find_flaw` says why a yard state would be rejected.

By default a move gets 5 minutes, a survey gets 1 minute, and a pickup may replan 5 times. `Options`
changes those.

## What every controller must do
Implement the trait `Crane`, and run one pickup at a time on each crane.

- `perform` makes a move, and answers `Done`, `Failed`, or `CalledOff` to end the pickup, as after
  an operator's stop. `TimedOut` and `Canceled` both count as a timeout, which leads to a new plan.
  Keep answering `CalledOff` for as long as the stop lasts, since a move that has timed out can't be
  answered. Don't block the thread, or the deadline can't end the wait.
- The crane mustn't start a move after its deadline. It should fail one whose container isn't the
  one on top, or whose stack is full, since a yard that you pass to `fetch` is trusted until a move
  fails. Only the crane can refuse to overfill a stack that has grown since.
- `survey` reports the yard. It mustn't do so while an earlier move could still change it, even one
  from a pickup that was dropped or aborted. The next pickup doesn't know of that order, so the
  crane has to withdraw it, or hold back the survey.
- `move_ended` is told how each move ended. If you drop the future, or one of your methods returns
  `Err`, there's no report, and this is your record. So return a crane's trouble as `Failed`.

**Begin each pickup with a survey,** by passing `None` for the yard, as the sample controller does.
Only pass the last report's yard if nothing can have arrived, left or moved since. The library can't
see a box that's not in it, so it could put a 40-foot box on a 20-foot one, or bury a booked one.

If a move between stacks fails, and the survey shows its box in no stack, the pickup ends as
`ContainerMissing`, with that box's id. It may have fallen, so have someone look before you start
another pickup. A stale yard of yours that lists a box which had already left stops the pickup in
the same way, since the library can't tell the two apart. A new pickup goes on with the job.

**A pickup can end before it has looked for that box:** its survey may fail, or it may be called
off, dropped or aborted. Your controller then has to remember the box, as the sample one does:

1. In `move_ended`, keep the box's id if it's a failed move between stacks. Forget it at any other.
2. Give the id that you've kept as each pickup's `look_for`. That pickup begins with a survey, even
   if you pass a yard. If the box is in no stack, it makes no move, and ends as `ContainerMissing`.
3. Forget it when a report has a yard, since the box has then been seen or named.

The sample keeps the id in memory only. Save yours if it has to outlast a restart.

## Blocked slots and troubled bays
Once the crane has answered `SlotBlocked` for a slot, that pickup only uses it as a last resort. The
next pickup doesn't remember the block.

A bay is *troubled* once two moves to its stacks have failed, for any reason but `SpreaderWontLock`.
That pickup's later plans put no box in that bay, even if it's the dig's own, or is within a carry
(see below). This has limits:

- If the boxes in the way can't all be placed on unblocked stacks outside the troubled bays, no bay
  is left out of that plan, not even one of several. One slot may then still get every try.
- It takes two failures to find each bay, so three troubled bays can use up the default replans.
- The next pickup remembers none of it, and makes the same two tries. With the default options, two
  timeouts take ten minutes. If you know that a bay is closed, narrow the reach, or have the survey
  give its stacks a limit of what they hold.

## Optional: stacking rules
With no rules, any box may go on any stack. To give some, for `plan` or for `fetch`, set the
pickup's `rules`. The sample controller has a field of the same name.

```rust
use stet_reshuffle::{BoxRule, Length, Pickup, Slot, SlotRule, StackingRules};

fn describe(pickup: &mut Pickup) {
    let reefer = BoxRule { length: Length::Feet40, is_reefer: true, is_dangerous: false };
    let powered = SlotRule { length: Length::Feet40, has_power: true, is_approved: false };

    let mut rules = StackingRules::default();
    rules.boxes.insert("R".into(), reefer);
    rules.slots.insert(Slot { bay: 2, row: 0 }, powered);
    pickup.rules = Some(rules);
}
```

A stack suits a box if its slot takes that length (20, 40 or 45 feet), has power if it's a reefer,
and is approved if it's dangerous goods. Describe every box and slot in reach, and keep that up to
date as boxes arrive. A stack takes nothing if its slot isn't described, or if it holds a box that's
undescribed or isn't of the slot's length. Empty rules are still rules.

Every box in the way gets a stack that suits it. Any carry comes next, then sparing boxes that are
due soon, and then each box takes the slot with the fewest facilities (power, approval) that it
doesn't need. There are two more refusals, which come after the others:

| Refusal | It names |
|-|-|
| `NotInRules` | The topmost box in the way that isn't described |
| `NoSuitableStack` | The first box, going down, that can't be placed along with all those above it |

**Weights aren't covered, and nor are the distances between classes of dangerous goods.**

### Boxes that a failed move leaves in the wrong place
A crane that can't finish a move may set the box down anywhere, such as a reefer where there's no
power. **Check the report's `misplaced`, even after a delivery.** It has the id and slot of each box
whose move failed, and that the report's yard shows on a stack that doesn't suit it, unless it began
the pickup there. Each is listed once, in order of first failure.

An empty list doesn't mean that all is well:
- It's empty with no stacking rules, and when the report has no yard, as after a failed survey or
  `CalledOff`. A pickup that's dropped or aborted has no list at all.
- It only covers that pickup's failed moves. No later report lists the box for being left there, and
  none lists a box that was already in the wrong place, or that another crane put there.
- The library doesn't move a listed box to a better place, and the pickup ends as it would have.

## Optional: keeping rehandles near the dig
A *carry* is how many bays from the wanted container's stack a box in the way may go. With none, it
may go anywhere in reach. To give one, for `plan` or for `fetch`, set the pickup's `carry`. The
sample controller has a field of the same name.

```rust
fn keep_near(pickup: &mut stet_reshuffle::Pickup) {
    pickup.carry = Some(2); // A dig in bay 7 uses bays 5 to 9, in any row that's in reach.
}
```

A carry of 0 means the same bay. It comes before sparing boxes and saving facilities, and doesn't
widen the reach. Each replan measures it from where the survey shows the container.

**A carry never turns a truck away, so it isn't a hard limit.** If the stacks within it can't take
every box, because they're full, don't suit the box, were found blocked or are in a troubled bay, as
few boxes as possible go beyond it. Those go as few bays beyond it as possible, in total, even if
that buries a booked box or uses a facility. To keep the crane out of a bay, narrow the reach.

## Other limits
- Burials are counted by the boxes that are put on top, once each, and not by the booked boxes
  underneath. So a plan may cover more booked boxes than it has to, though it takes no more
  rehandles.
- The search's effort is limited, so it isn't sure to find the best stacks. In a block that's 9 high
  or more, it can settle for a burial that another plan would spare. So it can when the stacks in
  reach, times the boxes in the way, come to over two million.
- No box is moved twice. One that spares a booking may take the only clear place for a later box,
  and if that box's other slots stay blocked, the pickup ends as `TooManyFailures`.

## What's proved
These hold for every input. They're about the yard state that the library was given or last
surveyed, and the stacking rules that it was given, and nothing can show that those match the real
yard. What's said of the report is about pickups that return one. The crane's answer only counts if
it comes before the library stops waiting. The proofs take Stet's own library on trust, and don't
cover any Rust.

- Every planned move lifts the top container of a stack. None raises a stack above its limit,
  touches one that's out of reach, or puts a box on one that doesn't suit it.
- A plan has one move for each box in the way, which is the fewest possible, and then takes the
  container to the truck.
- A plan takes as few boxes beyond the carry, and as few bays beyond it in total, as the stacks that
  it doesn't leave out allow.
- A plan only uses a blocked slot or a troubled bay when the boxes in the way can't all be placed
  without the blocked slots and the troubled bays. A blocked slot is only used if those whose latest
  block is older aren't enough either. Blocks, troubled bays and carries never cause a refusal,
  though failed moves can still use up the replans.
- A plan is refused, and a pickup gives up, only for a reason that's true. For a survey that's
  rejected or late, it's only proved that it ended that way.
- No plan is made from a yard state with a container in two places, a stack over its limit or a slot
  listed twice, and `find_flaw` finds just those. Each survey is checked for them at run time, as it
  arrives.
- After a failure, the crane gets no move until there's been a new survey, and the next plan is made
  from that. A pickup sends no move after `CalledOff`, and replans at most `max_replans` times.
- If an accepted survey doesn't show the box whose move between stacks just failed, the crane gets
  no more moves in that pickup, and the report names the box. The same goes for a `look_for` and the
  first survey.
- The report lists every move that was issued, and each was passed to `move_ended` once. A move is
  confirmed exactly when the crane answered `Done`. Only confirmed moves count as rehandles or as
  the delivery.
- The report's yard is the latest survey, or else your own yard, with the moves that were confirmed
  since. It's left out only when the pickup was canceled, a survey failed, or yours was flawed.
- `misplaced` has just the boxes that are described above.
- The library's code doesn't panic.

## What's only tested
- The choice of stacks, by bookings, facilities and ties, is compared with exact solvers in blocks
  up to 6 high, or 8 with stacking rules or a carry, and with known answers among up to 3,000
  stacks.
- Tests show that the library stops waiting when a move's or a survey's time is over, waits out an
  order that may still be on its way, and accepts a sound survey that comes in time.
- They show that a pickup with enough replans gets past slots that stay blocked, if the others have
  suitable room for the boxes that are still in the way.
- They check the order of `misplaced`, whether a move is called timed out or garbled, and which
  reason is given when several are true.
- Whole pickups are tried with lost, late and slow messages, and `move_ended` is seen to be called
  even if the pickup is dropped or aborted.
- The sample controller is tried in random shifts. Each of its pickups goes by a fresh survey, and
  it never moves the crane between losing a box and naming it or seeing it again.
- A dig of 8 among 3,000 stacks is planned in about a hundredth of a second. Digging out a stack of
  255 among 100,000 containers takes about a quarter of a second, or about a second with 20 replans.

To check all of this, run `stet prove --thorough`, and then `stet test --thorough --scripts`.
