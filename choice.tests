// The choice of stacks, from the yard and the bookings all the way to the crane's moves.
import random
import ./burials { best_of_every_placement, burials_of }
import ./crane { Crane }
import ./fake_crane { FakeCrane }
import ./planner { Pickup, plan }
import ./reshuffle { Options, fetch }
import ./sketches { bays, random_block, random_pickup, random_yard, yard_of }
import ./yard { Slot, Stack, Yard }

with Crane = FakeCrane { yard: yard_of(0, []), reach: bays(0, 0) }

// Half of these are crowded and deep, and the rest have uneven limits and stacks out of reach.
fn small_yard(edit rng: random.Rng) -> (Yard, Pickup) {
  if rng.below(2) == 0 { return random_block(edit rng, 2, 2, 5) }
  yard = random_yard(edit rng)
  (yard, random_pickup(edit rng))
}

test "no other placement buries less than a plan does" (seed: u32) {
  var rng = random.new(seed)
  for _ in 0..10 {
    (yard, pickup) = small_yard(edit rng)
    best = best_of_every_placement(yard, pickup) else continue
    expect burials_of(plan(yard, pickup), yard, pickup) == best
  }
}

test "nor than a replan does, in the surveyed yard and without the blocked slots" (seed: u32) {
  var rng = random.new(seed)
  for _ in 0..5 {
    (believed, _) = random_block(edit rng, 3, 2, 4)
    (actual, pickup) = random_block(edit rng, 3, 2, 4)
    if best_of_every_placement(believed, pickup) is none { continue }

    failures = 1 + rng.below(2)
    is_blocked = rng.below(2) == 0
    (Crane.yard, Crane.reach) = (actual, pickup.reach)
    Crane.script =
      List.filled(failures, :refuse(if is_blocked { :slot_blocked } else { :spreader_wont_lock }))
    moves = fetch(pickup, believed, Options {}).moves.map(record => record.issued)

    var blocked = List<Slot>()
    for move in moves.first_items(failures) {
      if is_blocked and move.to is :stack(slot) { blocked.push(slot) }
    }

    best =
      best_of_every_placement(actual, pickup, blocked) else best_of_every_placement(actual, pickup)
    if best is none { continue }
    expect burials_of(moves[failures..], actual, pickup) == best
  }
}

// Orders the stacks as NOTES.md does, for a box that buries nothing in them. The lowest is best.
fn rank(stack: Stack, from: Slot, pickup: Pickup) -> (Int, Int, Int) {
  soonest = stack.containers.filter_map(id => pickup.due.get(id)).min()
  (
    if soonest is some(due) { due.seconds() } else { Int.max_value() },
    stack.containers.size,
    (Int(stack.slot.bay) - from.bay).abs() + (Int(stack.slot.row) - from.row).abs(),
  )
}

test "a lone box goes by the closest pickup, then the lower stack, then the nearer" (seed: u32) {
  var rng = random.new(seed)
  for _ in 0..10 {
    (yard, deep) = random_block(edit rng, 4, 3, 3)
    source = yard.stacks.first_where(stack => stack.containers.has(deep.container))
      else panic("the container is in the block")

    // With few bookings, and only two times, there are many ties.
    var due = Map<Text, Moment>()
    for id, _ in deep.due {
      if rng.below(4) == 0 { due[id] = Moment.from_seconds(1 + rng.below(2)) }
    }

    due[source.containers[2]] = Moment.from_seconds(0)
    pickup = Pickup { container: source.containers[1], reach: deep.reach, due }
    open = yard.stacks.filter(stack => stack.containers.size < stack.height_limit)
    best = open.map(stack => rank(stack, source.slot, pickup)).min() else continue

    move = plan(yard, pickup)[0]
    expect open.any(
      stack => move.to == :stack(stack.slot) and rank(stack, source.slot, pickup) == best
    )
  }
}
