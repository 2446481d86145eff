// The choice of stacks, from the yard and the bookings all the way to the crane's moves.
import random
import ./crane { Crane }
import ./fake_crane { FakeCrane }
import ./moves { Move, Reach, yard_after }
import ./planner { Pickup, plan }
import ./reshuffle { Options, fetch }
import ./sketches {
  bays, plain_rules, random_block, random_pickup, random_rules, random_yard, yard_of,
}
import ./slow_model {
  bays_beyond_carry, best_of_every_placement, best_stack_by_stack, burials_of, expected_refusal,
  is_within_carry, may_stand, score_of, slots_left_out,
}
import ./yard { Slot, Stack, Yard }

with Crane = FakeCrane { yard: yard_of(0, []), reach: bays(0, 0) }

// Half of these are crowded and deep, and the rest have uneven limits and stacks out of reach.
fn small_yard(edit rng: random.Rng) -> (Yard, Pickup) {
  if rng.below(2) == 0 { return random_block(edit rng, 2, 2, 5) }
  yard = random_yard(edit rng)
  (yard, random_pickup(edit rng))
}

test "no other placement buries less than a plan does" (seed: u32) {
  var rng = random.new(seed)
  for _ in 0..10 {
    (yard, pickup) = small_yard(edit rng)
    best = best_of_every_placement(yard, pickup) else continue
    expect score_of(plan(yard, pickup), yard, pickup) == best
  }
}

test "nor than a replan does, in the surveyed yard and less the slots left out" (seed: u32) {
  has_rules = each(false, true)
  has_carry = each(false, true)
  var rng = random.new(seed)
  for _ in 0..5 {
    (believed, _) = random_block(edit rng, 3, 2, 4)
    var (actual, pickup) = random_block(edit rng, 3, 2, 4)
    if has_rules { pickup.rules = random_rules(edit rng, actual) }
    if has_carry { pickup.carry = u32(rng.below(2)) }
    if best_of_every_placement(believed, pickup) is none { continue }

    failures = 1 + rng.below(5)
    is_blocked = rng.below(2) == 0
    (Crane.yard, Crane.reach, Crane.rules) = (actual, pickup.reach, pickup.rules)
    Crane.script =
      List.filled(failures, :refuse(if is_blocked { :slot_blocked } else { :spreader_wont_lock }))
    records = fetch(pickup, believed, Options {}).moves
    moves = records.map(record => record.issued)

    left_out = slots_left_out(actual, pickup, records.first_items(failures))
    best = best_of_every_placement(actual, pickup, left_out) else continue
    expect score_of(moves[failures..], actual, pickup) == best
    for slot in left_out {
      expect not moves[failures..].any(move => move.to == :stack(slot))
    }
  }
}

// Orders the stacks as NOTES.md does, for a box that buries nothing in them. The lowest is best.
fn rank(stack: Stack, from: Slot, pickup: Pickup) -> (Int, Int, Int) {
  soonest = stack.containers.filter_map(id => pickup.due.get(id)).min()
  (
    if soonest is some(due) { due.seconds() } else { Int.max_value() },
    stack.containers.size,
    (Int(stack.slot.bay) - from.bay).abs() + (Int(stack.slot.row) - from.row).abs(),
  )
}

test "a lone box goes by the closest pickup, then the lower stack, then the nearer" (seed: u32) {
  var rng = random.new(seed)
  for _ in 0..10 {
    (yard, deep) = random_block(edit rng, 4, 3, 3)
    source = yard.stacks.first_where(stack => stack.containers.has(deep.container))
      else panic("the container is in the block")

    // With few bookings, and only two times, there are many ties.
    var due = Map<Text, Moment>()
    for id, _ in deep.due {
      if rng.below(4) == 0 { due[id] = Moment.from_seconds(1 + rng.below(2)) }
    }

    due[source.containers[2]] = Moment.from_seconds(0)
    pickup = Pickup { container: source.containers[1], reach: deep.reach, due }
    open = yard.stacks.filter(stack => stack.containers.size < stack.height_limit)
    best = open.map(stack => rank(stack, source.slot, pickup)).min() else continue

    move = plan(yard, pickup)[0]
    expect open.any(
      stack => move.to == :stack(stack.slot) and rank(stack, source.slot, pickup) == best
    )
  }
}

// Fails if a box that buries nothing had a stack of better rank, which would have cost nothing.
fn expect_no_needless_detour(yard: Yard, pickup: Pickup) {
  moves = plan(yard, pickup)
  for i, move in moves {
    now = yard_after(yard, moves[..i])
    chosen = now.stacks.first_where(stack => move.to == :stack(stack.slot)) else continue
    if not burials_of([move], now, pickup).is_empty() { continue }

    for stack in now.stacks {
      if stack.slot == move.from or stack.containers.size == stack.height_limit { continue }
      if rank(stack, move.from, pickup) >= rank(chosen, move.from, pickup) { continue }
      other = Move { ..move, to: :stack(stack.slot) }
      if not burials_of([other], now, pickup).is_empty() { continue }
      expect best_stack_by_stack(yard_after(now, [other]), pickup)?.burials
        != burials_of(moves[i..], now, pickup)
    }
  }
}

test "in a deeper dig, that order only gives way where it spares a later burial" (seed: u32) {
  var rng = random.new(seed)
  for _ in 0..10 {
    (yard, pickup) = random_block(edit rng, 3, 2, 5)
    if best_stack_by_stack(yard, pickup) is not none { expect_no_needless_detour(yard, pickup) }
  }
}

test "the two ways of finding the best placement agree" (seed: u32) {
  var rng = random.new(seed)
  for _ in 0..10 {
    var (yard, pickup) = small_yard(edit rng)
    expect best_stack_by_stack(yard, pickup) == best_of_every_placement(yard, pickup)
    pickup.rules = random_rules(edit rng, yard)
    expect best_stack_by_stack(yard, pickup) == best_of_every_placement(yard, pickup)
    pickup.carry = u32(rng.below(2))
    expect best_stack_by_stack(yard, pickup) == best_of_every_placement(yard, pickup)
  }
}

fn expect_the_best_in_a_block(seed: u32, height_limit: u8) {
  var rng = random.new(seed)
  (yard, pickup) = random_block(edit rng, 20, 6, height_limit)
  expect score_of(plan(yard, pickup), yard, pickup) == best_stack_by_stack(yard, pickup)
}

test "a plan is the best there is in a block of 20 bays and 6 rows, 5 or 6 high" (seed: u32) {
  expect_the_best_in_a_block(seed, each(5, 6))
}

// These need long searches, and the two that are 9 high need an effort of over 100,000. If
// `random_block` changes, lower `search_effort` to find new ones.
test "and in the hardest such blocks that are known" {
  (seed, height_limit) = each((354, 5), (8423, 5), (1074, 6), (36651, 6), (196, 9), (933, 9))
  expect_the_best_in_a_block(u32(seed), u8(height_limit))
}

test "the search goes on until it has undone a bad first choice in such a block" {
  // Each stack has room for one box, and has one that's due in the first two hours.
  var stacks = List<Stack>(), due = Map<Text, Moment>()
  for at in 0..120 {
    slot = Slot { bay: u32(at / 6), row: u32(at % 6) }
    containers = List.filled_by(4, tier => "{at}-{tier}")
    stacks.push(Stack { slot, height_limit: 5, containers })
    due["{at}-0"] = Moment.from_seconds(60 * at)
  }

  // E is due after all of those. On its own it would go on the one stack that has no booking, but
  // D, C and B would then bury it there, and one of them would bury another box too.
  stacks[0].containers = ["A", "B", "C", "D", "E"]
  stacks[1].containers = ["F", "G"]
  due["E"] = Moment.from_seconds(60 * 200)

  yard = Yard { stacks }
  pickup = Pickup { container: "A", reach: Reach { ..bays(0, 19), last_row: 5 }, due }
  expect plan(yard, pickup).map(move => move.to) == [
    :stack(stacks[119].slot),
    :stack(stacks[1].slot),
    :stack(stacks[1].slot),
    :stack(stacks[1].slot),
    :truck,
  ]
}

test "in a block of 60 bays and 10 rows, no box is buried when none has to be" {
  // Most stacks have room, and have a box that's due in the first ten hours.
  var stacks = List<Stack>(), due = Map<Text, Moment>()
  for at in 0..600 {
    slot = Slot { bay: u32(at / 10), row: u32(at % 10) }
    containers = List.filled_by(1 + at % 5, tier => "{at}-{tier}")
    stacks.push(Stack { slot, height_limit: 6, containers })
    due["{at}-0"] = Moment.from_seconds(60 * at)
  }

  // The boxes in the way are due later than those, and only three stacks are safe for them. F, E
  // and D have to share the one that has G.
  stacks[0].containers = ["A", "B", "C", "D", "E", "F"]
  stacks[1].containers = ["G", "G2", "G3"]
  stacks[2].containers = ["H", "H2", "H3", "H4", "H5"]
  stacks[3].containers = ["I", "I2", "I3", "I4", "I5"]
  for order, id in "D E F B H C G I".words().list() {
    due[id] = Moment.from_seconds(60 * (1000 + order))
  }

  yard = Yard { stacks }
  pickup = Pickup { container: "A", reach: Reach { ..bays(0, 59), last_row: 9 }, due }
  expect burials_of(plan(yard, pickup), yard, pickup) == []
}

// Adds stacks that have room, and each have a box that's due before any in the block. Burying one
// of those is worse than anything that could happen in the block, so the best plan stays the same.
fn add_urgent_stacks(edit rng: random.Rng, edit yard: Yard, edit pickup: Pickup, count: Int) {
  for at in 0..count {
    id = "urgent-{at}"
    slot = Slot { bay: pickup.reach.last_bay + 1 + u32(at), row: 0 }
    yard.stacks.push(Stack { slot, height_limit: u8(2 + rng.below(5)), containers: [id] })
    pickup.due[id] = Moment.from_seconds(-1 - rng.below(1_000_000))
  }

  pickup.reach.last_bay += u32(count)
  rng.shuffle(edit yard.stacks)
}

test "a plan is as good however many more stacks are in reach" (seed: u32) {
  var rng = random.new(seed)
  var (yard, pickup) = random_block(edit rng, 3, 2, u8(4 + rng.below(5)))
  best = best_stack_by_stack(yard, pickup) else return

  add_urgent_stacks(edit rng, edit yard, edit pickup, rng.below(3000))
  expect score_of(plan(yard, pickup), yard, pickup) == best
}

test "with stacking rules, a plan buries the least, or the right box is refused" (seed: u32) {
  var rng = random.new(seed)
  for _ in 0..10 {
    var (yard, pickup) = if rng.below(2) == 0 {
      small_yard(edit rng)
    } else {
      random_block(edit rng, 4, 2, 5)
    }

    pickup.rules = random_rules(edit rng, yard)
    moves = plan(yard, pickup) catch refusal {
      if refusal is :not_in_yard | :out_of_reach(_) { continue }
      expect refusal == expected_refusal(yard, pickup)
      continue
    }

    expect score_of(moves, yard, pickup) == best_of_every_placement(yard, pickup)
  }
}

fn facilities_of(stack: Stack, pickup: Pickup) -> Int {
  slot = pickup.rules?.slots.get(stack.slot) else panic("it suits a box, so it's described")
  Int(slot.has_power) + Int(slot.is_approved)
}

test "a box only takes more facilities where fewer would bury more, or strand a box" (seed: u32) {
  var rng = random.new(seed)
  for _ in 0..5 {
    var (yard, pickup) = random_block(edit rng, 4, 3, 5)
    pickup.rules = random_rules(edit rng, yard)
    if best_stack_by_stack(yard, pickup) is none { continue }

    moves = plan(yard, pickup)
    for i, move in moves {
      now = yard_after(yard, moves[..i])
      chosen = now.stacks.first_where(stack => move.to == :stack(stack.slot)) else continue
      expect may_stand(move.container, chosen, pickup.rules)

      for stack in now.stacks {
        if stack.slot == move.from or stack.containers.size == stack.height_limit { continue }
        if not may_stand(move.container, stack, pickup.rules) { continue }
        if facilities_of(stack, pickup) >= facilities_of(chosen, pickup) { continue }
        other = Move { ..move, to: :stack(stack.slot) }
        later = best_stack_by_stack(yard_after(now, [other]), pickup) else continue
        expect (burials_of([other], now, pickup) + later.burials).sorted()
          != burials_of(moves[i..], now, pickup)
      }
    }
  }
}

test "with stacking rules, a plan is the best there is in a block up to 8 high" (seed: u32) {
  var rng = random.new(seed)
  var (yard, pickup) = random_block(edit rng, 20, 6, u8(5 + rng.below(4)))
  pickup.rules = random_rules(edit rng, yard)
  best = best_stack_by_stack(yard, pickup) else return
  expect score_of(plan(yard, pickup), yard, pickup) == best
}

test "with stacking rules too, a plan is as good however many stacks are in reach" (seed: u32) {
  var rng = random.new(seed)
  var (yard, pickup) = random_block(edit rng, 6, 3, u8(4 + rng.below(5)))
  var rules = random_rules(edit rng, yard)
  best = best_stack_by_stack(yard, Pickup { ..pickup, rules }) else return

  // The new stacks get rules of their own, and the block keeps those that it had.
  add_urgent_stacks(edit rng, edit yard, edit pickup, rng.below(3000))
  added = random_rules(edit rng, Yard { stacks: yard.stacks.filter(stack => stack.slot.bay >= 6) })
  for id, rule in added.boxes { rules.boxes[id] = rule }
  for slot, rule in added.slots { rules.slots[slot] = rule }
  pickup.rules = rules
  expect score_of(plan(yard, pickup), yard, pickup) == best
}

test "rules that make every box and slot alike change no plan" (seed: u32) {
  var rng = random.new(seed)
  (yard, pickup) = random_block(edit rng, 10, 6, 6)
  expect plan(yard, Pickup { ..pickup, rules: plain_rules(yard) }) == plan(yard, pickup)
}

// Gives a pickup a carry of up to 2 bays, and half the time stacking rules.
fn with_carry(edit rng: random.Rng, yard: Yard, pickup: Pickup) -> Pickup {
  rules = if rng.below(2) == 0 { some(random_rules(edit rng, yard)) } else { none }
  Pickup { ..pickup, rules, carry: u32(rng.below(3)) }
}

test "a plan goes the least beyond the carry, and then buries the least" (seed: u32) {
  var rng = random.new(seed)
  for _ in 0..10 {
    var (yard, pickup) = if rng.below(2) == 0 {
      small_yard(edit rng)
    } else {
      random_block(edit rng, 4, 2, 5)
    }

    pickup = with_carry(edit rng, yard, pickup)
    moves = plan(yard, pickup) catch refusal {
      if refusal is :not_in_yard | :out_of_reach(_) { continue }
      expect refusal == expected_refusal(yard, Pickup { ..pickup, carry: none })
      continue
    }

    expect score_of(moves, yard, pickup) == best_of_every_placement(yard, pickup)
  }
}

fn expect_the_best_with_a_carry(seed: u32) {
  var rng = random.new(seed)
  var (yard, pickup) = random_block(edit rng, 20, 1 + rng.below(6), u8(5 + rng.below(4)))
  pickup = with_carry(edit rng, yard, pickup)
  best = best_stack_by_stack(yard, pickup) else return
  expect score_of(plan(yard, pickup), yard, pickup) == best
}

test "with a carry, a plan is the best there is in a block up to 8 high" (seed: u32) {
  expect_the_best_with_a_carry(seed)
}

test "however deep the dig, no box goes beyond the carry and leaves a nearer place unused" (
  seed: u32,
) {
  var rng = random.new(seed)
  var (yard, pickup) = random_block(edit rng, 20, 1 + rng.below(3), u8(2 + rng.below(40)))
  pickup = with_carry(edit rng, yard, pickup)
  moves = plan(yard, pickup) catch _ {
    expect plan(yard, Pickup { ..pickup, carry: none }) fails _
    return
  }

  left = yard_after(yard, moves)
  for move in moves {
    :stack(to) = move.to else continue
    gone = bays_beyond_carry(to, move.from, pickup)
    for stack in left.stacks {
      if stack.slot == move.from or bays_beyond_carry(stack.slot, move.from, pickup) >= gone {
        continue
      }

      expect stack.containers.size == stack.height_limit
        or not may_stand(move.container, stack, pickup.rules)
    }
  }
}

fn expect_stacks_beyond_to_change_nothing(seed: u32) {
  var rng = random.new(seed)
  var (yard, pickup) = random_block(edit rng, 12, 4, u8(2 + rng.below(11)))
  pickup = with_carry(edit rng, yard, pickup)
  source = yard.stacks.first_where(stack => stack.containers.has(pickup.container))
    else panic("the container is in the block")

  within = yard.stacks.filter(stack => is_within_carry(stack.slot, source.slot, pickup))
  moves = plan(Yard { stacks: within }, Pickup { ..pickup, carry: none }) catch _ { return }
  expect plan(yard, pickup) == moves
}

test "if the stacks within the carry will do, the plan is as if there were no others" (seed: u32) {
  expect_stacks_beyond_to_change_nothing(seed)
}

// In these, the search runs out of effort if it tries more stacks beyond the carry than it needs
// to.
test "and both hold in the hardest digs with a carry that are known" {
  expect_the_best_with_a_carry(1_112_861_514)
  expect_stacks_beyond_to_change_nothing(769)
}
