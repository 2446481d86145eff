// Short ways to write yards, moves and stacking rules in tests, and to draw them at random.
import random
import ./capacity { Kind, Length }
import ./moves { Move, Reach }
import ./planner { Pickup }
import ./rules { BoxRule, SlotRule, StackingRules }
import ./yard { Slot, Stack, Yard }

pub fn bay(number: Int) -> Slot { Slot { bay: u32(number), row: 0 } }

// Each text is a stack from the ground up, as in "A B". They stand in bays 0, 1, 2 and so on.
pub fn yard_of(height_limit: u8, stacks: [Str]) -> Yard {
  Yard {
    stacks: List.filled_by(stacks.size, at => Stack {
      slot: bay(at),
      height_limit,
      containers: stacks[at].words().map(id => copy id),
    }),
  }
}

// Reaches row 0 of these bays.
pub fn bays(first: Int, last: Int) -> Reach {
  Reach { first_bay: u32(first), last_bay: u32(last), first_row: 0, last_row: 0 }
}

pub const everywhere = Reach { first_bay: 0, last_bay: u32.max_value(), first_row: 0, last_row: 9 }

pub fn rehandle(container: Str, from: Int, to: Int) -> Move {
  Move { container, from: bay(from), to: :stack(bay(to)) }
}

pub fn delivery(container: Str, from: Int) -> Move {
  Move { container, from: bay(from), to: :truck }
}

// The moves that take these boxes from A's bay to these bays, and then A to the truck.
pub fn dig_from(from: Int, rehandles: [(Str, Int)]) -> List<Move> {
  rehandles.map(((id, to)) => rehandle(id, from, to)) + [delivery("A", from)]
}

// Describes every box and slot of a yard as 40 feet, with no need and no facility.
pub fn plain_rules(yard: Yard) -> StackingRules {
  box = BoxRule { length: :feet40, is_reefer: false, is_dangerous: false }
  slot = SlotRule { length: :feet40, has_power: false, is_approved: false }
  StackingRules {
    boxes: Map.of(yard.stacks.flat_map(stack => stack.containers), id => (id, box)),
    slots: Map.of(yard.stacks, stack => (stack.slot, slot)),
  }
}

// As `plain_rules`, but these boxes are reefers, and row 0 of these bays has power.
pub fn reefer_rules(yard: Yard, reefers: [Str] = [], power: [Int] = []) -> StackingRules {
  var rules = plain_rules(yard)
  for id in reefers {
    (rules.boxes.get(id) else panic("it's in the yard")).is_reefer = true
  }

  for at in power {
    (rules.slots.get(bay(at)) else panic("it's in the yard")).has_power = true
  }

  rules
}

// Has one of these lengths, and each facility with this chance in 4.
pub fn random_kind(edit rng: random.Rng, lengths: [Length], chance: Int) -> Kind {
  length = lengths[rng.below(lengths.size)]
  Kind { length, power: rng.below(4) < chance, approval: rng.below(4) < chance }
}

// Most boxes are of their slot's length, and a few boxes and slots aren't described. A box's needs
// have nothing to do with where it stands.
pub fn random_rules(edit rng: random.Rng, yard: Yard) -> StackingRules {
  lengths = List.filled_by(1 + rng.below(3), _ => Length.all[rng.below(3)])
  percent_needing = 10 + rng.below(40)
  percent_offering = 20 + rng.below(70)

  var rules = StackingRules {}
  for stack in yard.stacks {
    length = lengths[rng.below(lengths.size)]
    has_power = rng.below(100) < percent_offering
    is_approved = rng.below(100) < percent_offering
    if rng.below(20) > 0 {
      rules.slots[stack.slot] = SlotRule { length, has_power, is_approved }
    }

    is_jumbled = rng.below(5) == 0
    for id in stack.containers {
      if rng.below(50) == 0 { continue }
      rules.boxes[id] = BoxRule {
        length: if is_jumbled { lengths[rng.below(lengths.size)] } else { length },
        is_reefer: rng.below(100) < percent_needing,
        is_dangerous: rng.below(100) < percent_needing,
      }
    }
  }

  rules
}

// A few stacks in two rows, in no order. Its containers are some of C0 to C19.
pub fn random_yard(edit rng: random.Rng) -> Yard {
  var ids = List.filled_by(20, n => "C{n}"), stacks = List<Stack>()
  rng.shuffle(edit ids)
  for at in 0..8 {
    height_limit = u8(rng.below(6))
    height = min(rng.below(height_limit + 1), ids.size)
    slot = Slot { bay: u32(at / 2), row: u32(at % 2) }
    stacks.push(Stack { slot, height_limit, containers: ids.split_off(ids.size - height) })
  }

  rng.shuffle(edit stacks)
  Yard { stacks }
}

pub fn random_pickup(edit rng: random.Rng) -> Pickup {
  var due = Map<Text, Moment>()
  for _ in 0..12 { due["C{rng.below(20)}"] = Moment.from_seconds(rng.below(9)) }

  first_bay = u32(rng.below(2))
  last_bay = u32(1 + rng.below(3))
  reach = Reach { first_bay, last_bay, first_row: 0, last_row: u32(min(rng.below(4), 1)) }
  Pickup { container: "C{rng.below(20)}", reach, due }
}

// A crowded block, where most boxes are booked, and a pickup from the bottom of a full stack. The
// stacks are in no order.
pub fn random_block(
  edit rng: random.Rng,
  bay_count: Int,
  row_count: Int,
  height_limit: u8,
) -> (Yard, Pickup) {
  count = bay_count * row_count
  source = rng.below(count)
  lowest = rng.below(height_limit)
  percent_unbooked = 10 * rng.below(3)

  var stacks = List<Stack>(), due = Map<Text, Moment>()
  for at in 0..count {
    height = if at == source {
      Int(height_limit)
    } else {
      lowest + rng.below(height_limit + 1 - lowest)
    }

    containers = List.filled_by(height, tier => "{at}-{tier}")
    for id in containers {
      if rng.below(100) < percent_unbooked { continue }

      // A box in the way is often due early, or it would bury something wherever it went.
      minutes = if at == source and rng.below(2) == 0 { count } else { count * 5 }
      due[id] = Moment.from_seconds(60 * rng.below(minutes))
    }

    slot = Slot { bay: u32(at / row_count), row: u32(at % row_count) }
    stacks.push(Stack { slot, height_limit, containers })
  }

  rng.shuffle(edit stacks)
  reach = Reach { ..bays(0, bay_count - 1), last_row: u32(row_count - 1) }
  (Yard { stacks }, Pickup { container: "{source}-0", reach, due })
}
