// What the planner's claims mean. These repeat some of its code, in order to check it.
part of planner

// Says that the last move takes the container to the truck, and that no other move goes there.
pub spec fn delivers(moves: [Move], container: Text) -> Bool {
  moves.size > 0
    and moves[moves.size - 1].container == container
    and every i, move in moves { (move.to is :truck) == (i == moves.size - 1) }
}

// Says that there's one move for the container and for each box above it, and no more.
spec fn is_shortest(moves: [Move], yard: Yard, container: Text) -> Bool {
  any stack in yard.stacks {
    0 < moves.size <= stack.containers.size
      and stack.containers[stack.containers.size - moves.size] == container
      and every move in moves { move.from == stack.slot }
  }
}

// The stacks that the crane could reach with a box from this slot.
spec fn neighbors(slot: Slot, yard: Yard, reach: Reach) -> [Stack] {
  yard.stacks.filter(stack => stack.slot != slot and is_in_reach(stack.slot, reach))
}

// How many more boxes these stacks could take, leaving out those in the avoided slots.
spec fn room_without(stacks: [Stack], avoided: [Slot]) -> Int {
  stacks.sum(stack => if avoided.has(stack.slot) {
    0
  } else {
    stack.height_limit - stack.containers.size
  })
}

// Says that `chosen` gives each box the index of a stack that suits it and isn't avoided, and that
// it overfills none.
spec fn is_allowed(
  chosen: [Size],
  boxes: [Text],
  stacks: [Stack],
  avoided: [Slot],
  rules: StackingRules?,
) -> Bool {
  chosen.size == boxes.size
    and (every i, at in chosen {
      at < stacks.size and not avoided.has(stacks[at].slot) and suits(stacks[at], boxes[i], rules)
    })
    and every at, stack in stacks {
      chosen.count_of(at) <= stack.height_limit - stack.containers.size
    }
}

// Says that there's some way to give all of the boxes such stacks.
spec fn can_place(boxes: [Text], stacks: [Stack], avoided: [Slot], rules: StackingRules?) -> Bool {
  opaque
  any chosen: [Size] { is_allowed(chosen, boxes, stacks, avoided, rules) }
}

// Says that each box which is moved to another stack goes to one that suits it.
pub spec fn keeps_rules(moves: [Move], yard: Yard, rules: StackingRules?) -> Bool {
  opaque
  every move in moves {
    every stack in yard.stacks {
      if move.to == :stack(stack.slot) { suits(stack, move.container, rules) }
    }
  }
}

// Says that a blocked slot is only used if the boxes in the way can't all be placed without it and
// the slots that were blocked after it.
spec fn respects_blocks(moves: [Move], yard: Yard, pickup: Pickup, blocked: [Slot]) -> Bool {
  opaque
  boxes = moves[..max(moves.size - 1, 0)].map(move => move.container)
  every move in moves {
    every i, slot in blocked {
      if move.to == :stack(slot) {
        not can_place(boxes, neighbors(move.from, yard, pickup.reach), blocked[i..], pickup.rules)
      }
    }
  }
}

// This repeats the test in `spot_for`, so that a slip in one doesn't get past the claims.
spec fn is_beyond(slot: Slot, from: Slot, carry: u32?) -> Bool {
  carry is some(bays) and (slot.bay > from.bay + bays or slot.bay + bays < from.bay)
}

// Says that no way of giving the boxes in the way suitable places among these stacks takes fewer of
// them beyond the carry than these moves do.
spec fn takes_fewest_beyond(moves: [Move], from: Slot, stacks: [Stack], pickup: Pickup) -> Bool {
  opaque
  boxes = moves[..max(moves.size - 1, 0)].map(move => move.container)
  every chosen: [Size] {
    if is_allowed(chosen, boxes, stacks, [], pickup.rules) {
      moves.count(move => move.to is :stack(to) and is_beyond(to, from, pickup.carry))
        <= chosen.count(at => at < stacks.size and is_beyond(stacks[at].slot, from, pickup.carry))
    }
  }
}

// How many bays beyond the carry a slot is.
spec fn bays_beyond(slot: Slot, from: Slot, carry: u32?) -> Int {
  bays = carry else return 0
  max(max(slot.bay - (from.bay + bays), from.bay - (slot.bay + bays)), 0)
}

// Says that no such way takes them fewer bays beyond the carry, in total.
spec fn goes_least_beyond(moves: [Move], from: Slot, stacks: [Stack], pickup: Pickup) -> Bool {
  opaque
  boxes = moves[..max(moves.size - 1, 0)].map(move => move.container)
  every chosen: [Size] {
    if is_allowed(chosen, boxes, stacks, [], pickup.rules) {
      moves.sum(move => if move.to is :stack(to) { bays_beyond(to, from, pickup.carry) } else { 0 })
        <= chosen.sum(at => if at < stacks.size {
          bays_beyond(stacks[at].slot, from, pickup.carry)
        } else {
          0
        })
    }
  }
}

// Says that the moves use none of the avoided slots, and keep to the carry as well as the other
// stacks allow.
spec fn does_without(
  avoided: [Slot],
  moves: [Move],
  from: Slot,
  yard: Yard,
  pickup: Pickup,
) -> Bool {
  usable = neighbors(from, yard, pickup.reach).filter(stack => not avoided.has(stack.slot))
  (every move in moves { not (move.to is :stack(to) and avoided.has(to)) })
    and takes_fewest_beyond(moves, from, usable, pickup)
    and goes_least_beyond(moves, from, usable, pickup)
}

// The slots of these stacks whose bay has had two failed moves.
spec fn troubled_slots(stacks: [Stack], failed_bays: [u32]) -> [Slot] {
  stacks.map(stack => stack.slot).filter(slot => failed_bays.count_of(slot.bay) >= 2)
}

// Says that the moves do without the troubled bays and every blocked slot, if the boxes in the way
// can. If not, no bay is left out, and the blocked slots that are left out are the latest ones.
spec fn uses_the_right_stacks(
  moves: [Move],
  yard: Yard,
  pickup: Pickup,
  blocked: [Slot],
  failed_bays: [u32],
) -> Bool {
  opaque
  first = moves.first() else return false
  boxes = moves[..moves.size - 1].map(move => move.container)
  around = neighbors(first.from, yard, pickup.reach)
  unwanted = blocked + troubled_slots(around, failed_bays)
  if can_place(boxes, around, unwanted, pickup.rules) {
    does_without(unwanted, moves, first.from, yard, pickup)
  } else {
    any i in 0..=blocked.size { does_without(blocked[i..], moves, first.from, yard, pickup) }
  }
}

// The boxes above a container, from the top down. There are none if it isn't in this stack.
spec fn boxes_above(container: Text, stack: Stack) -> [Text] {
  tier = stack.containers.find(container) else return []
  stack.containers[tier + 1..].reversed()
}

// Says that this is the topmost box in the way that isn't described.
spec fn is_first_undescribed(box: Text, stack: Stack, pickup: Pickup) -> Bool {
  opaque
  boxes_above(pickup.container, stack).first_where(id => not is_described(id, pickup.rules)) == box
}

// Says that the boxes in the way can't all be placed, even with no slot left out for being blocked,
// and that this is the first that can't be along with those above it.
spec fn is_first_unplaceable(box: Text, stack: Stack, yard: Yard, pickup: Pickup) -> Bool {
  opaque
  boxes = boxes_above(pickup.container, stack)
  around = neighbors(stack.slot, yard, pickup.reach)
  not can_place(boxes, around, [], pickup.rules) and any i in 0..boxes.size {
    boxes[i] == box
      and can_place(boxes[..i], around, [], pickup.rules)
      and not can_place(boxes[..i + 1], around, [], pickup.rules)
  }
}

pub spec fn is_justified(refusal: Refusal, yard: Yard, pickup: Pickup) -> Bool {
  match refusal {
    :bad_yard(flaw) => not is_sound(yard) and has_flaw(yard.stacks, flaw)
    :not_in_yard => every stack in yard.stacks { not stack.containers.has(pickup.container) }
    :out_of_reach(slot) => not is_in_reach(slot, pickup.reach) and any stack in yard.stacks {
      stack.slot == slot and stack.containers.has(pickup.container)
    }
    :no_room(boxes, room) => room < boxes and any stack in yard.stacks {
      boxes < stack.containers.size
        and stack.containers[stack.containers.size - 1 - boxes] == pickup.container
        and room == room_without(neighbors(stack.slot, yard, pickup.reach), [])
    }
    :not_in_rules(box) => any stack in yard.stacks { is_first_undescribed(box, stack, pickup) }
    :no_suitable_stack(box) => pickup.rules is not none
      and any stack in yard.stacks { is_first_unplaceable(box, stack, yard, pickup) }
  }
}
