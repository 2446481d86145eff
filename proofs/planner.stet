// Why the moves that follow a placement are legal and keep the stacking rules and the carry, and
// why what's true of kinds and spaces is true of the boxes and stacks that they stand for.
part of planner

// Says that `others` are different stacks of the yard, all in reach, and that none is in `slot`.
spec fn are_around(others: [Stack], slot: Slot, yard: Yard, reach: Reach) -> Bool {
  has_distinct_slots(others) and every other in others {
    yard.stacks.has(other) and other.slot != slot and is_in_reach(other.slot, reach)
  }
}

// Says that the moves empty `source` from the top, onto the chosen stacks and then the truck.
spec fn follow(moves: [Move], source: Stack, others: [Stack], chosen: [Size]) -> Bool {
  moves.size == chosen.size + 1 <= source.containers.size
    and moves[chosen.size].to is :truck
    and (every i, move in moves {
      move.from == source.slot
        and move.container == source.containers[source.containers.size - 1 - i]
    })
    and every i, at in chosen { at < others.size and moves[i].to == :stack(others[at].slot) }
}

proof fn source_shrinks(source: Stack, moves: [Move], count: Int) {
  require 0 <= count <= moves.size <= source.containers.size
  require every move in moves { move.from == source.slot }
  claim pile(source, moves[..count]) == source.containers[..source.containers.size - count]

  if count > 0 { source_shrinks(source, moves, count - 1) }
}

proof fn other_grows(
  source: Stack,
  others: [Stack],
  chosen: [Size],
  moves: [Move],
  at: Size,
  count: Int,
) {
  require follow(moves, source, others, chosen), has_distinct_slots(others)
  require at < others.size, others[at].slot != source.slot, 0 <= count <= chosen.size
  claim pile(others[at], moves[..count]).size
    == others[at].containers.size + chosen[..count].count_of(at)

  if count > 0 { other_grows(source, others, chosen, moves, at, count - 1) }
}

proof fn placed_moves_are_legal(
  yard: Yard,
  reach: Reach,
  source: Stack,
  others: [Stack],
  chosen: [Size],
  moves: [Move],
) {
  require yard.stacks.has(source), is_in_reach(source.slot, reach)
  require are_around(others, source.slot, yard, reach), follow(moves, source, others, chosen)
  require every at, other in others {
    chosen.count_of(at) <= other.height_limit - other.containers.size
  }

  claim are_legal(yard, reach, moves)

  prove every i in 0..moves.size { lifts_legally(yard, reach, moves[..i], moves[i]) } by {
    source_shrinks(source, moves, i)
  }

  prove every i in 0..chosen.size { places_legally(yard, reach, moves[..i], moves[i]) } by {
    other_grows(source, others, chosen, moves, chosen[i], i)
  }
}

spec fn are_needs_of(needs: [Kind], boxes: [Text], rules: StackingRules?) -> Bool {
  needs.size == boxes.size and every i, box in boxes { need_of(box, rules) == needs[i] }
}

spec fn space_of(stack: Stack, rules: StackingRules?) -> Space {
  room = stack.height_limit - stack.containers.size
  if room >= 0 and offer_of(stack, rules) is some(kind) {
    Space { kind, room: u8(room) }
  } else {
    no_space
  }
}

spec fn spaces_without(stacks: [Stack], avoided: [Slot], rules: StackingRules?) -> [Space] {
  stacks.map(stack => if avoided.has(stack.slot) { no_space } else { space_of(stack, rules) })
}

// `spaces` has one for each stack.
spec fn without_slots(spaces: [Space], stacks: [Stack], avoided: [Slot]) -> [Space] {
  require spaces.size == stacks.size

  range_list(0, spaces.size)
    .map(at => if avoided.has(stacks[at].slot) { no_space } else { spaces[at] })
}

proof fn spaces_stand_for_stacks(
  chosen: [Size],
  needs: [Kind],
  boxes: [Text],
  stacks: [Stack],
  avoided: [Slot],
  rules: StackingRules?,
) {
  require are_needs_of(needs, boxes, rules), is_within_limits(stacks)
  claim is_placement(chosen, needs, spaces_without(stacks, avoided, rules))
    == is_allowed(chosen, boxes, stacks, avoided, rules)

  if chosen.size == boxes.size and every at in chosen { at < stacks.size } {
    prove every i, at in chosen {
      suits(stacks[at], boxes[i], rules)
        == (offer_of(stacks[at], rules) is some(kind) and kind.serves(needs[i]))
    }
  }
}

proof fn placements_agree(
  needs: [Kind],
  boxes: [Text],
  stacks: [Stack],
  avoided: [Slot],
  rules: StackingRules?,
) {
  require are_needs_of(needs, boxes, rules), is_within_limits(stacks)
  claim has_placement(needs, spaces_without(stacks, avoided, rules))
    == can_place(boxes, stacks, avoided, rules)

  spec spaces = spaces_without(stacks, avoided, rules)
  prove every chosen: [Size] {
    if is_placement(chosen, needs, spaces) { can_place(boxes, stacks, avoided, rules) }
  }
}

// With no stacking rules, having a place for every box just means having enough room.
pub proof fn without_rules_any_room_will_do(boxes: [Text], stacks: [Stack], avoided: [Slot]) {
  require is_within_limits(stacks), boxes.size <= 1 << 48, stacks.size <= 1 << 48
  claim can_place(boxes, stacks, avoided, none) == (boxes.size <= room_without(stacks, avoided))

  spec needs = boxes.map(_ => ordinary)
  spec spaces = spaces_without(stacks, avoided, none)
  placements_agree(needs, boxes, stacks, avoided, none)
  only_the_total_matters(needs, spaces)
}

// Boxes that can be placed still can with some of the last left out, and with fewer slots avoided.
proof fn less_is_no_harder(
  boxes: [Text],
  count: Size,
  stacks: [Stack],
  avoided: [Slot],
  fewer: [Slot],
  rules: StackingRules?,
) {
  require count <= boxes.size, every slot in fewer { avoided.has(slot) }
  claim if can_place(boxes, stacks, avoided, rules) {
    can_place(boxes[..count], stacks, fewer, rules)
  }

  prove every chosen: [Size] {
    if is_allowed(chosen, boxes, stacks, avoided, rules) {
      can_place(boxes[..count], stacks, fewer, rules)
    }
  } by {
    prove is_allowed(chosen[..count], boxes[..count], stacks, fewer, rules)
  }
}

proof fn refusal_names_the_first(
  i: Size,
  needs: [Kind],
  source: Stack,
  yard: Yard,
  pickup: Pickup,
) {
  spec boxes = boxes_above(pickup.container, source)
  spec around = neighbors(source.slot, yard, pickup.reach)
  spec spaces = spaces_without(around, [], pickup.rules)

  require are_needs_of(needs, boxes, pickup.rules), is_within_limits(around), i < boxes.size
  require boxes.size <= room_without(around, []), boxes.size <= 1 << 48, around.size <= 1 << 48
  require has_placement(needs[..i], spaces), not has_placement(needs[..i + 1], spaces)

  claim pickup.rules is not none and is_first_unplaceable(boxes[i], source, yard, pickup)

  placements_agree(needs[..i], boxes[..i], around, [], pickup.rules)
  placements_agree(needs[..i + 1], boxes[..i + 1], around, [], pickup.rules)
  less_is_no_harder(boxes, i + 1, around, [], [], pickup.rules)
  without_rules_any_room_will_do(boxes, around, [])
}

proof fn the_avoided_slots_are_left_out(
  others: [Stack],
  around: [Stack],
  blocked: [Slot],
  failed_bays: [u32],
  overlooked: Size,
  avoids_bays: Bool,
  avoided: [Slot],
) {
  require overlooked <= blocked.size,
    failed_bays.size <= 1 << 48,
    if avoids_bays { overlooked == 0 }
  require avoided
    == if avoids_bays {
      blocked + troubled_slots(around, failed_bays)
    } else {
      blocked[overlooked..]
    }

  require others == around.filter(stack => {
    not blocked[overlooked..].has(stack.slot)
      and not (avoids_bays and is_troubled(stack.slot, failed_bays))
  })

  claim others == around.filter(stack => not avoided.has(stack.slot))

  prove every stack in around {
    troubled_slots(around, failed_bays).has(stack.slot) == is_troubled(stack.slot, failed_bays)
  }

  prove every stack in around {
    avoided.has(stack.slot)
      == (blocked[overlooked..].has(stack.slot)
        or (avoids_bays and is_troubled(stack.slot, failed_bays)))
  }
}

proof fn leaving_out_is_closing(
  needs: [Kind],
  stacks: [Stack],
  avoided: [Slot],
  rules: StackingRules?,
) {
  spec left = spaces_without(stacks.filter(stack => not avoided.has(stack.slot)), [], rules)
  spec closed = spaces_without(stacks, avoided, rules)

  require needs.size <= 1 << 48, stacks.size <= 1 << 48

  claim has_placement(needs, left) == has_placement(needs, closed)

  only_the_kinds_matter(needs, closed, left)
}

proof fn placed_moves_keep_rules(
  yard: Yard,
  pickup: Pickup,
  source: Stack,
  others: [Stack],
  chosen: [Size],
  moves: [Move],
  boxes: [Text],
) {
  require has_distinct_slots(yard.stacks), are_around(others, source.slot, yard, pickup.reach)
  require follow(moves, source, others, chosen), is_allowed(chosen, boxes, others, [], pickup.rules)
  require moves[..moves.size - 1].map(move => move.container) == boxes
  claim keeps_rules(moves, yard, pickup.rules)
}

proof fn placed_moves_respect_blocks(
  yard: Yard,
  pickup: Pickup,
  source: Stack,
  others: [Stack],
  chosen: [Size],
  moves: [Move],
  needs: [Kind],
  blocked: [Slot],
  overlooked: Size,
) {
  require follow(moves, source, others, chosen), overlooked <= blocked.size

  spec boxes = moves[..moves.size - 1].map(move => move.container)
  spec around = neighbors(source.slot, yard, pickup.reach)

  require are_needs_of(needs, boxes, pickup.rules), is_within_limits(around)
  require every other in others { not blocked[overlooked..].has(other.slot) }
  require overlooked == 0
    or not has_placement(
      needs,
      without_slots(spaces_without(around, [], pickup.rules), around, blocked[overlooked - 1..]),
    )

  claim respects_blocks(moves, yard, pickup, blocked)

  prove every i in 0..overlooked { not can_place(boxes, around, blocked[i..], pickup.rules) } by {
    spec latest = blocked[overlooked - 1..]
    prove without_slots(spaces_without(around, [], pickup.rules), around, latest)
      == spaces_without(around, latest, pickup.rules)
    placements_agree(needs, boxes, around, latest, pickup.rules)
    less_is_no_harder(boxes, boxes.size, around, blocked[i..], latest, pickup.rules)
  }

  prove every move in moves {
    every i, slot in blocked {
      if move.to == :stack(slot) { i < overlooked }
    }
  }
}

proof fn placed_moves_keep_carry(
  pickup: Pickup,
  source: Stack,
  others: [Stack],
  chosen: [Size],
  moves: [Move],
  boxes: [Text],
  loads: [Load],
  spots: [Spot],
) {
  require follow(moves, source, others, chosen), is_within_limits(others)
  require moves[..moves.size - 1].map(move => move.container) == boxes
  require are_needs_of(needs_in(loads), boxes, pickup.rules)
  require spaces_in(spots) == spaces_without(others, [], pickup.rules)
  require every at, spot in spots {
    spot.excess == bays_beyond(others[at].slot, source.slot, pickup.carry)
  }

  require is_shortest_way(chosen, loads, spots)
  claim takes_fewest_beyond(moves, source.slot, others, pickup)
  claim goes_least_beyond(moves, source.slot, others, pickup)

  spec from = source.slot
  prove moves[..chosen.size].count(
    move => move.to is :stack(to) and is_beyond(to, from, pickup.carry)
  ) == gone_past(0, chosen, spots)
  prove every other: [Size] {
    if is_allowed(other, boxes, others, [], pickup.rules) {
      gone_past(0, chosen, spots)
        <= other.count(at => at < others.size and is_beyond(others[at].slot, from, pickup.carry))
    }
  } by {
    spaces_stand_for_stacks(other, needs_in(loads), boxes, others, [], pickup.rules)
    prove goes_no_farther(chosen, other, spots)
    prove gone_past(0, chosen, spots) <= gone_past(0, other, spots)
  }

  spec bays = bays_up_to(u32.max_value(), chosen, spots)
  prove moves[..chosen.size].sum(move => if move.to is :stack(to) {
    bays_beyond(to, from, pickup.carry)
  } else {
    0
  }) == bays

  prove every other: [Size] {
    if is_allowed(other, boxes, others, [], pickup.rules) {
      bays <= other.sum(at => if at < others.size {
        bays_beyond(others[at].slot, from, pickup.carry)
      } else {
        0
      })
    }
  } by {
    spaces_stand_for_stacks(other, needs_in(loads), boxes, others, [], pickup.rules)
    no_farther_is_no_more_bays(u32.max_value(), chosen, other, spots)
  }
}

proof fn placed_moves_use_the_right_stacks(
  yard: Yard,
  pickup: Pickup,
  source: Stack,
  others: [Stack],
  chosen: [Size],
  moves: [Move],
  needs: [Kind],
  blocked: [Slot],
  failed_bays: [u32],
  overlooked: Size,
  avoided: [Slot],
) {
  require follow(moves, source, others, chosen), overlooked <= blocked.size

  spec boxes = moves[..moves.size - 1].map(move => move.container)
  spec around = neighbors(source.slot, yard, pickup.reach)
  spec unwanted = blocked + troubled_slots(around, failed_bays)
  spec spaces = without_slots(spaces_without(around, [], pickup.rules), around, unwanted)

  require are_needs_of(needs, boxes, pickup.rules), is_within_limits(around)
  require avoided == if has_placement(needs, spaces) { unwanted } else { blocked[overlooked..] }
  require others == around.filter(stack => not avoided.has(stack.slot))
  require takes_fewest_beyond(moves, source.slot, others, pickup)
  require goes_least_beyond(moves, source.slot, others, pickup)

  claim uses_the_right_stacks(moves, yard, pickup, blocked, failed_bays)

  prove spaces == spaces_without(around, unwanted, pickup.rules)
  placements_agree(needs, boxes, around, unwanted, pickup.rules)
}

// The harm that a carry never does: a truck is only turned away for a reason that would be as true
// without it.
pub proof fn a_carry_justifies_no_refusal(refusal: Refusal, yard: Yard, pickup: Pickup) {
  require is_justified(refusal, yard, pickup)
  claim is_justified(refusal, yard, Pickup { ..pickup, carry: none })
}

// The harm that these moves never do: no box is put above one of another length, even one that an
// earlier move put there.
pub proof fn lengths_are_never_mixed(
  moves: [Move],
  yard: Yard,
  rules: StackingRules,
  stack: Stack,
  i: Size,
) {
  require keeps_rules(moves, yard, rules), yard.stacks.has(stack)
  require i < moves.size, moves[i].to == :stack(stack.slot)
  claim rules.boxes.get(moves[i].container) is some(box) and every id in pile(stack, moves[..i]) {
    rules.boxes.get(id) is some(below) and below.length == box.length
  }
}
