// Why the moves that follow a placement are legal and keep the stacking rules and the carry, and
// why what's true of kinds and spaces is true of the boxes and stacks that they stand for.
part of planner

// The boxes in the way, from the top down.
spec fn Dig.boxes(self) -> [Text] { boxes_above(@pickup.container, @source) }

// Says that the dig's fields describe its yard and its pickup.
spec fn Dig.is_valid(self) -> Bool {
  is_sound(@yard)
    and @yard.stacks.has(@source)
    and @source.containers.has(@pickup.container)
    and is_in_reach(@source.slot, @pickup.reach)
    and are_needs_of(needs_in(@loads), @boxes(), @pickup.rules)
    and counts_boxes(@needs, needs_in(@loads))
    and @around == neighbors(@source.slot, @yard, @pickup.reach)
    and are_around(@around, @source.slot, @yard, @pickup.reach)
    and @spaces == spaces_without(@around, [], @pickup.rules)
}

spec fn Dig.has_places(self, avoided: [Slot]) -> Bool {
  can_place(@boxes(), @around, avoided, @pickup.rules)
}

// Says that `avoided` has the blocks and the troubled bays' slots, if the boxes can do without
// those, and otherwise that it has the latest blocks, and that one more would be too many.
spec fn Dig.are_slots_to_avoid(self, avoided: [Slot], blocked: [Slot], failed_bays: [u32]) -> Bool {
  unwanted = blocked + troubled_slots(@around, failed_bays)
  if @has_places(unwanted) { return avoided == unwanted }
  overlooked = blocked.size - avoided.size
  overlooked >= 0
    and avoided == blocked[overlooked..]
    and (overlooked == 0 or not @has_places(blocked[overlooked - 1..]))
}

// Says that the moves are a plan for this dig that uses none of the avoided slots.
spec fn Dig.is_done_by(self, moves: [Move], avoided: [Slot]) -> Bool {
  are_legal(@yard, @pickup.reach, moves)
    and delivers(moves, @pickup.container)
    and is_shortest(moves, @yard, @pickup.container)
    and keeps_rules(moves, @yard, @pickup.rules)
    and does_without(avoided, moves, @source.slot, @yard, @pickup)
    and moves[..moves.size - 1].map(move => move.container) == @boxes()
    and every move in moves { move.from == @source.slot }
}

// Says that `others` are different stacks of the yard, all in reach, and that none is in `slot`.
spec fn are_around(others: [Stack], slot: Slot, yard: Yard, reach: Reach) -> Bool {
  has_distinct_slots(others) and every other in others {
    yard.stacks.has(other) and other.slot != slot and is_in_reach(other.slot, reach)
  }
}

// Says that the moves empty `source` from the top, onto the chosen stacks and then the truck.
spec fn follow(moves: [Move], source: Stack, others: [Stack], chosen: [Size]) -> Bool {
  moves.size == chosen.size + 1 <= source.containers.size
    and moves[chosen.size].to is :truck
    and (every i, move in moves {
      move.from == source.slot
        and move.container == source.containers[source.containers.size - 1 - i]
    })
    and every i, at in chosen { at < others.size and moves[i].to == :stack(others[at].slot) }
}

proof fn source_shrinks(source: Stack, moves: [Move], count: Int) {
  require 0 <= count <= moves.size <= source.containers.size
  require every move in moves { move.from == source.slot }
  claim pile(source, moves[..count]) == source.containers[..source.containers.size - count]

  if count > 0 { source_shrinks(source, moves, count - 1) }
}

proof fn other_grows(
  source: Stack,
  others: [Stack],
  chosen: [Size],
  moves: [Move],
  at: Size,
  count: Int,
) {
  require follow(moves, source, others, chosen), has_distinct_slots(others)
  require at < others.size, others[at].slot != source.slot, 0 <= count <= chosen.size
  claim pile(others[at], moves[..count]).size
    == others[at].containers.size + chosen[..count].count_of(at)

  if count > 0 { other_grows(source, others, chosen, moves, at, count - 1) }
}

proof fn placed_moves_are_legal(
  yard: Yard,
  reach: Reach,
  source: Stack,
  others: [Stack],
  chosen: [Size],
  moves: [Move],
) {
  require yard.stacks.has(source), is_in_reach(source.slot, reach)
  require are_around(others, source.slot, yard, reach), follow(moves, source, others, chosen)
  require every at, other in others {
    chosen.count_of(at) <= other.height_limit - other.containers.size
  }

  claim are_legal(yard, reach, moves)

  prove every i in 0..moves.size { lifts_legally(yard, reach, moves[..i], moves[i]) } by {
    source_shrinks(source, moves, i)
  }

  prove every i in 0..chosen.size { places_legally(yard, reach, moves[..i], moves[i]) } by {
    other_grows(source, others, chosen, moves, chosen[i], i)
  }
}

spec fn are_needs_of(needs: [Kind], boxes: [Text], rules: StackingRules?) -> Bool {
  needs.size == boxes.size and every i, box in boxes { need_of(box, rules) == needs[i] }
}

spec fn space_of(stack: Stack, rules: StackingRules?) -> Space {
  room = stack.height_limit - stack.containers.size
  if room >= 0 and offer_of(stack, rules) is some(kind) {
    Space { kind, room: u8(room) }
  } else {
    no_space
  }
}

spec fn spaces_without(stacks: [Stack], avoided: [Slot], rules: StackingRules?) -> [Space] {
  stacks.map(stack => if avoided.has(stack.slot) { no_space } else { space_of(stack, rules) })
}

proof fn spaces_stand_for_stacks(
  chosen: [Size],
  needs: [Kind],
  boxes: [Text],
  stacks: [Stack],
  avoided: [Slot],
  rules: StackingRules?,
) {
  require are_needs_of(needs, boxes, rules), is_within_limits(stacks)
  claim is_placement(chosen, needs, spaces_without(stacks, avoided, rules))
    == is_allowed(chosen, boxes, stacks, avoided, rules)

  if chosen.size == boxes.size and every at in chosen { at < stacks.size } {
    prove every i, at in chosen {
      suits(stacks[at], boxes[i], rules)
        == (offer_of(stacks[at], rules) is some(kind) and kind.serves(needs[i]))
    }
  }
}

proof fn placements_agree(
  needs: [Kind],
  boxes: [Text],
  stacks: [Stack],
  avoided: [Slot],
  rules: StackingRules?,
) {
  require are_needs_of(needs, boxes, rules), is_within_limits(stacks)
  claim has_placement(needs, spaces_without(stacks, avoided, rules))
    == can_place(boxes, stacks, avoided, rules)

  spec spaces = spaces_without(stacks, avoided, rules)
  prove every chosen: [Size] {
    if is_placement(chosen, needs, spaces) { can_place(boxes, stacks, avoided, rules) }
  }
}

// With no stacking rules, having a place for every box just means having enough room.
pub proof fn without_rules_any_room_will_do(boxes: [Text], stacks: [Stack], avoided: [Slot]) {
  require is_within_limits(stacks), boxes.size <= 1 << 48, stacks.size <= 1 << 48
  claim can_place(boxes, stacks, avoided, none) == (boxes.size <= room_without(stacks, avoided))

  spec needs = boxes.map(_ => ordinary)
  spec spaces = spaces_without(stacks, avoided, none)
  placements_agree(needs, boxes, stacks, avoided, none)
  only_the_total_matters(needs, spaces)
}

// Boxes that can be placed still can with some of the last left out, and with fewer slots avoided.
proof fn less_is_no_harder(
  boxes: [Text],
  count: Size,
  stacks: [Stack],
  avoided: [Slot],
  fewer: [Slot],
  rules: StackingRules?,
) {
  require count <= boxes.size, every slot in fewer { avoided.has(slot) }
  claim if can_place(boxes, stacks, avoided, rules) {
    can_place(boxes[..count], stacks, fewer, rules)
  }

  prove every chosen: [Size] {
    if is_allowed(chosen, boxes, stacks, avoided, rules) {
      can_place(boxes[..count], stacks, fewer, rules)
    }
  } by {
    prove is_allowed(chosen[..count], boxes[..count], stacks, fewer, rules)
  }
}

proof fn refusal_names_the_first(
  i: Size,
  needs: [Kind],
  source: Stack,
  yard: Yard,
  pickup: Pickup,
) {
  spec boxes = boxes_above(pickup.container, source)
  spec around = neighbors(source.slot, yard, pickup.reach)
  spec spaces = spaces_without(around, [], pickup.rules)

  require are_needs_of(needs, boxes, pickup.rules), is_within_limits(around), i < boxes.size
  require boxes.size <= room_without(around, []), boxes.size <= 1 << 48, around.size <= 1 << 48
  require has_placement(needs[..i], spaces), not has_placement(needs[..i + 1], spaces)

  claim pickup.rules is not none and is_first_unplaceable(boxes[i], source, yard, pickup)

  placements_agree(needs[..i], boxes[..i], around, [], pickup.rules)
  placements_agree(needs[..i + 1], boxes[..i + 1], around, [], pickup.rules)
  less_is_no_harder(boxes, i + 1, around, [], [], pickup.rules)
  without_rules_any_room_will_do(boxes, around, [])
}

proof fn leaving_out_is_closing(
  needs: [Kind],
  stacks: [Stack],
  avoided: [Slot],
  others: [Stack],
  rules: StackingRules?,
) {
  spec left = spaces_without(others, [], rules)
  spec closed = spaces_without(stacks, avoided, rules)

  require needs.size <= 1 << 48, stacks.size <= 1 << 48
  require others == stacks.filter(stack => not avoided.has(stack.slot))

  claim has_placement(needs, left) == has_placement(needs, closed)

  only_the_kinds_matter(needs, closed, left)
}

// Says that `others` are the stacks that aren't avoided, and that there's a spot for each.
spec fn Dig.leaves(self, avoided: [Slot], others: [Stack], spots: [Spot]) -> Bool {
  others == @around.filter(stack => not avoided.has(stack.slot))
    and spaces_in(spots) == spaces_without(others, [], @pickup.rules)
    and every at, spot in spots {
      spot.bays_beyond == bays_beyond(others[at].slot, @source.slot, @pickup.carry)
    }
}

proof fn the_rest_have_places(dig: Dig, avoided: [Slot], others: [Stack], spots: [Spot]) {
  require dig.is_valid(), dig.has_places(avoided), dig.leaves(avoided, others, spots)
  claim has_placement(needs_in(dig.loads), spaces_in(spots))

  placements_agree(needs_in(dig.loads), dig.boxes(), dig.around, avoided, dig.pickup.rules)
  leaving_out_is_closing(needs_in(dig.loads), dig.around, avoided, others, dig.pickup.rules)
}

// What `place` claims of kinds and spots carries over to the boxes and the stacks.
proof fn placed_moves_do_the_dig(
  dig: Dig,
  avoided: [Slot],
  others: [Stack],
  spots: [Spot],
  chosen: [Size],
  moves: [Move],
) {
  require dig.is_valid(), dig.leaves(avoided, others, spots)
  require chosen.size == dig.loads.size, fits(chosen, dig.loads, spots)
  require is_least_beyond(chosen, dig.loads, spots), follow(moves, dig.source, others, chosen)
  claim dig.is_done_by(moves, avoided)

  spec needs = needs_in(dig.loads)
  prove are_around(others, dig.source.slot, dig.yard, dig.pickup.reach)
  prove is_placement(chosen, needs, spaces_without(others, [], dig.pickup.rules))
  spaces_stand_for_stacks(chosen, needs, dig.boxes(), others, [], dig.pickup.rules)
  prove moves[..moves.size - 1].map(move => move.container) == dig.boxes()
  placed_moves_are_legal(dig.yard, dig.pickup.reach, dig.source, others, chosen, moves)
  placed_moves_keep_rules(dig, others, chosen, moves)
  placed_moves_keep_carry(dig, others, spots, chosen, moves)
  placed_moves_do_without(dig, avoided, others, moves)
}

// This is a lemma only to keep the goal small enough for the prover.
proof fn placed_moves_do_without(dig: Dig, avoided: [Slot], others: [Stack], moves: [Move]) {
  spec from = dig.source.slot

  require others
    == neighbors(from, dig.yard, dig.pickup.reach).filter(stack => not avoided.has(stack.slot))
  require every move in moves { not (move.to is :stack(to) and avoided.has(to)) }
  require takes_fewest_beyond(moves, from, others, dig.pickup),
    goes_least_beyond(moves, from, others, dig.pickup)

  claim does_without(avoided, moves, from, dig.yard, dig.pickup)
}

proof fn placed_moves_keep_rules(dig: Dig, others: [Stack], chosen: [Size], moves: [Move]) {
  require has_distinct_slots(dig.yard.stacks)
  require are_around(others, dig.source.slot, dig.yard, dig.pickup.reach)
  require follow(moves, dig.source, others, chosen)
  require is_allowed(chosen, dig.boxes(), others, [], dig.pickup.rules)
  require moves[..moves.size - 1].map(move => move.container) == dig.boxes()
  claim keeps_rules(moves, dig.yard, dig.pickup.rules)
}

proof fn placed_moves_keep_carry(
  dig: Dig,
  others: [Stack],
  spots: [Spot],
  chosen: [Size],
  moves: [Move],
) {
  spec pickup = dig.pickup
  spec source = dig.source
  spec loads = dig.loads
  spec boxes = dig.boxes()

  require follow(moves, source, others, chosen), is_within_limits(others)
  require moves[..moves.size - 1].map(move => move.container) == boxes
  require are_needs_of(needs_in(loads), boxes, pickup.rules)
  require spaces_in(spots) == spaces_without(others, [], pickup.rules)
  require every at, spot in spots {
    spot.bays_beyond == bays_beyond(others[at].slot, source.slot, pickup.carry)
  }

  require is_least_beyond(chosen, loads, spots)

  claim takes_fewest_beyond(moves, source.slot, others, pickup)
  claim goes_least_beyond(moves, source.slot, others, pickup)

  spec from = source.slot
  prove moves[..chosen.size].count(
    move => move.to is :stack(to) and is_beyond(to, from, pickup.carry)
  ) == gone_beyond(0, chosen, spots)
  prove every other: [Size] {
    if is_allowed(other, boxes, others, [], pickup.rules) {
      gone_beyond(0, chosen, spots)
        <= other.count(at => at < others.size and is_beyond(others[at].slot, from, pickup.carry))
    }
  } by {
    spaces_stand_for_stacks(other, needs_in(loads), boxes, others, [], pickup.rules)
    prove is_no_more_beyond(chosen, other, spots)
    prove gone_beyond(0, chosen, spots) <= gone_beyond(0, other, spots)
  }

  spec bays = bays_up_to(u32.max_value(), chosen, spots)
  prove moves[..chosen.size].sum(move => if move.to is :stack(to) {
    bays_beyond(to, from, pickup.carry)
  } else {
    0
  }) == bays

  prove every other: [Size] {
    if is_allowed(other, boxes, others, [], pickup.rules) {
      bays <= other.sum(at => if at < others.size {
        bays_beyond(others[at].slot, from, pickup.carry)
      } else {
        0
      })
    }
  } by {
    spaces_stand_for_stacks(other, needs_in(loads), boxes, others, [], pickup.rules)
    no_more_beyond_is_no_more_bays(u32.max_value(), chosen, other, spots)
  }
}

proof fn the_blocks_are_respected(
  dig: Dig,
  moves: [Move],
  avoided: [Slot],
  blocked: [Slot],
  failed_bays: [u32],
) {
  require dig.is_valid(), dig.is_done_by(moves, avoided)
  require dig.are_slots_to_avoid(avoided, blocked, failed_bays)
  claim respects_blocks(moves, dig.yard, dig.pickup, blocked)

  spec overlooked = max(blocked.size - avoided.size, 0)
  prove every i in 0..overlooked { not dig.has_places(blocked[i..]) } by {
    spec latest = blocked[overlooked - 1..]
    less_is_no_harder(
      dig.boxes(),
      dig.loads.size,
      dig.around,
      blocked[i..],
      latest,
      dig.pickup.rules,
    )
  }
}

proof fn the_right_stacks_are_used(
  dig: Dig,
  moves: [Move],
  avoided: [Slot],
  blocked: [Slot],
  failed_bays: [u32],
) {
  require dig.is_valid(), dig.is_done_by(moves, avoided)
  require dig.are_slots_to_avoid(avoided, blocked, failed_bays)
  claim uses_the_right_stacks(moves, dig.yard, dig.pickup, blocked, failed_bays)
}

// The harm that a carry never does: a truck is only turned away for a reason that would be as true
// without it.
pub proof fn a_carry_justifies_no_refusal(refusal: Refusal, yard: Yard, pickup: Pickup) {
  require is_justified(refusal, yard, pickup)
  claim is_justified(refusal, yard, Pickup { ..pickup, carry: none })
}

// The harm that these moves never do: no box is put above one of another length, even one that an
// earlier move put there.
pub proof fn lengths_are_never_mixed(
  moves: [Move],
  yard: Yard,
  rules: StackingRules,
  stack: Stack,
  i: Size,
) {
  require keeps_rules(moves, yard, rules), yard.stacks.has(stack)
  require i < moves.size, moves[i].to == :stack(stack.slot)
  claim rules.boxes.get(moves[i].container) is some(box) and every id in pile(stack, moves[..i]) {
    rules.boxes.get(id) is some(below) and below.length == box.length
  }
}
