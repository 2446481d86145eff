// Plans the moves that dig one container out of a yard.
part specs/planner, proofs/planner

import ./capacity {
  Kind, Space, counting_is_exact, first_without_place, has_placement, is_enough, is_placement,
  only_the_kinds_matter, only_the_total_matters, ordinary, tally_boxes, tally_room,
}
import ./moves { Move, Reach, are_legal, is_in_reach, lifts_legally, pile, places_legally }
import ./placement {
  Load, Spot, Urgency, bays_up_to, fits, goes_no_farther, gone_past, is_shortest_way, needs_in,
  no_farther_is_no_more_bays, spaces_in,
}
import ./rules { StackingRules, is_described, need_of, offer_of, suits }
import ./yard {
  Flaw, Slot, Stack, Yard, find_flaw, has_distinct_slots, has_flaw, is_sound, is_within_limits,
}

pub data Pickup {
  // The id of the container that the truck has come for.
  container: Text,
  reach: Reach,
  // When other containers' trucks are due, by id. One that isn't here is taken to leave last.
  due: Map<Text, Moment> = Map(),
  // Where each box may stand. With none, any box may go on any stack.
  rules: StackingRules? = none,
  // How many bays from the container's stack a box in the way may go. Only as many go farther as
  // the stacks within it can't take, and by as few bays as possible. With none, a box may go
  // anywhere in reach.
  carry: u32? = none,
  // A box whose move between stacks failed in an earlier pickup, with no accepted survey since.
  // `fetch` then begins with a survey, and makes no move unless that shows it. `plan` ignores this.
  look_for: Text? = none,
}

// Why there's no plan.
pub type Refusal =
  | bad_yard(Flaw)
  | not_in_yard
  // The container is in this slot.
  | out_of_reach(Slot)
  // More boxes are on top of the container than the other stacks in reach can take.
  | no_room(boxes: Size, room: Size)
  // This is the topmost box in the way that the stacking rules don't describe.
  | not_in_rules(Text)
  // Going down from the top, this is the first box that can't be given a stack that suits it, along
  // with all those above it.
  | no_suitable_stack(Text)

Refusal is Shown {
  fn text(self) -> Text {
    match self {
      :bad_yard(flaw) => "the yard state can't be right: {flaw}"
      :not_in_yard => "the container isn't in the yard"
      :out_of_reach(slot) => "the container is at {slot}, which the crane can't reach"
      :no_room(boxes, room) => "the stacks in reach have room for {room} of the {boxes} in the way"
      :not_in_rules(box) => "container {box} isn't in the stacking rules"
      :no_suitable_stack(box) => "no stack in reach can take container {box}"
    }
  }
}

// Returns the moves that would put the container on its truck, and sends nothing to the crane. Each
// box above it is moved once, and no other box is.
export fn plan(yard: Yard, pickup: Pickup) -> List<Move> fails Refusal {
  claim if succeeds { is_sound(yard) and are_legal(yard, pickup.reach, result) }
  claim if succeeds { delivers(result, pickup.container) }
  claim if succeeds { is_shortest(result, yard, pickup.container) }
  claim if succeeds { keeps_rules(result, yard, pickup.rules) }
  claim if succeeds { uses_the_right_stacks(result, yard, pickup, [], []) }
  claim if fails Refusal(refusal) { is_justified(refusal, yard, pickup) }

  plan_avoiding(yard, pickup, [], [])
}

// Plans as `plan` does, but only uses as many of the blocked slots as it needs for room, and leaves
// out the troubled bays if it can. `blocked` has a slot for each block, with the oldest first, and
// `failed_bays` has a bay for each failure that's held against one.
pub fn plan_avoiding(yard: Yard, pickup: Pickup, blocked: [Slot], failed_bays: [u32]) -> List<Move>
    fails Refusal {
  claim if succeeds { is_sound(yard) and are_legal(yard, pickup.reach, result) }
  claim if succeeds { delivers(result, pickup.container) }
  claim if succeeds { is_shortest(result, yard, pickup.container) }
  claim if succeeds { keeps_rules(result, yard, pickup.rules) }
  claim if succeeds { respects_blocks(result, yard, pickup, blocked) }
  claim if succeeds {
    uses_the_right_stacks(result, yard, pickup, blocked, failed_bays)
  }

  claim if fails Refusal(refusal) { is_justified(refusal, yard, pickup) }

  if find_flaw(yard) is some(flaw) { fail :bad_yard(flaw) }
  (at, tier) = locate(yard, pickup.container) else fail :not_in_yard
  source = yard.stacks[at]
  if not pickup.reach.covers(source.slot) { fail :out_of_reach(source.slot) }

  boxes = source.containers[tier + 1..].reversed()
  var others = stacks_around(source.slot, yard, pickup.reach)
  if total_room(others) < boxes.size { fail :no_room(boxes.size, total_room(others)) }

  loads = loads_for(boxes, pickup)
  needs = loads.map(load => load.need)
  spaces = others.map(other => space_in(other, pickup.rules))
  spec around = others
  prove boxes == boxes_above(pickup.container, source)
  prove spaces == spaces_without(around, [], pickup.rules)
  if first_without_place(needs, spaces) is some(i) {
    proof refusal_names_the_first(i, needs, source, yard, pickup)
    fail :no_suitable_stack(boxes[i])
  }

  // Some slots and bays are left out, but the stacks that remain still have a place for every box.
  avoids_bays = can_avoid_trouble(needs, others, spaces, blocked, failed_bays)
  overlooked = if avoids_bays { 0 } else { blocks_to_overlook(needs, others, spaces, blocked) }
  others.retain(stack => {
    not blocked[overlooked..].has(stack.slot)
      and not (avoids_bays and is_troubled(stack.slot, failed_bays))
  })

  spec avoided = if avoids_bays {
    blocked + troubled_slots(around, failed_bays)
  } else {
    blocked[overlooked..]
  }

  proof the_avoided_slots_are_left_out(
    others, around, blocked, failed_bays, overlooked, avoids_bays, avoided,
  )
  prove are_around(others, source.slot, yard, pickup.reach)

  spots = others.map(other => spot_for(other, source.slot, pickup))

  // Leaving a stack out comes to the same as giving it no room, as `blocks_to_overlook` did.
  prove spaces_in(spots) == spaces_without(others, [], pickup.rules)
  prove without_slots(spaces, around, avoided) == spaces_without(around, avoided, pickup.rules)
  proof leaving_out_is_closing(needs, around, avoided, pickup.rules)

  chosen = placement.place(loads, spots)
  moves = moves_for(source, others, chosen)

  // What `place` claims of kinds and spots carries over to the boxes and the stacks.
  prove is_placement(chosen, needs, spaces_without(others, [], pickup.rules))
  proof spaces_stand_for_stacks(chosen, needs, boxes, others, [], pickup.rules)
  prove moves[..moves.size - 1].map(move => move.container) == boxes
  proof placed_moves_are_legal(yard, pickup.reach, source, others, chosen, moves)
  proof placed_moves_keep_rules(yard, pickup, source, others, chosen, moves, boxes)
  proof placed_moves_respect_blocks(
    yard, pickup, source, others, chosen, moves, needs, blocked, overlooked,
  )
  proof placed_moves_keep_carry(pickup, source, others, chosen, moves, boxes, loads, spots)
  proof placed_moves_use_the_right_stacks(
    yard, pickup, source, others, chosen, moves, needs, blocked, failed_bays, overlooked, avoided,
  )
  moves
}

// Returns the index of the container's stack, and its tier in that stack.
fn locate(yard: Yard, container: Text) -> (Size, Size)? {
  claim if result is some((at, tier)) {
    at < yard.stacks.size
      and tier < yard.stacks[at].containers.size
      and yard.stacks[at].containers.find(container) == tier
  }

  claim if result is none {
    every stack in yard.stacks { not stack.containers.has(container) }
  }

  for at, stack in yard.stacks {
    if stack.containers.find(container) is some(tier) { return (at, tier) }
  }

  none
}

// Returns the stacks that could take boxes from the one in `slot`.
fn stacks_around(slot: Slot, yard: Yard, reach: Reach) -> List<Stack> {
  proved require is_sound(yard)
  claim are_around(result, slot, yard, reach)
  claim result == neighbors(slot, yard, reach)

  yard.stacks.filter(stack => stack.slot != slot and reach.covers(stack.slot))
}

fn loads_for(boxes: [Text], pickup: Pickup) -> List<Load> fails Refusal {
  claim if succeeds { result.size == boxes.size }
  claim if succeeds { are_needs_of(needs_in(result), boxes, pickup.rules) }
  claim if fails Refusal(refusal) {
    refusal is :not_in_rules(box)
      and boxes.first_where(id => not is_described(id, pickup.rules)) == box
  }

  var loads = List<Load>()
  for box in boxes {
    need = need_of(box, pickup.rules) else fail :not_in_rules(box)
    loads.push(Load { urgency: urgency_of(box, pickup), need })
  }

  loads
}

fn is_troubled(slot: Slot, failed_bays: [u32]) -> Bool {
  failed_bays.count(bay => bay == slot.bay) >= 2
}

// Whether each box can have a place on an unblocked stack outside the troubled bays. `spaces` has
// one for each stack.
fn can_avoid_trouble(
  needs: [Kind],
  stacks: [Stack],
  spaces: [Space],
  blocked: [Slot],
  failed_bays: [u32],
) -> Bool {
  proved require spaces.size == stacks.size
  spec unwanted = blocked + troubled_slots(stacks, failed_bays)
  claim result == has_placement(needs, without_slots(spaces, stacks, unwanted))

  free = List.filled_by(spaces.size, at => {
    slot = stacks[at].slot
    if blocked.has(slot) or is_troubled(slot, failed_bays) { no_space } else { spaces[at] }
  })

  (room, boxes) = (tally_room(free), tally_boxes(needs))
  prove free == without_slots(spaces, stacks, unwanted)
  proof counting_is_exact(room, boxes, needs, free)
  is_enough(room, boxes)
}

// Returns how many of the oldest blocks have to be overlooked to give each box a place. A slot only
// counts as free once its latest block is among them. `spaces` has one for each stack.
fn blocks_to_overlook(needs: [Kind], stacks: [Stack], spaces: [Space], blocked: [Slot]) -> Size {
  proved require spaces.size == stacks.size, has_placement(needs, spaces)
  claim result <= blocked.size
  claim has_placement(needs, without_slots(spaces, stacks, blocked[result..]))
  claim result == 0
    or not has_placement(needs, without_slots(spaces, stacks, blocked[result - 1..]))

  boxes = tally_boxes(needs)
  latest_blocks = stacks.map(stack => blocked.find_last_where(slot => slot == stack.slot))

  // Overlooking one more block never takes a place away, so this can search by halves.
  var low = 0, high = blocked.size
  while low < high {
    // Overlooking `high` blocks is enough, and overlooking fewer than `low` isn't.
    invariant has_placement(needs, without_slots(spaces, stacks, blocked[high..]))
    invariant low == 0
      or not has_placement(needs, without_slots(spaces, stacks, blocked[low - 1..]))

    count = (low + high) / 2
    free = List.filled_by(spaces.size, at => {
      if latest_blocks[at] is some(latest) and latest >= count { no_space } else { spaces[at] }
    })

    room = tally_room(free)
    prove free == without_slots(spaces, stacks, blocked[count..])
    proof counting_is_exact(room, boxes, needs, free)
    if is_enough(room, boxes) { high = count } else { low = count + 1 }
  }

  high
}

// Sends the top boxes of `source` to the chosen stacks, and then the next one to the truck.
fn moves_for(source: Stack, others: [Stack], chosen: [Size]) -> List<Move> {
  proved require chosen.size < source.containers.size, every at in chosen { at < others.size }
  claim follow(result, source, others, chosen)

  List.filled_by(chosen.size + 1, i => Move {
    container: source.containers[source.containers.size - 1 - i],
    from: source.slot,
    to: if i < chosen.size { :stack(others[chosen[i]].slot) } else { :truck },
  })
}

fn total_room(stacks: [Stack]) -> Size {
  proved require is_within_limits(stacks)

  stacks.sum(stack => Int(room_in(stack)))
}

fn room_in(stack: Stack) -> u8 {
  proved require stack.containers.size <= stack.height_limit

  stack.height_limit - u8(stack.containers.size)
}

// That of a stack which takes nothing.
const no_space = Space { kind: ordinary, room: 0 }

fn space_in(stack: Stack, rules: StackingRules?) -> Space {
  proved require stack.containers.size <= stack.height_limit
  claim result == space_of(stack, rules)

  if offer_of(stack, rules) is some(kind) { Space { kind, room: room_in(stack) } } else { no_space }
}

fn urgency_of(container: Str, pickup: Pickup) -> Urgency {
  placement.urgency_of(pickup.due.get(container))
}

fn spot_for(stack: Stack, from: Slot, pickup: Pickup) -> Spot {
  proved require stack.containers.size <= stack.height_limit

  space = space_in(stack, pickup.rules)
  bays = (Int(stack.slot.bay) - from.bay).abs()
  Spot {
    height: u8(stack.containers.size),
    room: space.room,
    kind: space.kind,
    urgency: stack.containers.map(box => urgency_of(box, pickup)).max() else placement.not_due,
    distance: bays + (Int(stack.slot.row) - from.row).abs(),
    excess: if pickup.carry is some(carry) and bays > carry { u32(bays - carry) } else { 0 },
  }
}
