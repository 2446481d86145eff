// Plans the moves that dig one container out of a yard.
part specs/planner, proofs/planner

import ./capacity {
  Kind, Space, Tally, counting_is_exact, counts_boxes, first_without_place, has_placement,
  is_enough, is_placement, only_the_kinds_matter, only_the_total_matters, ordinary, tally_boxes,
  tally_room,
}
import ./moves { Move, Reach, are_legal, is_in_reach, lifts_legally, pile, places_legally }
import ./placement {
  Load, Spot, Urgency, bays_up_to, fits, gone_beyond, is_least_beyond, is_no_more_beyond, needs_in,
  no_more_beyond_is_no_more_bays, spaces_in,
}
import ./rules { StackingRules, is_described, need_of, offer_of, suits }
import ./yard {
  Flaw, Slot, Stack, Yard, find_flaw, has_distinct_slots, has_flaw, is_sound, is_within_limits,
}

pub data Pickup {
  // The id of the container that the truck has come for.
  container: Text,
  reach: Reach,
  // When other containers' trucks are due, by id. One that isn't here is taken to leave last.
  due: Map<Text, Moment> = Map(),
  // Where each box may stand. With none, any box may go on any stack.
  rules: StackingRules? = none,
  // How many bays from the container's stack a box in the way may go. Only as many go farther as
  // the stacks within it can't take, and by as few bays as possible. With none, a box may go
  // anywhere in reach.
  carry: u32? = none,
  // A box whose move between stacks failed in an earlier pickup, with no accepted survey since.
  // `fetch` then begins with a survey, and makes no move unless that shows it. `plan` ignores this.
  look_for: Text? = none,
}

// Why there's no plan.
pub type Refusal =
  | bad_yard(Flaw)
  | not_in_yard
  // The container is in this slot.
  | out_of_reach(Slot)
  // More boxes are on top of the container than the other stacks in reach can take.
  | no_room(boxes: Size, room: Size)
  // This is the topmost box in the way that the stacking rules don't describe.
  | not_in_rules(Text)
  // Going down from the top, this is the first box that can't be given a stack that suits it, along
  // with all those above it.
  | no_suitable_stack(Text)

Refusal is Shown {
  fn text(self) -> Text {
    match self {
      :bad_yard(flaw) => "the yard state can't be right: {flaw}"
      :not_in_yard => "the container isn't in the yard"
      :out_of_reach(slot) => "the container is at {slot}, which the crane can't reach"
      :no_room(boxes, room) => "the stacks in reach have room for {room} of the {boxes} in the way"
      :not_in_rules(box) => "container {box} isn't in the stacking rules"
      :no_suitable_stack(box) => "no stack in reach can take container {box}"
    }
  }
}

// Returns the moves that would put the container on its truck, and sends nothing to the crane. Each
// box above it is moved once, and no other box is.
export fn plan(yard: Yard, pickup: Pickup) -> List<Move> fails Refusal {
  claim if succeeds { is_sound(yard) and are_legal(yard, pickup.reach, result) }
  claim if succeeds { delivers(result, pickup.container) }
  claim if succeeds { is_shortest(result, yard, pickup.container) }
  claim if succeeds { keeps_rules(result, yard, pickup.rules) }
  claim if succeeds { uses_the_right_stacks(result, yard, pickup, [], []) }
  claim if fails Refusal(refusal) { is_justified(refusal, yard, pickup) }

  plan_avoiding(yard, pickup, [], [])
}

// Plans as `plan` does, but only uses as many of the blocked slots as it needs for room, and leaves
// out the troubled bays if it can. `blocked` has a slot for each block, with the oldest first, and
// `failed_bays` has a bay for each failure that's held against one.
pub fn plan_avoiding(yard: Yard, pickup: Pickup, blocked: [Slot], failed_bays: [u32]) -> List<Move>
    fails Refusal {
  claim if succeeds { is_sound(yard) and are_legal(yard, pickup.reach, result) }
  claim if succeeds { delivers(result, pickup.container) }
  claim if succeeds { is_shortest(result, yard, pickup.container) }
  claim if succeeds { keeps_rules(result, yard, pickup.rules) }
  claim if succeeds { respects_blocks(result, yard, pickup, blocked) }
  claim if succeeds {
    uses_the_right_stacks(result, yard, pickup, blocked, failed_bays)
  }

  claim if fails Refusal(refusal) { is_justified(refusal, yard, pickup) }

  dig = Dig(yard, pickup)
  avoided = dig.slots_to_avoid(blocked, failed_bays)
  moves = dig.moves_without(avoided)
  proof the_blocks_are_respected(dig, moves, avoided, blocked, failed_bays)
  proof the_right_stacks_are_used(dig, moves, avoided, blocked, failed_bays)
  moves
}

// The boxes that are in a pickup's way, and the stacks that they could go to.
type Dig {
  yard: read Yard,
  pickup: read Pickup,
  source: read Stack,
  // One for each box in the way, from the top down.
  loads: List<Load>,
  // How many of them have each need.
  needs: Tally,
  // The other stacks in reach, and a space for each.
  around: List<read Stack>,
  spaces: List<Space>,
}

// Every refusal is made here, before any slot is left out, so leaving one out can't cause one.
fn Dig.new(yard: Yard, pickup: Pickup) -> Dig fails Refusal {
  claim if succeeds { result.yard == yard and identical(result.pickup, pickup) }
  claim if succeeds { result.is_valid() and result.has_places([]) }
  claim if fails Refusal(refusal) { is_justified(refusal, yard, pickup) }

  if find_flaw(yard) is some(flaw) { fail :bad_yard(flaw) }
  (at, tier) = locate(yard, pickup.container) else fail :not_in_yard
  source = yard.stacks[at]
  if not pickup.reach.covers(source.slot) { fail :out_of_reach(source.slot) }

  boxes = source.containers[tier + 1..].reversed()
  around = stacks_around(source.slot, yard, pickup.reach)
  if total_room(around) < boxes.size { fail :no_room(boxes.size, total_room(around)) }

  loads = loads_for(boxes, pickup)
  needs = loads.map(load => load.need)
  spaces = around.map(stack => space_in(stack, pickup.rules))
  prove boxes == boxes_above(pickup.container, source)
  prove spaces == spaces_without(around, [], pickup.rules)
  if first_without_place(needs, spaces) is some(i) {
    proof refusal_names_the_first(i, needs, source, yard, pickup)
    fail :no_suitable_stack(boxes[i])
  }

  proof placements_agree(needs, boxes, around, [], pickup.rules)
  Dig { yard, pickup, source, loads, needs: tally_boxes(needs), around, spaces }
}

// Returns the blocked slots and those of the troubled bays, if the boxes can do without them all.
// If not, it returns as many of the latest blocks as they can do without.
fn Dig.slots_to_avoid(self, blocked: [Slot], failed_bays: [u32]) -> List<Slot> {
  proved require @is_valid(), @has_places([])
  claim @has_places(result) and @are_slots_to_avoid(result, blocked, failed_bays)

  unwanted = blocked + in_troubled_bays(@around.map(stack => stack.slot), failed_bays)
  if @can_do_without(unwanted) { unwanted } else { copy blocked[@blocks_to_overlook(blocked)..] }
}

fn in_troubled_bays(slots: [Slot], failed_bays: [u32]) -> List<Slot> {
  claim result == slots.filter(slot => failed_bays.count_of(slot.bay) >= 2)

  slots.filter(slot => failed_bays.count(bay => bay == slot.bay) >= 2)
}

// Returns how many of the oldest blocks have to be overlooked to give each box a place. A slot only
// counts as free once its latest block is among them.
fn Dig.blocks_to_overlook(self, blocked: [Slot]) -> Size {
  proved require @is_valid(), @has_places([])
  claim result <= blocked.size and @has_places(blocked[result..])
  claim result == 0 or not @has_places(blocked[result - 1..])

  // Overlooking one more block never takes a place away, so this can search by halves.
  var low = 0, high = blocked.size
  while low < high {
    // Overlooking `high` blocks is enough, and overlooking fewer than `low` isn't.
    invariant @has_places(blocked[high..])
    invariant low == 0 or not @has_places(blocked[low - 1..])

    count = (low + high) / 2
    if @can_do_without(blocked[count..]) { high = count } else { low = count + 1 }
  }

  high
}

// Whether each box can have a place outside these slots.
fn Dig.can_do_without(self, avoided: [Slot]) -> Bool {
  proved require @is_valid()
  claim result == @has_places(avoided)

  closed = @slot_set(avoided)
  free = List.filled_by(@spaces.size, at => {
    if closed.has(@around[at].slot) { no_space } else { @spaces[at] }
  })

  room = tally_room(free)
  spec needs = needs_in(@loads)
  prove free == spaces_without(@around, avoided, @pickup.rules)
  proof counting_is_exact(room, @needs, needs, free)
  proof placements_agree(needs, @boxes(), @around, avoided, @pickup.rules)
  is_enough(room, @needs)
}

// Gives each box a stack outside these slots, and returns the moves.
fn Dig.moves_without(self, avoided: [Slot]) -> List<Move> {
  proved require @is_valid(), @has_places(avoided)
  claim @is_done_by(result, avoided)

  closed = @slot_set(avoided)
  others = @around.filter(stack => not closed.has(stack.slot))
  spots = others.map(other => spot_for(other, @source.slot, @pickup))
  proof the_rest_have_places(self, avoided, others, spots)

  chosen = placement.place(@loads, spots)
  moves = moves_for(@source, others, chosen)
  proof placed_moves_do_the_dig(self, avoided, others, spots, chosen, moves)
  moves
}

// Returns a set to look the stacks' slots up in. After many replans, the list can be mostly
// repeats, and it's then quicker to search it for each stack than to hash it all.
fn Dig.slot_set(self, slots: [Slot]) -> Set<Slot> {
  claim every stack in @around { result.has(stack.slot) == slots.has(stack.slot) }

  if slots.size <= 2 * @around.size { return Set.of(slots) }
  Set.of(@around.filter_map(stack => if slots.has(stack.slot) { stack.slot } else { none }))
}

// Returns the index of the container's stack, and its tier in that stack.
fn locate(yard: Yard, container: Text) -> (Size, Size)? {
  claim if result is some((at, tier)) {
    at < yard.stacks.size
      and tier < yard.stacks[at].containers.size
      and yard.stacks[at].containers.find(container) == tier
  }

  claim if result is none {
    every stack in yard.stacks { not stack.containers.has(container) }
  }

  for at, stack in yard.stacks {
    if stack.containers.find(container) is some(tier) { return (at, tier) }
  }

  none
}

// Returns the stacks that could take boxes from the one in `slot`.
fn stacks_around(slot: Slot, yard: Yard, reach: Reach) -> List<read Stack> {
  proved require is_sound(yard)
  claim are_around(result, slot, yard, reach)
  claim result == neighbors(slot, yard, reach)

  var around = List<read Stack>()
  for stack in yard.stacks {
    if stack.slot != slot and reach.covers(stack.slot) { around.push(stack) }
  }

  around
}

fn loads_for(boxes: [Text], pickup: Pickup) -> List<Load> fails Refusal {
  claim if succeeds { result.size == boxes.size }
  claim if succeeds { are_needs_of(needs_in(result), boxes, pickup.rules) }
  claim if fails Refusal(refusal) {
    refusal is :not_in_rules(box)
      and boxes.first_where(id => not is_described(id, pickup.rules)) == box
  }

  var loads = List<Load>()
  for box in boxes {
    need = need_of(box, pickup.rules) else fail :not_in_rules(box)
    loads.push(Load { urgency: urgency_of(box, pickup), need })
  }

  loads
}

// Sends the top boxes of `source` to the chosen stacks, and then the next one to the truck.
fn moves_for(source: Stack, others: [read Stack], chosen: [Size]) -> List<Move> {
  proved require chosen.size < source.containers.size, every at in chosen { at < others.size }
  claim follow(result, source, others, chosen)

  List.filled_by(chosen.size + 1, i => Move {
    container: source.containers[source.containers.size - 1 - i],
    from: source.slot,
    to: if i < chosen.size { :stack(others[chosen[i]].slot) } else { :truck },
  })
}

fn total_room(stacks: [read Stack]) -> Size {
  proved require is_within_limits(stacks)

  stacks.sum(stack => Int(room_left_in(stack)))
}

fn room_left_in(stack: Stack) -> u8 {
  proved require stack.containers.size <= stack.height_limit

  stack.height_limit - u8(stack.containers.size)
}

// That of a stack which takes nothing.
const no_space = Space { kind: ordinary, room: 0 }

fn space_in(stack: Stack, rules: StackingRules?) -> Space {
  proved require stack.containers.size <= stack.height_limit
  claim result == space_of(stack, rules)

  if offer_of(stack, rules) is some(kind) {
    Space { kind, room: room_left_in(stack) }
  } else {
    no_space
  }
}

fn urgency_of(container: Str, pickup: Pickup) -> Urgency {
  placement.urgency_of(pickup.due.get(container))
}

fn spot_for(stack: Stack, from: Slot, pickup: Pickup) -> Spot {
  proved require stack.containers.size <= stack.height_limit

  space = space_in(stack, pickup.rules)
  bays = (Int(stack.slot.bay) - from.bay).abs()
  Spot {
    height: u8(stack.containers.size),
    room: space.room,
    kind: space.kind,
    urgency: stack.containers.map(box => urgency_of(box, pickup)).max() else placement.not_due,
    distance: bays + (Int(stack.slot.row) - from.row).abs(),
    bays_beyond: if pickup.carry is some(carry) and bays > carry { u32(bays - carry) } else { 0 },
  }
}
