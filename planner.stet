// Plans the moves that dig one container out of a yard.
import ./moves { Move, Reach }
import ./placement { Spot, Urgency }
import ./yard { Flaw, Slot, Stack, Yard, find_flaw }

pub data Pickup {
  // The id of the container that the truck has come for.
  container: Text,
  reach: Reach,
  // When other containers' trucks are due, by id. One that isn't here is taken to leave last.
  due: Map<Text, Moment> = Map(),
}

// Why there's no plan.
pub type Refusal =
  | bad_yard(Flaw)
  | not_in_yard
  // The container is in this slot.
  | out_of_reach(Slot)
  // More boxes are on top of the container than the other stacks in reach can take.
  | no_room(boxes: Size, room: Size)

Refusal is Shown {
  fn text(self) -> Text {
    match self {
      :bad_yard(flaw) => "the yard state can't be right: {flaw}"
      :not_in_yard => "the container isn't in the yard"
      :out_of_reach(slot) => "the container is at {slot}, which the crane can't reach"
      :no_room(boxes, room) => "the stacks in reach have room for {room} of the {boxes} in the way"
    }
  }
}

// Returns the moves that would put the container on its truck, and sends nothing to the crane. Each
// box above it is moved once, and no other box is.
export fn plan(yard: Yard, pickup: Pickup) -> List<Move> fails Refusal {
  plan_avoiding(yard, pickup, [])
}

// Plans as `plan` does, but only uses the blocked slots if there's too little room without them.
pub fn plan_avoiding(yard: Yard, pickup: Pickup, blocked: [Slot]) -> List<Move> fails Refusal {
  if find_flaw(yard) is some(flaw) { fail :bad_yard(flaw) }
  (source, tier) = locate(yard, pickup.container) else fail :not_in_yard
  stack = yard.stacks[source]
  if not pickup.reach.covers(stack.slot) { fail :out_of_reach(stack.slot) }

  boxes = stack.containers[tier + 1..].reversed()
  var others = stacks_in_reach(yard, pickup.reach, blocked + [stack.slot])
  if total_room(others) < boxes.size { others = stacks_in_reach(yard, pickup.reach, [stack.slot]) }
  if total_room(others) < boxes.size { fail :no_room(boxes.size, total_room(others)) }

  spots = others.map(other => spot_for(other, stack.slot, pickup))
  chosen = placement.place(boxes.map(box => urgency_of(box, pickup)), spots)
  rehandles = List.filled_by(boxes.size, i => Move {
    container: boxes[i],
    from: stack.slot,
    to: :stack(others[chosen[i]].slot),
  })

  rehandles + [Move { container: pickup.container, from: stack.slot, to: :truck }]
}

// Returns the index of the container's stack, and its tier in that stack.
fn locate(yard: Yard, container: Text) -> (Size, Size)? {
  for at, stack in yard.stacks {
    if stack.containers.find(container) is some(tier) { return (at, tier) }
  }

  none
}

fn stacks_in_reach(yard: Yard, reach: Reach, left_out: [Slot]) -> List<Stack> {
  yard.stacks.filter(stack => reach.covers(stack.slot) and not left_out.has(stack.slot))
}

fn total_room(stacks: [Stack]) -> Size { stacks.sum(room_in) }

fn room_in(stack: Stack) -> Size { stack.height_limit - stack.containers.size }

fn urgency_of(container: Str, pickup: Pickup) -> Urgency {
  placement.urgency_of(pickup.due.get(container))
}

fn spot_for(stack: Stack, from: Slot, pickup: Pickup) -> Spot {
  Spot {
    height: stack.containers.size,
    room: room_in(stack),
    urgency: stack.containers.map(box => urgency_of(box, pickup)).max() else placement.not_due,
    distance: (Int(stack.slot.bay) - from.bay).abs() + (Int(stack.slot.row) - from.row).abs(),
  }
}
