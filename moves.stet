// A crane's moves, what they do to the yard, and which of them are legal.
part proofs/moves

import ./yard { Slot, Stack, Yard, has_distinct_slots, is_sound, places }

// The slots that the crane can lift from and place in. Both ends of each range are included.
pub data Reach { first_bay: u32, last_bay: u32, first_row: u32, last_row: u32 }
  where first_bay <= last_bay and first_row <= last_row

pub fn Reach.covers(self, slot: Slot) -> Bool {
  @first_bay <= slot.bay <= @last_bay and @first_row <= slot.row <= @last_row
}

// A move to another stack is a rehandle.
pub type Destination = stack(Slot) | truck

pub data Move { container: Text, from: Slot, to: Destination }

Move is Shown {
  fn text(self) -> Text {
    match @to {
      :stack(slot) => "{@container} from {@from} to {slot}"
      :truck => "{@container} from {@from} to the truck"
    }
  }
}

// What a stack holds after these moves, from the ground up.
pub spec fn pile(stack: Stack, moves: [Move]) -> [Text] {
  move = moves.last() else return stack.containers
  before = pile(stack, moves[..moves.size - 1])
  if move.from == stack.slot { return before[..max(before.size - 1, 0)] }
  if move.to == :stack(stack.slot) { before + [move.container] } else { before }
}

// This repeats `Reach.covers`, so that a slip in one doesn't get past the claims.
pub spec fn is_in_reach(slot: Slot, reach: Reach) -> Bool {
  reach.first_bay <= slot.bay <= reach.last_bay and reach.first_row <= slot.row <= reach.last_row
}

// Whether `move` lifts a container that's in reach, and is on top once the earlier moves are made.
pub spec fn lifts_legally(yard: Yard, reach: Reach, earlier: [Move], move: Move) -> Bool {
  is_in_reach(move.from, reach) and any stack in yard.stacks {
    stack.slot == move.from and pile(stack, earlier).last() == move.container
  }
}

// Whether `move` ends on the truck, or on another stack that's in reach and still has room.
pub spec fn places_legally(yard: Yard, reach: Reach, earlier: [Move], move: Move) -> Bool {
  :stack(slot) = move.to else return true
  slot != move.from and is_in_reach(slot, reach) and any stack in yard.stacks {
    stack.slot == slot and pile(stack, earlier).size < stack.height_limit
  }
}

pub spec fn are_legal(yard: Yard, reach: Reach, moves: [Move]) -> Bool {
  every i in 0..moves.size {
    lifts_legally(yard, reach, moves[..i], moves[i])
      and places_legally(yard, reach, moves[..i], moves[i])
  }
}

// Says that `left` is `yard` with these moves made, and with nothing else changed.
pub spec fn is_after(left: Yard, yard: Yard, moves: [Move]) -> Bool {
  left.stacks.size == yard.stacks.size and every i, stack in yard.stacks {
    left.stacks[i].slot == stack.slot
      and left.stacks[i].height_limit == stack.height_limit
      and left.stacks[i].containers == pile(stack, moves)
  }
}

// How many of these moves take this container to a truck.
pub spec fn departures(moves: [Move], container: Text) -> Int {
  moves.count(move => move.to is :truck and move.container == container)
}

// Returns the yard as these moves leave it.
pub fn yard_after(yard: Yard, moves: [Move]) -> Yard {
  claim is_after(result, yard, moves)

  Yard { stacks: yard.stacks.map(stack => stack_after(stack, moves)) }
}

fn stack_after(stack: Stack, moves: [Move]) -> Stack {
  claim result.slot == stack.slot and result.height_limit == stack.height_limit
  claim result.containers == pile(stack, moves)

  var containers = stack.containers
  for move in moves {
    if move.from == stack.slot {
      _ = containers.pop()
    } else if move.to == :stack(stack.slot) {
      containers.push(move.container)
    }
  }

  Stack { ..stack, containers }
}
