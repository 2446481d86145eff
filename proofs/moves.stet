// The harm that legal moves never do.
part of moves

// No stack is ever over its limit, and none that's out of reach is touched, after any of the moves.
pub proof fn legal_moves_do_no_harm(yard: Yard, reach: Reach, moves: [Move], count: Int) {
  require is_sound(yard), are_legal(yard, reach, moves), 0 <= count <= moves.size
  claim every stack in yard.stacks { pile(stack, moves[..count]).size <= stack.height_limit }
  claim every stack in yard.stacks {
    is_in_reach(stack.slot, reach) or pile(stack, moves[..count]) == stack.containers
  }

  if count > 0 { legal_moves_do_no_harm(yard, reach, moves, count - 1) }
}

// No container is lost or doubled, and the yard that's left can be planned from.
pub proof fn legal_moves_leave_a_sound_yard(left: Yard, yard: Yard, reach: Reach, moves: [Move]) {
  require is_sound(yard), are_legal(yard, reach, moves), is_after(left, yard, moves)
  claim is_sound(left)
  claim every id: Text {
    places(left.stacks, id) == places(yard.stacks, id) - departures(moves, id)
  }

  legal_moves_do_no_harm(yard, reach, moves, moves.size)
  prove every id: Text {
    places(left.stacks, id) == places(yard.stacks, id) - departures(moves, id)
  } by {
    only_trucks_take_containers(yard, reach, moves, moves.size, id)
  }
}

spec fn places_after(stacks: [Stack], moves: [Move], id: Text) -> Int {
  stacks.sum(stack => pile(stack, moves).count_of(id))
}

proof fn only_trucks_take_containers(
  yard: Yard,
  reach: Reach,
  moves: [Move],
  count: Int,
  id: Text,
) {
  require has_distinct_slots(yard.stacks), are_legal(yard, reach, moves), 0 <= count <= moves.size
  claim places_after(yard.stacks, moves[..count], id)
    == places(yard.stacks, id) - departures(moves[..count], id)

  if count > 0 {
    only_trucks_take_containers(yard, reach, moves, count - 1, id)
    one_move(yard.stacks, moves[..count - 1], moves[count - 1], id)
  }
}

// A move takes its container from the one stack in `from`, and adds it to the one in `to`.
proof fn one_move(stacks: [Stack], earlier: [Move], move: Move, id: Text) {
  require has_distinct_slots(stacks), move.to != :stack(move.from)
  require every stack in stacks {
    if stack.slot == move.from { pile(stack, earlier).last() == move.container }
  }

  claim places_after(stacks, earlier + [move], id)
    == places_after(stacks, earlier, id)
      - Int(move.container == id and any stack in stacks { stack.slot == move.from })
      + Int(move.container == id and any stack in stacks { move.to == :stack(stack.slot) })

  if stacks.size > 0 { one_move(stacks[..stacks.size - 1], earlier, move, id) }
}
