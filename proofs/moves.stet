// The harm that legal moves never do.
part of moves

// No stack is ever over its limit, and none that's out of reach is touched, after any of the moves.
pub proof fn legal_moves_do_no_harm(yard: Yard, reach: Reach, moves: [Move], count: Int) {
  require is_sound(yard), are_legal(yard, reach, moves), 0 <= count <= moves.size
  claim every stack in yard.stacks { pile(stack, moves[..count]).size <= stack.height_limit }
  claim every stack in yard.stacks {
    is_in_reach(stack.slot, reach) or pile(stack, moves[..count]) == stack.containers
  }

  if count > 0 { legal_moves_do_no_harm(yard, reach, moves, count - 1) }
}
