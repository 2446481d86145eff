// Why the moves that follow a placement are legal.
part of planner

// Says that `others` are different stacks of the yard, all in reach, and that none is in `slot`.
spec fn are_around(others: [Stack], slot: Slot, yard: Yard, reach: Reach) -> Bool {
  has_distinct_slots(others) and every other in others {
    yard.stacks.has(other) and other.slot != slot and is_in_reach(other.slot, reach)
  }
}

// Says that the moves empty `source` from the top, onto the chosen stacks and then the truck.
spec fn follow(moves: [Move], source: Stack, others: [Stack], chosen: [Size]) -> Bool {
  moves.size == chosen.size + 1 <= source.containers.size
    and moves[chosen.size].to is :truck
    and (every i, move in moves {
      move.from == source.slot
        and move.container == source.containers[source.containers.size - 1 - i]
    })
    and every i, at in chosen { at < others.size and moves[i].to == :stack(others[at].slot) }
}

proof fn source_shrinks(source: Stack, moves: [Move], count: Int) {
  require 0 <= count <= moves.size <= source.containers.size
  require every move in moves { move.from == source.slot }
  claim pile(source, moves[..count]) == source.containers[..source.containers.size - count]

  if count > 0 { source_shrinks(source, moves, count - 1) }
}

proof fn other_grows(
  source: Stack,
  others: [Stack],
  chosen: [Size],
  moves: [Move],
  at: Size,
  count: Int,
) {
  require follow(moves, source, others, chosen), has_distinct_slots(others)
  require at < others.size, others[at].slot != source.slot, 0 <= count <= chosen.size
  claim pile(others[at], moves[..count]).size
    == others[at].containers.size + chosen[..count].count_of(at)

  if count > 0 { other_grows(source, others, chosen, moves, at, count - 1) }
}

proof fn placed_moves_are_legal(
  yard: Yard,
  reach: Reach,
  source: Stack,
  others: [Stack],
  chosen: [Size],
  moves: [Move],
) {
  require yard.stacks.has(source), is_in_reach(source.slot, reach)
  require are_around(others, source.slot, yard, reach), follow(moves, source, others, chosen)
  require every at, other in others {
    chosen.count_of(at) <= other.height_limit - other.containers.size
  }

  claim are_legal(yard, reach, moves)

  prove every i in 0..moves.size { lifts_legally(yard, reach, moves[..i], moves[i]) } by {
    source_shrinks(source, moves, i)
  }

  prove every i in 0..chosen.size { places_legally(yard, reach, moves[..i], moves[i]) } by {
    other_grows(source, others, chosen, moves, chosen[i], i)
  }
}
