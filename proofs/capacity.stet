// Why counting tells exactly whether there's a placement. This is Hall's theorem, for twelve kinds.
part of capacity

pub proof fn counting_is_exact(room: Tally, boxes: Tally, needs: [Kind], spaces: [Space]) {
  require counts_room(room, spaces), counts_boxes(boxes, needs)
  claim is_enough(room, boxes) == has_placement(needs, spaces)

  if is_enough(room, boxes) { enough_gives_a_placement(room, boxes, needs, spaces) }
  prove every placement: [Size] {
    if is_placement(placement, needs, spaces) { is_enough(room, boxes) }
  } by {
    a_placement_is_enough(room, boxes, placement, needs, spaces)
  }
}

// While there's enough, some kind can be spared for any of the boxes.
pub proof fn some_kind_can_be_spared(need: Kind, room: Tally, boxes: Tally) {
  require is_enough(room, boxes), boxes.of(need) > 0
  claim any kind: Kind { can_spare(kind, need, room, boxes.without(need)) }

  spec others = boxes.without(need)
  prove can_spare(need, need, room, others)
    or can_spare(Kind { ..need, power: true }, need, room, others)
    or can_spare(Kind { ..need, approval: true }, need, room, others)
    or can_spare(Kind { ..need, power: true, approval: true }, need, room, others)
}

spec fn with_one_taken(spaces: [Space], at: Size) -> [Space] {
  require at < spaces.size, spaces[at].room > 0

  spaces.with_item_at(at, Space { ..spaces[at], room: spaces[at].room - 1 })
}

// The last box takes a space of a kind that can be spared, and the others have what's left.
proof fn enough_gives_a_placement(room: Tally, boxes: Tally, needs: [Kind], spaces: [Space]) {
  require counts_room(room, spaces), counts_boxes(boxes, needs), is_enough(room, boxes)
  claim has_placement(needs, spaces)
  decreases needs.size

  if needs.last() is some(need) {
    spec earlier = needs[..needs.size - 1]
    spec others = boxes.without(need)
    some_kind_can_be_spared(need, room, boxes)

    if spaces.find_where(space => space.room > 0 and can_spare(space.kind, need, room, others))
        is some(at) {
      spec left = with_one_taken(spaces, at)
      enough_gives_a_placement(room.without(spaces[at].kind), others, earlier, left)
      prove every placement: [Size] {
        if is_placement(placement, earlier, left) { has_placement(needs, spaces) }
      } by {
        witness(placement + [at], needs, spaces)
      }
    }
  }
}

proof fn witness(placement: [Size], needs: [Kind], spaces: [Space]) {
  require is_placement(placement, needs, spaces)
  claim has_placement(needs, spaces)
}

// Putting a box back, along with the place that served it, never makes a shortage.
proof fn a_placement_is_enough(
  room: Tally,
  boxes: Tally,
  placement: [Size],
  needs: [Kind],
  spaces: [Space],
) {
  require counts_room(room, spaces), counts_boxes(boxes, needs)
  require is_placement(placement, needs, spaces)
  claim is_enough(room, boxes)
  decreases needs.size

  if placement.last() is some(at) {
    spec last = needs.size - 1
    a_placement_is_enough(
      room.without(spaces[at].kind),
      boxes.without(needs[last]),
      placement[..last],
      needs[..last],
      with_one_taken(spaces, at),
    )
  } else {
    prove every length: Length { is_enough_for(room, boxes, length) } by {
      surpluses_are_counted(room, boxes, needs, spaces, length)
    }
  }
}

spec fn is_counted(room: Tally, boxes: Tally, needs: [Kind], spaces: [Space], kind: Kind) -> Bool {
  surplus(room, boxes, kind) == room_of(spaces, kind) - needs.count_of(kind)
}

// This names the four kinds of a length, which the prover doesn't try by itself.
proof fn surpluses_are_counted(
  room: Tally,
  boxes: Tally,
  needs: [Kind],
  spaces: [Space],
  length: Length,
) {
  require counts_room(room, spaces), counts_boxes(boxes, needs)
  claim is_counted(room, boxes, needs, spaces, Kind { length })
    and is_counted(room, boxes, needs, spaces, Kind { length, power: true })
    and is_counted(room, boxes, needs, spaces, Kind { length, approval: true })
    and is_counted(room, boxes, needs, spaces, Kind { length, power: true, approval: true })
}

// Where every box and space is ordinary, any room will do.
pub proof fn only_the_total_matters(needs: [Kind], spaces: [Space]) {
  require needs.size <= 1 << 48, spaces.size <= 1 << 48
  require (every need in needs { need == ordinary }),
    every space in spaces { space.kind == ordinary }
  claim has_placement(needs, spaces) == (needs.size <= spaces.sum(space => space.room))

  spec room = tally_room(spaces)
  spec boxes = tally_boxes(needs)
  counting_is_exact(room, boxes, needs, spaces)
  prove every kind: Kind {
    needs.count_of(kind) == if kind == ordinary { needs.size } else { 0 }
  }

  prove every kind: Kind {
    room_of(spaces, kind) == if kind == ordinary { spaces.sum(space => space.room) } else { 0 }
  }

  surpluses_are_counted(room, boxes, needs, spaces, :feet20)
  surpluses_are_counted(room, boxes, needs, spaces, :feet40)
  surpluses_are_counted(room, boxes, needs, spaces, :feet45)
}

// It doesn't matter which spaces have the room of each kind.
pub proof fn only_the_kinds_matter(needs: [Kind], spaces: [Space], others: [Space]) {
  require needs.size <= 1 << 48, spaces.size <= 1 << 48
  require every kind: Kind { room_of(spaces, kind) == room_of(others, kind) }
  claim has_placement(needs, spaces) == has_placement(needs, others)

  counting_is_exact(tally_room(spaces), tally_boxes(needs), needs, others)
}
