// Why counting tells exactly whether there's a placement, and how few boxes can go beyond the
// carry. This is Hall's theorem, for twelve kinds.
part of capacity

pub proof fn counting_is_exact(room: Tally, boxes: Tally, needs: [Kind], spaces: [Space]) {
  require counts_room(room, spaces), counts_boxes(boxes, needs)
  claim is_enough(room, boxes) == has_placement(needs, spaces)

  if is_enough(room, boxes) { enough_gives_a_placement(room, boxes, needs, spaces) }
  prove every placement: [Size] {
    if is_placement(placement, needs, spaces) { is_enough(room, boxes) }
  } by {
    a_placement_is_enough(room, boxes, placement, needs, spaces)
  }
}

spec fn with_one_taken(spaces: [Space], at: Size) -> [Space] {
  require at < spaces.size, spaces[at].room > 0

  spaces.with_item_at(at, Space { ..spaces[at], room: spaces[at].room - 1 })
}

// The last box takes a space of a kind that it may take, and the others have what's left.
proof fn enough_gives_a_placement(room: Tally, boxes: Tally, needs: [Kind], spaces: [Space]) {
  require counts_room(room, spaces), counts_boxes(boxes, needs), is_enough(room, boxes)
  claim has_placement(needs, spaces)
  decreases needs.size

  if needs.last() is some(need) {
    spec earlier = needs[..needs.size - 1]
    spec others = boxes.without(need)
    some_kind_may_be_taken(need, room, boxes)

    if spaces.find_where(space => space.room > 0 and may_take(space.kind, need, room, boxes))
        is some(at) {
      spec left = with_one_taken(spaces, at)
      enough_gives_a_placement(room.without(spaces[at].kind), others, earlier, left)
      prove every placement: [Size] {
        if is_placement(placement, earlier, left) { has_placement(needs, spaces) }
      } by {
        witness(placement + [at], needs, spaces)
      }
    }
  }
}

proof fn witness(placement: [Size], needs: [Kind], spaces: [Space]) {
  require is_placement(placement, needs, spaces)
  claim has_placement(needs, spaces)
}

// Putting a box back, along with the place that served it, never makes a shortage.
proof fn a_placement_is_enough(
  room: Tally,
  boxes: Tally,
  placement: [Size],
  needs: [Kind],
  spaces: [Space],
) {
  require counts_room(room, spaces), counts_boxes(boxes, needs)
  require is_placement(placement, needs, spaces)
  claim is_enough(room, boxes)
  decreases needs.size

  if placement.last() is some(at) {
    spec last = needs.size - 1
    a_placement_is_enough(
      room.without(spaces[at].kind),
      boxes.without(needs[last]),
      placement[..last],
      needs[..last],
      with_one_taken(spaces, at),
    )
  } else {
    prove every length: Length { is_enough_for(room, boxes, length) } by {
      surpluses_are_counted(room, boxes, needs, spaces, length)
    }
  }
}

spec fn is_counted(room: Tally, boxes: Tally, needs: [Kind], spaces: [Space], kind: Kind) -> Bool {
  surplus(room, boxes, kind) == room_of(spaces, kind) - needs.count_of(kind)
}

// This names the four kinds of a length, which the prover doesn't try by itself.
proof fn surpluses_are_counted(
  room: Tally,
  boxes: Tally,
  needs: [Kind],
  spaces: [Space],
  length: Length,
) {
  require counts_room(room, spaces), counts_boxes(boxes, needs)
  claim is_counted(room, boxes, needs, spaces, Kind { length })
    and is_counted(room, boxes, needs, spaces, Kind { length, power: true })
    and is_counted(room, boxes, needs, spaces, Kind { length, approval: true })
    and is_counted(room, boxes, needs, spaces, Kind { length, power: true, approval: true })
}

// Where every box and space is ordinary, any room will do.
pub proof fn only_the_total_matters(needs: [Kind], spaces: [Space]) {
  require needs.size <= 1 << 48, spaces.size <= 1 << 48
  require (every need in needs { need == ordinary }),
    every space in spaces { space.kind == ordinary }
  claim has_placement(needs, spaces) == (needs.size <= spaces.sum(space => space.room))

  spec room = tally_room(spaces)
  spec boxes = tally_boxes(needs)
  counting_is_exact(room, boxes, needs, spaces)
  prove every kind: Kind {
    needs.count_of(kind) == if kind == ordinary { needs.size } else { 0 }
  }

  prove every kind: Kind {
    room_of(spaces, kind) == if kind == ordinary { spaces.sum(space => space.room) } else { 0 }
  }

  surpluses_are_counted(room, boxes, needs, spaces, :feet20)
  surpluses_are_counted(room, boxes, needs, spaces, :feet40)
  surpluses_are_counted(room, boxes, needs, spaces, :feet45)
}

// It doesn't matter which spaces have the room of each kind.
pub proof fn only_the_kinds_matter(needs: [Kind], spaces: [Space], others: [Space]) {
  require needs.size <= 1 << 48, spaces.size <= 1 << 48
  require every kind: Kind { room_of(spaces, kind) == room_of(others, kind) }
  claim has_placement(needs, spaces) == has_placement(needs, others)

  counting_is_exact(tally_room(spaces), tally_boxes(needs), needs, others)
}

// However the boxes are placed, at least the shortfall of them go beyond the carry. `within` has
// the room of the spaces that aren't beyond it.
pub proof fn shortfall_is_least(
  room: Tally,
  boxes: Tally,
  placement: [Size],
  needs: [Kind],
  within: [Space],
  is_beyond: [Bool],
) {
  require counts_room(room, within), counts_boxes(boxes, needs)
  require placement.size == needs.size, is_beyond.size == within.size
  require every i, at in placement { at < within.size and within[at].kind.serves(needs[i]) }
  require every at, space in within { is_beyond[at] or placement.count_of(at) <= space.room }
  claim shortfall(room, boxes) <= placement.count(at => at < is_beyond.size and is_beyond[at])
  decreases needs.size

  if placement.last() is some(at) {
    spec last = needs.size - 1
    spec others = boxes.without(needs[last])
    one_box_adds_at_most_one(needs[last], within[at].kind, room, boxes)
    if is_beyond[at] {
      shortfall_is_least(room, others, placement[..last], needs[..last], within, is_beyond)
    } else {
      spec left = room.without(within[at].kind)
      shortfall_is_least(
        left,
        others,
        placement[..last],
        needs[..last],
        with_one_taken(within, at),
        is_beyond,
      )
    }
  } else {
    surpluses_are_counted(room, boxes, needs, within, :feet20)
    surpluses_are_counted(room, boxes, needs, within, :feet40)
    surpluses_are_counted(room, boxes, needs, within, :feet45)
  }
}

// One more box adds at most one to the shortfall, and nothing if it comes with a place that serves
// it.
proof fn one_box_adds_at_most_one(need: Kind, kind: Kind, room: Tally, boxes: Tally) {
  require boxes.of(need) > 0, kind.serves(need)
  claim shortfall(room, boxes) <= shortfall(room, boxes.without(need)) + 1
  claim if room.of(kind) > 0 {
    shortfall(room, boxes) <= shortfall(room.without(kind), boxes.without(need))
  }
}

pub proof fn only_the_counts_matter(tally: Tally, same: Tally) {
  require every kind: Kind { tally.of(kind) == same.of(kind) }
  claim tally == same

  each_count_is_at_most(tally, same, :feet20)
  each_count_is_at_most(tally, same, :feet40)
  each_count_is_at_most(tally, same, :feet45)
}

// This too names the four kinds of a length.
proof fn each_count_is_at_most(less: Tally, more: Tally, length: Length) {
  require every kind: Kind { less.of(kind) <= more.of(kind) }
  claim is_at_most(less, more, Kind { length })
    and is_at_most(less, more, Kind { length, power: true })
    and is_at_most(less, more, Kind { length, approval: true })
    and is_at_most(less, more, Kind { length, power: true, approval: true })
}

spec fn is_at_most(less: Tally, more: Tally, kind: Kind) -> Bool { less.of(kind) <= more.of(kind) }

// Says that a box with this need has to have a place, if as many boxes as possible are to have one.
pub spec fn must_stay(need: Kind, room: Tally, boxes: Tally) -> Bool {
  require boxes.of(need) > 0

  shortfall(room, boxes.without(need)) == shortfall(room, boxes)
}

// Says that it can have a place of this kind, and leave no more boxes without one than had to be.
pub spec fn may_take(kind: Kind, need: Kind, room: Tally, boxes: Tally) -> Bool {
  require boxes.of(need) > 0

  can_spare(kind, need, room, boxes.without(need), shortfall(room, boxes))
}

// A box that has to stay can have some kind of place, and they all have to if there's enough.
pub proof fn some_kind_may_be_taken(need: Kind, room: Tally, boxes: Tally) {
  require boxes.of(need) > 0, must_stay(need, room, boxes) or shortfall(room, boxes) == 0
  claim must_stay(need, room, boxes) and any kind: Kind { may_take(kind, need, room, boxes) }

  spec neither = Kind { length: need.length }
  spec power = Kind { ..neither, power: true }
  spec approval = Kind { ..neither, approval: true }
  spec both = Kind { ..neither, power: true, approval: true }
  only_its_length_matters(neither, need, room, boxes)
  only_its_length_matters(power, need, room, boxes)
  only_its_length_matters(approval, need, room, boxes)
  only_its_length_matters(both, need, room, boxes)
}

// A box that needn't stay does no harm, whether it goes or takes any place that serves it.
pub proof fn a_box_that_may_go_does_no_harm(kind: Kind, need: Kind, room: Tally, boxes: Tally) {
  require boxes.of(need) > 0, not must_stay(need, room, boxes), kind.serves(need)
  claim shortfall(room, boxes.without(need)) < shortfall(room, boxes)
  claim if room.of(kind) > 0 { may_take(kind, need, room, boxes) }

  only_its_length_matters(kind, need, room, boxes)
}

// With more room, a box that had to stay still has to, and may still take the kinds that it could.
pub proof fn more_room_changes_neither(
  kind: Kind,
  need: Kind,
  within: Tally,
  room: Tally,
  boxes: Tally,
) {
  require boxes.of(need) > 0, must_stay(need, within, boxes), kind.serves(need)
  require every other: Kind { within.of(other) <= room.of(other) }
  claim must_stay(need, room, boxes)
  claim if may_take(kind, need, within, boxes) { may_take(kind, need, room, boxes) }

  spec length = need.length
  each_count_is_at_most(within, room, length)
  only_its_length_matters(kind, need, within, boxes)
  only_its_length_matters(kind, need, room, boxes)
}

// A tally's counts for one length. With only these, the arithmetic is small enough for the prover.
spec data Counts { neither: Int, power: Int, approval: Int, both: Int }

spec fn counts_of(tally: Tally, length: Length) -> Counts {
  Counts {
    neither: tally.of(Kind { length }),
    power: tally.of(Kind { length, power: true }),
    approval: tally.of(Kind { length, approval: true }),
    both: tally.of(Kind { length, power: true, approval: true }),
  }
}

spec fn less_one(counts: Counts, kind: Kind) -> Counts {
  Counts {
    neither: counts.neither - Int(not kind.power and not kind.approval),
    power: counts.power - Int(kind.power and not kind.approval),
    approval: counts.approval - Int(not kind.power and kind.approval),
    both: counts.both - Int(kind.power and kind.approval),
  }
}

spec fn lack(room: Counts, boxes: Counts) -> Int {
  neither = room.neither - boxes.neither
  power = room.power - boxes.power
  approval = room.approval - boxes.approval
  both = room.both - boxes.both
  max(-min(both + min(power, 0) + min(approval, 0), both + power + approval + neither), 0)
}

// Taking away a box, or a box and a place of its length, only changes that length's shortfall.
proof fn only_its_length_matters(kind: Kind, need: Kind, room: Tally, boxes: Tally) {
  require boxes.of(need) > 0, kind.length == need.length

  spec places = counts_of(room, need.length)
  spec wanted = counts_of(boxes, need.length)
  spec elsewhere = shortfall(room, boxes) - lack(places, wanted)
  claim elsewhere >= 0
  claim shortfall(room, boxes.without(need)) == elsewhere + lack(places, less_one(wanted, need))
  claim if room.of(kind) > 0 {
    shortfall(room.without(kind), boxes.without(need))
      == elsewhere + lack(less_one(places, kind), less_one(wanted, need))
  }
}
