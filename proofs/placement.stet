// Why a placement that fits the shortlist also fits the spots that it was drawn from, and why
// placing the boxes one by one never gets stuck, and goes the least beyond the carry.
part of placement

spec fn are_distinct_spots(listed: [Size], spots: [Spot]) -> Bool {
  every j, at in listed {
    at < spots.size and every i in 0..j { listed[i] != at }
  }
}

proof fn shortlisted_placement_fits(
  placement: [Size],
  listed: [Size],
  boxes: [Load],
  spots: [Spot],
) {
  require are_distinct_spots(listed, spots), fits(placement, boxes, listed.map(at => spots[at]))
  claim fits(placement.map(at => listed[at]), boxes, spots)
}

// How many of the boxes have to go more than this many bays beyond the carry.
spec fn must_go_beyond(bays: u32, boxes: Tally, spots: [Spot]) -> Int {
  opaque

  require spots.size <= 1 << 48

  shortfall(room_within(bays, spots), boxes)
}

// Says that the leeway has the fewest bays that the box has to stay within, and the kinds that it
// may take there.
spec fn is_leeway(leeway: Leeway, need: Kind, boxes: Tally, spots: [Spot]) -> Bool {
  require boxes.of(need) > 0, spots.size <= 1 << 48

  room = room_within(leeway.max_beyond, spots)
  (leeway.max_beyond == 0 or not must_stay(need, room_within(leeway.max_beyond - 1, spots), boxes))
    and (leeway.max_beyond == u32.max_value() or must_stay(need, room, boxes))
    and every kind: Kind { leeway.kinds.has(kind) == may_take(kind, need, room, boxes) }
}

// `now` and `later` are the spots and the boxes that the placement leaves, of `spots` and `all`.
spec fn is_on_course(
  placement: [Size],
  now: [Spot],
  later: Tally,
  spots: [Spot],
  all: Tally,
) -> Bool {
  opaque

  require now.size <= 1 << 48, spots.size <= 1 << 48

  every bays: u32 {
    gone_beyond(bays, placement, spots) + must_go_beyond(bays, later, now)
      <= must_go_beyond(bays, all, spots)
  }
}

proof fn none_must_go_beyond_the_last(all: Tally, boxes: [Load], spots: [Spot]) {
  require spots.size <= 1 << 48, counts_boxes(all, needs_in(boxes))
  require has_placement(needs_in(boxes), spaces_in(spots))
  claim must_go_beyond(u32.max_value(), all, spots) == 0

  counting_is_exact(room_within(u32.max_value(), spots), all, needs_in(boxes), spaces_in(spots))
}

proof fn some_spot_is_allowed(
  leeway: Leeway,
  need: Kind,
  placement: [Size],
  now: [Spot],
  later: Tally,
  spots: [Spot],
  all: Tally,
) {
  require now.size <= 1 << 48, spots.size <= 1 << 48, later.of(need) > 0
  require is_leeway(leeway, need, later, now), is_on_course(placement, now, later, spots, all)
  require must_go_beyond(u32.max_value(), all, spots) == 0
  claim must_stay(need, room_within(leeway.max_beyond, now), later)
  claim any spot in now { leeway.allows(spot) }

  spec room = room_within(leeway.max_beyond, now)
  some_kind_may_be_taken(need, room, later)
}

proof fn an_allowed_spot_stays_on_course(
  leeway: Leeway,
  need: Kind,
  at: Size,
  used: Spot,
  placement: [Size],
  now: [Spot],
  later: Tally,
  spots: [Spot],
  all: Tally,
) {
  require now.size == spots.size <= 1 << 48, later.of(need) > 0, at < now.size
  require is_leeway(leeway, need, later, now), is_on_course(placement, now, later, spots, all)
  require must_stay(need, room_within(leeway.max_beyond, now), later)
  require leeway.allows(now[at]),
    is_used(used, now[at]),
    now[at].bays_beyond == spots[at].bays_beyond

  spec next = now.with_item_at(at, used)
  claim is_on_course(placement + [at], next, later.without(need), spots, all)

  prove every bays: u32 {
    gone_beyond(bays, placement + [at], spots) + must_go_beyond(bays, later.without(need), next)
      <= must_go_beyond(bays, all, spots)
  } by {
    an_allowed_spot_adds_none(bays, leeway, need, at, used, now, later)
  }
}

spec fn is_used(used: Spot, spot: Spot) -> Bool {
  used.kind == spot.kind and used.bays_beyond == spot.bays_beyond and used.room == spot.room - 1
}

proof fn an_allowed_spot_adds_none(
  bays: u32,
  leeway: Leeway,
  need: Kind,
  at: Size,
  used: Spot,
  spots: [Spot],
  boxes: Tally,
) {
  require spots.size <= 1 << 48, boxes.of(need) > 0, at < spots.size
  require is_leeway(leeway, need, boxes, spots),
    must_stay(need, room_within(leeway.max_beyond, spots), boxes)
  require leeway.allows(spots[at]), is_used(used, spots[at])

  spec next = spots.with_item_at(at, used)
  spec others = boxes.without(need)
  claim Int(used.bays_beyond > bays) + must_go_beyond(bays, others, next)
    <= must_go_beyond(bays, boxes, spots)

  spec room = room_within(bays, spots)
  using_a_spot(bays, spots, at, used)
  if bays >= leeway.max_beyond {
    // There's more room here than at the leeway, so the box may still take its spot.
    room_grows(leeway.max_beyond, bays, spots)
    more_room_changes_neither(used.kind, need, room_within(leeway.max_beyond, spots), room, boxes)
  } else {
    // It needn't stay within this many bays, or it would have to just short of the leeway too.
    if must_stay(need, room, boxes) {
      room_grows(bays, leeway.max_beyond - 1, spots)
      more_room_changes_neither(
        used.kind,
        need,
        room,
        room_within(leeway.max_beyond - 1, spots),
        boxes,
      )
    }

    a_box_that_may_go_does_no_harm(used.kind, need, room, boxes)
  }
}

proof fn room_grows(less: u32, more: u32, spots: [Spot]) {
  require less <= more, spots.size <= 1 << 48
  claim every kind: Kind {
    room_within(less, spots).of(kind) <= room_within(more, spots).of(kind)
  }
}

proof fn using_a_spot(bays: u32, spots: [Spot], at: Size, used: Spot) {
  require spots.size <= 1 << 48, at < spots.size, is_used(used, spots[at])

  spec room = room_within(bays, spots)
  spec next = spots.with_item_at(at, used)
  claim if used.bays_beyond > bays {
    room_within(bays, next) == room
  } else {
    room.of(used.kind) > 0 and room_within(bays, next) == room.without(used.kind)
  }

  spec left = room_within(bays, next)
  if used.bays_beyond > bays {
    only_the_counts_matter(left, room)
  } else {
    only_the_counts_matter(left, room.without(used.kind))
  }
}

proof fn staying_on_course_is_least_beyond(
  placement: [Size],
  now: [Spot],
  later: Tally,
  boxes: [Load],
  spots: [Spot],
  all: Tally,
) {
  require now.size <= 1 << 48, spots.size <= 1 << 48, counts_boxes(all, needs_in(boxes))
  require is_on_course(placement, now, later, spots, all)
  claim is_least_beyond(placement, boxes, spots)

  prove every other: [Size] {
    if other.size == boxes.size and fits(other, boxes, spots) {
      is_no_more_beyond(placement, other, spots)
    }
  } by {
    prove every bays: u32 {
      gone_beyond(bays, placement, spots) <= gone_beyond(bays, other, spots)
    } by {
      no_placement_takes_fewer_beyond(bays, other, all, boxes, spots)
    }
  }
}

proof fn no_placement_takes_fewer_beyond(
  bays: u32,
  placement: [Size],
  all: Tally,
  boxes: [Load],
  spots: [Spot],
) {
  require spots.size <= 1 << 48, counts_boxes(all, needs_in(boxes))
  require placement.size == boxes.size, fits(placement, boxes, spots)
  claim must_go_beyond(bays, all, spots) <= gone_beyond(bays, placement, spots)

  shortfall_is_least(
    room_within(bays, spots),
    all,
    placement,
    needs_in(boxes),
    spaces_within(bays, spots),
    spots.map(spot => spot.bays_beyond > bays),
  )
}

// The bays that a placement's boxes go beyond the carry, counting at most `most` for each.
pub spec fn bays_up_to(most: Int, placement: [Size], spots: [Spot]) -> Int {
  placement.sum(at => if at < spots.size { min(Int(spots[at].bays_beyond), most) } else { 0 })
}

// Each further bay adds one to the total for every box that goes beyond the one before.
pub proof fn no_more_beyond_is_no_more_bays(
  most: u32,
  placement: [Size],
  other: [Size],
  spots: [Spot],
) {
  require is_no_more_beyond(placement, other, spots)
  claim bays_up_to(most, placement, spots) <= bays_up_to(most, other, spots)
  decreases most

  if most > 0 {
    no_more_beyond_is_no_more_bays(most - 1, placement, other, spots)
    one_more_bay(most - 1, placement, spots)

    // The same goes for the other, which has at least as many boxes beyond that bay.
    one_more_bay(most - 1, other, spots)
  }
}

proof fn one_more_bay(most: Int, placement: [Size], spots: [Spot]) {
  claim bays_up_to(most + 1, placement, spots)
    == bays_up_to(most, placement, spots) + gone_beyond(most, placement, spots)
}
