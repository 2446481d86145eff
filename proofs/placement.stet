// Why a placement that fits the shortlist also fits the spots that it was drawn from, and why
// placing the boxes one by one never gets stuck, and takes the fewest of them far.
part of placement

spec fn are_distinct_spots(listed: [Size], spots: [Spot]) -> Bool {
  every j, at in listed {
    at < spots.size and every i in 0..j { listed[i] != at }
  }
}

proof fn shortlisted_placement_fits(
  placement: [Size],
  listed: [Size],
  boxes: [Load],
  spots: [Spot],
) {
  require are_distinct_spots(listed, spots), fits(placement, boxes, listed.map(at => spots[at]))
  claim fits(placement.map(at => listed[at]), boxes, spots)
  claim gone_far(placement.map(at => listed[at]), spots)
    == gone_far(placement, listed.map(at => spots[at]))
}

proof fn some_spot_can_be_spared(
  need: Kind,
  room: Tally,
  near: Tally,
  boxes: Tally,
  spots: [Spot],
) {
  require counts_room(room, spaces_in(spots)), is_enough(room, boxes), boxes.of(need) > 0
  require counts_room(near, near_spaces_in(spots))

  spec others = boxes.without(need)

  claim any spot in spots {
    spot.room > 0
      and can_spare(spot.kind, need, room, others)
      and if spot.is_far {
        shortfall(near, others) < shortfall(near, boxes)
      } else {
        can_spare_near(spot.kind, near, others, shortfall(near, boxes))
      }
  }

  some_kind_keeps_the_shortfall(need, room, near, boxes)
}

proof fn no_placement_has_fewer_far(near: Tally, tally: Tally, boxes: [Load], spots: [Spot]) {
  require counts_room(near, near_spaces_in(spots)), counts_boxes(tally, needs_in(boxes))
  claim is_fewest_far(shortfall(near, tally), boxes, spots)

  prove every other: [Size] {
    if other.size == boxes.size and fits(other, boxes, spots) {
      shortfall(near, tally) <= gone_far(other, spots)
    }
  } by {
    shortfall_is_least(
      near,
      tally,
      other,
      needs_in(boxes),
      near_spaces_in(spots),
      spots.map(spot => spot.is_far),
    )
  }
}

proof fn using_a_spot(spots: [Spot], at: Size, used: Spot) {
  require at < spots.size, used.kind == spots[at].kind, used.room == spots[at].room - 1
  require used.is_far == spots[at].is_far
  claim every kind: Kind {
    room_of(spaces_in(spots.with_item_at(at, used)), kind)
      == room_of(spaces_in(spots), kind) - Int(kind == used.kind)
  }

  claim every kind: Kind {
    room_of(near_spaces_in(spots.with_item_at(at, used)), kind)
      == room_of(near_spaces_in(spots), kind) - Int(kind == used.kind and not used.is_far)
  }
}
