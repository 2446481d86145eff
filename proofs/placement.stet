// Why a placement that fits the shortlist also fits the spots that it was drawn from, and why
// placing the boxes one by one never gets stuck.
part of placement

spec fn are_distinct_spots(listed: [Size], spots: [Spot]) -> Bool {
  every j, at in listed {
    at < spots.size and every i in 0..j { listed[i] != at }
  }
}

proof fn shortlisted_placement_fits(
  placement: [Size],
  listed: [Size],
  boxes: [Load],
  spots: [Spot],
) {
  require are_distinct_spots(listed, spots), fits(placement, boxes, listed.map(at => spots[at]))
  claim fits(placement.map(at => listed[at]), boxes, spots)
}

proof fn some_spot_can_be_spared(need: Kind, room: Tally, boxes: Tally, spots: [Spot]) {
  require counts_room(room, spaces_in(spots)), is_enough(room, boxes), boxes.of(need) > 0
  claim any spot in spots {
    spot.room > 0 and can_spare(spot.kind, need, room, boxes.without(need))
  }

  some_kind_can_be_spared(need, room, boxes)
}

proof fn using_a_spot(spots: [Spot], at: Size, used: Spot) {
  require at < spots.size, used.kind == spots[at].kind, used.room == spots[at].room - 1
  claim every kind: Kind {
    room_of(spaces_in(spots.with_item_at(at, used)), kind)
      == room_of(spaces_in(spots), kind) - Int(kind == used.kind)
  }
}
