// Why a placement that fits the shortlist also fits the spots that it was drawn from.
part of placement

spec fn are_distinct_spots(listed: [Size], spots: [Spot]) -> Bool {
  every j, at in listed {
    at < spots.size and every i in 0..j { listed[i] != at }
  }
}

proof fn shortlisted_placement_fits(placement: [Size], listed: [Size], spots: [Spot]) {
  require are_distinct_spots(listed, spots), fits(placement, listed.map(at => spots[at]))
  claim fits(placement.map(at => listed[at]), spots)

  prove every at, spot in spots {
    placement.map(chosen => listed[chosen]).count_of(at) <= spot.room
  } by {
    counts_carry_over(placement, listed, spots, at)
  }
}

proof fn counts_carry_over(placement: [Size], listed: [Size], spots: [Spot], at: Size) {
  require are_distinct_spots(listed, spots), every chosen in placement { chosen < listed.size }
  claim placement.map(chosen => listed[chosen]).count_of(at)
    == if listed.find(at) is some(i) { placement.count_of(i) } else { 0 }

  if placement.size > 0 {
    counts_carry_over(placement[..placement.size - 1], listed, spots, at)
  }
}
