// Why a placement that fits the shortlist also fits the spots that it was drawn from.
part of placement

spec fn are_distinct_spots(listed: [Size], spots: [Spot]) -> Bool {
  every j, at in listed {
    at < spots.size and every i in 0..j { listed[i] != at }
  }
}

proof fn shortlisted_placement_fits(placement: [Size], listed: [Size], spots: [Spot]) {
  require are_distinct_spots(listed, spots), fits(placement, listed.map(at => spots[at]))
  claim fits(placement.map(at => listed[at]), spots)
}
