// Chooses a stack for each box that's in the way, so that each gets one that suits it, as few as
// possible go beyond the carry, and boxes which are due soon stay on top.
part proofs/placement

import ./capacity {
  Kind, Space, Tally, can_spare, can_spare_near, counting_is_exact, counts_boxes, counts_room,
  has_placement, is_enough, kinds_to_spare, room_of, shortfall, shortfall_is_least,
  some_kind_keeps_the_shortfall, tally_boxes, tally_room,
}

// Higher for a box that's due sooner.
pub type Urgency = Int where -(1 << 60) <= it <= 1 << 60

// That of an empty stack, and of a box with no pickup booked.
pub const not_due: Urgency = -(1 << 60)

pub fn urgency_of(due: Moment?) -> Urgency {
  if due is some(time) { -time.micros() } else { not_due }
}

// A box that's in the way.
pub data Load { urgency: Urgency, need: Kind }

// A stack that boxes could be moved to.
pub data Spot {
  height: u8,
  room: u8,
  kind: Kind,
  // That of its most urgent box.
  urgency: Urgency,
  // How far the crane has to carry a box to get there.
  distance: Int,
  // Whether it's beyond the pickup's carry.
  is_far: Bool = false,
} where Int(height) + room <= 255

// A placement has the index of a spot for each of the first few boxes. This says that each of those
// spots serves its box, and that none is overfilled.
pub spec fn fits(placement: [Size], boxes: [Load], spots: [Spot]) -> Bool {
  placement.size <= boxes.size
    and (every i, at in placement { at < spots.size and spots[at].kind.serves(boxes[i].need) })
    and every at, spot in spots { placement.count_of(at) <= spot.room }
}

pub spec fn needs_in(boxes: [Load]) -> [Kind] { boxes.map(box => box.need) }

pub spec fn spaces_in(spots: [Spot]) -> [Space] {
  spots.map(spot => Space { kind: spot.kind, room: spot.room })
}

spec fn near_spaces_in(spots: [Spot]) -> [Space] {
  spots.map(spot => Space { kind: spot.kind, room: if spot.is_far { 0 } else { spot.room } })
}

pub spec fn gone_far(placement: [Size], spots: [Spot]) -> Int {
  opaque
  placement.count(at => at < spots.size and spots[at].is_far)
}

// Says that no placement of all the boxes takes fewer than this many of them far.
pub spec fn is_fewest_far(count: Int, boxes: [Load], spots: [Spot]) -> Bool {
  every other: [Size] {
    if other.size == boxes.size and fits(other, boxes, spots) { count <= gone_far(other, spots) }
  }
}

// For each box that buries another, the most urgent box below it, with the highest first. Of two
// costs, the lower by `<` spares the most urgent box that they differ on.
type Cost = List<Urgency>

// How many spots and boxes a search may look at. It runs on the controller's thread, and the
// number of placements is exponential, so a very deep dig settles for the best found by then.
const search_effort = 2_000_000

// Says that `now` is what's left of the spots once a placement has used some of their room.
spec fn is_left_by(now: [Spot], placement: [Size], spots: [Spot]) -> Bool {
  now.size == spots.size and every at, spot in spots {
    now[at].kind == spot.kind
      and now[at].is_far == spot.is_far
      and now[at].room == spot.room - placement.count_of(at)
  }
}

// Returns the index of a spot for each box. The boxes are in the order that they're lifted.
pub fn place(boxes: [Load], spots: [Spot]) -> List<Size> {
  proved require has_placement(needs_in(boxes), spaces_in(spots))
  claim result.size == boxes.size and fits(result, boxes, spots)
  claim is_fewest_far(gone_far(result, spots), boxes, spots)

  safest = improve(place_one_by_one(boxes, spots), boxes, spots, :fewer_burials, search_effort)
  for i, at in safest {
    if spots[at].kind.unneeded_by(boxes[i].need) > 0 {
      return improve(safest, boxes, spots, :fewer_facilities, search_effort)
    }
  }

  safest
}

// Gives each box its best spot, of those that leave a place for every later box, and don't add to
// the number that have to go far.
fn place_one_by_one(boxes: [Load], spots: [Spot]) -> List<Size> {
  proved require has_placement(needs_in(boxes), spaces_in(spots))
  claim result.size == boxes.size and fits(result, boxes, spots)
  claim is_fewest_far(gone_far(result, spots), boxes, spots)

  var placement = List<Size>(), now = copy spots
  var room = room_in(spots), near = near_room_in(spots), later = needs_of(boxes)
  proof counting_is_exact(room, later, needs_in(boxes), spaces_in(spots))
  spec fewest = shortfall(near, later)
  proof no_placement_has_fewer_far(near, later, boxes, spots)
  for i, box in boxes {
    invariant placement.size == i
      and fits(placement, boxes, spots)
      and is_left_by(now, placement, spots)
    invariant counts_room(room, spaces_in(now)) and counts_boxes(later, needs_in(boxes)[i..])
    invariant is_enough(room, later)

    // The boxes that have gone far, and those that still must, are no more than had to at the
    // start.
    invariant counts_room(near, near_spaces_in(now))
    invariant gone_far(placement, spots) + shortfall(near, later) <= fewest

    proof some_spot_can_be_spared(box.need, room, near, later, now)
    must_go_far = shortfall(near, later)
    later = later.without(box.need)
    kinds = kinds_to_spare(box.need, room, later)
    near_kinds = kinds.filter(kind => can_spare_near(kind, near, later, must_go_far))
    at = best_spot(now, near_kinds, box, is_far: false)
      else best_spot(now, kinds, box, is_far: true)
      else panic("there's a place for every box")
    proof using_a_spot(now, at, with_box(now[at], box))
    room = room.without(now[at].kind)
    if not now[at].is_far { near = near.without(now[at].kind) }
    now[at] = with_box(now[at], box)
    placement.push(at)
  }

  placement
}

// Returns the index of the best spot for a box, among the far or the near ones of these kinds that
// have room.
fn best_spot(spots: [Spot], kinds: [Kind], box: Load, is_far: Bool) -> Size? {
  claim if result is some(at) {
    at < spots.size
      and spots[at].room > 0
      and kinds.has(spots[at].kind)
      and spots[at].is_far == is_far
  }

  claim if result is none {
    every spot in spots {
      spot.room == 0 or not kinds.has(spot.kind) or spot.is_far != is_far
    }
  }

  var best: Size? = none
  for at, spot in spots {
    if spot.room == 0 or spot.is_far != is_far { continue }
    if best is some(other) and preference(spot, box) >= preference(spots[other], box) { continue }
    if kinds.has(spot.kind) { best = at }
  }

  best
}

fn room_in(spots: [Spot]) -> Tally {
  claim counts_room(result, spaces_in(spots))

  tally_room(spots.map(spot => Space { kind: spot.kind, room: spot.room }))
}

fn near_room_in(spots: [Spot]) -> Tally {
  claim counts_room(result, near_spaces_in(spots))

  tally_room(spots.map(spot => Space {
    kind: spot.kind,
    room: if spot.is_far { 0 } else { spot.room },
  }))
}

// How many boxes a placement takes beyond the carry.
fn far_count(placement: [Size], spots: [Spot]) -> Int {
  proved require every at in placement { at < spots.size }
  claim result == gone_far(placement, spots)

  placement.count(at => spots[at].is_far)
}

fn needs_of(boxes: [Load]) -> Tally {
  claim counts_boxes(result, needs_in(boxes))

  tally_boxes(boxes.map(box => box.need))
}

type Goal =
  | fewer_burials
  // Of the placements that cost no more, the one whose earliest boxes waste the fewest facilities.
  // That can be one where an earlier box does the burying in place of a later one.
  | fewer_facilities

// Searches depth first for a better placement that takes no more boxes far, and drops each partial
// one that can't lead to it.
fn improve(
  take first: List<Size>,
  boxes: [Load],
  spots: [Spot],
  goal: Goal,
  effort: Int,
) -> List<Size> {
  proved require first.size == boxes.size and fits(first, boxes, spots)
  claim result.size == boxes.size and fits(result, boxes, spots)
  claim gone_far(result, spots) <= gone_far(first, spots)

  // The shortlist looks at every spot for each box, and even that may be too much.
  if boxes.is_empty() or spots.size > effort / boxes.size { return first }
  var listed = shortlist(boxes, spots)

  // If no box has to go far, the far spots would only spoil the bound that `least_cost` gives.
  far_limit = far_count(first, spots)
  if far_limit == 0 { listed.retain(at => not spots[at].is_far) }

  candidates = listed.map(at => spots[at])
  needs = Set.of(boxes.map(box => box.need)).keys()
  has_far = candidates.any(spot => spot.is_far)
  is_mixed = has_far or needs.any(need => candidates.any(spot => spot.kind != need))

  var best_cost = try_out(first, boxes, spots).cost, best = first
  var pending: List<List<Size>> = [[]], effort_left = effort
  while effort_left > 0 and pending.pop() is some(partial) {
    invariant best.size == boxes.size and fits(best, boxes, spots)
    invariant gone_far(best, spots) <= far_limit
    invariant every other in pending { fits(other, boxes, candidates) }

    effort_left -= 1 + candidates.size + boxes.size
    trial = try_out(partial, boxes, candidates)
    rest = boxes[partial.size..]
    least = least_cost(trial, rest, needs)
    if (if goal is :fewer_burials { least >= best_cost } else { least > best_cost }) { continue }
    if is_mixed and not is_enough(room_in(trial.spots), needs_of(rest)) { continue }
    if has_far {
      must_go_far = shortfall(near_room_in(trial.spots), needs_of(rest))
      if far_count(partial, candidates) + must_go_far > far_limit { continue }
    }

    if rest.is_empty() {
      prove gone_far(partial, candidates) <= far_limit
      (best, best_cost) = (partial.map(at => listed[at]), trial.cost)
      proof shortlisted_placement_fits(partial, listed, boxes, spots)
      prove gone_far(best, spots) == gone_far(partial, candidates)
      if goal is :fewer_facilities { break }
    } else {
      var next = choices(trial.spots, rest, is_mixed)
      if goal is :fewer_facilities {
        next.sort_by(at => trial.spots[at].kind.unneeded_by(rest[0].need))
      }

      for at in reverse next {
        if effort_left <= 0 { break }
        effort_left -= partial.size
        pending.push(partial + [at])
      }
    }
  }

  best
}

// Returns the indexes of the spots that the best placement could use, in order. The number of boxes
// limits how many there are, so a wide reach can't use up the search's effort.
fn shortlist(boxes: [Load], spots: [Spot]) -> List<Size> {
  claim are_distinct_spots(result, spots)

  // The other boxes can't use all of a box's `boxes.size` best spots, so it never needs a worse
  // one.
  var is_listed = List.filled(spots.size, false)
  for box in boxes {
    for at in open_spots(spots, box).first_items(boxes.size) { is_listed[at] = true }
  }

  var listed = List<Size>()
  for at in 0..spots.size {
    if is_listed[at] { listed.push(at) }
  }

  listed
}

// The spots and the cost, once the first few boxes have been placed.
data Trial { spots: List<Spot>, cost: Cost }

fn try_out(placement: [Size], boxes: [Load], spots: [Spot]) -> Trial {
  proved require fits(placement, boxes, spots)
  claim is_left_by(result.spots, placement, spots)

  var now = copy spots, cost: Cost = []
  for i, at in placement {
    invariant is_left_by(now, placement[..i], spots)

    if buries(boxes[i], now[at]) { add_burial(edit cost, now[at].urgency) }
    now[at] = with_box(now[at], boxes[i])
  }

  Trial { spots: now, cost }
}

// What a trial would cost in the end, if each of the rest could have the safest spot that suits it
// to itself. `needs` has each kind of box once.
fn least_cost(trial: Trial, rest: [Load], needs: [Kind]) -> Cost {
  var cost = trial.cost
  for need in needs {
    safest = trial.spots.min_by(spot => (not takes(spot, need), spot.urgency)) else continue
    for box in rest {
      if box.need == need and buries(box, safest) { add_burial(edit cost, safest.urgency) }
    }
  }

  cost
}

fn add_burial(edit cost: Cost, buried: Urgency) {
  cost.insert(cost.partition_point(other => other >= buried), buried)
}

// Returns the spots that are worth trying for the first of these boxes, with the likeliest first.
// Among spots that have the same use for the rest, and bury the same, the first is as good as any.
fn choices(spots: [Spot], rest: [Load], is_mixed: Bool) -> List<Size> {
  require not rest.is_empty()
  claim every at in result { at < spots.size and takes(spots[at], rest[0].need) }

  box = rest[0]
  var open = open_spots(spots, box)

  // As in `shortlist`, a box never needs a worse spot than these. So seven boxes have at most 5,040
  // placements, and the search finishes. With one kind and none far it does well enough without,
  // and a very deep dig keeps the answer that it had before there were stacking rules.
  if is_mixed { open.truncate(rest.size) }

  var uses = Set<(Int, Urgency, Kind, Bool)>(), chosen = List<Size>()
  for at in open {
    spot = spots[at]
    use = (min(spot.room, rest.size), max(spot.urgency, box.urgency), spot.kind, spot.is_far)
    if uses.has(use) { continue }
    uses.add(use)
    chosen.push(at)
  }

  chosen
}

// Returns the indexes of the spots that could take this box, with the near ones first, and then the
// best for it.
fn open_spots(spots: [Spot], box: Load) -> List<Size> {
  claim every at in result { at < spots.size and takes(spots[at], box.need) }

  var open = List<Size>()
  for at, spot in spots {
    if takes(spot, box.need) { open.push(at) }
  }

  open.sort_by(at => preference(spots[at], box))
  if spots.any(spot => spot.is_far) { open.sort_by(at => spots[at].is_far) }
  open
}

fn takes(spot: Spot, need: Kind) -> Bool { spot.room > 0 and spot.kind.serves(need) }

// The lowest is the best spot for a box, leaving aside the carry and the boxes that follow it. If
// it has to bury a box, that's the one that can wait longest. The closest urgency keeps the safer
// stacks free.
fn preference(spot: Spot, box: Load) -> (Int, Int, Int, Int, Int) {
  gap = spot.urgency - box.urgency
  (max(gap, 0), spot.kind.unneeded_by(box.need), gap.abs(), spot.height, spot.distance)
}

// Whether this box would have to be moved again, to get at one that's due before it.
fn buries(box: Load, spot: Spot) -> Bool { spot.urgency > box.urgency }

fn with_box(spot: Spot, box: Load) -> Spot {
  proved require spot.room > 0

  Spot {
    ..spot,
    height: spot.height + 1,
    room: spot.room - 1,
    urgency: max(spot.urgency, box.urgency),
  }
}
