// Chooses a stack for each box that's in the way, so that each gets one that suits it, they go as
// little as possible beyond the carry, and boxes which are due soon stay on top.
part proofs/placement

import ./capacity {
  Kind, Space, Tally, a_box_that_may_go_does_no_harm, can_spare, counting_is_exact, counts_boxes,
  counts_room, has_placement, is_enough, kinds_to_spare, may_take, more_room_changes_neither,
  must_stay, only_the_counts_matter, room_of, shortfall, shortfall_is_least, some_kind_may_be_taken,
  tally_boxes, tally_room,
}

// Higher for a box that's due sooner.
pub type Urgency = Int where -(1 << 60) <= it <= 1 << 60

// That of an empty stack, and of a box with no pickup booked.
pub const not_due: Urgency = -(1 << 60)

pub fn urgency_of(due: Moment?) -> Urgency {
  if due is some(time) { -time.micros() } else { not_due }
}

// A box that's in the way.
pub data Load { urgency: Urgency, need: Kind }

// A stack that boxes could be moved to.
pub data Spot {
  height: u8,
  room: u8,
  kind: Kind,
  // That of its most urgent box.
  urgency: Urgency,
  // How far the crane has to carry a box to get there.
  distance: Int,
  // How many bays beyond the pickup's carry it is.
  bays_beyond: u32 = 0,
} where Int(height) + room <= 255

// A placement has the index of a spot for each of the first few boxes. This says that each of those
// spots serves its box, and that none is overfilled.
pub spec fn fits(placement: [Size], boxes: [Load], spots: [Spot]) -> Bool {
  placement.size <= boxes.size
    and (every i, at in placement { at < spots.size and spots[at].kind.serves(boxes[i].need) })
    and every at, spot in spots { placement.count_of(at) <= spot.room }
}

pub spec fn needs_in(boxes: [Load]) -> [Kind] { boxes.map(box => box.need) }

pub spec fn spaces_in(spots: [Spot]) -> [Space] {
  spots.map(spot => Space { kind: spot.kind, room: spot.room })
}

spec fn spaces_within(bays: u32, spots: [Spot]) -> [Space] {
  spots.map(spot => Space {
    kind: spot.kind,
    room: if spot.bays_beyond > bays { 0 } else { spot.room },
  })
}

// How many boxes a placement takes more than this many bays beyond the carry.
pub spec fn gone_beyond(bays: Int, placement: [Size], spots: [Spot]) -> Int {
  opaque
  placement.count(at => at < spots.size and spots[at].bays_beyond > bays)
}

// Says that, for any number of bays, a placement takes no more boxes over that many beyond the
// carry than the other does. So it takes no more beyond it, and no more bays beyond it in total.
pub spec fn is_no_more_beyond(placement: [Size], other: [Size], spots: [Spot]) -> Bool {
  every bays: u32 {
    gone_beyond(bays, placement, spots) <= gone_beyond(bays, other, spots)
  }
}

// Says that it goes no more beyond the carry than any placement of all the boxes.
pub spec fn is_least_beyond(placement: [Size], boxes: [Load], spots: [Spot]) -> Bool {
  every other: [Size] {
    if other.size == boxes.size and fits(other, boxes, spots) {
      is_no_more_beyond(placement, other, spots)
    }
  }
}

// For each box that buries another, the most urgent box below it, with the highest first. Of two
// costs, the lower by `<` spares the most urgent box that they differ on.
type Cost = List<Urgency>

// How many spots and boxes a search may look at. It runs on the controller's thread, and the
// number of placements is exponential, so a very deep dig settles for the best found by then.
const search_effort = 2_000_000

// Says that `now` is what's left of the spots once a placement has used some of their room.
spec fn is_left_by(now: [Spot], placement: [Size], spots: [Spot]) -> Bool {
  now.size == spots.size and every at, spot in spots {
    now[at].kind == spot.kind
      and now[at].bays_beyond == spot.bays_beyond
      and now[at].room == spot.room - placement.count_of(at)
  }
}

// Returns the index of a spot for each box. The boxes are in the order that they're lifted.
pub fn place(boxes: [Load], spots: [Spot]) -> List<Size> {
  proved require has_placement(needs_in(boxes), spaces_in(spots))
  claim result.size == boxes.size and fits(result, boxes, spots)
  claim is_least_beyond(result, boxes, spots)

  safest = improve(place_one_by_one(boxes, spots), boxes, spots, :fewer_burials, search_effort)
  for i, at in safest {
    if spots[at].kind.unneeded_by(boxes[i].need) > 0 {
      return improve(safest, boxes, spots, :fewer_facilities, search_effort)
    }
  }

  safest
}

// Gives each box its best spot, of those that its leeway allows.
fn place_one_by_one(boxes: [Load], spots: [Spot]) -> List<Size> {
  proved require has_placement(needs_in(boxes), spaces_in(spots))
  claim result.size == boxes.size and fits(result, boxes, spots)
  claim is_least_beyond(result, boxes, spots)

  var placement = List<Size>(), now = copy spots
  var within = room_within(0, spots), later = tally_needs(boxes)
  spec all = later
  proof none_must_go_beyond_the_last(all, boxes, spots)
  for i, box in boxes {
    invariant placement.size == i
      and fits(placement, boxes, spots)
      and is_left_by(now, placement, spots)
    invariant within == room_within(0, now) and counts_boxes(later, needs_in(boxes)[i..])

    // However many bays it is, the boxes that have gone beyond that, and those that still must, are
    // no more than had to at the start.
    invariant is_on_course(placement, now, later, spots, all)

    leeway = leeway_for(box.need, later, within, now)
    proof some_spot_is_allowed(leeway, box.need, placement, now, later, spots, all)
    at = best_spot(now, leeway, box) else panic("there's a place for every box")
    proof an_allowed_spot_stays_on_course(
      leeway,
      box.need,
      at,
      with_box(now[at], box),
      placement,
      now,
      later,
      spots,
      all,
    )
    proof using_a_spot(0, now, at, with_box(now[at], box))
    if now[at].bays_beyond == 0 { within = within.without(now[at].kind) }
    later = later.without(box.need)
    now[at] = with_box(now[at], box)
    placement.push(at)
  }

  proof staying_on_course_is_least_beyond(placement, now, later, boxes, spots, all)
  placement
}

// Where a box may go, so that each of the later ones has a place, and the dig goes no more beyond
// the carry than it has to. `max_beyond` is how many bays beyond it this box may go.
data Leeway { max_beyond: u32, kinds: List<Kind> }

fn Leeway.allows(self, spot: Spot) -> Bool {
  spot.room > 0 and spot.bays_beyond <= @max_beyond and @kinds.has(spot.kind)
}

// A box may go beyond some spots for as long as the others could make as much use of them without
// it. `boxes` counts this one and the later ones, and `within` is the room within the carry.
fn leeway_for(need: Kind, boxes: Tally, within: Tally, spots: [Spot]) -> Leeway {
  proved require boxes.of(need) > 0, within == room_within(0, spots)
  claim is_leeway(result, need, boxes, spots)

  others = boxes.without(need)
  var low: u32 = 0, high: u32 = 0
  if shortfall(within, others) != shortfall(within, boxes) { (low, high) = (1, u32.max_value()) }

  // Once a box has to stay within some number of bays, it has to within any more, so this can
  // search by halves. It doubles its way up first, since the answer is usually small.
  while low < high {
    // The box needn't stay within less than `low`, and has to within `high` if that's been tried.
    invariant low == 0 or not must_stay(need, room_within(low - 1, spots), boxes)
    invariant high == u32.max_value() or must_stay(need, room_within(high, spots), boxes)

    bays = low + min(low, (high - low) / 2)
    room = room_within(bays, spots)
    if shortfall(room, others) == shortfall(room, boxes) { high = bays } else { low = bays + 1 }
  }

  room = if high == 0 { within } else { room_within(high, spots) }
  Leeway { max_beyond: high, kinds: kinds_to_spare(need, room, others, shortfall(room, boxes)) }
}

// Returns the index of the spot that a box prefers, of those that its leeway allows.
fn best_spot(spots: [Spot], leeway: Leeway, box: Load) -> Size? {
  claim if result is some(at) { at < spots.size and leeway.allows(spots[at]) }
  claim if result is none {
    every spot in spots { not leeway.allows(spot) }
  }

  var best: Size? = none, best_rank: Rank = (0, 0, 0, 0, 0, 0)
  for at, spot in spots {
    if spot.room == 0 or spot.bays_beyond > leeway.max_beyond { continue }
    rank = preference(spot, box)
    if (best is none or rank < best_rank) and leeway.allows(spot) { (best, best_rank) = (at, rank) }
  }

  best
}

// The room in the spots that are at most this many bays beyond the carry.
fn room_within(bays: u32, spots: [Spot]) -> Tally {
  claim counts_room(result, spaces_within(bays, spots))

  var room = tally_room([])
  for at, spot in spots {
    invariant counts_room(room, spaces_within(bays, spots[..at]))

    if spot.bays_beyond <= bays { room.add(spot.kind, spot.room) }
  }

  room
}

// How many bays beyond the carry each of a placement's boxes goes, with the least first.
fn sorted_bays_beyond(placement: [Size], spots: [Spot]) -> List<u32> {
  proved require every at in placement { at < spots.size }
  claim every bays: u32 {
    result.count(other => other > bays) == gone_beyond(bays, placement, spots)
  }

  placement.map(at => spots[at].bays_beyond).sorted()
}

fn tally_needs(boxes: [Load]) -> Tally {
  claim counts_boxes(result, needs_in(boxes))

  tally_boxes(boxes.map(box => box.need))
}

type Goal =
  | fewer_burials
  // Of the placements that cost no more, the one whose earliest boxes waste the fewest facilities.
  // That can be one where an earlier box does the burying in place of a later one.
  | fewer_facilities

// Searches depth first for a better placement that goes no more beyond the carry, and drops each
// partial one that can't lead to it.
fn improve(
  take first: List<Size>,
  boxes: [Load],
  spots: [Spot],
  goal: Goal,
  effort: Int,
) -> List<Size> {
  proved require first.size == boxes.size and fits(first, boxes, spots)
  claim result.size == boxes.size and fits(result, boxes, spots)
  claim is_no_more_beyond(result, first, spots)

  // The shortlist looks at every spot for each box, and even that may be too much.
  if boxes.is_empty() or spots.size > effort / boxes.size { return first }
  search = Search(first, boxes, spots, goal)

  var best_cost = try_out(first, boxes, spots).cost, best = first
  var pending: List<List<Size>> = [[]], effort_left = effort
  while effort_left > 0 and pending.pop() is some(partial) {
    invariant best.size == boxes.size and fits(best, boxes, spots)
    invariant is_no_more_beyond(best, first, spots)
    invariant every other in pending { fits(other, boxes, search.candidates) }

    effort_left -= 1 + search.candidates.size + boxes.size
    trial = try_out(partial, boxes, search.candidates)
    rest = boxes[partial.size..]
    if not search.is_promising(trial, rest, best_cost) { continue }

    if rest.is_empty() {
      // `choices` goes the least beyond the carry. With this test, the claim doesn't rely on that.
      found = partial.map(at => search.listed[at])
      if sorted_bays_beyond(found, spots) != sorted_bays_beyond(first, spots) { continue }
      (best, best_cost) = (found, trial.cost)
      proof shortlisted_placement_fits(partial, search.listed, boxes, spots)

      // The choices with the fewest facilities are tried first, so no later one is better.
      if goal is :fewer_facilities { break }
    } else {
      for at in reverse search.choices(trial.spots, rest) {
        if effort_left <= 0 { break }
        effort_left -= partial.size
        prove at < trial.spots.size and takes(trial.spots[at], boxes[partial.size].need)
        prove fits(partial + [at], boxes, search.candidates)
        pending.push(partial + [at])
      }
    }
  }

  best
}

// What a search is for, and which spots it tries.
data Search {
  goal: Goal,
  // Those spots, and the index that each has among all of them.
  candidates: List<Spot>,
  listed: List<Size>,
  // Each kind of box, once.
  needs: List<Kind>,
  // Whether the boxes and the candidates aren't all of one kind.
  has_mixed_kinds: Bool,
  // Whether some box has to go beyond the carry.
  goes_beyond: Bool,
}

fn Search.new(first: [Size], boxes: [Load], spots: [Spot], goal: Goal) -> Search {
  proved require every at in first { at < spots.size }
  claim are_distinct_spots(result.listed, spots)
  claim result.candidates == result.listed.map(at => spots[at])

  // Spots beyond those that any box has to go to would only spoil the bound of `least_cost`.
  max_beyond = first.map(at => spots[at].bays_beyond).max() else 0
  var listed = shortlist(boxes, spots)
  listed.retain(at => spots[at].bays_beyond <= max_beyond)

  candidates = listed.map(at => spots[at])
  needs = Set.of(boxes.map(box => box.need)).keys()
  has_mixed_kinds = needs.any(need => candidates.any(spot => spot.kind != need))
  Search { goal, candidates, listed, needs, has_mixed_kinds, goes_beyond: max_beyond > 0 }
}

// Whether placing the rest of the boxes could lead from this trial to the goal.
fn Search.is_promising(self, trial: Trial, rest: [Load], best_cost: Cost) -> Bool {
  least = least_cost(trial, rest, @needs)
  is_cheap_enough = match @goal {
    :fewer_burials => least < best_cost
    :fewer_facilities => least <= best_cost
  }

  // With mixed kinds, an earlier box may have taken the only place for a later one.
  is_cheap_enough
    and (not @has_mixed_kinds
      or is_enough(room_within(u32.max_value(), trial.spots), tally_needs(rest)))
}

// Returns the spots that are worth trying for the first of these boxes, with the likeliest first.
// Among spots that have the same use for the rest, and bury the same, the first is as good as any.
fn Search.choices(self, spots: [Spot], rest: [Load]) -> List<Size> {
  require not rest.is_empty()
  claim every at in result { at < spots.size and takes(spots[at], rest[0].need) }

  box = rest[0]
  var open = open_spots(spots, box)
  if spots.any(spot => spot.bays_beyond > 0) {
    leeway = leeway_for(box.need, tally_needs(rest), room_within(0, spots), spots)
    open.retain(at => leeway.allows(spots[at]))
  }

  // As in `shortlist`, a box never needs a worse spot than these. So seven boxes have at most 5,040
  // placements, and the search finishes. With one kind and no box beyond the carry, it does well
  // enough without. Cutting there too would change which placement a very deep dig settles for.
  if @has_mixed_kinds or @goes_beyond { open.truncate(rest.size) }

  var uses = Set<(Int, Urgency, Kind, u32)>(), chosen = List<Size>()
  for at in open {
    spot = spots[at]
    use = (min(spot.room, rest.size), max(spot.urgency, box.urgency), spot.kind, spot.bays_beyond)
    if uses.has(use) { continue }
    uses.add(use)
    chosen.push(at)
  }

  if @goal is :fewer_facilities { chosen.sort_by(at => spots[at].kind.unneeded_by(box.need)) }
  chosen
}

// Returns the indexes of the spots that the best placement could use, in order. The number of boxes
// limits how many there are, so a wide reach can't use up the search's effort.
fn shortlist(boxes: [Load], spots: [Spot]) -> List<Size> {
  claim are_distinct_spots(result, spots)

  // The other boxes can't use all of a box's `boxes.size` best spots, so it never needs a worse
  // one.
  var is_listed = List.filled(spots.size, false)
  for box in boxes {
    for at in open_spots(spots, box).first_items(boxes.size) { is_listed[at] = true }
  }

  var listed = List<Size>()
  for at in 0..spots.size {
    if is_listed[at] { listed.push(at) }
  }

  listed
}

// The spots and the cost, once the first few boxes have been placed.
data Trial { spots: List<Spot>, cost: Cost }

fn try_out(placement: [Size], boxes: [Load], spots: [Spot]) -> Trial {
  proved require fits(placement, boxes, spots)
  claim is_left_by(result.spots, placement, spots)

  var now = copy spots, cost: Cost = []
  for i, at in placement {
    invariant is_left_by(now, placement[..i], spots)

    if buries(boxes[i], now[at]) { add_burial(edit cost, now[at].urgency) }
    now[at] = with_box(now[at], boxes[i])
  }

  Trial { spots: now, cost }
}

// What a trial would cost in the end, if each of the rest could have the safest spot that suits it
// to itself. `needs` has each kind of box once.
fn least_cost(trial: Trial, rest: [Load], needs: [Kind]) -> Cost {
  var cost = trial.cost
  for need in needs {
    safest = trial.spots.min_by(spot => (not takes(spot, need), spot.urgency)) else continue
    for box in rest {
      if box.need == need and buries(box, safest) { add_burial(edit cost, safest.urgency) }
    }
  }

  cost
}

fn add_burial(edit cost: Cost, buried: Urgency) {
  cost.insert(cost.partition_point(other => other >= buried), buried)
}

// Returns the indexes of the spots that could take this box, in the order that it prefers them.
fn open_spots(spots: [Spot], box: Load) -> List<Size> {
  claim every at in result { at < spots.size and takes(spots[at], box.need) }

  var open = List<Size>()
  for at, spot in spots {
    if takes(spot, box.need) { open.push(at) }
  }

  open.sort_by(at => preference(spots[at], box))
  open
}

fn takes(spot: Spot, need: Kind) -> Bool { spot.room > 0 and spot.kind.serves(need) }

// Sorting these is most of the work in a wide reach, so each part is no larger than it has to be.
type Rank = (u32, Int, u8, Int, u8, Int)

// The lowest is the best spot for a box, leaving aside the boxes that follow it. If it has to bury
// a box, that's the one that can wait longest. The closest urgency keeps the safer stacks free.
fn preference(spot: Spot, box: Load) -> Rank {
  gap = spot.urgency - box.urgency
  unneeded = u8(spot.kind.unneeded_by(box.need))
  (spot.bays_beyond, max(gap, 0), unneeded, gap.abs(), spot.height, spot.distance)
}

// Whether this box would have to be moved again, to get at one that's due before it.
fn buries(box: Load, spot: Spot) -> Bool { spot.urgency > box.urgency }

fn with_box(spot: Spot, box: Load) -> Spot {
  proved require spot.room > 0

  Spot {
    ..spot,
    height: spot.height + 1,
    room: spot.room - 1,
    urgency: max(spot.urgency, box.urgency),
  }
}
