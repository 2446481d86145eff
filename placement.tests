import random
import ./capacity { Length, ordinary }
import ./sketches { random_kind }

const powered = Kind { ..ordinary, power: true }

fn spot(urgency: Urgency, room: Int, kind: Kind = ordinary) -> Spot {
  Spot { height: 1, room: u8(room), kind, urgency, distance: 1 }
}

fn load(urgency: Urgency, need: Kind = ordinary) -> Load { Load { urgency, need } }

fn loads(urgencies: [Urgency]) -> List<Load> { urgencies.map(urgency => load(urgency)) }

test "a box that's due sooner is more urgent, and any booked box is more urgent than none" {
  expect urgency_of(Moment.from_seconds(1)) > urgency_of(Moment.from_seconds(2))
  expect urgency_of(Moment.from_seconds(576_460_752_303)) > urgency_of(none)
}

test "a microsecond is enough to be sooner, and so is a time before 1970" {
  time = Moment.from_seconds(each(-100, 0, 1_800_000_000))
  expect urgency_of(time - 1us) > urgency_of(time) > urgency_of(time + 1us)
}

test "a box goes on the tightest stack where it buries nothing" {
  expect place(loads([5]), [spot(9, 1), spot(not_due, 1), spot(4, 1), spot(2, 1)]) == [2]
}

test "a box doesn't bury one that's due at the same time" {
  expect place(loads([5]), [spot(6, 1), spot(1, 1), spot(5, 1)]) == [2]
}

test "if a box has to bury another, it's the one that can wait longest" {
  expect place(loads([1]), [spot(9, 1), spot(3, 1), spot(6, 1)]) == [1]
}

test "a box that was just moved isn't buried either" {
  expect place(loads([9, 5]), [spot(2, 2), spot(1, 2)]) == [0, 1]
}

test "a full stack gets nothing more" {
  expect place(loads([1, 1, 1]), [spot(1, 0), spot(1, 1), spot(9, 2)]) == [1, 2, 2]
}

test "of two stacks that are as safe, the lower is chosen, and then the nearer" {
  usual = spot(1, 3)
  expect place(loads([1]), [Spot { ..usual, height: 2 }, Spot { ..usual, distance: 7 }]) == [1]
  expect place(loads([1]), [Spot { ..usual, distance: 2 }, usual]) == [1]
}

test "a box leaves the safe stack to the ones that follow it" {
  // On its own, the first would take the empty stack, and be buried there.
  spots = [spot(not_due, 2), spot(9, 2), spot(6, 1)]
  expect place_one_by_one(loads([5, 1, 1]), spots) == [0, 0, 2]
  expect place(loads([5, 1, 1]), spots) == [2, 0, 0]
}

test "of the stacks that it could go to instead, it takes the nearest" {
  distant = Spot { ..spot(6, 1), distance: 7 }
  expect place(loads([5, 1, 1]), [spot(not_due, 2), distant, spot(6, 1), distant]) == [2, 0, 0]
}

test "a stack counts as higher for the boxes that were just put on it" {
  low = spot(1, 3)
  expect place(loads([1, 1, 1]), [low, Spot { ..low, distance: 2 }]) == [0, 1, 0]
}

test "a stack with room for all the boxes isn't mistaken for one with less" {
  // The last box needs a stack to itself, so the others have to share the roomier one.
  count = each(2..=6)
  boxes = List.filled_by(count + 1, i => load(Int(i < count)))
  expect place(boxes, [spot(not_due, count - 1), spot(not_due, count)])
    == List.filled(count, Size(1)) + [0]
}

test "a search that runs out of effort keeps the placement that it has" {
  spots = [spot(not_due, 2), spot(9, 2), spot(6, 1)]
  expect improve([0, 0, 2], loads([5, 1, 1]), spots, each(Goal.all), each(1, 9)) == [0, 0, 2]
}

test "a box passes over the spots that don't suit it, even to bury another" {
  short = Kind { length: :feet20, power: true }
  expect place([load(1, powered)], [spot(1, 1), spot(1, 1, short), spot(9, 1, powered)]) == [2]
}

test "a box leaves a later one its only place, even when there's no effort for a search" {
  (boxes, spots) = ([load(1), load(1, powered)], [spot(1, 1, powered), spot(9, 1)])
  expect place_one_by_one(boxes, spots) == [1, 0]
  expect place(boxes, spots) == [1, 0]
}

test "fewer facilities come after sparing a box, and before the other tie-breaks" {
  expect place([load(5)], [spot(7, 1), spot(6, 1, powered)]) == [1]
  expect place([load(5)], [spot(5, 1, powered), Spot { ..spot(1, 1), height: 9, distance: 9 }])
    == [1]
  expect place([load(5)], [spot(5, 1, Kind { ..powered, approval: true }), spot(1, 1, powered)])
    == [1]
}

test "if one of two boxes has to bury another, the first still takes the fewest facilities" {
  expect place(loads([1, 1]), [spot(1, 1, powered), spot(9, 1)]) == [1, 0]
}

fn beyond_carry(spot: Spot, bays_beyond: u32 = 1) -> Spot { Spot { ..spot, bays_beyond } }

test "a box stays within the carry, even to bury another, take a facility or go higher" {
  within = each(spot(9, 1), spot(1, 1, powered), Spot { ..spot(1, 1), height: 9 })
  expect place([load(1)], [beyond_carry(spot(1, 1)), within]) == [1]
}

test "only the boxes that can't stay within it go beyond it, and the higher ones stay" {
  spots = [beyond_carry(spot(not_due, 3)), spot(9, 2)]
  expect place_one_by_one(loads([1, 1, 1]), spots) == [1, 1, 0]
  expect place(loads([1, 1, 1]), spots) == [1, 1, 0]
}

test "a box leaves a later one its only place within it, even with no effort for a search" {
  boxes = [load(1), load(1, powered)]
  spots = [spot(1, 1, powered), spot(9, 1), beyond_carry(spot(1, 1, powered))]
  expect place_one_by_one(boxes, spots) == [1, 0]
  expect place(boxes, spots) == [1, 0]
}

test "a box goes beyond it to leave a later one its only place" {
  expect place([load(1), load(1, powered)], [spot(1, 1, powered), beyond_carry(spot(1, 1))])
    == [1, 0]
}

test "if one of two boxes has to go beyond it, it's the one that would bury another" {
  expect place(loads([1, 9]), [spot(5, 1), beyond_carry(spot(not_due, 2))]) == [1, 0]
}

test "a box goes the shorter way, even to bury another, take a facility or go higher" {
  nearer = each(spot(9, 1), spot(1, 1, powered), Spot { ..spot(1, 1), height: 9 })
  expect place([load(1)], [beyond_carry(spot(1, 1), 3), beyond_carry(nearer, 2)]) == [1]
}

test "a box goes farther to save a later one more, even when there's no effort for a search" {
  boxes = [load(1), load(1, powered)]
  spots = [
    beyond_carry(spot(1, 1, powered), 1),
    beyond_carry(spot(1, 1), 2),
    beyond_carry(spot(1, 1, powered), 3),
  ]
  expect place_one_by_one(boxes, spots) == [1, 0]
  expect place(boxes, spots) == [1, 0]
}

// The plain version stacks the boxes up for real, and tries every spot for each.
data Pile { boxes: List<Int>, room: Int, kind: Kind }

fn piles_of(spots: [Spot]) -> List<Pile> {
  spots.map(spot => Pile { boxes: [spot.urgency], room: spot.room, kind: spot.kind })
}

// Returns the burials so distant, and the one that this box adds, with the most urgent first.
fn put(edit pile: Pile, box: Int, burials: [Int]) -> List<Int> {
  sooner = pile.boxes.filter(below => below > box)
  pile.boxes.push(box)
  pile.room -= 1
  var all = copy burials
  if sooner.max() is some(soonest) { all.push(soonest) }
  all.sorted().reversed()
}

fn fewest_burials(boxes: [Load], piles: [Pile], burials: [Int]) -> List<Int>? {
  box = boxes.first() else return copy burials
  var best: List<Int>? = none
  for at in 0..piles.size {
    if piles[at].room == 0 or not piles[at].kind.serves(box.need) { continue }
    var next = copy piles
    so_far = put(edit next[at], box.urgency, burials)
    found = fewest_burials(boxes[1..], next, so_far) else continue
    if best is none or (best is some(other) and found < other) { best = found }
  }

  best
}

fn expect_the_best(boxes: [Load], spots: [Spot]) {
  best = fewest_burials(boxes, piles_of(spots), []) else return
  var piles = piles_of(spots), burials = List<Int>()
  for i, at in place(boxes, spots) {
    expect spots[at].kind.serves(boxes[i].need)
    burials = put(edit piles[at], boxes[i].urgency, burials)
  }

  expect burials == best
  expect piles.all(pile => pile.room >= 0)
}

test "no other placement is better" (seed: u32) {
  var rng = random.new(seed)
  for _ in 0..10 {
    boxes = List.filled_by(rng.below(6), _ => load(rng.below(10)))
    spots = List.filled_by(1 + rng.below(4), _ => spot(rng.below(10), rng.below(4)))
    expect_the_best(boxes, spots)
  }
}

// One drawn kind in 8 is 20 feet.
const lengths: List<Length> = [Length.feet20] + List.filled(7, Length.feet40)

test "nor is one when the boxes and the spots are of mixed kinds" (seed: u32) {
  var rng = random.new(seed)
  for _ in 0..10 {
    boxes =
      List.filled_by(rng.below(6), _ => load(rng.below(10), random_kind(edit rng, lengths, 1)))
    spots = List.filled_by(1 + rng.below(6), _ => {
      spot(rng.below(10), rng.below(4), random_kind(edit rng, lengths, 2))
    })

    expect_the_best(boxes, spots)
  }
}

// How many boxes go beyond the carry, and by how many bays in all.
fn beyond_of(placement: [Size], spots: [Spot]) -> (Int, Int) {
  (
    placement.count(at => spots[at].bays_beyond > 0),
    placement.sum(at => Int(spots[at].bays_beyond)),
  )
}

// Goes through every placement, with each box's spots in the order that it prefers them.
fn first_of_the_best(
  boxes: [Load],
  spots: [Spot],
  so_far: [Size],
) -> (((Int, Int), Cost), List<Size>)? {
  trial = try_out(so_far, boxes, spots)
  box = boxes.get(so_far.size) else return ((beyond_of(so_far, spots), trial.cost), copy so_far)
  List
    .filled_by(spots.size, at => Size(at))
    .filter(at => takes(trial.spots[at], box.need))
    .sorted_by(
      at => (
        spots[at].kind.unneeded_by(box.need),
        spots[at].bays_beyond,
        preference(trial.spots[at], box),
      )
    )
    .filter_map(at => first_of_the_best(boxes, spots, so_far + [at]))
    .min_by(found => found.0)
}

test "the shortlist changes neither the cost nor how ties are settled" (seed: u32) {
  var rng = random.new(seed)
  times = 2 + rng.below(20)
  boxes = List.filled_by(2 + rng.below(2), _ => load(rng.below(times)))
  spots = List.filled_by(4 + rng.below(12), _ => Spot {
    height: u8(rng.below(2)),
    room: u8(if rng.below(3) == 0 { rng.below(4) } else { 1 }),
    kind: ordinary,
    urgency: rng.below(times),
    distance: rng.below(2),
  })

  (_, best) = first_of_the_best(boxes, spots, []) else return
  expect place(boxes, spots) == best
}

test "nor does it with mixed kinds, and nor does trying only a box's best few spots" (seed: u32) {
  var rng = random.new(seed)
  times = 2 + rng.below(20)
  boxes =
    List.filled_by(2 + rng.below(3), _ => load(rng.below(times), random_kind(edit rng, lengths, 1)))
  spots = List.filled_by(4 + rng.below(8), _ => Spot {
    height: u8(rng.below(2)),
    room: u8(if rng.below(3) == 0 { rng.below(4) } else { 1 }),
    kind: random_kind(edit rng, lengths, 2),
    urgency: rng.below(times),
    distance: rng.below(2),
  })

  (_, best) = first_of_the_best(boxes, spots, []) else return
  expect place(boxes, spots) == best
}

test "nor does it when some spots are beyond the carry, and no placement goes less beyond it" (
  seed: u32,
) {
  var rng = random.new(seed)
  for _ in 0..5 {
    times = 2 + rng.below(20)
    chance = rng.below(2)
    most_beyond = 1 + rng.below(5)
    boxes = List.filled_by(
      2 + rng.below(3),
      _ => load(rng.below(times), random_kind(edit rng, lengths, chance)),
    )
    spots = List.filled_by(3 + rng.below(8), _ => Spot {
      height: u8(rng.below(2)),
      room: u8(if rng.below(3) == 0 { rng.below(4) } else { 1 }),
      kind: random_kind(edit rng, lengths, 2 * chance),
      urgency: rng.below(times),
      distance: rng.below(2),
      bays_beyond: if rng.below(3) > 0 { u32(1 + rng.below(most_beyond)) } else { 0 },
    })

    ((least, _), best) = first_of_the_best(boxes, spots, []) else continue
    expect place(boxes, spots) == best
    expect beyond_of(place_one_by_one(boxes, spots), spots) == least
  }
}
