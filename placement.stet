// Chooses a stack for each box that's in the way, so that boxes which are due soon stay on top.

// Higher for a box that's due sooner.
pub type Urgency = Int where -(1 << 60) <= it <= 1 << 60

// That of an empty stack, and of a box with no pickup booked.
pub const not_due: Urgency = -(1 << 60)

pub fn urgency_of(due: Moment?) -> Urgency {
  if due is some(time) { -time.micros() } else { not_due }
}

// A stack that boxes could be moved to.
pub data Spot {
  height: Size,
  room: Size,
  // That of its most urgent box.
  urgency: Urgency,
  // How far the crane has to carry a box to get there.
  distance: Int,
}

// A placement has the index of a spot for each box. This says that it overfills none of them.
pub spec fn fits(placement: [Size], spots: [Spot]) -> Bool {
  (every at in placement { at < spots.size })
    and every at, spot in spots { placement.count_of(at) <= spot.room }
}

// Returns the index of a spot for each box. The boxes are in the order that they're lifted.
pub fn place(boxes: [Urgency], spots: [Spot]) -> List<Size> {
  proved require boxes.size <= spots.sum(spot => spot.room)
  claim result.size == boxes.size and fits(result, spots)

  var placement = List<Size>(), now = copy spots
  for box in boxes {
    at = now.find_min_by(spot => preference(spot, box)) else panic("there's room for every box")
    now[at] = with_box(now[at], box)
    placement.push(at)
  }

  placement
}

// The lowest is the best spot for a box, leaving aside the boxes that follow it. The closest
// urgency keeps the safer stacks free for those, or else buries the box that can wait longest.
fn preference(spot: Spot, box: Urgency) -> (Bool, Bool, Int, Int, Int) {
  (spot.room == 0, buries(box, spot), (spot.urgency - box).abs(), spot.height, spot.distance)
}

// Whether this box would have to be moved again, to get at one that's due before it.
fn buries(box: Urgency, spot: Spot) -> Bool { spot.urgency > box }

fn with_box(spot: Spot, box: Urgency) -> Spot {
  Spot { ..spot, height: spot.height + 1, room: spot.room - 1, urgency: max(spot.urgency, box) }
}
