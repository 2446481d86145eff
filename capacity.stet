// Whether some boxes can all be given places that suit them. Counting settles that, with no search,
// so the answer is exact however many boxes there are.
part proofs/capacity

pub type Length = feet20 | feet40 | feet45

// What a box needs of its slot, or what a slot offers.
pub data Kind { length: Length, power: Bool = false, approval: Bool = false }

// That of every box and slot in a pickup with no stacking rules.
pub const ordinary = Kind { length: :feet40 }

pub fn Kind.serves(self, need: Kind) -> Bool {
  @length == need.length and (@power or not need.power) and (@approval or not need.approval)
}

// How many of its facilities a box with this need has no use for.
pub fn Kind.unneeded_by(self, need: Kind) -> Int {
  Int(@power and not need.power) + Int(@approval and not need.approval)
}

// How many more boxes a stack can take, and what it offers them.
pub data Space { kind: Kind, room: u8 }

// Says that `placement` gives each box the index of a space that serves it, and overfills none.
pub spec fn is_placement(placement: [Size], needs: [Kind], spaces: [Space]) -> Bool {
  placement.size == needs.size
    and (every i, at in placement { at < spaces.size and spaces[at].kind.serves(needs[i]) })
    and every at, space in spaces { placement.count_of(at) <= space.room }
}

pub spec fn has_placement(needs: [Kind], spaces: [Space]) -> Bool {
  opaque
  any placement: [Size] { is_placement(placement, needs, spaces) }
}

pub spec fn room_of(spaces: [Space], kind: Kind) -> Int {
  spaces.sum(space => if space.kind == kind { space.room } else { 0 })
}

const kind_count = 12

fn Kind.index(self) -> Size { 4 * Int(@length) + 2 * Int(@power) + Int(@approval) }

// A number of boxes, or of places for them, for each kind.
pub type Tally { counts: [Size; kind_count] = [0; kind_count] }

pub fn Tally.of(self, kind: Kind) -> Size { @counts[kind.index()] }

pub spec fn counts_boxes(boxes: Tally, needs: [Kind]) -> Bool {
  every kind: Kind { boxes.of(kind) == needs.count_of(kind) }
}

pub spec fn counts_room(room: Tally, spaces: [Space]) -> Bool {
  every kind: Kind { room.of(kind) == room_of(spaces, kind) }
}

pub fn tally_boxes(needs: [Kind]) -> Tally {
  claim counts_boxes(result, needs)

  var boxes = Tally {}
  for need in needs { boxes.counts[need.index()] += 1 }
  boxes
}

pub fn tally_room(spaces: [Space]) -> Tally {
  claim counts_room(result, spaces)

  var room = Tally {}
  for space in spaces { room.counts[space.kind.index()] += space.room }
  room
}

pub fn Tally.add(edit self, kind: Kind, count: u8) {
  proved require @of(kind) + count <= 1 << 56
  claim every other: Kind {
    @of(other) == (old self).of(other) + if other == kind { count } else { 0 }
  }

  @counts[kind.index()] += count
}

// Returns the tally with one fewer of this kind.
pub fn Tally.without(self, kind: Kind) -> Tally {
  proved require @of(kind) > 0
  claim every other: Kind { result.of(other) == @of(other) - Int(other == kind) }

  var less = self
  less.counts[kind.index()] -= 1
  less
}

// Whether each of the boxes can have a place that serves it.
pub fn is_enough(room: Tally, boxes: Tally) -> Bool {
  is_enough_for(room, boxes, :feet20)
    and is_enough_for(room, boxes, :feet40)
    and is_enough_for(room, boxes, :feet45)
}

fn is_enough_for(room: Tally, boxes: Tally, length: Length) -> Bool {
  shortfall_for(room, boxes, length) == 0
}

// How many of the boxes are left without a place, when as many as possible are given one.
pub fn shortfall(room: Tally, boxes: Tally) -> Int {
  claim result >= 0

  shortfall_for(room, boxes, :feet20)
    + shortfall_for(room, boxes, :feet40)
    + shortfall_for(room, boxes, :feet45)
}

fn shortfall_for(room: Tally, boxes: Tally, length: Length) -> Int {
  neither = surplus(room, boxes, Kind { length })
  power = surplus(room, boxes, Kind { length, power: true })
  approval = surplus(room, boxes, Kind { length, approval: true })
  both = surplus(room, boxes, Kind { length, power: true, approval: true })

  // The places with both facilities make up for what the other two kinds lack, and whatever is left
  // over makes up for the plain ones.
  worst = min(both + min(power, 0) + min(approval, 0), both + power + approval + neither)
  max(-worst, 0)
}

fn surplus(room: Tally, boxes: Tally, kind: Kind) -> Int { room.of(kind) - boxes.of(kind) }

// Returns the kinds of place that a box can be given, with at most `limit` of the others left
// without one.
pub fn kinds_to_spare(need: Kind, room: Tally, others: Tally, limit: Int) -> List<Kind> {
  claim every kind: Kind {
    result.has(kind) == can_spare(kind, need, room, others, limit)
  }

  [
    Kind { length: need.length },
    Kind { length: need.length, power: true },
    Kind { length: need.length, approval: true },
    Kind { length: need.length, power: true, approval: true },
  ].filter(kind => can_spare(kind, need, room, others, limit))
}

pub fn can_spare(kind: Kind, need: Kind, room: Tally, others: Tally, limit: Int) -> Bool {
  kind.serves(need) and room.of(kind) > 0 and shortfall(room.without(kind), others) <= limit
}

// Returns the index of the first box that can't be placed along with all those before it.
pub fn first_without_place(needs: [Kind], spaces: [Space]) -> Size? {
  claim if result is some(i) { i < needs.size }
  claim if result is none { has_placement(needs, spaces) }
  claim if result is some(i) {
    has_placement(needs[..i], spaces) and not has_placement(needs[..i + 1], spaces)
  }

  room = tally_room(spaces)
  proof counting_is_exact(room, Tally {}, needs[..0], spaces)
  for i in 0..needs.size {
    boxes = tally_boxes(needs[..i + 1])
    proof counting_is_exact(room, boxes, needs[..i + 1], spaces)
    if not is_enough(room, boxes) { return i }
  }

  none
}
