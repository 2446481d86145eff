// Whether some boxes can all be given places that suit them. Counting settles that, with no search,
// so the answer is exact however many boxes there are.

pub type Length = feet20 | feet40 | feet45

// What a box needs of its slot, or what a slot offers.
pub data Kind { length: Length, power: Bool = false, approval: Bool = false }

// That of every box and slot in a pickup with no stacking rules.
pub const ordinary = Kind { length: :feet40 }

pub fn Kind.serves(self, need: Kind) -> Bool {
  @length == need.length and (@power or not need.power) and (@approval or not need.approval)
}

// How many of its facilities a box with this need has no use for.
pub fn Kind.unneeded_by(self, need: Kind) -> Int {
  Int(@power and not need.power) + Int(@approval and not need.approval)
}

// How many more boxes a stack can take, and what it offers them.
pub data Space { kind: Kind, room: u8 }

const kind_count = 12

fn Kind.index(self) -> Size { 4 * Int(@length) + 2 * Int(@power) + Int(@approval) }

// A number of boxes, or of places for them, for each kind.
pub type Tally { counts: [Size; kind_count] = [0; kind_count] }

fn Tally.of(self, kind: Kind) -> Size { @counts[kind.index()] }

pub fn tally_boxes(needs: [Kind]) -> Tally {
  var boxes = Tally {}
  for need in needs { boxes.counts[need.index()] += 1 }
  boxes
}

pub fn tally_room(spaces: [Space]) -> Tally {
  var room = Tally {}
  for space in spaces { room.counts[space.kind.index()] += space.room }
  room
}

// Returns the tally with one fewer of this kind.
pub fn Tally.without(self, kind: Kind) -> Tally {
  proved require @of(kind) > 0

  var less = self
  less.counts[kind.index()] -= 1
  less
}

// Whether each of the boxes can have a place that serves it.
pub fn is_enough(room: Tally, boxes: Tally) -> Bool {
  is_enough_for(room, boxes, :feet20)
    and is_enough_for(room, boxes, :feet40)
    and is_enough_for(room, boxes, :feet45)
}

fn is_enough_for(room: Tally, boxes: Tally, length: Length) -> Bool {
  neither = surplus(room, boxes, Kind { length })
  power = surplus(room, boxes, Kind { length, power: true })
  approval = surplus(room, boxes, Kind { length, approval: true })
  both = surplus(room, boxes, Kind { length, power: true, approval: true })

  // The places with both facilities make up for what the other two kinds lack, and whatever is left
  // over makes up for the plain ones.
  both + min(power, 0) + min(approval, 0) >= 0 and both + power + approval + neither >= 0
}

fn surplus(room: Tally, boxes: Tally, kind: Kind) -> Int { room.of(kind) - boxes.of(kind) }

// Returns the kinds of place that a box can be given, and still leave one for each of the others.
pub fn kinds_to_spare(need: Kind, room: Tally, others: Tally) -> List<Kind> {
  [
    Kind { length: need.length },
    Kind { length: need.length, power: true },
    Kind { length: need.length, approval: true },
    Kind { length: need.length, power: true, approval: true },
  ].filter(
    kind => kind.serves(need) and room.of(kind) > 0 and is_enough(room.without(kind), others)
  )
}

// Returns the index of the first box that can't be placed along with all those before it.
pub fn first_without_place(needs: [Kind], spaces: [Space]) -> Size? {
  room = tally_room(spaces)
  for i in 0..needs.size {
    if not is_enough(room, tally_boxes(needs[..i + 1])) { return i }
  }

  none
}
