// The slow model of the planner. It says where a box may stand, which slots a replan leaves out,
// which refusal is due, and how good the best plan is, by the carry and by what it buries. It works
// from the yard and the pickup, as NOTES.md words the rules, and shares no code with the planner.
import ./crane { MoveRecord }
import ./moves { Move }
import ./planner { Pickup, Refusal }
import ./rules { StackingRules }
import ./yard { Slot, Stack, Yard }

// For each box that's put above one that's due before it, when the soonest of those is due. The
// soonest come first.
pub type Burials = List<Moment>

// Whether `a` spares the soonest box that the two differ on.
fn is_better(a: [Moment], b: [Moment]) -> Bool {
  for i, due in b {
    if i == a.size { return true }
    if a[i] != due { return a[i] > due }
  }

  false
}

// `beyond` is how many boxes go beyond the carry, and `bays` is how far beyond it they go in all.
// Those come in that order, and before what's buried.
pub data Score { beyond: Int = 0, bays: Int = 0, burials: Burials = [] }

fn Score.plus(self, other: Score) -> Score {
  Score {
    beyond: @beyond + other.beyond,
    bays: @bays + other.bays,
    burials: (@burials + other.burials).sorted(),
  }
}

fn keep_better(edit best: Score?, found: Score) {
  if best is some(other) {
    if (found.beyond, found.bays) > (other.beyond, other.bays) { return }
    if (found.beyond, found.bays) == (other.beyond, other.bays)
        and not is_better(found.burials, other.burials) {
      return
    }
  }

  best = found
}

pub fn is_within_carry(slot: Slot, from: Slot, pickup: Pickup) -> Bool {
  carry = pickup.carry else return true
  Int(from.bay) - carry <= slot.bay <= Int(from.bay) + carry
}

pub fn bays_beyond_carry(slot: Slot, from: Slot, pickup: Pickup) -> Int {
  carry = pickup.carry else return 0
  if is_within_carry(slot, from, pickup) { 0 } else { (Int(slot.bay) - from.bay).abs() - carry }
}

// What's buried by putting these boxes on a stack, in this order.
fn burials_on(stack: Stack, boxes: [Text], pickup: Pickup) -> Burials {
  var below = stack.containers.filter_map(id => pickup.due.get(id)), burials: Burials = []
  for box in boxes {
    due = pickup.due.get(box)
    if below.min() is some(soonest) and (due is none or (due is some(own) and soonest < own)) {
      burials.push(soonest)
    }

    if due is some(own) { below.push(own) }
  }

  burials
}

pub fn burials_of(moves: [Move], yard: Yard, pickup: Pickup) -> Burials {
  yard.stacks
    .flat_map(stack => {
      arrivals = moves.filter(move => move.to == :stack(stack.slot))
      burials_on(stack, arrivals.map(move => move.container), pickup)
    })
    .sorted()
}

// The score for putting these boxes from the slot `from` on a stack, in this order.
fn score_on(stack: Stack, boxes: [Text], from: Slot, pickup: Pickup) -> Score {
  Score {
    beyond: if is_within_carry(stack.slot, from, pickup) { 0 } else { boxes.size },
    bays: boxes.size * bays_beyond_carry(stack.slot, from, pickup),
    burials: burials_on(stack, boxes, pickup),
  }
}

pub fn score_of(moves: [Move], yard: Yard, pickup: Pickup) -> Score {
  Score {
    beyond: moves.count(
      move => move.to is :stack(to) and not is_within_carry(to, move.from, pickup)
    ),
    bays: moves.sum(move => if move.to is :stack(to) {
      bays_beyond_carry(to, move.from, pickup)
    } else {
      0
    }),
    burials: burials_of(moves, yard, pickup),
  }
}

// Whether a box may go on a stack, as NOTES.md words that rule.
pub fn may_stand(id: Str, stack: Stack, rules: StackingRules?) -> Bool {
  given = rules else return true
  slot = given.slots.get(stack.slot) else return false
  box = given.boxes.get(id) else return false
  for below in stack.containers {
    other = given.boxes.get(below) else return false
    if other.length != slot.length { return false }
  }

  if box.is_reefer and not slot.has_power { return false }
  if box.is_dangerous and not slot.is_approved { return false }
  box.length == slot.length
}

// The boxes in the way, from the top down, and the stacks that they may go to.
data Dig { from: Slot, boxes: List<Text>, stacks: List<Stack> }

fn is_in_reach(slot: Slot, pickup: Pickup) -> Bool {
  pickup.reach.first_bay <= slot.bay <= pickup.reach.last_bay
    and pickup.reach.first_row <= slot.row <= pickup.reach.last_row
}

fn dig_for(yard: Yard, pickup: Pickup, left_out: [Slot]) -> Dig? {
  in_reach = yard.stacks.filter(stack => is_in_reach(stack.slot, pickup))
  source = try in_reach.first_where(stack => stack.containers.has(pickup.container))
  from_top = source.containers.reversed()
  Dig {
    from: source.slot,
    boxes: copy from_top[..try from_top.find(pickup.container)],
    stacks: in_reach.filter(stack => stack.slot != source.slot and not left_out.has(stack.slot)),
  }
}

// Tries every stack for every box. Returns none if there's no plan without the slots left out.
pub fn best_of_every_placement(yard: Yard, pickup: Pickup, left_out: [Slot] = []) -> Score? {
  dig = try dig_for(yard, pickup, left_out)
  best_from(dig.boxes, dig.from, dig.stacks, pickup, Score {})
}

// The slots that a plan has to leave out, after these moves of the same pickup.
pub fn slots_left_out(yard: Yard, pickup: Pickup, earlier: [MoveRecord]) -> List<Slot> {
  // Each blocked slot is here once, and the one whose latest block is the oldest comes first.
  var blocked = List<Slot>(), failures_by_bay = Map<u32, Int>()
  for record in earlier {
    :stack(slot) = record.issued.to else continue
    if record.outcome is :confirmed | :failed(:fault(:spreader_wont_lock)) { continue }
    failures_by_bay.increment(slot.bay)
    if record.outcome is :failed(:fault(:slot_blocked)) {
      blocked.retain(other => other != slot)
      blocked.push(slot)
    }
  }

  slots = yard.stacks.map(stack => stack.slot)
  with_bays = blocked + slots.filter(slot => (failures_by_bay.get(slot.bay) else 0) >= 2)
  if best_of_every_placement(yard, pickup, with_bays) is not none { return with_bays }

  // The blocked slots count as free one at a time, until there's a plan.
  while not blocked.is_empty() and best_of_every_placement(yard, pickup, blocked) is none {
    _ = blocked.remove(0)
  }

  blocked
}

// Why a container that's in reach can't be dug out, or none if it can be.
pub fn expected_refusal(yard: Yard, pickup: Pickup) -> Refusal? {
  dig = try dig_for(yard, pickup, [])
  room = dig.stacks.sum(stack => stack.height_limit - stack.containers.size)
  if room < dig.boxes.size { return :no_room(dig.boxes.size, room) }

  rules = try pickup.rules
  if dig.boxes.first_where(box => not rules.boxes.has(box)) is some(box) {
    return :not_in_rules(box)
  }

  for i, box in dig.boxes {
    if best_from(dig.boxes[..i + 1], dig.from, dig.stacks, pickup, Score {}) is none {
      return :no_suitable_stack(box)
    }
  }

  none
}

fn best_from(boxes: [Text], from: Slot, stacks: [Stack], pickup: Pickup, so_far: Score) -> Score? {
  box = boxes.first() else return so_far
  var best: Score? = none
  for at, stack in stacks {
    if stack.containers.size == stack.height_limit { continue }
    if not may_stand(box, stack, pickup.rules) { continue }
    var next = copy stacks
    next[at].containers.push(box)
    found =
      best_from(boxes[1..], from, next, pickup, so_far.plus(score_on(stack, [box], from, pickup)))
    keep_better(edit best, found else continue)
  }

  best
}

// Gives the same answer, and is quick enough for a whole block. What's buried in one stack doesn't
// depend on the others, so this takes a stack at a time, and tries each set of the boxes on it.
pub fn best_stack_by_stack(yard: Yard, pickup: Pickup) -> Score? {
  dig = try dig_for(yard, pickup, [])

  // A set of boxes is a number with a bit for each. `best` is for the stacks so far.
  sets = 1 << dig.boxes.size
  var best = List<Score?>.filled(sets, none)
  best[0] = Score {}
  for stack in dig.stacks {
    var next = copy best
    for here in 1..sets {
      var boxes = List<Text>()
      for i, box in dig.boxes {
        if (here >> i) % 2 == 1 { boxes.push(box) }
      }

      if stack.containers.size + boxes.size > stack.height_limit { continue }
      if not boxes.all(box => may_stand(box, stack, pickup.rules)) { continue }
      score = score_on(stack, boxes, dig.from, pickup)
      for elsewhere, earlier in best {
        if (elsewhere & here) == 0 and earlier is some(others) {
          keep_better(edit next[elsewhere | here], others.plus(score))
        }
      }
    }

    best = next
  }

  best[sets - 1]
}
