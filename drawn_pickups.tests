// Whole pickups in generated yards, with a crane that goes wrong. The fake crane itself fails the
// test at a move that lifts from under a box, overfills a stack, leaves its reach or breaks the
// stacking rules.
import random
import ./crane { Crane }
import ./fake_crane { Behavior, FakeCrane }
import ./planner { Pickup }
import ./reshuffle { Options, Report, fetch }
import ./sketches { bays, random_pickup, random_rules, random_yard, yard_of }
import ./slow_model { best_of_every_placement }
import ./yard { Slot, Yard }

with Crane = FakeCrane { yard: yard_of(3, ["A B C", "", "D"]), reach: bays(0, 2) }

fn ids_in(yard: Yard) -> List<Text> { yard.stacks.flat_map(stack => stack.containers) }

// No carry may keep a container from its truck, so the tests that ask for a delivery try both ways.
fn random_carry(edit rng: random.Rng, has_carry: Bool) -> u32? {
  if has_carry { u32(rng.below(3)) } else { none }
}

// What has to be true of a report, whatever went wrong.
fn expect_the_truth(report: Report, wanted: Text, before: Yard) {
  expect report.moves == Crane.log
  expect report.yard is none or report.yard == Crane.yard
  expect (ids_in(Crane.yard) + Crane.on_truck).sorted() == ids_in(before).sorted()
  expect Crane.on_truck.all(id => id == wanted)
  if report.ending is :delivered(id) { expect id == wanted and Crane.on_truck == [wanted] }
  if report.ending is :undelivered(:no_plan(_) | :too_many_failures(_)) {
    expect Crane.on_truck.is_empty()
  }
}

// Returns how many boxes are on the container, if it's in reach and they all have somewhere to go.
fn boxes_to_move(yard: Yard, pickup: Pickup) -> Int? {
  var above: Int? = none, room = 0
  for stack in yard.stacks {
    if not pickup.reach.first_bay <= stack.slot.bay <= pickup.reach.last_bay { continue }
    if not pickup.reach.first_row <= stack.slot.row <= pickup.reach.last_row { continue }

    above_here = stack.containers.reversed().find(pickup.container)
    if above_here is none {
      room += stack.height_limit - stack.containers.size
    } else {
      above = above_here
    }
  }

  if (try above) <= room { above } else { none }
}

test "a sound crane delivers whatever can be, with the fewest rehandles" (seed: u32) {
  has_carry = each(false, true)
  var rng = random.new(seed)
  for _ in 0..20 {
    yard = random_yard(edit rng)
    var pickup = random_pickup(edit rng)
    pickup.carry = random_carry(edit rng, has_carry)
    (Crane.yard, Crane.reach, Crane.log, Crane.on_truck) = (yard, pickup.reach, [], [])

    report = fetch(pickup, yard, Options {})
    expect_the_truth(report, pickup.container, yard)
    if boxes_to_move(yard, pickup) is some(boxes) {
      expect report.ending is :delivered(_) and report.rehandles == boxes
    } else {
      expect report.ending is :undelivered(:no_plan(_)) and report.moves.is_empty()
    }
  }
}

test "a faulty crane, and a stale yard to start from" (seed: u32, script: List<Behavior>) {
  has_carry = each(false, true)
  var rng = random.new(seed)
  for _ in 0..20 {
    believed = random_yard(edit rng)
    actual = random_yard(edit rng)
    var pickup = random_pickup(edit rng)
    pickup.carry = random_carry(edit rng, has_carry)
    if boxes_to_move(believed, pickup) is none { continue }

    (Crane.yard, Crane.reach, Crane.log, Crane.on_truck) = (actual, pickup.reach, [], [])
    Crane.script = [Behavior.refuse(:spreader_wont_lock)] + script
    options = Options { max_replans: script.size + 1 }
    report = fetch(pickup, believed, options)
    expect_the_truth(report, pickup.container, actual)

    // If the first box had already left, the pickup stops, and a new one goes on with the job.
    first = report.moves[0].issued
    has_left = first.to is :stack(_) and not ids_in(actual).has(first.container)
    expect (report.ending is :undelivered(:container_missing(_))) == has_left
    if has_left {
      expect report.ending == :undelivered(:container_missing(first.container))
      expect report.moves.size == 1 and report.yard == actual
      Crane.log = []
      expect_the_truth(fetch(pickup, report.yard, options), pickup.container, actual)
    }

    expect (Crane.on_truck == [pickup.container]) == (boxes_to_move(actual, pickup) is not none)
  }
}

test "a faulty crane is held to the stacking rules in each replan" (
  seed: u32,
  script: List<Behavior>,
) {
  has_carry = each(false, true)
  var rng = random.new(seed)
  for _ in 0..20 {
    yard = random_yard(edit rng)
    var pickup = Pickup { ..random_pickup(edit rng), rules: random_rules(edit rng, yard) }
    pickup.carry = random_carry(edit rng, has_carry)
    (Crane.yard, Crane.reach, Crane.log, Crane.on_truck) = (yard, pickup.reach, [], [])
    (Crane.rules, Crane.script) = (pickup.rules, script)

    report = fetch(pickup, yard, Options { max_replans: script.size })
    expect_the_truth(report, pickup.container, yard)
    expect (Crane.on_truck == [pickup.container])
      == (best_of_every_placement(yard, pickup) is not none)
  }
}

test "each pickup can be planned from the last one's report" (seed: u32, script: List<Behavior>) {
  var rng = random.new(seed)
  (Crane.yard, Crane.script) = (random_yard(edit rng), script)
  var known: Yard? = Crane.yard
  for _ in 0..20 {
    before = Crane.yard
    pickup = random_pickup(edit rng)
    (Crane.reach, Crane.log, Crane.on_truck) = (pickup.reach, [], [])

    report = fetch(pickup, known, Options { max_replans: rng.below(3) })
    expect_the_truth(report, pickup.container, before)
    expect report.yard == Crane.yard
    known = report.yard
  }
}

test "slots that stay blocked never keep a pickup from those that clear" (seed: u32) {
  has_carry = each(false, true)
  var rng = random.new(seed)
  for _ in 0..20 {
    yard = random_yard(edit rng)
    var pickup = random_pickup(edit rng)
    pickup.carry = random_carry(edit rng, has_carry)

    // A slot is blocked for up to two tries, or else for good, which leaves it no room in `usable`.
    var usable = copy yard, blocks = Map<Slot, Int>(), passing = 0, lasting = 0
    for edit stack in usable.stacks {
      if rng.below(2) == 0 {
        stack.height_limit = u8(stack.containers.size)
        blocks[stack.slot] = Int.max_value()
        lasting += 1
      } else {
        tries = rng.below(3)
        blocks[stack.slot] = tries
        passing += tries
      }
    }

    boxes = boxes_to_move(usable, pickup) else continue
    (Crane.yard, Crane.reach, Crane.log, Crane.on_truck) = (yard, pickup.reach, [], [])
    Crane.blocks = blocks

    // A slot that stays blocked may have one try at first, and one more after each passing block.
    report = fetch(pickup, yard, Options { max_replans: passing + lasting * (passing + 1) })
    expect_the_truth(report, pickup.container, yard)
    expect report.ending is :delivered(_) and report.rehandles == boxes
  }
}

// A plan can't know that a slot will stay blocked, so a box that has been moved may have taken the
// only clear place for a later one. What's judged is the yard as the pickup left it.
test "with stacking rules, a pickup only gives up if the clear slots can't take the rest" (
  seed: u32,
) {
  has_carry = each(false, true)
  var rng = random.new(seed)
  for _ in 0..20 {
    yard = random_yard(edit rng)
    var pickup = Pickup { ..random_pickup(edit rng), rules: random_rules(edit rng, yard) }
    pickup.carry = random_carry(edit rng, has_carry)
    if best_of_every_placement(yard, pickup) is none { continue }
    (Crane.yard, Crane.reach, Crane.log, Crane.on_truck) = (yard, pickup.reach, [], [])
    Crane.rules = pickup.rules

    lasting = yard.stacks.filter(_ => rng.below(2) == 0).map(stack => stack.slot)
    var passing = 0
    for stack in yard.stacks {
      tries = rng.below(3)
      Crane.blocks[stack.slot] = if lasting.has(stack.slot) { Int.max_value() } else { tries }
      passing += tries
    }

    // A slot that stays blocked may have a try at first, and after each passing block or rehandle.
    report = fetch(pickup, yard, Options { max_replans: passing + lasting.size * (passing + 5) })
    expect_the_truth(report, pickup.container, yard)
    if report.ending is not :delivered(_) {
      expect report.ending == :undelivered(:too_many_failures(:fault(:slot_blocked)))
      expect best_of_every_placement(Crane.yard, pickup, lasting) is none
    }
  }
}

test "lost, late and slow messages never lose a move or fake a delivery" {
  before = Crane.yard
  report = simulate(() => fetch(Pickup { container: "A", reach: bays(0, 2) }, before, Options {}))
  expect_the_truth(report, "A", before)
  expect not report.moves.is_empty()
}

test "an order that arrives after its link gave up isn't carried out twice" {
  before = Crane.yard
  report = simulate(
    replay: "late_request(Crane.perform, 1, 30001ms)",
    () => fetch(Pickup { container: "A", reach: bays(0, 2) }, before, Options {}),
  )
  expect_the_truth(report, "A", before)
  expect report.ending == :delivered("A")
}
