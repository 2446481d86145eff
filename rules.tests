// Pickups with stacking rules, from the plan to the report.
import random
import ./crane { Crane }
import ./expectations { expect_moves }
import ./fake_crane { FakeCrane }
import ./planner { Pickup, Refusal, plan }
import ./reshuffle { Options, Report, fetch }
import ./sketches { bay, bays, delivery, dig_from, reefer_rules, rehandle, yard_of }
import ./yard { Yard, find_flaw }

with Crane = FakeCrane { yard: yard_of(0, []), reach: bays(0, 255) }

// A pickup of A, which a test changes before it tries it.
data Case { yard: Yard, rules: StackingRules, booked: List<Text> = [] }

fn Case.new(stacks: [Str], reefers: [Str] = [], power: [Int] = []) -> Case {
  yard = yard_of(3, stacks)
  Case { yard, rules: reefer_rules(yard, reefers, power) }
}

fn Case.box(self, id: Str) -> edit BoxRule { @rules.boxes.get(id) else panic("it's described") }

fn Case.slot(self, at: Int) -> edit SlotRule {
  @rules.slots.get(bay(at)) else panic("it's described")
}

fn Case.pickup(self) -> Pickup {
  due = Map.of(@booked, id => (id, Moment.from_seconds(60)))
  Pickup { container: "A", reach: bays(0, 255), due, rules: @rules }
}

// The caller gives the case's yard, and the crane has `actual`.
fn Case.fetch_from(self, actual: Yard) -> Report {
  (Crane.yard, Crane.rules, Crane.log) = (actual, @rules, [])
  fetch(@pickup(), @yard, Options {})
}

// These boxes go to these bays, in the plan and at the crane, and A is then delivered.
fn Case.expect_dig(self, rehandles: [(Str, Int)]) {
  expect_moves(@yard, @pickup(), dig_from(0, rehandles))
}

fn Case.expect_refusal(self, refusal: Refusal) {
  _ = plan(@yard, @pickup()) catch found {
    expect found == refusal
    expect @fetch_from(@yard)
      == Report { ending: :undelivered(:no_plan(refusal)), moves: [], rehandles: 0, yard: @yard }
    expect Crane.perform never called
    return
  }

  panic("there was a plan")
}

test "a box only goes to a slot that takes its length" {
  var case = Case(["A B", "", ""])
  case.slot(1).length = each(:feet20, :feet45)
  case.expect_dig([("B", 2)])
  expect plan(case.yard, Pickup { ..case.pickup(), rules: none })[0] == rehandle("B", 0, 1)

  case.box("B").length = case.slot(1).length
  case.expect_dig([("B", 1)])
}

test "a slot that isn't described takes nothing" {
  var case = Case(["A B", "", ""])
  _ = case.rules.slots.swap_remove(bay(1))
  case.expect_dig([("B", 2)])
}

test "empty rules are still rules, but a container on top needs none" {
  Case { ..Case(["A B", "", ""]), rules: StackingRules {} }.expect_refusal(:not_in_rules("B"))
  Case { ..Case(["B A", "", ""]), rules: StackingRules {} }.expect_dig([])
}

test "entries for boxes and slots that aren't in the yard are ignored" {
  var case = Case(["A B", "C D E", "", "Z"])
  case.yard.stacks.truncate(2)
  case.yard.stacks[1].height_limit = 4
  case.box("Z").length = :feet20
  case.expect_dig([("B", 1)])
}

test "a box buries one that's booked, rather than take a reefer's only place" {
  var case = Case { ..Case(["A R B", "", "D"], reefers: ["R"], power: [1]), booked: ["D"] }
  case.yard.stacks[1].height_limit = 1
  case.expect_dig([("B", 2), ("R", 1)])
}

test "a box keeps off a facility that it doesn't need, unless that would bury another" {
  var case = Case(["A B", "", "D"])
  if each(true, false) { case.slot(1).has_power = true } else { case.slot(1).is_approved = true }
  case.expect_dig([("B", 2)])
  Case { ..case, booked: ["D"] }.expect_dig([("B", 1)])
}

test "a box leaves a later one the facility that it needs" {
  var case = Case(["A X B", "", ""], power: [1])
  case.slot(2).is_approved = true
  for at in 1..=2 { case.yard.stacks[at].height_limit = 1 }

  case.box("X").is_reefer = true
  case.expect_dig([("B", 2), ("X", 1)])

  case.box("X") = BoxRule { length: :feet40, is_reefer: false, is_dangerous: true }
  case.expect_dig([("B", 1), ("X", 2)])
}

test "a box that needs both facilities needs them in one slot" {
  var case = Case(["A X B", "", ""], power: [1])
  case.slot(2).is_approved = true
  for at in 1..=2 { case.yard.stacks[at].height_limit = 1 }
  case.box("X") = BoxRule { length: :feet40, is_reefer: true, is_dangerous: true }
  case.expect_refusal(:no_suitable_stack("X"))
}

test "too little room is refused first, then an undescribed box, then one with no place" {
  var case = Case(["A B S R", "", ""], reefers: ["S", "R"], power: [1])
  (case.yard.stacks[0].height_limit, case.yard.stacks[1].height_limit) = (4, 1)
  case.expect_refusal(:no_suitable_stack("S"))

  if each(true, false) {
    _ = case.rules.boxes.swap_remove("B")
    case.expect_refusal(:not_in_rules("B"))
  }

  case.yard.stacks[2].height_limit = 1
  case.expect_refusal(:no_room(3, 2))
}

test "the topmost undescribed box is named, and a stack that takes nothing still counts as room" {
  Case { ..Case(["A B C", ""]), rules: StackingRules {} }.expect_refusal(:not_in_rules("C"))
}

test "a box of the wrong length or with no description closes its stack, and a reefer doesn't" {
  var case = Case(["A B", "T", "U", "D E"], reefers: ["E"])
  case.box("T").length = :feet20
  for id in ["U", "A"] { _ = case.rules.boxes.swap_remove(id) }
  _ = case.rules.slots.swap_remove(bay(0))
  expect find_flaw(case.yard) is none
  case.expect_dig([("B", 3)])
}

test "a replan is refused for a box that the rules don't know, unless another is missing" {
  case = Case(["A B", "", ""])
  (stack, reason) =
    each(("A B N", reshuffle.Reason.no_plan(:not_in_rules("N"))), ("A N", :container_missing("B")))
  Crane.script = [:refuse(:spreader_wont_lock)]
  report = case.fetch_from(yard_of(3, [stack, "", ""]))
  expect report.ending == :undelivered(reason)
  expect report.moves.size == 1 and report.rehandles == 0 and report.yard == Crane.yard
}

test "a replan is refused when a stranger has closed the last stack" {
  Crane.script = [:refuse(:slot_blocked)]
  report = Case(["A B", ""]).fetch_from(yard_of(3, ["A B", "N"]))
  expect report.ending == :undelivered(:no_plan(:no_suitable_stack("B")))
  expect report.moves.size == 1 and report.yard == Crane.yard
}

test "a reefer tries the blocked slots with power in turn, and never one without" {
  case = Case(["A R", "", "", ""], reefers: ["R"], power: [1, 2])
  Crane.blocks = Map.of_pairs([(bay(1), 1000), (bay(2), 1)])

  report = case.fetch_from(case.yard)
  expect report.moves.map(record => record.issued)
    == [1, 2, 1, 2].map(to => rehandle("R", 0, to)) + [delivery("A", 0)]
  expect report.ending == :delivered("A") and report.rehandles == 1
}

test "a box isn't moved twice to free its place for one whose other slot stays blocked" {
  var case = Case(["A R B", "", "", "D"], reefers: ["R"], power: [1, 2])
  case.booked = ["D"]
  for at in 1..=2 { case.yard.stacks[at].height_limit = 1 }

  // B spares D by taking bay 1, since bay 2 is there for R.
  Crane.blocks[bay(2)] = 1000
  report = case.fetch_from(case.yard)
  expect report.moves.map(record => record.issued)
    == [rehandle("B", 0, 1)] + List.filled(6, rehandle("R", 0, 2))
  expect report.ending == :undelivered(:too_many_failures(:fault(:slot_blocked)))
}

test "the deepest dig gets its places when there's none to spare, even past blocks" (seed: u32) {
  // Each box has a slot of its own that suits it, and may suit other boxes too.
  var rng = random.new(seed)
  count = 1 + rng.below(254)
  var case = Case(List.filled(count + 1, ""))
  var ids = List<Text>()
  for at in 1..=count {
    slot = SlotRule {
      length: Length.all[rng.below(3)],
      has_power: rng.below(2) == 0,
      is_approved: rng.below(2) == 0,
    }

    case.slot(at) = slot
    case.yard.stacks[at].height_limit = 1
    ids.push("C{at}")
    case.rules.boxes["C{at}"] = BoxRule {
      length: slot.length,
      is_reefer: slot.has_power and rng.below(4) > 0,
      is_dangerous: slot.is_approved and rng.below(4) > 0,
    }
  }

  rng.shuffle(edit ids)
  case.yard.stacks[0] = Stack { slot: bay(0), height_limit: 255, containers: ["A"] + ids }
  for _ in 0..2 { Crane.blocks[bay(1 + rng.below(count))] = 1 }

  report = case.fetch_from(case.yard)
  expect report.ending == :delivered("A") and report.rehandles == count
}

test "the refusals read as sentences" {
  expect "{Refusal.not_in_rules("B")}" == "container B isn't in the stacking rules"
  expect "{Refusal.no_suitable_stack("B")}" == "no stack in reach can take container B"
}
