// Pickups in which a failed move leaves its box somewhere else.
import random
import ./crane { Crane }
import ./fake_crane { Behavior, FakeCrane }
import ./planner { Pickup }
import ./reshuffle { Options, Report, fetch }
import ./rules { StackingRules }
import ./sketches {
  bay, bays, delivery, plain_rules, random_block, random_rules, reefer_rules, rehandle, yard_of,
}
import ./slow_model { may_stand }

with Crane = FakeCrane { yard: yard_of(3, ["A R", "", ""]), reach: bays(0, 9) }

// These are the reefers in the crane's yard, and only bay 2 has power.
fn rules_for(reefers: [Str]) -> StackingRules { reefer_rules(Crane.yard, reefers, power: [2]) }

// The first few moves fail, and the crane sets their boxes down in these bays.
fn fetch_with_strays(
  strays: [Int],
  rules: StackingRules?,
  options: Options = Options {},
) -> Report {
  Crane.script = List.filled(strays.size, :refuse(:other("high wind")))
  Crane.strays = strays.map(at => some(bay(at)))
  given = if each(true, false) { some(Crane.yard) } else { none }
  fetch(Pickup { container: "A", reach: Crane.reach, rules }, given, options)
}

fn at_bay(container: Str, at: Int) -> Misplaced { Misplaced { container, slot: bay(at) } }

test "a reefer that's set down with no power is listed, and the pickup goes on" {
  report = fetch_with_strays([1], rules_for(["R"]))
  expect report.ending == :delivered("A") and report.moves.size == 2 and report.rehandles == 0
  expect report.misplaced == [at_bay("R", 1)]
}

test "one that's set down where it suits isn't, and nor is any with no stacking rules" {
  (at, rules) = each((2, some(rules_for(["R"]))), (1, none))
  report = fetch_with_strays([at], rules)
  expect report.ending == :delivered("A") and report.misplaced.is_empty()
}

test "nor is one that's still where it began" {
  report = fetch_with_strays([0], rules_for(["R"]), Options { max_replans: 0 })
  expect report.ending is :undelivered(:too_many_failures(_)) and report.misplaced.is_empty()
}

test "each box is listed once, in order of its first failure" {
  Crane.yard = yard_of(3, ["A R S", "", "", ""])
  expect fetch_with_strays([0, 3, 0, 1], rules_for(["R", "S"])).misplaced
    == [at_bay("S", 3), at_bay("R", 1)]
}

test "the wanted container is listed too, if its move to the truck leaves it astray" {
  Crane.yard = yard_of(3, ["A", "T", ""])
  var rules = rules_for([])
  (rules.boxes.get("T") else panic("it's described")).length = :feet20
  expect fetch_with_strays([1], rules, Options { max_replans: 0 }).misplaced == [at_bay("A", 1)]
}

test "so is a container that isn't described, unless a replan delivers it" {
  Crane.yard = yard_of(3, ["A", ""])
  var rules = plain_rules(Crane.yard)
  _ = rules.boxes.swap_remove("A")
  if each(true, false) {
    report = fetch_with_strays([1], rules, Options { max_replans: 0 })
    expect report.ending == :undelivered(:too_many_failures(:fault(:other("high wind"))))
    expect report.misplaced == [at_bay("A", 1)]
  } else {
    report = fetch_with_strays([1], rules)
    expect report.ending == :delivered("A") and report.moves.size == 2
    expect report.misplaced.is_empty()
  }
}

test "with a box to look for, a box began where the first survey showed it" {
  (Crane.script, Crane.strays) = ([:refuse(:other("high wind"))], [bay(1)])
  pickup = Pickup { container: "A", reach: Crane.reach, rules: rules_for(["R"]), look_for: "R" }
  report = fetch(pickup, yard_of(3, ["A", "R", ""]), Options {})
  expect report.moves.map(record => record.issued) == [rehandle("R", 0, 2), delivery("A", 0)]
  expect report.ending == :delivered("A") and report.rehandles == 0
  expect report.misplaced == [at_bay("R", 1)]
}

test "a box that's set down out of reach is listed" {
  (Crane.yard, Crane.reach) = (yard_of(3, ["A R", "", "", ""]), bays(0, 2))
  report = fetch_with_strays([3], rules_for(["R"]))
  expect report.moves.map(record => record.issued) == [rehandle("R", 0, 2), delivery("A", 0)]
  expect report.ending == :delivered("A") and report.misplaced == [at_bay("R", 3)]
}

test "a pickup that ends with a box missing lists an earlier one, and the next pickup doesn't" {
  given = yard_of(3, ["A B R", "", ""])
  Crane.yard = given
  pickup = Pickup { container: "A", reach: Crane.reach, rules: rules_for(["R"]) }
  Crane.script = List.filled(2, :refuse(:other("high wind")))
  Crane.survey.answer_next(:seen(yard_of(3, ["A B", "R", ""])))
  Crane.yard = yard_of(3, ["A", "R", ""])

  report = fetch(pickup, given, Options {})
  expect report.moves.map(record => record.issued) == [rehandle("R", 0, 2), rehandle("B", 0, 1)]
  expect report.ending == :undelivered(:container_missing("B"))
  expect report.misplaced == [at_bay("R", 1)]

  next = fetch(pickup, report.yard, Options {})
  expect next.ending == :delivered("A") and next.moves.size == 1 and next.misplaced.is_empty()
}

test "a report with no yard lists nothing" {
  Crane.script = [:refuse(:slot_blocked), :refuse(:slot_blocked)]
  Crane.strays = [bay(1)]
  Crane.survey.answer_next(:seen(yard_of(3, ["A", "R", ""])))
  Crane.survey.answer_next(:unavailable("fog"))
  pickup = Pickup { container: "A", reach: Crane.reach, rules: rules_for(["R"]) }
  report = fetch(pickup, yard_of(3, ["A R", "", ""]), Options {})
  expect report.moves.size == 2 and report.yard is none and report.misplaced.is_empty()
}

// This goes by the crane's own yard and log.
test "wherever failed moves leave their boxes, those that need seeing to are listed" (seed: u32) {
  var rng = random.new(seed)
  for _ in 0..20 {
    var (before, pickup) = random_block(edit rng, 4, 3, 4)
    pickup.rules = random_rules(edit rng, before)
    (Crane.yard, Crane.reach, Crane.rules, Crane.log) = (before, pickup.reach, pickup.rules, [])
    behaviors: [Behavior] = [
      :obey,
      :move_and_hang,
      :refuse(:slot_blocked),
      :refuse(:spreader_wont_lock),
    ]
    Crane.script = List.filled_by(rng.below(9), _ => behaviors[rng.below(behaviors.size)])
    Crane.strays = List.filled_by(8, _ => some(before.stacks[rng.below(before.stacks.size)].slot))
    given = if rng.below(2) == 0 { some(before) } else { none }
    report = fetch(pickup, given, Options { max_replans: rng.below(6) })

    var expected = List<Misplaced>()
    for record in Crane.log.filter(record => record.outcome is not :confirmed) {
      container = record.issued.container
      for at, stack in Crane.yard.stacks {
        has_come =
          stack.containers.has(container) and not before.stacks[at].containers.has(container)
        if has_come and not may_stand(container, stack, pickup.rules) {
          expected.push_unique(Misplaced { container, slot: stack.slot })
        }
      }
    }

    expect report.misplaced == expected
  }
}
