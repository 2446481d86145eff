// Pickups in which several moves to one bay fail.
import random
import ./crane { Crane, Fault }
import ./expectations { expect_tries }
import ./fake_crane { Behavior, FakeCrane }
import ./moves { Move, yard_after }
import ./planner { Pickup }
import ./reshuffle { Options, fetch }
import ./sketches {
  bay, delivery, dig_from, everywhere, plain_rules, random_block, random_rules, yard_of,
}
import ./slow_model { best_of_every_placement, score_of, slots_left_out }
import ./yard { Slot, Stack }

const pickup_of_a = Pickup { container: "A", reach: everywhere }

with Crane = FakeCrane { yard: yard_of(3, ["A B", "", ""]), reach: everywhere }

fn slot(bay: Int, row: Int) -> Slot { Slot { bay: u32(bay), row: u32(row) } }

// Gives a bay empty stacks in rows 1 to `last`.
fn add_rows(bay: Int, last: Int) {
  for row in 1..=last {
    Crane.yard.stacks.push(Stack { slot: slot(bay, row), height_limit: 3, containers: [] })
  }
}

// The moves that send B from bay 0 to each of these slots, and then A to the truck.
fn tries_at(slots: [Slot]) -> List<Move> {
  slots.map(to => Move { container: "B", from: bay(0), to: :stack(to) }) + [delivery("A", 0)]
}

test "a bay with two blocked slots is left out" {
  Crane.yard = yard_of(3, ["A B", "C", ""])
  add_rows(2, 5)
  for row in 0..=5 { Crane.blocks[slot(2, row)] = 1000 }
  expect_tries(Crane.yard, pickup_of_a, tries_at([slot(2, 0), slot(2, 1), bay(1)]))
}

test "unless the other bays have no room, or none that suits" {
  is_full = each(true, false)
  Crane.yard = yard_of(3, ["A B", if is_full { "C D E" } else { "C" }, ""])
  add_rows(2, 5)
  for row in 0..=1 { Crane.blocks[slot(2, row)] = 1000 }
  var rules = plain_rules(Crane.yard)
  _ = rules.slots.swap_remove(bay(1))
  pickup = if is_full { pickup_of_a } else { Pickup { ..pickup_of_a, rules } }
  expect_tries(Crane.yard, pickup, tries_at([slot(2, 0), slot(2, 1), slot(2, 2)]))
}

test "or only have room in a blocked slot" {
  add_rows(2, 2)
  Crane.script = List.filled(3, :refuse(:slot_blocked))
  expect_tries(Crane.yard, pickup_of_a, tries_at([bay(1), slot(2, 0), slot(2, 1), slot(2, 2)]))
}

test "a bay where two moves time out is left out, and the next pickup doesn't remember it" {
  Crane.script = [:hang, :hang]
  expect_tries(Crane.yard, pickup_of_a, tries_at([1, 1, 2].map(bay)))

  Crane.yard = yard_of(3, ["A B", "", ""])
  expect_tries(Crane.yard, pickup_of_a, tries_at([bay(1)]))
}

test "so is one where they fail for any other reason" {
  for _ in 0..2 {
    Crane.perform.answer_next(each(:timed_out, :malformed, :failed(:other("wind"))))
  }

  expect_tries(Crane.yard, pickup_of_a, tries_at([1, 1, 2].map(bay)))
}

test "but a spreader that won't lock doesn't count" {
  Crane.script = [:refuse(:spreader_wont_lock), each(Behavior.refuse(:spreader_wont_lock), :hang)]
  expect_tries(Crane.yard, pickup_of_a, tries_at([1, 1, 1].map(bay)))
}

test "the failures may be of different boxes, and a move that's done doesn't erase one" {
  Crane.yard = yard_of(3, ["A B C", "", "D"])
  Crane.script = [:hang, :obey, :hang]
  moves = dig_from(0, [("C", 1), ("C", 1), ("B", 1), ("B", 2)])
  expect_tries(Crane.yard, pickup_of_a, moves, rehandles: 2)
}

test "leaving a bay out comes before the carry" {
  Crane.yard = yard_of(3, ["A B", "", "C", ""])
  Crane.script = [:hang, :hang]
  expect_tries(Crane.yard, Pickup { ..pickup_of_a, carry: 1 }, tries_at([1, 1, 2].map(bay)))
}

test "the dig's own bay is left out too" {
  Crane.yard = yard_of(3, ["A B", "C"])
  add_rows(0, 2)
  Crane.script = [:hang, :hang]
  moves = tries_at([slot(0, 1), slot(0, 1), bay(1)])
  expect_tries(Crane.yard, Pickup { ..pickup_of_a, carry: 0 }, moves)
}

test "a failed move to the truck isn't held against the dig's bay" {
  var given = yard_of(3, ["A", ""])
  given.stacks.push(Stack { slot: slot(0, 1), height_limit: 3, containers: ["C"] })
  Crane.script = List.filled(2, :refuse(:other("high wind")))

  // The first survey shows no change, and the second shows B on A.
  Crane.survey.answer_next(:seen(given))
  Crane.yard = given
  Crane.yard.stacks[0].containers.push("B")

  moves = List.filled(2, delivery("A", 0)) + tries_at([slot(0, 1)])
  expect_tries(given, Pickup { ..pickup_of_a, carry: 0 }, moves)
}

test "if two bays can't both be left out, neither is" {
  Crane.script = List.filled(4, :hang)
  expect_tries(Crane.yard, pickup_of_a, tries_at([1, 1, 2, 2, 1].map(bay)))
}

test "whatever has failed, each plan leaves out what it should, and no more" (seed: u32) {
  var rng = random.new(seed)
  for _ in 0..10 {
    var (yard, pickup) = random_block(edit rng, 2 + rng.below(3), 1 + rng.below(3), 4)
    if rng.below(2) == 0 { pickup.rules = random_rules(edit rng, yard) }
    if rng.below(2) == 0 { pickup.carry = u32(rng.below(2)) }
    if best_of_every_placement(yard, pickup) is none { continue }

    // None of the failures moves a box.
    faults = [Fault.slot_blocked, :slot_blocked, :spreader_wont_lock, :other("wind")]
    behaviors = [Behavior.obey, Behavior.hang] + faults.map(fault => Behavior.refuse(fault))
    Crane.script = List.filled_by(rng.below(9), _ => behaviors[rng.below(behaviors.size)])
    (Crane.yard, Crane.reach, Crane.rules) = (yard, pickup.reach, pickup.rules)
    report = fetch(pickup, yard, Options { max_replans: 8 })
    expect report.ending is :delivered(_)

    var left_out = List<Slot>(), plan_start = 0, planned_from = yard
    for i, record in report.moves {
      expect not left_out.any(slot => record.issued.to == :stack(slot))
      if record.outcome is :failed(_) {
        made = report.moves[plan_start..i].map(earlier => earlier.issued)
        (planned_from, plan_start) = (yard_after(planned_from, made), i + 1)
        left_out = slots_left_out(planned_from, pickup, report.moves[..=i])
      }
    }

    last_plan = report.moves[plan_start..].map(record => record.issued)
    expect score_of(last_plan, planned_from, pickup)
      == best_of_every_placement(planned_from, pickup, left_out)
  }
}
