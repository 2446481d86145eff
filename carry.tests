// Pickups with a carry, from the plan to the report.
import ./crane { Crane }
import ./expectations { expect_moves, expect_tries }
import ./fake_crane { FakeCrane }
import ./moves { Move, Reach }
import ./planner { Pickup, plan }
import ./rules { StackingRules }
import ./sketches { bay, delivery, dig_from, everywhere, reefer_rules, rehandle, yard_of }
import ./yard { Slot }

with Crane = FakeCrane { yard: yard_of(0, []), reach: everywhere }

// A pickup of A. The booked boxes are due in the order given.
fn pickup_with(carry: u32?, booked: [Str] = [], rules: StackingRules? = none) -> Pickup {
  var due = Map<Text, Moment>()
  for order, id in booked { due[id] = Moment.from_seconds(60 * order) }
  Pickup { container: "A", reach: everywhere, due, rules, carry }
}

test "a box goes to the best stack within the carry, and one exactly that far is within it" {
  yard = yard_of(3, ["A B", "C D", "E", ""])
  (carry, to) = each((1, 1), (2, 2), (3, 3), (4_000_000_000, 3))
  expect_moves(yard, pickup_with(u32(carry)), dig_from(0, [("B", to)]))
  expect_moves(yard, pickup_with(none), dig_from(0, [("B", 3)]))
}

test "rows don't count, so a carry of 0 means the same bay" {
  var yard = yard_of(3, ["A B", "C D", ""])
  same_bay = Slot { bay: 0, row: 5 }
  (yard.stacks[1].slot, yard.stacks[2].slot) = (same_bay, bay(1))
  expect_moves(yard, pickup_with(0), [
    Move { container: "B", from: bay(0), to: :stack(same_bay) },
    delivery("A", 0),
  ])
  expect_moves(yard, pickup_with(1), dig_from(0, [("B", 1)]))
}

test "the carry goes by bay numbers, up to the very last" {
  last = Int(u32.max_value())
  var yard = yard_of(3, ["", "C", "A B"])
  (yard.stacks[1].slot, yard.stacks[2].slot) = (bay(last - 2), bay(last))
  (carry, to) = each((2, last - 2), (last - 1, last - 2), (last, 0))
  expect_moves(yard, pickup_with(u32(carry)), dig_from(last, [("B", to)]))
}

test "the carry holds on either side, and comes before sparing boxes" {
  yard = yard_of(3, ["", "D", "A B C", "E", ""])
  expect_moves(yard, pickup_with(1, ["D", "E"]), dig_from(2, [("C", 3), ("B", 3)]))
  expect_moves(yard, pickup_with(2, ["D", "E"]), dig_from(2, [("C", 0), ("B", 4)]))
}

test "the carry comes before saving facilities" {
  yard = yard_of(3, ["A B", "", ""])
  rules = reefer_rules(yard, power: [1])
  expect_moves(yard, pickup_with(1, [], rules), dig_from(0, [("B", 1)]))
  expect_moves(yard, pickup_with(2, [], rules), dig_from(0, [("B", 2)]))
}

test "a box buries one that's booked, rather than take a reefer's only place within the carry" {
  var yard = yard_of(3, ["A R B", "", "C", ""])
  yard.stacks[1].height_limit = 1
  rules = reefer_rules(yard, reefers: ["R"], power: [1, 3])
  expect_moves(yard, pickup_with(2, ["C"], rules), dig_from(0, [("B", 2), ("R", 1)]))
  expect_moves(yard, pickup_with(3, ["C"], rules), dig_from(0, [("B", 1), ("R", 3)]))
}

test "the carry doesn't widen the reach" {
  pickup = Pickup { ..pickup_with(1), reach: Reach { ..everywhere, first_bay: 1, last_bay: 3 } }
  expect_moves(yard_of(3, ["", "A B", "C", ""]), pickup, dig_from(1, [("B", 2)]))
}

test "the carry has no bearing on the move to the truck" {
  expect_moves(yard_of(3, ["", "B A"]), pickup_with(0), dig_from(1, []))
}

test "a replan keeps the carry" {
  Crane.yard = yard_of(3, ["A B", "C", "D E", ""])
  Crane.blocks[bay(1)] = 1000
  expect_tries(Crane.yard, pickup_with(2), dig_from(0, [("B", 1), ("B", 2)]))
}

test "a replan measures the carry from where the survey shows the container" {
  Crane.yard = yard_of(3, ["", "", "", "C D", "A B"])
  Crane.script = [:refuse(:spreader_wont_lock)]
  believed = yard_of(3, ["A B", "", "", "C D", ""])
  expect_tries(believed, pickup_with(1), [rehandle("B", 0, 1)] + dig_from(4, [("B", 3)]))
}

test "with no room within the carry, a box goes to the nearest bay, even to bury another" {
  yard = yard_of(3, ["A B", "C D E", "F", "G H", ""])
  booked: List<Str> = if each(true, false) { ["F"] } else { [] }
  expect_moves(yard, pickup_with(u32(each(0, 1)), booked), dig_from(0, [("B", 2)]))
  expect_moves(yard, pickup_with(none, booked), dig_from(0, [("B", 4)]))
}

test "or to take a facility" {
  yard = yard_of(3, ["A B", "C D E", "", ""])
  expect_moves(yard, pickup_with(1, [], reefer_rules(yard, power: [2])), dig_from(0, [("B", 2)]))
}

test "the bays beyond it are counted over the whole dig, and a tie gives the higher box the shorter way" {
  yard = yard_of(3, ["A R B", "C D E", "F G", "H I", ""])
  rules = reefer_rules(yard, reefers: ["R"], power: [2, 4])
  expect_moves(yard, pickup_with(1, [], rules), dig_from(0, [("B", 3), ("R", 2)]))
  expect_moves(yard, pickup_with(1), dig_from(0, [("B", 2), ("R", 3)]))
}

test "a booking may decide which box goes farther, or which way" {
  yard = yard_of(3, ["A B C", "D E F", "G H", "I J", ""])
  expect_moves(yard, pickup_with(1, ["B", "G"]), dig_from(0, [("C", 3), ("B", 2)]))

  both_ways = yard_of(3, ["", "C", "A B", "D E", ""])
  expect_moves(both_ways, pickup_with(0, ["C"]), dig_from(2, [("B", 3)]))
}

test "the bays beyond it go by bay numbers, up to the very last" {
  last = Int(u32.max_value())
  var yard = yard_of(3, ["A B C", "", "D E"])
  (yard.stacks[1].slot, yard.stacks[2].slot) = (bay(last), bay(last - 1))
  expect_moves(yard, pickup_with(0), dig_from(0, [("C", last - 1), ("B", last)]))
}

test "only the boxes that there's no room for go beyond it, though the rest bury one" {
  yard = yard_of(3, ["A B C", "D E", "", ""])
  expect_moves(yard, pickup_with(1, ["D"]), dig_from(0, [("C", 1), ("B", 2)]))
}

test "of two boxes that can't both stay within it, the one that would bury another goes" {
  yard = yard_of(3, ["A B C", "D E", ""])
  expect_moves(yard, pickup_with(1, ["B", "D"]), dig_from(0, [("C", 2), ("B", 1)]))
}

test "a reefer with no power within the carry goes beyond it alone" {
  yard = yard_of(3, ["A B R", "C", "", ""])
  pickup = pickup_with(1, ["C"], reefer_rules(yard, reefers: ["R"], power: [3]))
  expect_moves(yard, pickup, dig_from(0, [("R", 3), ("B", 1)]))
}

test "a box goes beyond the carry before a blocked slot within it is tried again" {
  Crane.yard = yard_of(3, ["A B", "C", ""])
  Crane.blocks[bay(1)] = 1000
  expect_tries(Crane.yard, pickup_with(1), dig_from(0, [("B", 1), ("B", 2)]))
}

test "blocked slots take their turns whether or not they're within the carry" {
  Crane.yard = yard_of(3, ["A B", "C", ""])
  Crane.blocks = Map.of_pairs([(bay(1), 1000), (bay(2), 1)])
  expect_tries(Crane.yard, pickup_with(1), dig_from(0, [("B", 1), ("B", 2), ("B", 1), ("B", 2)]))
}

test "a refusal counts all the room in reach" {
  expect plan(yard_of(3, ["A B C", "D E F", "G H"]), pickup_with(1)) fails :no_room(2, 1)
}
