import ./sketches { bay, bays, delivery, rehandle, yard_of }

fn pickup_of(container: Str, due: [(Str, Int)] = []) -> Pickup {
  Pickup {
    container,
    reach: bays(0, 9),
    due: Map.of(due, ((id, minute)) => (copy id, Moment.from_seconds(minute * 60))),
  }
}

test "a container on top goes straight to the truck, even from a full yard" {
  expect plan(yard_of(2, ["A B", "C D"]), pickup_of("B")) == [delivery("B", 0)]
}

test "the boxes above a container are moved once each, from the top down" {
  expect plan(yard_of(4, ["A B C D", ""]), pickup_of("B"))
    == [rehandle("D", 0, 1), rehandle("C", 0, 1), delivery("B", 0)]
}

test "a box that's due soon isn't buried, wherever it is in its stack" {
  yard = yard_of(4, ["A B", "C D", "E F G"])
  expect plan(yard, pickup_of("A"))[0] == rehandle("B", 0, 1)
  expect plan(yard, pickup_of("A", [(each("C", "D"), 10)]))[0] == rehandle("B", 0, 2)
}

test "a booking counts however far off it is" {
  minutes_in_a_century = 100 * 365 * 24 * 60
  pickup = pickup_of("A", [("C", minutes_in_a_century)])
  expect plan(yard_of(4, ["A B", "C D", "E F G"]), pickup)[0] == rehandle("B", 0, 2)
}

test "a box may go on one that's due after it" {
  yard = yard_of(4, ["A B", "C", "D"])
  expect plan(yard, pickup_of("A", [("B", 20), ("C", 10), ("D", 30)]))[0] == rehandle("B", 0, 2)
}

test "each box in the way is placed by its own booking" {
  // C can go on D. B is due after D, so it needs the stack whose box is due last.
  pickup = pickup_of("A", [("C", 10), ("D", 20), ("B", 30), ("E", 40)])
  expect plan(yard_of(3, ["A B C", "F D", "G E"]), pickup)
    == [rehandle("C", 0, 1), rehandle("B", 0, 2), delivery("A", 0)]
}

test "a booking for a container that isn't in the yard changes nothing" {
  yard = yard_of(4, ["A B", "C", "D"])
  expect plan(yard, pickup_of("A", [("Z", 1)])) == plan(yard, pickup_of("A"))
}

test "the nearest stack is the one with the fewest bays and rows between" {
  var yard = yard_of(2, ["", "", "A B", ""])
  yard.stacks[1].slot.row = 2
  yard.stacks[3].slot.row = 3
  pickup = Pickup { container: "A", reach: Reach { ..bays(0, 9), last_row: 9 } }
  expect plan(yard, pickup)[0] == rehandle("B", 2, 0)
}

test "an empty slot that's out of reach isn't used" {
  pickup = Pickup { ..pickup_of("A", [("C", 1)]), reach: bays(1, 2) }
  expect plan(yard_of(2, ["", "A B", "C", ""]), pickup)[0] == rehandle("B", 1, 2)
}

test "each stack has its own height limit" {
  var yard = yard_of(3, ["A B C", "", "D E"])
  yard.stacks[1].height_limit = 1
  expect plan(yard, pickup_of("A")) == [rehandle("C", 0, 1), rehandle("B", 0, 2), delivery("A", 0)]

  yard.stacks[1].height_limit = 0
  expect plan(yard, pickup_of("A")) fails :no_room(2, 1)
}

test "a pickup that can't be planned says why" {
  yard = yard_of(3, ["A B", ""])
  expect plan(yard, pickup_of(each("Z", "a", ""))) fails :not_in_yard
  expect plan(yard_of(3, []), pickup_of("A")) fails :not_in_yard
  expect plan(yard, Pickup { container: "A", reach: bays(1, 1) }) fails :out_of_reach(bay(0))
  expect plan(yard, Pickup { container: "A", reach: bays(0, 0) }) fails :no_room(1, 0)
  expect plan(yard_of(3, ["A", "B B"]), pickup_of("A")) fails :bad_yard(
    :container_in_two_places("B")
  )
}

test "a plan ignores a box to look for" {
  expect plan(yard_of(3, ["A B", ""]), Pickup { ..pickup_of("A"), look_for: "Z" })
    == [rehandle("B", 0, 1), delivery("A", 0)]
}

test "a refusal reads as a sentence" {
  expect "{Refusal.bad_yard(:slot_listed_twice(bay(1)))}"
    == "the yard state can't be right: bay 1 row 0 is listed twice"
  expect "{Refusal.not_in_yard}" == "the container isn't in the yard"
  expect "{Refusal.out_of_reach(bay(1))}"
    == "the container is at bay 1 row 0, which the crane can't reach"
  expect "{Refusal.no_room(3, 1)}" == "the stacks in reach have room for 1 of the 3 in the way"
}
