fn spot(urgency: Urgency, room: Size) -> Spot { Spot { height: 1, room, urgency, distance: 1 } }

test "a box that's due sooner is more urgent, and any booked box is more urgent than none" {
  expect urgency_of(Moment.from_seconds(1)) > urgency_of(Moment.from_seconds(2))
  expect urgency_of(Moment.from_seconds(576_460_752_303)) > urgency_of(none)
}

test "a box goes on the tightest stack where it buries nothing" {
  expect place([5], [spot(9, 1), spot(not_due, 1), spot(4, 1), spot(2, 1)]) == [2]
}

test "a box doesn't bury one that's due at the same time" {
  expect place([5], [spot(6, 1), spot(1, 1), spot(5, 1)]) == [2]
}

test "if a box has to bury another, it's the one that can wait longest" {
  expect place([1], [spot(9, 1), spot(3, 1), spot(6, 1)]) == [1]
}

test "a box that was just moved isn't buried either" {
  expect place([9, 5], [spot(2, 2), spot(1, 2)]) == [0, 1]
}

test "a full stack gets nothing more" {
  expect place([1, 1, 1], [spot(1, 0), spot(1, 1), spot(9, 2)]) == [1, 2, 2]
}

test "of two stacks that are as safe, the lower is chosen, and then the nearer" {
  usual = spot(1, 3)
  expect place([1], [Spot { ..usual, height: 2 }, Spot { ..usual, distance: 7 }]) == [1]
  expect place([1], [Spot { ..usual, distance: 2 }, usual]) == [1]
}
