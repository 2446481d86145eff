import ./sketches { bay, yard_of }

test "an empty yard, an empty stack and a full stack are accepted" {
  expect find_flaw(yard_of(2, [])) is none
  expect find_flaw(yard_of(2, ["", "A B", "C"])) is none
  expect find_flaw(yard_of(0, [""])) is none
}

test "a container can't be in two stacks, or twice in one" {
  expect find_flaw(yard_of(3, ["A B", "C", "D A"])) == :container_in_two_places("A")
  expect find_flaw(yard_of(3, ["A", "B C B"])) == :container_in_two_places("B")
}

test "a stack can't be taller than its own limit" {
  var yard = yard_of(3, ["A B C", "D E"])
  yard.stacks[1].height_limit = 1
  expect find_flaw(yard) == :stack_too_tall(bay(1))
}

test "a slot can't be listed twice" {
  var yard = yard_of(3, ["A", "B", ""])
  yard.stacks[2].slot = bay(0)
  expect find_flaw(yard) == :slot_listed_twice(bay(0))

  yard.stacks[2].slot.row = 1
  expect find_flaw(yard) is none
}

test "a flaw says where it is" {
  expect "{Flaw.container_in_two_places("A")}" == "container A is in two places"
  expect "{Flaw.stack_too_tall(bay(2))}" == "the stack at bay 2 row 0 is taller than its limit"
  expect "{Flaw.slot_listed_twice(bay(2))}" == "bay 2 row 0 is listed twice"
}

test "a flaw names what's at fault, and not what comes before or after it" {
  var yard = yard_of(3, ["A", "B C", "D", "E C F", "G"])
  expect find_flaw(yard) == :container_in_two_places("C")

  yard = yard_of(3, ["A", "B C", "D", "E F", "G"])
  yard.stacks[3].slot = bay(1)
  expect find_flaw(yard) == :slot_listed_twice(bay(1))

  expect find_flaw(yard_of(2, ["A B", "C D E", "F"])) == :stack_too_tall(bay(1))
}
