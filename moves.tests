import ./sketches { delivery, rehandle, yard_of }

test "a reach includes its edges, and nothing past them" {
  reach = Reach { first_bay: 2, last_bay: 4, first_row: 1, last_row: 2 }
  slot = Slot { bay: u32(each(0..6)), row: u32(each(0..4)) }
  expect reach.covers(slot) == (slot.bay is 2 | 3 | 4 and slot.row is 1 | 2)
}

test "moves take containers off the top, and put them on the top" {
  moves = [rehandle("C", 0, 1), rehandle("B", 0, 1), delivery("A", 0)]
  expect yard_after(yard_of(3, ["A B C", "D", "E"]), moves) == yard_of(3, ["", "D C B", "E"])
}

test "a move reads as an instruction" {
  expect "{rehandle("C", 0, 1)}" == "C from bay 0 row 0 to bay 1 row 0"
  expect "{delivery("A", 2)}" == "A from bay 2 row 0 to the truck"
}
