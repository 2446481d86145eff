// Short ways to write yards in tests.
import random
import ./moves { Move, Reach }
import ./yard { Slot, Stack, Yard }

pub fn bay(number: Int) -> Slot { Slot { bay: u32(number), row: 0 } }

// Each text is a stack from the ground up, as in "A B". They stand in bays 0, 1, 2 and so on.
pub fn yard_of(height_limit: u8, stacks: [Str]) -> Yard {
  Yard {
    stacks: List.filled_by(stacks.size, at => Stack {
      slot: bay(at),
      height_limit,
      containers: stacks[at].words().map(id => copy id),
    }),
  }
}

// Reaches row 0 of these bays.
pub fn bays(first: Int, last: Int) -> Reach {
  Reach { first_bay: u32(first), last_bay: u32(last), first_row: 0, last_row: 0 }
}

pub fn rehandle(container: Str, from: Int, to: Int) -> Move {
  Move { container, from: bay(from), to: :stack(bay(to)) }
}

pub fn delivery(container: Str, from: Int) -> Move {
  Move { container, from: bay(from), to: :truck }
}

// A few stacks in two rows, in no order. Its containers are some of C0 to C19.
pub fn random_yard(edit rng: random.Rng) -> Yard {
  var ids = List.filled_by(20, n => "C{n}"), stacks = List<Stack>()
  rng.shuffle(edit ids)
  for at in 0..8 {
    height_limit = u8(rng.below(6))
    height = min(rng.below(height_limit + 1), ids.size)
    slot = Slot { bay: u32(at / 2), row: u32(at % 2) }
    stacks.push(Stack { slot, height_limit, containers: ids.split_off(ids.size - height) })
  }

  rng.shuffle(edit stacks)
  Yard { stacks }
}
