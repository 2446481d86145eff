// Short ways to write yards in tests.
import ./yard { Slot, Stack, Yard }

pub fn bay(number: Int) -> Slot { Slot { bay: u32(number), row: 0 } }

// Each text is a stack from the ground up, as in "A B". They stand in bays 0, 1, 2 and so on.
pub fn yard_of(height_limit: u8, stacks: [Str]) -> Yard {
  Yard {
    stacks: List.filled_by(stacks.size, at => Stack {
      slot: bay(at),
      height_limit,
      containers: stacks[at].words().map(id => copy id),
    }),
  }
}
