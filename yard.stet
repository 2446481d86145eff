// The yard's stacks, and what makes a description of them believable.

// A place on the ground where a stack stands.
pub data Slot { bay: u32, row: u32 }

Slot is Shown {
  fn text(self) -> Text { "bay {@bay} row {@row}" }
}

pub data Stack {
  slot: Slot,
  // How many containers may stand here. To close a slot, set this to the number that it holds.
  height_limit: u8,
  // The containers' ids, from the ground up.
  containers: List<Text>,
}

// A slot that's empty has to be listed too, or nothing will be put there.
pub data Yard { stacks: List<Stack> }

// Something that can't be true of a real yard.
pub type Flaw = container_in_two_places(Text) | stack_too_tall(Slot) | slot_listed_twice(Slot)

Flaw is Shown {
  fn text(self) -> Text {
    match self {
      :container_in_two_places(container) => "container {container} is in two places"
      :stack_too_tall(slot) => "the stack at {slot} is taller than its limit"
      :slot_listed_twice(slot) => "{slot} is listed twice"
    }
  }
}

pub spec fn is_within_limits(stacks: [Stack]) -> Bool {
  every stack in stacks { stack.containers.size <= stack.height_limit }
}

pub spec fn has_distinct_slots(stacks: [Stack]) -> Bool {
  every j in 0..stacks.size {
    every i in 0..j { stacks[i].slot != stacks[j].slot }
  }
}

// The number of places where this container is shown.
pub spec fn places(stacks: [Stack], container: Text) -> Int {
  stacks.sum(stack => stack.containers.count_of(container))
}

pub spec fn has_distinct_containers(stacks: [Stack]) -> Bool {
  every container: Text { places(stacks, container) <= 1 }
}

pub spec fn is_sound(yard: Yard) -> Bool {
  is_within_limits(yard.stacks)
    and has_distinct_slots(yard.stacks)
    and has_distinct_containers(yard.stacks)
}

// Says that the container or the slot which this flaw names is really at fault.
pub spec fn has_flaw(stacks: [Stack], flaw: Flaw) -> Bool {
  match flaw {
    :container_in_two_places(container) => places(stacks, container) > 1
    :stack_too_tall(slot) => any stack in stacks {
      stack.slot == slot and stack.containers.size > stack.height_limit
    }
    :slot_listed_twice(slot) => stacks.count(stack => stack.slot == slot) > 1
  }
}

// Returns a reason why this yard state would be rejected, or none if it would be accepted.
export fn find_flaw(yard: Yard) -> Flaw? {
  claim (result is none) == is_sound(yard)
  claim if result is some(flaw) { has_flaw(yard.stacks, flaw) }

  if yard.stacks.first_where(stack => stack.containers.size > stack.height_limit) is some(stack) {
    return :stack_too_tall(stack.slot)
  }

  if repeated_slot(yard.stacks) is some(slot) { return :slot_listed_twice(slot) }
  if repeated_container(yard.stacks) is some(id) { return :container_in_two_places(id) }
  none
}

fn repeated_slot(stacks: [Stack]) -> Slot? {
  claim (result is none) == has_distinct_slots(stacks)
  claim if result is some(slot) { has_flaw(stacks, :slot_listed_twice(slot)) }

  var seen = Set<Slot>()
  for at, stack in stacks {
    invariant every slot: Slot {
      seen.has(slot) == any i in 0..at { stacks[i].slot == slot }
    }

    if seen.has(stack.slot) { return stack.slot }
    seen.add(stack.slot)
  }

  none
}

fn repeated_container(stacks: [Stack]) -> Text? {
  claim (result is none) == has_distinct_containers(stacks)
  claim if result is some(id) { has_flaw(stacks, :container_in_two_places(id)) }

  var seen = Set<Text>()
  for at, stack in stacks {
    invariant every id: Text { places(stacks[..at], id) == Int(seen.has(id)) }

    for tier, container in stack.containers {
      invariant every id: Text {
        places(stacks[..at], id) + stack.containers[..tier].count_of(id) == Int(seen.has(id))
      }

      if seen.has(container) {
        prove places(stacks, container) > 1
        return container
      }

      seen.add(container)
    }
  }

  none
}
