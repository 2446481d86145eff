// Finds the boxes that a failed move has left where the stacking rules don't allow them.
import ./crane { MoveRecord }
import ./rules { StackingRules, is_suitable, suits }
import ./yard { Slot, Stack, Yard, is_sound, places }

pub data Misplaced { container: Text, slot: Slot }

// Says that the list has, once each, just those boxes whose move failed, and that `left` shows on a
// stack that doesn't suit them, unless `start` shows them there too.
pub spec fn are_misplaced(
  listed: [Misplaced],
  records: [MoveRecord],
  start: Yard,
  left: Yard,
  rules: StackingRules?,
) -> Bool {
  opaque
  every box: Misplaced {
    listed.count_of(box)
      == Int(has_failed(box.container, records) and is_astray(box, start, left, rules))
  }
}

spec fn has_failed(container: Text, records: [MoveRecord]) -> Bool {
  any record in records {
    record.outcome is :failed(_) and record.issued.container == container
  }
}

spec fn is_astray(box: Misplaced, start: Yard, left: Yard, rules: StackingRules?) -> Bool {
  (any stack in left.stacks {
    stack.slot == box.slot
      and stack.containers.has(box.container)
      and not suits(stack, box.container, rules)
  })
    and every stack in start.stacks {
      not (stack.slot == box.slot and stack.containers.has(box.container))
    }
}

// Lists each box once, in order of its first failure. `start` is the yard that the pickup began
// from, and `left` is the one that it left.
pub fn misplaced_boxes(
  records: [MoveRecord],
  start: Yard,
  left: Yard,
  rules: StackingRules?,
) -> List<Misplaced> {
  proved require is_sound(left)
  claim are_misplaced(result, records, start, left, rules)

  var listed = List<Misplaced>()
  for at, record in records {
    invariant are_misplaced(listed, records[..at], start, left, rules)

    if record.outcome is :confirmed { continue }
    if find_astray(record.issued.container, start, left, rules) is some(box) {
      listed.push_unique(box)
    }
  }

  listed
}

fn find_astray(container: Text, start: Yard, left: Yard, rules: StackingRules?) -> Misplaced? {
  proved require is_sound(left)
  claim every box: Misplaced {
    (result == box) == (box.container == container and is_astray(box, start, left, rules))
  }

  stack = try left.stacks.first_where(stack => stack.containers.has(container))
  proof one_stack_has_it(container, stack, left.stacks)
  began_there = start.stacks.any(was => was.slot == stack.slot and was.containers.has(container))
  if began_there or is_suitable(stack, container, rules) { return none }
  Misplaced { container, slot: stack.slot }
}

proof fn one_stack_has_it(container: Text, stack: Stack, stacks: [Stack]) {
  require places(stacks, container) <= 1, stacks.has(stack), stack.containers.has(container)
  claim every other in stacks {
    if other.containers.has(container) { other == stack }
  }
}
