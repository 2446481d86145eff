// The stacking rules, which say where each box may stand.
import ./capacity { Kind, Length, ordinary }
import ./yard { Slot, Stack }

pub data BoxRule {
  length: Length,
  // Whether it's a reefer that needs power.
  is_reefer: Bool,
  is_dangerous: Bool,
}

// What's true of a slot at every tier.
pub data SlotRule {
  // The one length that it takes.
  length: Length,
  has_power: Bool,
  // Whether it's approved for dangerous goods.
  is_approved: Bool,
}

// A box that isn't here is never moved to another stack, and a slot that isn't here gets no box.
// Entries for those that aren't in the yard are ignored.
pub data StackingRules { boxes: Map<Text, BoxRule> = Map(), slots: Map<Slot, SlotRule> = Map() }

pub spec fn is_described(container: Text, rules: StackingRules?) -> Bool {
  given = rules else return true
  given.boxes.has(container)
}

// Whether a box may be put on this stack. This doesn't use the kinds that the planner works with,
// so that a slip in those doesn't get past the claims.
pub spec fn suits(stack: Stack, container: Text, rules: StackingRules?) -> Bool {
  given = rules else return true
  slot = given.slots.get(stack.slot) else return false
  box = given.boxes.get(container) else return false
  box.length == slot.length
    and (if box.is_reefer { slot.has_power })
    and (if box.is_dangerous { slot.is_approved })
    and every id in stack.containers {
      given.boxes.get(id) is some(below) and below.length == slot.length
    }
}

// Returns what a box needs of its slot, or none if it isn't described.
pub fn need_of(container: Str, rules: StackingRules?) -> Kind? {
  given = rules else return ordinary
  box = try given.boxes.get(container)
  Kind { length: box.length, power: box.is_reefer, approval: box.is_dangerous }
}

// Returns what a stack offers, or none if it takes nothing.
pub fn offer_of(stack: Stack, rules: StackingRules?) -> Kind? {
  given = rules else return ordinary
  slot = try given.slots.get(stack.slot)
  if not stack.containers.all(id => given.boxes.get(id)?.length == slot.length) { return none }
  Kind { length: slot.length, power: slot.has_power, approval: slot.is_approved }
}

pub fn is_suitable(stack: Stack, container: Text, rules: StackingRules?) -> Bool {
  claim result == suits(stack, container, rules)

  offer_of(stack, rules) is some(kind)
    and need_of(container, rules) is some(need)
    and kind.serves(need)
}
