// The stacking rules, which say where each box may stand.
import ./capacity { Kind, Length, ordinary }
import ./yard { Slot, Stack }

pub data BoxRule {
  length: Length,
  // Whether it's a reefer that needs power.
  is_reefer: Bool,
  is_dangerous: Bool,
}

// What's true of a slot at every tier.
pub data SlotRule {
  // The one length that it takes.
  length: Length,
  has_power: Bool,
  // Whether it's approved for dangerous goods.
  is_approved: Bool,
}

// A box that isn't here is never moved to another stack, and a slot that isn't here gets no box.
// Entries for those that aren't in the yard are ignored.
pub data StackingRules { boxes: Map<Text, BoxRule> = Map(), slots: Map<Slot, SlotRule> = Map() }

// Returns what a box needs of its slot, or none if it isn't described.
pub fn need_of(container: Str, rules: StackingRules?) -> Kind? {
  given = rules else return ordinary
  box = try given.boxes.get(container)
  Kind { length: box.length, power: box.is_reefer, approval: box.is_dangerous }
}

// Returns what a stack offers, or none if it takes nothing.
pub fn offer_of(stack: Stack, rules: StackingRules?) -> Kind? {
  given = rules else return ordinary
  slot = try given.slots.get(stack.slot)
  if not stack.containers.all(id => given.boxes.get(id)?.length == slot.length) { return none }
  Kind { length: slot.length, power: slot.has_power, approval: slot.is_approved }
}
