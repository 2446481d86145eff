// Finds the boxes that a failed move has left where the stacking rules don't allow them.
import ./yard { Slot }

pub data Misplaced { container: Text, slot: Slot }
