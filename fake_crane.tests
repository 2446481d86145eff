// A crane that moves boxes in a yard of its own, and fails the test if it's told to do harm.
import sim
import ./crane { Crane, Fault, MoveRecord }
import ./moves { Move, Reach }
import ./rules { StackingRules }
import ./slow_model { may_stand }
import ./yard { Slot, Yard }

// What the crane does with a move.
pub type Behavior = obey | refuse(Fault) | hang | move_and_hang

pub shared type FakeCrane {
  pub yard: Yard,
  pub reach: Reach,
  pub rules: StackingRules? = none,
  // One for each of the next moves. It obeys the rest.
  pub script: List<Behavior> = [],
  // How many more moves to each of these slots it finds blocked. Those don't use up the script.
  pub blocks: Map<Slot, Int> = Map(),
  // Where it sets the box down in each of the next moves that it refuses, whatever the rules say.
  // With none, or a stack that's full, the box stays where it was.
  pub strays: List<Slot?> = [],
  pub survey_takes: Duration = 0s,
  pub on_truck: List<Text> = [],
  pub log: List<MoveRecord> = [],
}

const move_ms = 30_000
const hang_ms = 3_600_000

pub FakeCrane is Crane {
  fn perform(edit self, order: Move, deadline: Moment) -> Crane.perform {
    if Clock.now() > deadline { return :failed(:other("too late")) }
    if sim.should_fail("operator") { return :called_off }
    if order.to is :stack(slot) and edit @blocks.get(slot) is some(left) and left > 0 {
      left -= 1
      return :failed(:slot_blocked)
    }

    behavior = if @script.is_empty() { Behavior.obey } else { @script.remove(0) }
    if behavior is :refuse(fault) {
      if not @strays.is_empty() and @strays.remove(0) is some(slot) { @set_down(order, slot) }
      return :failed(fault)
    }

    if behavior is not :hang { @make(order) }
    Sim.delay(if behavior is :obey { move_ms } else { hang_ms })
    :done
  }

  fn survey(self) -> Crane.survey {
    Sim.delay(@survey_takes.ms())
    if sim.should_fail("survey") { :unavailable("fog") } else { :seen(@yard) }
  }

  fn move_ended(edit self, record: MoveRecord) { @log.push(record) }
}

fn FakeCrane.make(edit self, move: Move) {
  from = @index_in_reach(move.from)
  expect @yard.stacks[from].containers.pop() == move.container

  match move.to {
    :truck => @on_truck.push(move.container)
    :stack(slot) => {
      to = @index_in_reach(slot)
      expect may_stand(move.container, @yard.stacks[to], @rules)
      @yard.stacks[to].containers.push(move.container)
      expect @yard.stacks[to].containers.size <= @yard.stacks[to].height_limit
    }
  }
}

fn FakeCrane.set_down(edit self, move: Move, slot: Slot) {
  from = @index_in_reach(move.from)
  to = @yard.stacks.find_where(stack => stack.slot == slot) else panic("there's no such slot")
  if @yard.stacks[to].containers.size == @yard.stacks[to].height_limit { return }
  expect @yard.stacks[from].containers.pop() == move.container
  @yard.stacks[to].containers.push(move.container)
}

fn FakeCrane.index_in_reach(self, slot: Slot) -> Size {
  expect @reach.first_bay <= slot.bay <= @reach.last_bay
  expect @reach.first_row <= slot.row <= @reach.last_row
  @yard.stacks.find_where(stack => stack.slot == slot) else panic("there's no such slot")
}
