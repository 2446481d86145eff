// The crane, as the controller provides it, and the life of one move.
import tasks
import ./moves { Move }
import ./yard { Yard, find_flaw }

// What the crane says went wrong. `slot_blocked` is about the slot that the move was going to.
pub type Fault = spreader_wont_lock | slot_blocked | other(Text)

pub type Failure =
  | fault(Fault)
  | timed_out
  // The pickup was called off, canceled or aborted during this move.
  | interrupted
  // The crane's answer wasn't a valid one.
  | garbled

// A move that failed may have been made all the same, in whole or in part.
pub type Outcome = confirmed | failed(Failure)

pub data MoveRecord { issued: Move, outcome: Outcome }

// The pickup's options set the time limits, so the operations have none of their own.
pub port Crane {
  // Makes one move, and answers once it's over. The crane mustn't start it after the deadline.
  // `called_off` ends the pickup with no new plan, as when an operator has stopped the crane.
  perform(order: Move, deadline: Moment) within forever -> done | failed(Fault) | called_off

  // Reports what's really in the yard. It mustn't answer `seen` while an earlier move could still
  // change that, or while a box is on the spreader. A yard with a flaw is rejected.
  survey() within forever -> seen(Yard) | unavailable(Text)
    guarded claim if result is :seen(yard) { is_accepted(yard) is some(true) }

  // Is told once how each move ended, even if the pickup is dropped or aborted, and so has no
  // report. After a failure, stop the crane if it's still making that move.
  move_ended(record: MoveRecord)
}

// The result is optional so that a proof can tell from `some` that `find_flaw` returned, and use
// its claims before any plan is made (`stet doc PROVE-MORE.grows`).
fn is_accepted(yard: Yard) -> Bool? { find_flaw(yard) is none }

pub type TimeLimit = Duration where it > 0s

// A move that the crane has been given. It can't be dropped, and only `end` finishes it.
unique type IssuedMove { fallback: Fallback } must finish

// Reports the move if the call is aborted while it waits, as it is by an error from the controller.
unique type Fallback { record: MoveRecord } cleanup Crane.move_ended(record)

fn IssuedMove.new(move: Move) -> IssuedMove {
  IssuedMove {
    fallback: Fallback { record: MoveRecord { issued: move, outcome: :failed(:interrupted) } },
  }
}

fn IssuedMove.end(take self, outcome: Outcome) -> MoveRecord {
  IssuedMove { fallback } = take self
  record = MoveRecord { ..fallback.record, outcome }
  fallback.cancel_cleanup()

  // A pickup that has been canceled can only reach the controller from a cleanup.
  as_cleanup(() => Crane.move_ended(record))
  record
}

// Sends one move to the crane, and waits until it's done, it fails or its time is up.
pub fn issue(move: Move, time_limit: TimeLimit) -> MoveRecord {
  // The move is sent once, and is confirmed only if the crane says that it's done.
  claim Crane.perform.calls.size == 1 and result.issued == move
  claim before Crane.perform(order, _) { order == move }
  claim (result.outcome is :confirmed) == Crane.perform returned :done

  // A failure is put down to what the crane said.
  claim (result.outcome is :failed(:interrupted))
    == (Crane.perform returned :called_off or Crane.perform returned :canceled)
  claim every fault: Fault {
    (result.outcome == :failed(:fault(fault))) == Crane.perform returned :failed(fault)
  }

  // Its deadline is `time_limit` after the clock's reading as it's sent.
  claim before Crane.perform(_, deadline) {
    last Clock.now returned now and deadline == now + time_limit
  }

  // The controller is told how it ended, and is told once.
  claim Crane.move_ended(result) called
  claim if succeeds { Crane.move_ended.calls.size == 1 }

  issued = IssuedMove(move)
  deadline = Clock.now() + time_limit
  start = Clock.monotonic()
  answer = tasks.limit_waits(time_limit, () => Crane.perform(move, deadline))
  record = issued.end(outcome_of(answer))

  // A link may give up early, with the order still on its way. The crane could then start it at any
  // time until the deadline, so no survey can be trusted before that.
  if answer is :timed_out | :malformed { _ = tasks.sleep(time_limit - (Clock.monotonic() - start)) }
  record
}

fn outcome_of(answer: Crane.perform) -> Outcome {
  match answer {
    :done => :confirmed
    :failed(fault) => :failed(:fault(fault))
    :timed_out => :failed(:timed_out)
    :called_off | :canceled => :failed(:interrupted)
    :malformed => :failed(:garbled)
  }
}
