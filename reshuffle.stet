// Plans the crane moves that dig a container out of a yard, and has the crane carry them out.

// A panic would cost the controller its report.
must not panic

import tasks
import ./crane { Crane, Failure, MoveRecord, TimeLimit }
import ./misplaced { Misplaced, are_misplaced, misplaced_boxes }
import ./moves { Move, are_legal, is_after, legal_moves_leave_a_sound_yard, yard_after }
import ./planner { Pickup, Refusal, delivers, is_justified, keeps_rules, plan_avoiding }
import ./yard { Slot, Yard, is_sound, places }

// No other export, such as `plan`, can reach the crane and get around the claims on `fetch`.
claim never uses Crane except [fetch]

pub data Options {
  // How long the crane has for each move.
  move_time: TimeLimit = 5m,
  // How long it has to report the yard's state.
  survey_time: TimeLimit = 1m,
  // How many new plans a pickup may try after its first.
  max_replans: Size = 5,
}

// Why a container wasn't delivered.
pub type Reason =
  | no_plan(Refusal)
  // The replans are used up. This is how the last move failed.
  | too_many_failures(Failure)
  // Its move to the truck failed, but it's no longer in the yard. Someone has to go and look.
  | delivery_unconfirmed
  // The crane reported a yard that can't be real. `find_flaw` says what's wrong with one.
  | survey_rejected
  | survey_unavailable(Text)
  | survey_timed_out
  | canceled
  // This box's move between stacks failed, or it's the pickup's `look_for`, and the survey shows it
  // nowhere. It may have fallen, so someone has to look before the crane moves again.
  | container_missing(Text)

Reason is Shown {
  fn text(self) -> Text {
    match self {
      :no_plan(refusal) => "{refusal}"
      :too_many_failures(_) => "too many moves failed"
      :delivery_unconfirmed => "the container has left the yard, but may not be on the truck"
      :survey_rejected => "the crane reported a yard state that can't be right"
      :survey_unavailable(why) => "the crane couldn't report the yard's state: {why}"
      :survey_timed_out => "the crane didn't report the yard's state in time"
      :canceled => "the pickup was canceled"
      :container_missing(container) => "container {container} is missing since its move failed"
    }
  }
}

pub type Ending = delivered(Text) | undelivered(Reason)

pub data Report {
  ending: Ending,
  // Every move that was issued, in order.
  moves: List<MoveRecord>,
  // How many moves from one stack to another were confirmed.
  rehandles: Size,
  // The yard as it was left, or none if that isn't known.
  yard: Yard?,
  // Each box whose move failed, and that `yard` shows on a stack that doesn't suit it, unless it
  // began the pickup there. They're in order of first failure. Someone has to see to them.
  misplaced: List<Misplaced> = [],
}

// What `dig` relies on of a plan that was made from this yard.
spec fn is_plan_for(pickup: Pickup, yard: Yard, moves: [Move]) -> Bool {
  opaque
  is_sound(yard)
    and are_legal(yard, pickup.reach, moves)
    and delivers(moves, pickup.container)
    and keeps_rules(moves, yard, pickup.rules)
}

// Says that the crane has confirmed this container's move to the truck.
spec fn has_delivery(records: [MoveRecord], container: Text) -> Bool {
  any record in records {
    record.outcome is :confirmed
      and record.issued.to is :truck
      and record.issued.container == container
  }
}

// Says that `records` are the earlier ones, and then what each move that was issued came to.
spec fn records_each_issue(records: [MoveRecord], earlier: [MoveRecord]) -> Bool {
  records.map(record => some(record))
    == earlier.map(record => some(record)) + crane.issue.calls.map(call => call.result)
}

// The moves that were confirmed after the last one that failed, or all of them if none did.
spec fn since_last_failure(records: [MoveRecord]) -> [Move] {
  last = records.last() else return []
  if last.outcome is not :confirmed { return [] }
  since_last_failure(records[..records.size - 1]) + [last.issued]
}

// Says that `left` is the latest survey, or else the caller's yard, with these moves made.
spec fn follows_from_latest(left: Yard, given: Yard?, moves: [Move]) -> Bool {
  if Crane.survey called {
    last Crane.survey returned :seen(seen) and is_after(left, seen, moves)
  } else {
    given is some(yard) and is_after(left, yard, moves)
  }
}

// Says that `first` is the yard that was given, or the first survey if there was none.
spec fn began_from(first: Yard, given: Yard?) -> Bool {
  if given is some(yard) {
    first == yard
  } else {
    Crane.survey.calls.first() is some(call) and call.result is some(:seen(seen)) and first == seen
  }
}

// Says that each move that failed was followed by a survey.
spec fn has_surveyed_failures() -> Bool {
  after crane.issue returned record { record.outcome is :confirmed or Crane.survey called }
}

// Whether a pickup that ends for this reason has no believable state of the yard.
spec fn leaves_doubt(reason: Reason) -> Bool {
  match reason {
    :no_plan(refusal) => refusal is :bad_yard(_)
    :too_many_failures(_) | :delivery_unconfirmed | :container_missing(_) => false
    :survey_rejected | :survey_unavailable(_) | :survey_timed_out | :canceled => true
  }
}

// How many moves from one stack to another the crane has answered `done` to.
spec fn rehandles_done() -> Int {
  Crane.perform.calls.count(call => call.result is some(:done) and call.args.order.to is :stack(_))
}

spec fn rehandles_in(records: [MoveRecord]) -> Int {
  records.count(record => record.outcome is :confirmed and record.issued.to is :stack(_))
}

// The slot of each move between stacks that the crane has answered `slot_blocked` to, in order.
spec fn blocks_answered() -> [Slot] {
  Crane.perform.calls.filter_map(call => match (call.result, call.args.order.to) {
    (some(:failed(:slot_blocked)), :stack(slot)) => slot
    else => none
  })
}

spec fn blocks_in(records: [MoveRecord]) -> [Slot] {
  records.filter_map(record => match (record.outcome, record.issued.to) {
    (:failed(:fault(:slot_blocked)), :stack(slot)) => slot
    else => none
  })
}

// The bay of each move between stacks that the crane hasn't answered `done` or `spreader_wont_lock`
// to, in order.
spec fn bay_failures_answered() -> [u32] {
  Crane.perform.calls.filter_map(call => match (call.result, call.args.order.to) {
    (some(:done | :failed(:spreader_wont_lock)), _) | (_, :truck) => none
    (_, :stack(slot)) => slot.bay
  })
}

spec fn bay_failures_in(records: [MoveRecord]) -> [u32] {
  records.filter_map(record => match (record.outcome, record.issued.to) {
    (:confirmed | :failed(:fault(:spreader_wont_lock)), _) | (_, :truck) => none
    (_, :stack(slot)) => slot.bay
  })
}

spec fn failures(records: [MoveRecord]) -> Int {
  records.count(record => record.outcome is :failed(_))
}

// Says that this move between stacks failed, and that its box is nowhere in `seen`.
spec fn has_lost_box(record: MoveRecord, seen: Yard) -> Bool {
  record.outcome is :failed(_)
    and record.issued.to is :stack(_)
    and places(seen.stacks, record.issued.container) == 0
}

// Says that no move has been issued, and that the box which the pickup has to look for is nowhere
// in `seen`.
spec fn has_not_found_box(pickup: Pickup, records: [MoveRecord], seen: Yard) -> Bool {
  records.is_empty() and pickup.look_for is some(box) and places(seen.stacks, box) == 0
}

// Says that what this reason tells the caller has really happened. `yard` is the report's, or the
// caller's if that was rejected.
spec fn is_true(
  reason: Reason,
  records: [MoveRecord],
  yard: Yard?,
  pickup: Pickup,
  options: Options,
) -> Bool {
  was_sent_to_truck = any record in records { record.issued.to is :truck }
  last_outcome = records.last().map(record => record.outcome)
  match reason {
    :no_plan(refusal) => yard is some(seen)
      and is_justified(refusal, seen, pickup)
      and not (refusal is :not_in_yard and was_sent_to_truck)
    :delivery_unconfirmed =>
      was_sent_to_truck and yard is some(seen) and is_justified(:not_in_yard, seen, pickup)
    :too_many_failures(failure) =>
      failures(records) > options.max_replans and last_outcome == :failed(failure)
    :survey_rejected => last Crane.survey returned :malformed
    :survey_unavailable(why) => last Crane.survey returned :unavailable(why)
    :survey_timed_out => last Crane.survey returned :timed_out
    :canceled => last_outcome == :failed(:interrupted) or last Crane.survey returned :canceled
    :container_missing(container) => yard is some(seen) and match records.last() {
      some(record) => record.issued.container == container and has_lost_box(record, seen)
      none => pickup.look_for == container and has_not_found_box(pickup, records, seen)
    }
  }
}

// Digs out a container and puts it on its truck. The first plan is made from `yard`, or from a
// survey if that's none or there's a box to look for. A crane can only serve one pickup at a time.
export fn fetch(pickup: Pickup, yard: Yard?, options: Options) waits -> Report {
  // The report has every move that was issued, as it ended, and the crane gets no others.
  claim records_each_issue(result.moves, [])
  claim never uses Crane.perform except [crane.issue]
  claim never uses Crane.move_ended except [crane.issue]
  claim never uses crane.issue except [carry_out]

  // Moves only come from the latest plan, and after a failure that comes from a new survey.
  claim before carry_out(moves, _, _) { last plan_avoiding returned planned and planned == moves }
  claim before carry_out(_, _, _) {
    after carry_out returned _ { plan_avoiding called }
  }

  claim before plan_avoiding(_, _, _, _) {
    after carry_out returned _ { Crane.survey called }
  }

  claim before plan_avoiding(believed, wanted, _, _) {
    identical(wanted, pickup)
      and if Crane.survey called {
        last Crane.survey returned :seen(seen) and seen == believed
      } else {
        yard == believed
      }
  }

  // Every plan that's carried out keeps the stacking rules, in the yard as it was last seen.
  claim before carry_out(moves, _, _) {
    if Crane.survey called {
      last Crane.survey returned :seen(seen) and keeps_rules(moves, seen, pickup.rules)
    } else {
      yard is some(given) and keeps_rules(moves, given, pickup.rules)
    }
  }

  // Each plan is told of every block so far, in order, so that it can take those slots in turn.
  claim before plan_avoiding(_, _, blocked, _) { blocked == blocks_answered() }

  // It's also told of every failure that's held against a bay.
  claim before plan_avoiding(_, _, _, bays) { bays == bay_failures_answered() }

  // Each wait has the time limit that's meant for it.
  claim before crane.issue(_, time_limit) { time_limit == options.move_time }
  claim before survey(time_limit) { time_limit == options.survey_time }
  claim never uses Crane.survey except [survey]

  claim if result.ending is :delivered(container) { container == pickup.container }
  claim (result.ending is :delivered(_)) == has_delivery(result.moves, pickup.container)

  // A pickup only gives up for a true reason. It doesn't go on past its replans, or once it's
  // called off.
  claim if result.ending is :undelivered(reason) {
    is_true(reason, result.moves, result.yard else yard, pickup, options)
  }

  claim failures(result.moves) + Int(result.ending is :delivered(_)) <= options.max_replans + 1
  claim before crane.issue(_, _) {
    every crane.issue returned record { record.outcome is not :failed(:interrupted) }
  }

  // Once a box is missing, the crane gets no further move, and no other reason is given.
  claim before crane.issue(_, _) {
    not (last crane.issue returned record
      and last Crane.survey returned :seen(seen)
      and has_lost_box(record, seen))
  }

  claim if result.moves.last() is some(record) and result.yard is some(left) {
    has_lost_box(record, left) == (result.ending is :undelivered(:container_missing(_)))
  }

  // A box that an earlier pickup may have lost is seen before the first move, or else it's named.
  claim before crane.issue(_, _) {
    if pickup.look_for is some(box) and not crane.issue called {
      last Crane.survey returned :seen(seen) and places(seen.stacks, box) > 0
    }
  }

  claim if result.yard is some(left) and has_not_found_box(pickup, result.moves, left) {
    result.ending is :undelivered(:container_missing(_))
  }

  // Every move is counted once: as a rehandle, as a failure or as the delivery.
  claim result.rehandles == rehandles_done()
  claim result.moves.size
    == result.rehandles + failures(result.moves) + Int(result.ending is :delivered(_))

  // The report's yard takes in every move that was issued: a survey covers those up to the last
  // failure, and the rest were confirmed after it.
  claim (result.yard is none) == (result.ending is :undelivered(reason) and leaves_doubt(reason))
  claim if result.yard is some(left) {
    follows_from_latest(left, yard, since_last_failure(result.moves))
  }

  claim if result.yard is not none { has_surveyed_failures() }
  claim before Crane.survey() {
    not crane.issue called or (last crane.issue returned record and record.outcome is :failed(_))
  }

  // The next pickup won't reject that yard, or look in it for a container that has been delivered.
  claim if result.yard is some(left) { is_sound(left) }
  claim if result.yard is some(left) and result.ending is :delivered(container) {
    places(left.stacks, container) == 0
  }

  // The report lists just the boxes that failed moves have left in the wrong place.
  claim if result.yard is some(left) {
    every first: Yard {
      if began_from(first, if pickup.look_for is none { yard } else { none }) {
        are_misplaced(result.misplaced, result.moves, first, left, pickup.rules)
      }
    }
  } else {
    result.misplaced.is_empty()
  }

  // Only a survey can show whether a box to look for is there.
  given = if pickup.look_for is none { yard } else { none }
  start = (given else survey(options.survey_time)) catch reason { return unstarted(reason, none) }
  if pickup.look_for is some(box) and is_missing(box, start) {
    return unstarted(:container_missing(box), start)
  }

  first_plan = plan_avoiding(start, pickup, [], []) catch refusal {
    return unstarted(:no_plan(refusal), if refusal is :bad_yard(_) { none } else { start })
  }

  var records = List<MoveRecord>()
  (ending, known) = dig(pickup, options, start, first_plan, edit records)
  rehandles =
    records.count(record => record.outcome is :confirmed and record.issued.to is :stack(_))
  left = known else return Report { ending, moves: records, rehandles, yard: none }
  misplaced = misplaced_boxes(records, start, left, pickup.rules)
  Report { ending, moves: records, rehandles, yard: left, misplaced }
}

// The report of a pickup that ends before its first move.
fn unstarted(take reason: Reason, take yard: Yard?) -> Report {
  Report { ending: :undelivered(reason), moves: [], rehandles: 0, yard }
}

// Carries out the plan that was made from `start`, and makes a new one after each failure. Returns
// how that ended, and the yard as it was left, or none if that's in doubt.
fn dig(
  pickup: Pickup,
  options: Options,
  start: Yard,
  take first_plan: List<Move>,
  edit records: List<MoveRecord>,
) -> (Ending, Yard?) {
  proved require records.is_empty(), is_plan_for(pickup, start, first_plan)
  spec ending = result.0
  spec known = result.1
  claim records_each_issue(records, []) and not records.is_empty()
  claim (ending is :delivered(_)) == has_delivery(records, pickup.container)
  claim rehandles_in(records) == rehandles_done()
  claim records.size == rehandles_in(records) + failures(records) + Int(ending is :delivered(_))
  claim failures(records) + Int(ending is :delivered(_)) <= options.max_replans + 1
  claim match ending {
    :delivered(container) =>
      container == pickup.container and known is some(left) and places(left.stacks, container) == 0
    :undelivered(reason) =>
      is_true(reason, records, known, pickup, options) and (known is none) == leaves_doubt(reason)
  }

  claim if records.last() is some(record) and known is some(left) {
    has_lost_box(record, left) == (ending is :undelivered(:container_missing(_)))
  }

  claim if known is some(left) { is_sound(left) }
  claim if known is not none { has_surveyed_failures() }
  claim if known is some(left) {
    follows_from_latest(left, start, since_last_failure(records))
  }

  var moves = first_plan, last_survey: Yard? = none
  loop {
    // Each pass begins with every move so far on record, and a plan for the latest yard.
    invariant records_each_issue(records, []) and not has_delivery(records, pickup.container)
    invariant rehandles_in(records) == rehandles_done()
    invariant blocks_in(records) == blocks_answered()
    invariant bay_failures_in(records) == bay_failures_answered()
    invariant records.size == rehandles_in(records) + failures(records)
    invariant failures(records) <= options.max_replans
    invariant since_last_failure(records).is_empty()
    invariant is_plan_for(pickup, last_survey else start, moves)
    invariant if last crane.issue returned record { records.last() == record }
    invariant if records.last() is some(record) {
      last_survey is some(seen) and not has_lost_box(record, seen)
    }

    invariant if last_survey is some(seen) {
      crane.issue called and last Crane.survey returned :seen(latest) and latest == seen
    } else {
      not Crane.survey called and not crane.issue called
    }

    failed = carry_out(moves, options.move_time, edit records) else {
      left = yard_after(last_survey else start, moves)
      proof legal_moves_leave_a_sound_yard(left, last_survey else start, pickup.reach, moves)
      return (:delivered(pickup.container), left)
    }

    if failed.failure is :interrupted { return (:undelivered(:canceled), none) }
    seen = survey(options.survey_time) catch reason { return (:undelivered(reason), none) }
    moves = replan(pickup, options, seen, failed, records) catch reason {
      return (:undelivered(reason), seen)
    }

    last_survey = seen
  }
}

// Returns a new plan from the survey that followed a failed move, unless the pickup has to end.
fn replan(
  pickup: Pickup,
  options: Options,
  seen: Yard,
  failed: FailedMove,
  records: [MoveRecord],
) -> List<Move> fails Reason {
  // A container that was going to the truck may be on it, which `reason_for` sees to.
  box = failed.move.container
  if failed.move.to is :stack(_) and is_missing(box, seen) { fail :container_missing(box) }

  moves = plan_avoiding(seen, pickup, blocked_slots(records), failed_bays(records)) catch refusal {
    fail reason_for(refusal, records)
  }

  if has_used_up_replans(records, options) { fail :too_many_failures(failed.failure) }
  moves
}

// Each failure takes one replan. With too few records for that, they needn't be counted.
fn has_used_up_replans(records: [MoveRecord], options: Options) -> Bool {
  records.size > options.max_replans
    and records.count(record => record.outcome is :failed(_)) > options.max_replans
}

fn survey(time_limit: TimeLimit) -> Yard fails Reason {
  match tasks.limit_waits(time_limit, () => Crane.survey()) {
    :seen(yard) => yard
    :unavailable(why) => fail :survey_unavailable(why)
    :malformed => fail :survey_rejected
    :timed_out => fail :survey_timed_out
    :canceled => fail :canceled
  }
}

fn is_missing(box: Text, seen: Yard) -> Bool {
  not seen.stacks.any(stack => stack.containers.has(box))
}

// A survey only shows containers, so it misses a slot that's blocked by something else. A slot is
// listed for each block, so that the planner can tell whose latest is the oldest.
fn blocked_slots(records: [MoveRecord]) -> List<Slot> {
  records.filter_map(record => match (record.outcome, record.issued.to) {
    (:failed(:fault(:slot_blocked)), :stack(slot)) => slot
    else => none
  })
}

// A failure is held against the bay that the box was going to, unless the spreader wouldn't lock. A
// bay is listed for each such failure.
fn failed_bays(records: [MoveRecord]) -> List<u32> {
  records.filter_map(record => match (record.outcome, record.issued.to) {
    (:confirmed | :failed(:fault(:spreader_wont_lock)), _) | (_, :truck) => none
    (_, :stack(slot)) => slot.bay
  })
}

fn reason_for(refusal: Refusal, records: [MoveRecord]) -> Reason {
  was_sent_to_truck = records.any(record => record.issued.to is :truck)
  if refusal is :not_in_yard and was_sent_to_truck {
    :delivery_unconfirmed
  } else {
    :no_plan(refusal)
  }
}

data FailedMove { move: Move, failure: Failure }

// Issues the moves in order until one fails, and returns that one.
fn carry_out(moves: [Move], time_limit: TimeLimit, edit records: List<MoveRecord>) -> FailedMove? {
  claim before crane.issue(move, _) {
    crane.issue.calls.size < moves.size and move == moves[crane.issue.calls.size]
  }

  claim before crane.issue(_, _) {
    every crane.issue returned record { record.outcome is :confirmed }
  }

  claim records_each_issue(records, old records)
  claim if last crane.issue returned record { records.last() == record }
  claim if result is none {
    every crane.issue returned record { record.outcome is :confirmed }
  }

  claim since_last_failure(records)
    == if result is none { since_last_failure(old records) + moves } else { [] }
  claim rehandles_in(records) == rehandles_in(old records) + rehandles_done()
  claim blocks_in(records) == blocks_in(old records) + blocks_answered()
  claim bay_failures_in(records) == bay_failures_in(old records) + bay_failures_answered()
  claim if result is some(failed) {
    records.last() is some(record)
      and record.issued == failed.move
      and record.outcome == :failed(failed.failure)
  }

  claim failures(records) == failures(old records) + Int(result is not none)
  claim every container: Text {
    if delivers(moves, container) and not has_delivery(old records, container) {
      has_delivery(records, container) == (result is none)
        and records.size - rehandles_in(records)
          == (old records).size - rehandles_in(old records) + 1
    }
  }

  for at, move in moves {
    invariant records_each_issue(records, old records)
    invariant since_last_failure(records) == since_last_failure(old records) + moves[..at]
    invariant rehandles_in(records) == rehandles_in(old records) + rehandles_done()
    invariant blocks_in(records) == blocks_in(old records) + blocks_answered()
    invariant bay_failures_in(records) == bay_failures_in(old records) + bay_failures_answered()
    invariant rehandles_in(records)
      == rehandles_in(old records) + moves[..at].count(earlier => earlier.to is :stack(_))
    invariant failures(records) == failures(old records) and records.size == (old records).size + at

    record = crane.issue(move, time_limit)
    records.push(record)
    if record.outcome is :failed(failure) { return FailedMove { move, failure } }
  }

  none
}
