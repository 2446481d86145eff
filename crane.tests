import ./fake_crane { FakeCrane }
import ./sketches { bays, rehandle, yard_of }

with Crane = FakeCrane { yard: yard_of(2, ["A B", ""]), reach: bays(0, 1) }

fn expect_ending(record: MoveRecord, outcome: Outcome) {
  expect record == MoveRecord { issued: rehandle("B", 0, 1), outcome }
  expect Crane.log == [record]
}

test "a move goes out with its deadline, and is confirmed when the crane has made it" {
  start = Clock.now()
  expect_ending(issue(rehandle("B", 0, 1), 2m), :confirmed)
  expect Crane.yard == yard_of(2, ["A", "B"])
  expect (Crane.perform.calls[0].args.deadline - start).seconds() == 120
}

test "a move that the crane refuses fails with the crane's reason" {
  fault = each(Fault.spreader_wont_lock, :slot_blocked, :other("high wind"))
  Crane.script = [:refuse(fault)]
  expect_ending(issue(rehandle("B", 0, 1), 2m), :failed(:fault(fault)))
}

test "a move that gets no answer fails at its deadline" {
  Crane.script = [each(:hang, :move_and_hang)]
  start = Clock.now()
  expect_ending(issue(rehandle("B", 0, 1), 2m), :failed(:timed_out))
  expect (Clock.now() - start).seconds() == 120
}

test "a garbled answer isn't a confirmation" {
  Crane.perform.answer_next(:malformed)
  expect_ending(issue(rehandle("B", 0, 1), 2m), :failed(:garbled))
}

test "a move that's under way when the pickup is canceled is reported" {
  (record, _) = tasks.race(() => issue(rehandle("B", 0, 1), 2m), () => tasks.sleep(1s))
  expect_ending(record, :failed(:interrupted))
}

test "a move that may still be on its way is waited out" {
  Crane.perform.answer_next(each(:timed_out, :malformed))
  start = Clock.now()
  _ = issue(rehandle("B", 0, 1), 2m)
  expect (Clock.now() - start).seconds() == 120
}

// A link that gives up on each order after 40 seconds.
type ImpatientLink { is_garbled: Bool }

ImpatientLink is Crane {
  fn perform(self, _order: Move, _deadline: Moment) -> Crane.perform {
    _ = tasks.sleep(40s)
    if @is_garbled { :malformed } else { :timed_out }
  }

  forward survey, move_ended
}

test "a link that gives up partway is waited out until the move's deadline, and no longer" {
  time_limit = each(1m, 20m)
  start = Clock.now()
  with Crane = ImpatientLink { is_garbled: each(true, false) } {
    _ = issue(rehandle("B", 0, 1), time_limit)
  }

  expect (Clock.now() - start).seconds() == time_limit.seconds()
}

test "a move that the crane has answered isn't waited out" {
  Crane.perform.answer_next(each(:done, :failed(:slot_blocked)))
  start = Clock.now()
  _ = issue(rehandle("B", 0, 1), 2m)
  expect (Clock.now() - start).seconds() == 0
}
