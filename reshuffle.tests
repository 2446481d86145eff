import ./fake_crane { FakeCrane }
import ./sketches { bay, bays, delivery, rehandle, yard_of }

fn usual_yard() -> Yard { yard_of(3, ["A B C", "", "D"]) }

with Crane = FakeCrane { yard: usual_yard(), reach: bays(0, 2) }

fn fetch_a(yard: Yard? = usual_yard(), options: Options = Options {}) -> Report {
  report = fetch(Pickup { container: "A", reach: bays(0, 2) }, yard, options)
  expect report.moves == Crane.log
  expect report.yard is none or report.yard == Crane.yard
  report
}

fn confirmed(move: Move) -> MoveRecord { MoveRecord { issued: move, outcome: :confirmed } }

fn failed(move: Move, failure: Failure) -> MoveRecord {
  MoveRecord { issued: move, outcome: :failed(failure) }
}

test "a pickup with no trouble follows its plan, and needs no survey" {
  expect fetch_a() == Report {
    ending: :delivered("A"),
    moves: [rehandle("C", 0, 1), rehandle("B", 0, 1), delivery("A", 0)].map(confirmed),
    rehandles: 2,
    yard: yard_of(3, ["", "C B", "D"]),
  }

  expect Crane.on_truck == ["A"]
  expect Crane.survey never called
}

test "with no yard to start from, the crane is asked for one" {
  expect fetch_a(none).ending == :delivered("A")
  expect Crane.survey.calls.size == 1
}

test "a pickup that can't be planned sends nothing to the crane" {
  Crane.yard = yard_of(3, ["B", "", "D"])
  expect fetch_a(Crane.yard) == Report {
    ending: :undelivered(:no_plan(:not_in_yard)),
    moves: [],
    rehandles: 0,
    yard: Crane.yard,
  }

  report = fetch_a(yard_of(1, ["A B"]))
  expect report.ending == :undelivered(:no_plan(:bad_yard(:stack_too_tall(bay(0)))))
  expect report.yard is none
  expect Crane.perform never called
}

test "after a failure, the plan comes from the crane's yard and not from the old one" {
  Crane.yard = yard_of(3, ["B", "", "D A C"])
  Crane.script = [:refuse(:spreader_wont_lock)]
  report = fetch_a()
  expect report.moves == [
    failed(rehandle("C", 0, 1), :fault(:spreader_wont_lock)),
    confirmed(rehandle("C", 2, 1)),
    confirmed(delivery("A", 2)),
  ]
  expect report.ending == :delivered("A") and report.rehandles == 1
}

test "a move that timed out is sent again only if it wasn't made" {
  was_made = each(true, false)
  Crane.script = [if was_made { :move_and_hang } else { :hang }]
  report = fetch_a()
  expect report.moves[0] == failed(rehandle("C", 0, 1), :timed_out)
  expect report.moves[1].issued.container == if was_made { "B" } else { "C" }
  expect report.rehandles == if was_made { 1 } else { 2 }
  expect report.ending == :delivered("A")
}

test "a delivery that timed out is tried again if the container is still there" {
  Crane.script = [:obey, :obey, :hang]
  expect fetch_a().ending == :delivered("A")
  expect Crane.on_truck == ["A"]
}

test "a container that left the yard without a confirmation isn't called delivered" {
  Crane.script = [:obey, :obey, :move_and_hang]
  report = fetch_a(options: Options { max_replans: each(0, 5) })
  expect report.ending == :undelivered(:delivery_unconfirmed)
  expect report.moves.size == 3 and report.yard == yard_of(3, ["", "C B", "D"])
}

test "a container that the survey doesn't find, and was never lifted, isn't in the yard" {
  Crane.yard = yard_of(3, ["B", "", "D"])
  Crane.script = [:refuse(:spreader_wont_lock)]
  expect fetch_a().ending == :undelivered(:no_plan(:not_in_yard))
}

test "a pickup gives up once its replans are used up, and not before" {
  max_replans = each(0, 1, 3)
  is_enough = each(true, false)
  Crane.script = List.filled(max_replans + Int(not is_enough), :refuse(:spreader_wont_lock))
  report = fetch_a(options: Options { max_replans })
  if is_enough {
    expect report.ending == :delivered("A")
  } else {
    expect report.ending == :undelivered(:too_many_failures(:fault(:spreader_wont_lock)))
    expect report.moves.size == max_replans + 1 and report.yard == usual_yard()
  }
}

test "a survey that fails ends the pickup, with the moves so far and no yard" {
  (answer, reason) = each(
    (Crane.survey.unavailable("fog"), Reason.survey_unavailable("fog")),
    (:malformed, :survey_rejected),
    (:timed_out, :survey_timed_out),
    (:canceled, :canceled),
  )
  Crane.script = [:obey, :hang]
  Crane.survey.answer_next(answer)
  expect fetch_a() == Report {
    ending: :undelivered(reason),
    moves: [confirmed(rehandle("C", 0, 1)), failed(rehandle("B", 0, 1), :timed_out)],
    rehandles: 1,
    yard: none,
  }
}

test "a canceled pickup reports the move that was under way, and sends no more" {
  (report, _) = tasks.race(() => fetch_a(), () => tasks.sleep(45s))
  expect report.ending == :undelivered(:canceled) and report.yard is none
  expect report.moves == [confirmed(rehandle("C", 0, 1)), failed(rehandle("B", 0, 1), :interrupted)]
  expect Crane.survey never called
}

test "a slot that was blocked isn't tried again while there's room elsewhere" {
  Crane.script = [:refuse(:slot_blocked)]
  expect fetch_a().moves == [
    failed(rehandle("C", 0, 1), :fault(:slot_blocked)),
    confirmed(rehandle("C", 0, 2)),
    confirmed(rehandle("B", 0, 2)),
    confirmed(delivery("A", 0)),
  ]
}

test "a slot that was blocked is tried again if there's no other way" {
  Crane.yard = yard_of(3, ["A B C", "", "D E"])
  Crane.script = [:refuse(:slot_blocked)]
  report = fetch_a(Crane.yard)
  expect report.ending == :delivered("A")
  expect report.moves[1] == confirmed(rehandle("C", 0, 1))
}

test "another fault isn't held against the slot" {
  Crane.script = [:refuse(:spreader_wont_lock)]
  expect fetch_a().moves[1] == confirmed(rehandle("C", 0, 1))
}

test "a pickup that the crane calls off isn't planned again" {
  Crane.perform.answer_next(:called_off)
  report = fetch_a()
  expect report.ending == :undelivered(:canceled) and report.yard is none
  expect report.moves == [failed(rehandle("C", 0, 1), :interrupted)]
}

test "a reason reads as a sentence" {
  expect "{Reason.no_plan(:not_in_yard)}" == "the container isn't in the yard"
  expect "{Reason.too_many_failures(:timed_out)}" == "too many moves failed"
  expect "{Reason.delivery_unconfirmed}"
    == "the container has left the yard, but may not be on the truck"
  expect "{Reason.survey_rejected}" == "the crane reported a yard state that can't be right"
  expect "{Reason.survey_unavailable("fog")}" == "the crane couldn't report the yard's state: fog"
  expect "{Reason.survey_timed_out}" == "the crane didn't report the yard's state in time"
  expect "{Reason.canceled}" == "the pickup was canceled"
}
