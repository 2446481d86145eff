import ./fake_crane { FakeCrane }
import ./sketches { bay, bays, delivery, rehandle, yard_of }

fn usual_yard() -> Yard { yard_of(3, ["A B C", "", "D"]) }

with Crane = FakeCrane { yard: usual_yard(), reach: bays(0, 2) }

fn fetch_a(yard: Yard? = usual_yard(), options: Options = Options {}) -> Report {
  report = fetch(Pickup { container: "A", reach: bays(0, 2) }, yard, options)
  expect report.moves == Crane.log
  expect report.yard is none or report.yard == Crane.yard
  report
}

fn confirmed(move: Move) -> MoveRecord { MoveRecord { issued: move, outcome: :confirmed } }

fn failed(move: Move, failure: Failure) -> MoveRecord {
  MoveRecord { issued: move, outcome: :failed(failure) }
}

test "a pickup with no trouble follows its plan, and needs no survey" {
  expect fetch_a() == Report {
    ending: :delivered("A"),
    moves: [rehandle("C", 0, 1), rehandle("B", 0, 1), delivery("A", 0)].map(confirmed),
    rehandles: 2,
    yard: yard_of(3, ["", "C B", "D"]),
  }

  expect Crane.on_truck == ["A"]
  expect Crane.survey never called
}

test "with no yard to start from, the crane is asked for one" {
  expect fetch_a(none).ending == :delivered("A")
  expect Crane.survey.calls.size == 1
}

test "a pickup that can't be planned sends nothing to the crane" {
  Crane.yard = yard_of(3, ["B", "", "D"])
  expect fetch_a(Crane.yard) == Report {
    ending: :undelivered(:no_plan(:not_in_yard)),
    moves: [],
    rehandles: 0,
    yard: Crane.yard,
  }

  report = fetch_a(yard_of(1, ["A B"]))
  expect report.ending == :undelivered(:no_plan(:bad_yard(:stack_too_tall(bay(0)))))
  expect report.yard is none
  expect Crane.perform never called
}

test "after a failure, the plan comes from the crane's yard and not from the old one" {
  Crane.yard = yard_of(3, ["B", "", "D A C"])
  Crane.script = [:refuse(:spreader_wont_lock)]
  report = fetch_a()
  expect report.moves == [
    failed(rehandle("C", 0, 1), :fault(:spreader_wont_lock)),
    confirmed(rehandle("C", 2, 1)),
    confirmed(delivery("A", 2)),
  ]
  expect report.ending == :delivered("A") and report.rehandles == 1
}

test "a move that timed out is sent again only if it wasn't made" {
  was_made = each(true, false)
  Crane.script = [if was_made { :move_and_hang } else { :hang }]
  report = fetch_a()
  expect report.moves[0] == failed(rehandle("C", 0, 1), :timed_out)
  expect report.moves[1].issued.container == if was_made { "B" } else { "C" }
  expect report.rehandles == if was_made { 1 } else { 2 }
  expect report.ending == :delivered("A")
}

test "a delivery that timed out is tried again if the container is still there" {
  Crane.script = [:obey, :obey, :hang]
  expect fetch_a().ending == :delivered("A")
  expect Crane.on_truck == ["A"]
}

test "a container that left the yard without a confirmation isn't called delivered" {
  Crane.script = [:obey, :obey, :move_and_hang]
  report = fetch_a(options: Options { max_replans: each(0, 5) })
  expect report.ending == :undelivered(:delivery_unconfirmed)
  expect report.moves.size == 3 and report.yard == yard_of(3, ["", "C B", "D"])
}

test "a container that the survey doesn't find, and was never lifted, isn't in the yard" {
  Crane.yard = yard_of(3, ["B C", "", "D"])
  Crane.script = [:refuse(:spreader_wont_lock)]
  expect fetch_a().ending == :undelivered(:no_plan(:not_in_yard))
}

test "a box that's in no stack after its move failed stops the pickup" {
  (answer, failure) = each(
    (Crane.perform.failed(:spreader_wont_lock), Failure.fault(:spreader_wont_lock)),
    (:failed(:slot_blocked), :fault(:slot_blocked)),
    (:failed(:other("high wind")), :fault(:other("high wind"))),
    (:timed_out, :timed_out),
    (:malformed, :garbled),
  )

  // C's move is done, and B's isn't. The survey then shows B nowhere.
  Crane.perform.answer_next(:done)
  Crane.perform.answer_next(answer)
  Crane.yard = yard_of(3, ["A", "C", "D"])
  report = fetch_a()
  expect report == Report {
    ending: :undelivered(:container_missing("B")),
    moves: [confirmed(rehandle("C", 0, 1)), failed(rehandle("B", 0, 1), failure)],
    rehandles: 1,
    yard: yard_of(3, ["A", "C", "D"]),
  }

  Crane.log = []
  next = fetch_a(report.yard)
  expect next.ending == :delivered("A") and next.moves == [confirmed(delivery("A", 0))]
}

test "a missing box comes before any other reason that the survey gives" {
  // A is gone too, is within reach, is out of reach, or has no room around it.
  Crane.yard = each(
    yard_of(3, ["B", "", "D"]),
    yard_of(3, ["A B", "", "D"]),
    yard_of(3, ["B", "", "D", "A"]),
    yard_of(2, ["A B", "D E", "F G"]),
  )
  Crane.script = [:refuse(:spreader_wont_lock)]
  report = fetch_a(options: Options { max_replans: each(0, 5) })
  expect report.ending == :undelivered(:container_missing("C"))
  expect report.moves.size == 1 and report.yard == Crane.yard
}

test "a box that's out of reach isn't missing, and no other box is looked for" {
  (Crane.yard, Crane.reach) = (yard_of(3, ["A B", "", "", "", "C"]), bays(0, 3))
  Crane.script = [:refuse(:spreader_wont_lock)]
  believed = yard_of(3, ["A B C", "", "D", "", ""])
  report = fetch(Pickup { container: "A", reach: Crane.reach }, believed, Options {})
  expect report.moves[1..] == [rehandle("B", 0, 1), delivery("A", 0)].map(confirmed)
  expect report.ending == :delivered("A") and report.rehandles == 1
}

test "a container that's gone after its move to the truck failed isn't called missing" {
  Crane.yard = yard_of(3, ["", ""])
  Crane.script = [:refuse(:spreader_wont_lock)]
  expect fetch_a(yard_of(3, ["A", ""])).ending == :undelivered(:delivery_unconfirmed)
}

fn fetch_a_after_doubt_of(box: Text) -> Report {
  fetch(Pickup { container: "A", reach: bays(0, 2), look_for: box }, usual_yard(), Options {})
}

test "a box to look for is named before any move or other reason, whatever the caller's yard shows" {
  Crane.yard = yard_of(3, [each("A B", "B"), "", "D"])
  expect fetch_a_after_doubt_of("C") == Report {
    ending: :undelivered(:container_missing("C")),
    moves: [],
    rehandles: 0,
    yard: Crane.yard,
  }
}

test "a box to look for may be out of reach, and is only looked for in the first survey" {
  Crane.survey.answer_next(:seen(yard_of(3, ["A B C", "", "D", "Z"])))
  Crane.script = [:refuse(:spreader_wont_lock)]
  expect fetch_a_after_doubt_of("Z").ending == :delivered("A")
}

test "a wanted container that's also the box to look for is named as missing" {
  Crane.yard = yard_of(3, ["B", ""])
  pickup = Pickup { container: "A", reach: bays(0, 1) }
  report = fetch(Pickup { ..pickup, look_for: "A" }, yard_of(3, ["B A", ""]), Options {})
  expect report.ending == :undelivered(:container_missing("A")) and report.moves.is_empty()
  expect fetch(pickup, none, Options {}).ending == :undelivered(:no_plan(:not_in_yard))
}

test "with a box to look for, a flaw in the caller's yard doesn't matter" {
  Crane.yard = yard_of(3, ["A B", ""])
  flawed = yard_of(3, ["A B", "B"])
  pickup = Pickup { container: "A", reach: bays(0, 1) }
  report = fetch(Pickup { ..pickup, look_for: "B" }, flawed, Options {})
  expect report.moves == [rehandle("B", 0, 1), delivery("A", 0)].map(confirmed)
  expect report.ending == :delivered("A")
  expect fetch(pickup, flawed, Options {}).ending
    == :undelivered(:no_plan(:bad_yard(:container_in_two_places("B"))))
}

test "a pickup gives up once its replans are used up, and not before" {
  max_replans = each(0, 1, 3)
  is_enough = each(true, false)
  Crane.script = List.filled(max_replans + Int(not is_enough), :refuse(:spreader_wont_lock))
  report = fetch_a(options: Options { max_replans })
  if is_enough {
    expect report.ending == :delivered("A")
  } else {
    expect report.ending == :undelivered(:too_many_failures(:fault(:spreader_wont_lock)))
    expect report.moves.size == max_replans + 1 and report.yard == usual_yard()
  }
}

test "replans are counted over the whole pickup, even if each move works at its second try" {
  Crane.script = [:hang, :obey, :hang, :obey, :hang]
  report = fetch_a(options: Options { max_replans: 2 })
  expect report.ending == :undelivered(:too_many_failures(:timed_out)) and report.rehandles == 2
}

test "by default a move gets 5 minutes, a survey gets 1, and a pickup may replan 5 times" {
  expect Options {} == Options { move_time: 5m, survey_time: 1m, max_replans: 5 }
}

// Either limit may be the longer one.
fn unusual_options() -> Options {
  each(Options { move_time: 7m, survey_time: 2m }, Options { move_time: 2m, survey_time: 7m })
}

test "each move gets the whole of move_time, in a replan too" {
  options = unusual_options()
  Crane.script = [:obey, :hang, :hang]
  start = Clock.now()
  expect fetch_a(options: options).ending == :delivered("A")

  // A move that's made takes 30 seconds, and one that hangs takes until its deadline.
  limit = options.move_time.seconds()
  expect Crane.perform.calls.map(call => (call.args.deadline - start).seconds())
    == [limit, 30 + limit, 30 + 2 * limit, 30 + 3 * limit, 60 + 3 * limit]
  expect (Clock.now() - start).seconds() == 90 + 2 * limit
}

test "a survey gets survey_time and no more, at the start or after a failure" {
  options = unusual_options()
  is_late = each(true, false)
  Crane.survey_takes = options.survey_time + if is_late { 1s } else { -1s }
  is_first = each(true, false)
  if not is_first { Crane.script = [:refuse(:spreader_wont_lock)] }

  start = Clock.now()
  report = fetch_a(if is_first { none } else { usual_yard() }, options)
  if is_late {
    expect report.ending == :undelivered(:survey_timed_out) and report.yard is none
    expect (Clock.now() - start).seconds() == options.survey_time.seconds()
  } else {
    expect report.ending == :delivered("A")
  }

  expect Crane.survey.calls.size == 1
}

test "a survey that fails ends the pickup, with the moves so far and no yard" {
  (answer, reason) = each(
    (Crane.survey.unavailable("fog"), Reason.survey_unavailable("fog")),
    (:malformed, :survey_rejected),
    (:timed_out, :survey_timed_out),
    (:canceled, :canceled),
  )
  Crane.script = [:obey, :hang]
  Crane.survey.answer_next(answer)
  expect fetch_a() == Report {
    ending: :undelivered(reason),
    moves: [confirmed(rehandle("C", 0, 1)), failed(rehandle("B", 0, 1), :timed_out)],
    rehandles: 1,
    yard: none,
  }
}

test "a canceled pickup reports the move that was under way, and sends no more" {
  (report, _) = tasks.race(() => fetch_a(), () => tasks.sleep(45s))
  expect report.ending == :undelivered(:canceled) and report.yard is none
  expect report.moves == [confirmed(rehandle("C", 0, 1)), failed(rehandle("B", 0, 1), :interrupted)]
  expect Crane.survey never called
}

test "a slot that was blocked isn't tried again while there's room elsewhere" {
  Crane.script = [:refuse(:slot_blocked)]
  expect fetch_a().moves == [
    failed(rehandle("C", 0, 1), :fault(:slot_blocked)),
    confirmed(rehandle("C", 0, 2)),
    confirmed(rehandle("B", 0, 2)),
    confirmed(delivery("A", 0)),
  ]
}

test "a slot that was blocked is tried again if there's no other way" {
  Crane.yard = yard_of(3, ["A B C", "", "D E"])
  Crane.script = [:refuse(:slot_blocked)]
  report = fetch_a(Crane.yard)
  expect report.ending == :delivered("A")
  expect report.moves[1] == confirmed(rehandle("C", 0, 1))
}

// More tries than any pickup here makes.
const for_good = 1000

// Fetches A from the crane's yard, where bays 1, 2 and so on are blocked for this many tries.
fn fetch_past_blocks(tries: [Int]) -> Report {
  Crane.reach = bays(0, 3)
  for at, count in tries { Crane.blocks[bay(at + 1)] = count }
  fetch(Pickup { container: "A", reach: Crane.reach }, Crane.yard, Options {})
}

// The moves that send a box from bay 0 to these bays, of which only the last is clear.
fn tries_of(container: Str, to: [Int]) -> List<MoveRecord> {
  List.filled_by(to.size, i => {
    move = rehandle(container, 0, to[i])
    if i < to.size - 1 { failed(move, :fault(:slot_blocked)) } else { confirmed(move) }
  })
}

test "a slot that has cleared gets another try, though another stays blocked" {
  Crane.yard = yard_of(3, ["A B", "", ""])
  report = fetch_past_blocks([for_good, 1])
  expect report.ending == :delivered("A") and report.rehandles == 1
  expect report.moves == tries_of("B", [1, 2, 1, 2]) + [confirmed(delivery("A", 0))]
}

test "three blocked slots are tried in turn" {
  Crane.yard = yard_of(3, ["A B", "", "", ""])
  report = fetch_past_blocks([for_good, for_good, 1])
  expect report.ending == :delivered("A") and report.rehandles == 1
  expect report.moves == tries_of("B", [1, 2, 3, 1, 2, 3]) + [confirmed(delivery("A", 0))]
}

test "a blocked slot only makes up the room that the unblocked stacks lack" {
  Crane.yard = yard_of(1, ["A B C", "", "", ""])
  Crane.yard.stacks[0].height_limit = 3
  report = fetch_past_blocks([for_good, 1])
  expect report.ending == :delivered("A") and report.rehandles == 2
  expect report.moves
    == tries_of("C", [1, 2, 1, 2]) + tries_of("B", [3]) + [confirmed(delivery("A", 0))]
}

test "the only slot gets every try, with no pause between them" {
  Crane.yard = yard_of(3, ["A B", ""])
  start = Clock.now()
  report = fetch_past_blocks([2])
  expect report.ending == :delivered("A") and report.rehandles == 1
  expect report.moves == tries_of("B", [1, 1, 1]) + [confirmed(delivery("A", 0))]

  // The two moves that were made take 30 seconds each.
  expect (Clock.now() - start).seconds() == 60
}

test "another fault isn't held against the slot" {
  Crane.script = [:refuse(:spreader_wont_lock)]
  expect fetch_a().moves[1] == confirmed(rehandle("C", 0, 1))
}

test "nor is a timeout, a garbled answer or a fault of the crane's own" {
  Crane.perform.answer_next(each(:timed_out, :malformed, :failed(:other("high wind"))))
  expect fetch_a().moves[1] == confirmed(rehandle("C", 0, 1))
}

test "every blocked slot is remembered until the pickup ends, and no longer" {
  (Crane.yard, Crane.reach) = (yard_of(2, ["A B", "", "", "", "", "", ""]), bays(0, 6))
  Crane.script = List.filled(5, :refuse(:slot_blocked))
  first = fetch(Pickup { container: "A", reach: Crane.reach }, Crane.yard, Options {})
  expect first.moves.map(record => record.issued)
    == List.filled_by(6, n => rehandle("B", 0, n + 1)) + [delivery("A", 0)]

  Crane.yard = yard_of(2, ["A B", "", "", "", "", "", ""])
  second = fetch(Pickup { container: "A", reach: Crane.reach }, Crane.yard, Options {})
  expect second.moves[0] == confirmed(rehandle("B", 0, 1))
}

test "a pickup that the crane calls off isn't planned again" {
  Crane.perform.answer_next(:called_off)
  report = fetch_a()
  expect report.ending == :undelivered(:canceled) and report.yard is none
  expect report.moves == [failed(rehandle("C", 0, 1), :interrupted)]
}

test "a reason reads as a sentence" {
  expect "{Reason.no_plan(:not_in_yard)}" == "the container isn't in the yard"
  expect "{Reason.too_many_failures(:timed_out)}" == "too many moves failed"
  expect "{Reason.delivery_unconfirmed}"
    == "the container has left the yard, but may not be on the truck"
  expect "{Reason.survey_rejected}" == "the crane reported a yard state that can't be right"
  expect "{Reason.survey_unavailable("fog")}" == "the crane couldn't report the yard's state: fog"
  expect "{Reason.survey_timed_out}" == "the crane didn't report the yard's state in time"
  expect "{Reason.canceled}" == "the pickup was canceled"
  expect "{Reason.container_missing("B")}" == "container B is missing since its move failed"
}
