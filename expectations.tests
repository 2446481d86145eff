// Checks the moves of a pickup of A against those that a test expects.
import ./crane { Crane }
import ./fake_crane { FakeCrane }
import ./moves { Move }
import ./planner { Pickup, plan }
import ./reshuffle { Options, fetch }
import ./yard { Yard }

// These are the moves, in the plan and at a crane that makes each of them.
pub fn expect_moves(yard: Yard, pickup: Pickup, moves: [Move]) {
  expect plan(yard, pickup) == moves
  with Crane = FakeCrane { yard, reach: pickup.reach, rules: pickup.rules } {
    expect_tries(yard, pickup, moves, moves.size - 1)
  }
}

// The test's crane is sent these moves, and confirms this many rehandles before the delivery.
pub fn expect_tries(believed: Yard, pickup: Pickup, moves: [Move], rehandles: Int = 1) {
  report = fetch(pickup, believed, Options {})
  expect report.moves.map(record => record.issued) == moves
  expect report.ending == :delivered("A") and report.rehandles == rehandles
}
