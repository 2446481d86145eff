//! What only shows across the boundary: real time, bad values, errors and dropped futures.
mod common;

use common::*;
use controller::simulated::{one_bay, Behavior, SimulatedCrane, Survey};
use controller::Controller;
use std::future::pending;
use std::time::{Duration, Instant, SystemTime};
use stet_reshuffle::stet::{self, block_on, BoxError, Micros};
use stet_reshuffle::*;

#[test]
fn a_plan_can_be_made_without_a_crane() {
    let pickup = Pickup::with_defaults("B".into(), REACH);
    let moves: Vec<_> = plan(&usual_yard(), &pickup)
        .unwrap()
        .iter()
        .map(Move::to_string)
        .collect();
    assert_eq!(
        moves,
        [
            "C from bay 0 row 0 to bay 0 row 1",
            "B from bay 0 row 0 to the truck"
        ]
    );

    let refusal = plan(&one_bay(2, &["B C", "D E"]), &pickup);
    assert!(matches!(
        refusal,
        Err(stet::Error::Failed(Refusal::NoRoom { boxes: 1, room: 0 }))
    ));
}

#[test]
fn a_yard_that_the_caller_gives_is_trusted() {
    let crane = SimulatedCrane::new(usual_yard(), []);
    crane.surveys.lock().unwrap().push_back(Survey::BreakDown);
    let (pickup, yard) = (Pickup::with_defaults("A".into(), REACH), usual_yard());
    let report = block_on(fetch(&pickup, Some(&yard), &Options::default(), &crane)).unwrap();
    assert_eq!(report.ending, Ending::Delivered("A".into()));
}

#[test]
fn the_default_options_are_the_ones_in_the_readme() {
    let options = Options::default();
    assert_eq!(options.move_time, Micros::from_secs(5 * 60));
    assert_eq!(options.survey_time, Micros::from_secs(60));
    assert_eq!(options.max_replans, 5);
}

#[test]
fn a_move_that_hangs_fails_at_its_deadline_and_is_not_made_twice() {
    let mut controller = controller_of(usual_yard(), [Behavior::MoveAndHang]);
    controller.options.move_time = Micros::from_secs(1);
    let start = Instant::now();
    let report = block_on(controller.pick_up("A")).unwrap();

    assert!((Duration::from_secs(1)..TOO_LONG).contains(&start.elapsed()));
    assert_eq!(report.ending, Ending::Delivered("A".into()));
    assert_eq!(
        logged(&controller),
        [
            Outcome::Failed(Failure::TimedOut),
            Outcome::Confirmed,
            Outcome::Confirmed
        ]
    );
    assert_eq!(report.moves, *controller.crane.log.lock().unwrap());
}

#[test]
fn a_timeout_that_comes_early_is_waited_out() {
    // `Canceled` counts as a timeout too, unless the call itself was canceled.
    for answer in [CranePerform::TimedOut, CranePerform::Canceled] {
        let mut controller = controller_of(usual_yard(), [Behavior::Answer(answer)]);
        controller.options.move_time = Micros::from_secs(1);
        let start = Instant::now();
        let report = block_on(controller.pick_up("A")).unwrap();

        assert!((Duration::from_secs(1)..TOO_LONG).contains(&start.elapsed()));
        assert_eq!(report.moves[0].outcome, Outcome::Failed(Failure::TimedOut));
        assert_eq!(report.ending, Ending::Delivered("A".into()));
    }
}

#[test]
fn a_survey_that_cannot_be_real_is_rejected() {
    let mut slot_twice = usual_yard();
    slot_twice.stacks[2].slot.row = 1;
    for yard in [
        one_bay(3, &["A B C", "", "C"]),
        one_bay(2, &["A B C", "", "D"]),
        slot_twice,
    ] {
        let mut controller = controller_of(
            usual_yard(),
            [Behavior::Answer(CranePerform::Failed(
                Fault::SpreaderWontLock,
            ))],
        );
        assert!(find_flaw(&yard).unwrap().is_some());
        change_yard_after_survey(&controller, yard);

        let report = block_on(controller.pick_up("A")).unwrap();
        assert_eq!(report.ending, Ending::Undelivered(Reason::SurveyRejected));
        assert_eq!((report.moves.len(), report.yard), (1, None));
    }
}

#[test]
fn a_survey_that_hangs_times_out() {
    struct Silent;
    impl Crane for Silent {
        async fn perform(&self, _: Move, _: SystemTime) -> Result<CranePerform, BoxError> {
            panic!("there's no yard to plan from")
        }
        async fn survey(&self) -> Result<CraneSurvey, BoxError> {
            pending().await
        }
        fn move_ended(&self, _: MoveRecord) -> Result<(), BoxError> {
            panic!("no move was issued")
        }
    }

    let mut controller = Controller::new(Silent, REACH);
    controller.options.survey_time = Micros::from_millis(20);
    let start = Instant::now();
    let report = block_on(controller.pick_up("A")).unwrap();

    assert!((Duration::from_millis(20)..TOO_LONG).contains(&start.elapsed()));
    assert_eq!(report.ending, Ending::Undelivered(Reason::SurveyTimedOut));
}

#[test]
fn the_controller_can_call_a_pickup_off() {
    let mut controller = controller_of(
        usual_yard(),
        [Behavior::Obey, Behavior::Answer(CranePerform::CalledOff)],
    );
    let report = block_on(controller.pick_up("A")).unwrap();
    assert_eq!(report.ending, Ending::Undelivered(Reason::Canceled));
    assert_eq!(
        logged(&controller),
        [Outcome::Confirmed, Outcome::Failed(Failure::Interrupted)]
    );
}

#[test]
fn a_move_is_reported_when_an_error_aborts_the_pickup() {
    let mut controller = controller_of(usual_yard(), [Behavior::Obey, Behavior::BreakDown]);
    let error = block_on(controller.pick_up("A")).unwrap_err();
    assert_eq!(error.cause.unwrap().to_string(), "the bus is down");
    assert_eq!(
        logged(&controller),
        [Outcome::Confirmed, Outcome::Failed(Failure::Interrupted)]
    );
}

#[test]
fn a_move_is_reported_when_the_pickup_is_dropped() {
    let mut controller = controller_of(usual_yard(), [Behavior::MoveAndHang]);
    assert!(poll_once(controller.pick_up("A")).is_pending());
    assert_eq!(logged(&controller), [Outcome::Failed(Failure::Interrupted)]);

    // The next pickup has to find out that the box did move.
    let report = block_on(controller.pick_up("A")).unwrap();
    assert_eq!(
        (report.ending, report.rehandles),
        (Ending::Delivered("A".into()), 1)
    );
}

#[test]
fn a_reach_or_a_time_limit_that_makes_no_sense_is_refused() {
    let mut backward = controller_of(usual_yard(), []);
    backward.reach.first_row = 3;
    let mut hasty = controller_of(usual_yard(), []);
    hasty.options.move_time = Micros(0);

    for mut controller in [backward, hasty] {
        let error = block_on(controller.pick_up("A")).unwrap_err();
        assert_eq!(error.kind, stet::ErrorKind::InvalidArgument);
        assert_eq!(logged(&controller), []);
    }
}

#[test]
fn several_cranes_work_at_once() {
    let threads: Vec<_> = ["A", "B", "C"]
        .map(|id| {
            let mut controller = controller_of(usual_yard(), [Behavior::Hang]);
            controller.options.move_time = Micros::from_secs(1);
            std::thread::spawn(move || block_on(controller.pick_up(id)).unwrap().rehandles)
        })
        .into();
    let rehandles: Vec<_> = threads
        .into_iter()
        .map(|thread| thread.join().unwrap())
        .collect();
    assert_eq!(rehandles, [2, 1, 0]);
}
