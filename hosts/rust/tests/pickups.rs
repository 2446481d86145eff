//! What only shows across the boundary: real time, bad values, errors and dropped futures.
use controller::simulated::{one_bay, plain_rules, Behavior, SimulatedCrane, Survey};
use controller::Controller;
use std::future::{pending, poll_fn, Future};
use std::task::Poll;
use std::time::{Duration, Instant, SystemTime};
use stet_reshuffle::stet::{self, block_on, BoxError, Micros};
use stet_reshuffle::*;

const REACH: Reach = Reach {
    first_bay: 0,
    last_bay: 0,
    first_row: 0,
    last_row: 2,
};

/// Less than either default time limit, and far more than a busy machine adds to a short one.
const TOO_LONG: Duration = Duration::from_secs(45);

fn usual_yard() -> Yard {
    one_bay(3, &["A B C", "", "D"])
}

fn controller_with<const N: usize>(script: [Behavior; N]) -> Controller<SimulatedCrane> {
    Controller::new(SimulatedCrane::new(usual_yard(), script), REACH)
}

/// The next survey shows the usual yard, and the crane then turns out to have this one.
fn change_yard_after_survey(controller: &Controller<SimulatedCrane>, yard: Yard) {
    let usual = Survey::Answer(CraneSurvey::Seen(usual_yard()));
    controller.crane.surveys.lock().unwrap().push_back(usual);
    *controller.crane.yard.lock().unwrap() = yard;
}

fn logged(controller: &Controller<SimulatedCrane>) -> Vec<Outcome> {
    controller
        .crane
        .log
        .lock()
        .unwrap()
        .iter()
        .map(|record| record.outcome.clone())
        .collect()
}

#[test]
fn a_plan_can_be_made_without_a_crane() {
    let pickup = Pickup::with_defaults("B".into(), REACH);
    let moves: Vec<_> = plan(&usual_yard(), &pickup)
        .unwrap()
        .iter()
        .map(Move::to_string)
        .collect();
    assert_eq!(
        moves,
        [
            "C from bay 0 row 0 to bay 0 row 1",
            "B from bay 0 row 0 to the truck"
        ]
    );

    let refusal = plan(&one_bay(2, &["B C", "D E"]), &pickup);
    assert!(matches!(
        refusal,
        Err(stet::Error::Failed(Refusal::NoRoom { boxes: 1, room: 0 }))
    ));
}

#[test]
fn a_yard_that_the_caller_gives_is_trusted() {
    let crane = SimulatedCrane::new(usual_yard(), []);
    crane.surveys.lock().unwrap().push_back(Survey::BreakDown);
    let (pickup, yard) = (Pickup::with_defaults("A".into(), REACH), usual_yard());
    let report = block_on(fetch(&pickup, Some(&yard), &Options::default(), &crane)).unwrap();
    assert_eq!(report.ending, Ending::Delivered("A".into()));
}

#[test]
fn the_default_options_are_the_ones_in_the_readme() {
    let options = Options::default();
    assert_eq!(options.move_time, Micros::from_secs(5 * 60));
    assert_eq!(options.survey_time, Micros::from_secs(60));
    assert_eq!(options.max_replans, 5);
}

#[test]
fn a_move_that_hangs_fails_at_its_deadline_and_is_not_made_twice() {
    let mut controller = controller_with([Behavior::MoveAndHang]);
    controller.options.move_time = Micros::from_secs(1);
    let start = Instant::now();
    let report = block_on(controller.pick_up("A")).unwrap();

    assert!((Duration::from_secs(1)..TOO_LONG).contains(&start.elapsed()));
    assert_eq!(report.ending, Ending::Delivered("A".into()));
    assert_eq!(
        logged(&controller),
        [
            Outcome::Failed(Failure::TimedOut),
            Outcome::Confirmed,
            Outcome::Confirmed
        ]
    );
    assert_eq!(report.moves, *controller.crane.log.lock().unwrap());
}

#[test]
fn a_timeout_that_comes_early_is_waited_out() {
    // `Canceled` counts as a timeout too, unless the call itself was canceled.
    for answer in [CranePerform::TimedOut, CranePerform::Canceled] {
        let mut controller = controller_with([Behavior::Answer(answer)]);
        controller.options.move_time = Micros::from_secs(1);
        let start = Instant::now();
        let report = block_on(controller.pick_up("A")).unwrap();

        assert!((Duration::from_secs(1)..TOO_LONG).contains(&start.elapsed()));
        assert_eq!(report.moves[0].outcome, Outcome::Failed(Failure::TimedOut));
        assert_eq!(report.ending, Ending::Delivered("A".into()));
    }
}

#[test]
fn a_survey_that_cannot_be_real_is_rejected() {
    let mut slot_twice = usual_yard();
    slot_twice.stacks[2].slot.row = 1;
    for yard in [
        one_bay(3, &["A B C", "", "C"]),
        one_bay(2, &["A B C", "", "D"]),
        slot_twice,
    ] {
        let mut controller = controller_with([Behavior::Answer(CranePerform::Failed(
            Fault::SpreaderWontLock,
        ))]);
        assert!(find_flaw(&yard).unwrap().is_some());
        change_yard_after_survey(&controller, yard);

        let report = block_on(controller.pick_up("A")).unwrap();
        assert_eq!(report.ending, Ending::Undelivered(Reason::SurveyRejected));
        assert_eq!((report.moves.len(), report.yard), (1, None));
    }
}

#[test]
fn a_survey_that_hangs_times_out() {
    struct Silent;
    impl Crane for Silent {
        async fn perform(&self, _: Move, _: SystemTime) -> Result<CranePerform, BoxError> {
            panic!("there's no yard to plan from")
        }
        async fn survey(&self) -> Result<CraneSurvey, BoxError> {
            pending().await
        }
        fn move_ended(&self, _: MoveRecord) -> Result<(), BoxError> {
            panic!("no move was issued")
        }
    }

    let mut controller = Controller::new(Silent, REACH);
    controller.options.survey_time = Micros::from_millis(20);
    let start = Instant::now();
    let report = block_on(controller.pick_up("A")).unwrap();

    assert!((Duration::from_millis(20)..TOO_LONG).contains(&start.elapsed()));
    assert_eq!(report.ending, Ending::Undelivered(Reason::SurveyTimedOut));
}

#[test]
fn the_controller_can_call_a_pickup_off() {
    let mut controller =
        controller_with([Behavior::Obey, Behavior::Answer(CranePerform::CalledOff)]);
    let report = block_on(controller.pick_up("A")).unwrap();
    assert_eq!(report.ending, Ending::Undelivered(Reason::Canceled));
    assert_eq!(
        logged(&controller),
        [Outcome::Confirmed, Outcome::Failed(Failure::Interrupted)]
    );
}

#[test]
fn a_move_is_reported_when_an_error_aborts_the_pickup() {
    let mut controller = controller_with([Behavior::Obey, Behavior::BreakDown]);
    let error = block_on(controller.pick_up("A")).unwrap_err();
    assert_eq!(error.cause.unwrap().to_string(), "the bus is down");
    assert_eq!(
        logged(&controller),
        [Outcome::Confirmed, Outcome::Failed(Failure::Interrupted)]
    );
}

#[test]
fn a_move_is_reported_when_the_pickup_is_dropped() {
    let mut controller = controller_with([Behavior::MoveAndHang]);
    let mut pickup = Box::pin(controller.pick_up("A"));
    assert!(block_on(poll_fn(|context| Poll::Ready(
        pickup.as_mut().poll(context)
    )))
    .is_pending());
    drop(pickup);
    assert_eq!(logged(&controller), [Outcome::Failed(Failure::Interrupted)]);

    // The next pickup has to find out that the box did move.
    let report = block_on(controller.pick_up("A")).unwrap();
    assert_eq!(
        (report.ending, report.rehandles),
        (Ending::Delivered("A".into()), 1)
    );
}

#[test]
fn a_reach_or_a_time_limit_that_makes_no_sense_is_refused() {
    let mut backward = controller_with([]);
    backward.reach.first_row = 3;
    let mut hasty = controller_with([]);
    hasty.options.move_time = Micros(0);

    for mut controller in [backward, hasty] {
        let error = block_on(controller.pick_up("A")).unwrap_err();
        assert_eq!(error.kind, stet::ErrorKind::InvalidArgument);
        assert_eq!(logged(&controller), []);
    }
}

#[test]
fn several_cranes_work_at_once() {
    let threads: Vec<_> = ["A", "B", "C"]
        .map(|id| {
            let mut controller = controller_with([Behavior::Hang]);
            controller.options.move_time = Micros::from_secs(1);
            std::thread::spawn(move || block_on(controller.pick_up(id)).unwrap().rehandles)
        })
        .into();
    let rehandles: Vec<_> = threads
        .into_iter()
        .map(|thread| thread.join().unwrap())
        .collect();
    assert_eq!(rehandles, [2, 1, 0]);
}

#[test]
fn the_tallest_stack_is_dug_out_of_a_whole_terminal() {
    let stacks = (0..25_000).map(|n| Stack {
        slot: Slot {
            bay: n / 10,
            row: n % 10,
        },
        height_limit: if n == 0 { u8::MAX } else { 6 },
        containers: (0..if n == 0 { u8::MAX } else { 4 })
            .map(|tier| format!("{n}-{tier}"))
            .collect(),
    });
    let yard = Yard {
        stacks: stacks.collect(),
    };
    let reach = Reach {
        first_bay: 0,
        last_bay: u32::MAX,
        first_row: 0,
        last_row: u32::MAX,
    };
    let mut controller = Controller::new(SimulatedCrane::new(yard.clone(), []), reach);
    for (n, id) in (0..).zip(yard.stacks.iter().flat_map(|stack| &stack.containers)) {
        let due = SystemTime::UNIX_EPOCH + Duration::from_secs(n * 7919 % 100_003);
        controller.bookings.insert(id.clone(), due);
    }

    // The search has to settle for what it has, since it couldn't finish a dig like this.
    let start = Instant::now();
    let report = block_on(controller.pick_up("0-0")).unwrap();
    assert!(start.elapsed() < TOO_LONG);
    assert_eq!(
        (report.ending, report.rehandles),
        (Ending::Delivered("0-0".into()), 254)
    );
    assert!(report.yard.unwrap() == *controller.crane.yard.lock().unwrap());
}

#[test]
fn a_container_that_arrived_since_the_last_pickup_is_found() {
    let mut controller = controller_with([]);
    block_on(controller.pick_up("D")).unwrap();
    *controller.crane.yard.lock().unwrap() = one_bay(3, &["A B C", "N", ""]);

    let report = block_on(controller.pick_up("N")).unwrap();
    assert_eq!(report.ending, Ending::Delivered("N".into()));
}

#[test]
fn a_truck_is_only_turned_away_for_what_is_true_of_the_real_yard() {
    // Each of the library's refusals, and then two yards that allow a pickup.
    let yards = [
        one_bay(3, &["B", "", "D"]),
        one_bay(3, &["B", "", "D", "A"]),
        one_bay(2, &["A B", "C D", "E F"]),
        one_bay(3, &["A B", "", "B"]),
        one_bay(3, &["B", "A", ""]),
        usual_yard(),
    ];
    for earlier in &yards[..4] {
        for real in &yards {
            let [stale, fresh] = [Some(earlier.clone()), None].map(|yard| {
                let mut controller = Controller::new(SimulatedCrane::new(real.clone(), []), REACH);
                if let Some(yard) = yard {
                    let seen = Survey::Answer(CraneSurvey::Seen(yard));
                    controller.crane.surveys.lock().unwrap().push_back(seen);
                    block_on(controller.pick_up("A")).unwrap();
                }

                block_on(controller.pick_up("A")).unwrap()
            });
            assert_eq!(stale.ending, fresh.ending);
            assert_eq!(stale.yard, fresh.yard);
        }
    }
}

#[test]
fn a_refusal_that_follows_a_move_keeps_that_move_in_its_report() {
    let fault = CranePerform::Failed(Fault::SpreaderWontLock);
    let mut controller = controller_with([Behavior::Answer(fault)]);
    change_yard_after_survey(&controller, one_bay(3, &["B C", "", "D"]));

    let report = block_on(controller.pick_up("A")).unwrap();
    let not_in_yard = Reason::NoPlan(Refusal::NotInYard);
    assert_eq!(report.ending, Ending::Undelivered(not_in_yard));
    assert_eq!(report.moves.len(), 1);
}

#[test]
fn a_booking_ends_when_its_container_is_delivered_and_not_before() {
    let mut controller = controller_with([Behavior::Answer(CranePerform::CalledOff)]);
    let now = SystemTime::now();
    let soon = now + Duration::from_secs(600);
    controller.bookings = [("D".into(), now), ("E".into(), soon)].into();

    block_on(controller.pick_up("D")).unwrap();
    assert!(controller.bookings.contains_key("D"));
    block_on(controller.pick_up("D")).unwrap();

    // D comes back with no pickup booked, so B belongs on D and not on E.
    *controller.crane.yard.lock().unwrap() = one_bay(3, &["A B", "E", "D"]);
    let report = block_on(controller.pick_up("A")).unwrap();
    assert_eq!(report.yard, Some(one_bay(3, &["", "E", "D B"])));
}

#[test]
fn a_missing_box_ends_the_pickup_and_the_next_one_goes_on() {
    let fault = CranePerform::Failed(Fault::SpreaderWontLock);
    let mut controller = controller_with([Behavior::Obey, Behavior::Answer(fault)]);
    change_yard_after_survey(&controller, one_bay(3, &["A C", "", "D"]));

    let report = block_on(controller.pick_up("A")).unwrap();
    let missing = Reason::ContainerMissing("B".into());
    assert_eq!(
        missing.to_string(),
        "container B is missing since its move failed"
    );
    assert_eq!(report.ending, Ending::Undelivered(missing));
    assert_eq!((logged(&controller).len(), report.rehandles), (2, 1));
    assert_eq!(report.yard, Some(one_bay(3, &["A", "C", "D"])));

    let report = block_on(controller.pick_up("A")).unwrap();
    assert_eq!(report.ending, Ending::Delivered("A".into()));
    assert_eq!(report.moves.len(), 1);
}

#[test]
fn a_terminal_with_no_room_to_spare_is_dug_out_past_blocked_slots() {
    // 254 boxes are in the way, and 254 stacks have room for one each.
    let stacks = (0..25_000).map(|n| Stack {
        slot: Slot { bay: n, row: 0 },
        height_limit: match n {
            0 => u8::MAX,
            1..=254 => 5,
            _ => 4,
        },
        containers: (0..if n == 0 { u8::MAX } else { 4 })
            .map(|tier| format!("{n}-{tier}"))
            .collect(),
    });
    let yard = Yard {
        stacks: stacks.collect(),
    };
    let reach = Reach {
        last_bay: u32::MAX,
        ..REACH
    };

    // Every other move finds its slot blocked, until the replans are used up.
    let blocked = || Behavior::Answer(CranePerform::Failed(Fault::SlotBlocked));
    let script: Vec<_> = (0..20).flat_map(|_| [blocked(), Behavior::Obey]).collect();
    let mut controller = Controller::new(SimulatedCrane::new(yard, script), reach);
    controller.options.max_replans = 20;

    let start = Instant::now();
    let report = block_on(controller.pick_up("0-0")).unwrap();
    assert!(start.elapsed() < TOO_LONG);
    assert_eq!(
        (report.ending, report.rehandles, report.moves.len()),
        (Ending::Delivered("0-0".into()), 254, 275)
    );
}

#[test]
fn the_controller_keeps_its_stacking_rules_and_surveys_before_it_refuses_by_them() {
    let mut controller = controller_with([]);
    let mut rules = plain_rules(&usual_yard());
    rules.boxes.remove("C");
    rules.boxes.get_mut("B").unwrap().is_dangerous = true;
    controller.rules = Some(rules.clone());

    let report = block_on(controller.pick_up("A")).unwrap();
    let undescribed = Refusal::NotInRules("C".into());
    assert_eq!(
        report.ending,
        Ending::Undelivered(Reason::NoPlan(undescribed))
    );

    // C has left since.
    *controller.crane.yard.lock().unwrap() = one_bay(3, &["A B", "", "D"]);
    let report = block_on(controller.pick_up("A")).unwrap();
    let no_place = Refusal::NoSuitableStack("B".into());
    assert_eq!(report.ending, Ending::Undelivered(Reason::NoPlan(no_place)));
    assert_eq!(logged(&controller), []);

    rules
        .slots
        .get_mut(&Slot { bay: 0, row: 2 })
        .unwrap()
        .is_approved = true;
    controller.rules = Some(rules.clone());
    let report = block_on(controller.pick_up("A")).unwrap();
    assert_eq!(report.yard, Some(one_bay(3, &["", "", "D B"])));
    assert_eq!(controller.rules, Some(rules));
}

#[test]
fn the_report_lists_a_reefer_that_was_set_down_without_power() {
    let mut controller =
        controller_with([Behavior::Answer(CranePerform::Failed(Fault::SlotBlocked))]);
    let mut rules = plain_rules(&usual_yard());
    rules.boxes.get_mut("C").unwrap().is_reefer = true;
    rules
        .slots
        .get_mut(&Slot { bay: 0, row: 2 })
        .unwrap()
        .has_power = true;
    controller.rules = Some(rules);
    change_yard_after_survey(&controller, one_bay(3, &["A B", "C", "D"]));

    let report = block_on(controller.pick_up("A")).unwrap();
    assert_eq!(report.ending, Ending::Delivered("A".into()));
    let (container, slot) = ("C".into(), Slot { bay: 0, row: 1 });
    assert_eq!(report.misplaced, [Misplaced { container, slot }]);
}

/// A block with every kind of box and slot, where all boxes are booked, and a pickup from the
/// bottom of a stack that's `depth` high. The other stacks have room for one box each.
fn mixed_block(stack_count: u32, height_limit: u8, depth: u8) -> (Yard, Pickup) {
    let lengths = [Length::Feet40, Length::Feet20, Length::Feet45];
    let reach = Reach {
        last_bay: u32::MAX,
        last_row: 9,
        ..REACH
    };
    let mut pickup = Pickup::with_defaults("0-0".into(), reach);
    let (mut stacks, mut rules) = (Vec::new(), StackingRules::default());
    for n in 0..stack_count {
        let slot = Slot {
            bay: n / 10,
            row: n % 10,
        };
        let length = lengths[n as usize % 3];
        rules.slots.insert(
            slot,
            SlotRule {
                length,
                has_power: n % 5 == 0,
                is_approved: n % 7 == 0,
            },
        );

        let (height_limit, height) = if n == 0 {
            (depth, depth)
        } else {
            (height_limit, height_limit - 1)
        };
        let containers: Vec<_> = (0..height).map(|tier| format!("{n}-{tier}")).collect();
        for (tier, id) in containers.iter().enumerate() {
            // The boxes in the way are due last, so each has to bury another.
            let seconds =
                pickup.due.len() as u64 * 7919 % 100_003 + if n == 0 { 100_003 } else { 0 };
            pickup.due.insert(
                id.clone(),
                SystemTime::UNIX_EPOCH + Duration::from_secs(seconds),
            );
            rules.boxes.insert(
                id.clone(),
                BoxRule {
                    length,
                    is_reefer: tier % 2 == 1,
                    is_dangerous: tier % 3 == 1,
                },
            );
        }

        stacks.push(Stack {
            slot,
            height_limit,
            containers,
        });
    }

    pickup.rules = Some(rules);
    (Yard { stacks }, pickup)
}

#[test]
fn a_real_dig_with_stacking_rules_is_planned_within_a_second() {
    let (yard, pickup) = mixed_block(3_000, 8, 8);

    // The best of a few tries isn't thrown by a busy machine.
    let times = (0..5).map(|_| {
        let start = Instant::now();
        assert_eq!(plan(&yard, &pickup).unwrap().len(), 8);
        start.elapsed()
    });
    assert!(times.min().unwrap() < Duration::from_secs(1));
}

#[test]
fn the_tallest_stack_is_dug_out_of_a_whole_terminal_by_the_stacking_rules() {
    let (yard, pickup) = mixed_block(25_000, 5, u8::MAX);
    let start = Instant::now();
    let moves = plan(&yard, &pickup).unwrap();
    assert!(start.elapsed() < TOO_LONG);
    assert_eq!(moves.len(), 255);

    let rules = pickup.rules.unwrap();
    for order in &moves {
        let Destination::Stack(to) = order.to else {
            continue;
        };
        let (lifted, slot) = (rules.boxes[&order.container], rules.slots[&to]);
        assert_eq!(lifted.length, slot.length);
        assert!(slot.has_power || !lifted.is_reefer);
        assert!(slot.is_approved || !lifted.is_dangerous);
    }
}

#[test]
fn the_controller_keeps_a_carry_and_uses_it() {
    let mut yard = one_bay(3, &["A B", "C D", "E", ""]);
    for (bay, stack) in (0..).zip(&mut yard.stacks) {
        stack.slot = Slot { bay, row: 0 };
    }

    let reach = Reach {
        last_bay: 3,
        ..REACH
    };
    for (carry, bay) in [(Some(1), 1), (Some(4_000_000_000), 3), (None, 3)] {
        let mut controller = Controller::new(SimulatedCrane::new(yard.clone(), []), reach);
        controller.carry = carry;
        let report = block_on(controller.pick_up("A")).unwrap();
        let to = Destination::Stack(Slot { bay, row: 0 });
        assert_eq!(report.moves[0].issued.to, to);
        assert_eq!(controller.carry, carry);
    }
}

#[test]
fn the_tallest_stack_is_dug_out_of_a_whole_terminal_with_a_carry() {
    // Each stack has room for one box, and a bay has ten stacks.
    let (yard, mut pickup) = mixed_block(25_000, 5, u8::MAX);
    pickup.rules = None;
    for (carry, beyond, bays) in [(0, 245, 3125), (2, 225, 2645), (25, 0, 0)] {
        pickup.carry = Some(carry);
        let start = Instant::now();
        let moves = plan(&yard, &pickup).unwrap();
        assert!(start.elapsed() < TOO_LONG);
        assert_eq!(moves.len(), 255);

        let gone_beyond = moves.iter().filter_map(|order| match order.to {
            Destination::Stack(slot) if slot.bay > carry => Some(slot.bay - carry),
            _ => None,
        });
        assert_eq!(gone_beyond.clone().count(), beyond);
        assert_eq!(gone_beyond.sum::<u32>(), bays);
    }
}

#[test]
fn the_tallest_stack_is_dug_out_of_a_whole_terminal_past_troubled_bays() {
    let (yard, pickup) = mixed_block(25_000, 5, u8::MAX);
    let wind = || Behavior::Answer(CranePerform::Failed(Fault::Other("wind".into())));
    let script: Vec<_> = (0..10).map(|_| wind()).collect();
    let mut controller = Controller::new(SimulatedCrane::new(yard, script), pickup.reach);
    (controller.bookings, controller.rules) = (pickup.due, pickup.rules);
    (controller.carry, controller.options.max_replans) = (Some(0), 10);

    let start = Instant::now();
    let report = block_on(controller.pick_up("0-0")).unwrap();
    assert!(start.elapsed() < TOO_LONG);
    assert_eq!((report.rehandles, report.misplaced), (254, vec![]));

    // Each of five bays gets two tries, and no box after that.
    let bay_of = |record: &MoveRecord| match record.issued.to {
        Destination::Stack(slot) => Some(slot.bay),
        Destination::Truck => None,
    };
    let bays: Vec<_> = report.moves.iter().filter_map(bay_of).collect();
    for bay in &bays[..10] {
        assert_eq!(bays.iter().filter(|other| *other == bay).count(), 2);
    }
}
