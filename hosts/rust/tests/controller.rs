//! The controller's own rules: what it gives each pickup, and what it keeps between them.
mod common;

use common::*;
use controller::simulated::{one_bay, plain_rules, Behavior};
use std::time::{Duration, SystemTime};
use stet_reshuffle::stet::block_on;
use stet_reshuffle::*;

#[test]
fn a_container_that_arrived_since_the_last_pickup_is_found() {
    let mut controller = controller_of(usual_yard(), []);
    block_on(controller.pick_up("D")).unwrap();
    *controller.crane.yard.lock().unwrap() = one_bay(3, &["A B C", "N", ""]);

    let report = block_on(controller.pick_up("N")).unwrap();
    assert_eq!(report.ending, Ending::Delivered("N".into()));
}

#[test]
fn a_truck_that_is_turned_away_changes_nothing_for_the_next() {
    // Six yards that turn A's truck away, and then two that don't. N isn't described.
    let refused = |refusal| Ending::Undelivered(Reason::NoPlan(refusal));
    let yards = [
        (one_bay(3, &["B", "", "D"]), refused(Refusal::NotInYard)),
        (
            one_bay(3, &["B", "", "D", "A"]),
            refused(Refusal::OutOfReach(Slot { bay: 0, row: 3 })),
        ),
        (
            one_bay(2, &["A B", "C D", "E F"]),
            refused(Refusal::NoRoom { boxes: 1, room: 0 }),
        ),
        (
            one_bay(3, &["A B", "", "B"]),
            Ending::Undelivered(Reason::SurveyRejected),
        ),
        (
            one_bay(3, &["A N", ""]),
            refused(Refusal::NotInRules("N".into())),
        ),
        (
            one_bay(3, &["A B", "N"]),
            refused(Refusal::NoSuitableStack("B".into())),
        ),
        (one_bay(3, &["B", "A", ""]), Ending::Delivered("A".into())),
        (usual_yard(), Ending::Delivered("A".into())),
    ];

    // The last two refusals need stacking rules.
    for (rules, refusals) in [(None, 4), (Some(plain_rules(&usual_yard())), 6)] {
        for (earlier, ending) in &yards[..refusals] {
            for (later, _) in &yards {
                let [mut used, mut new] =
                    [earlier, later].map(|yard| controller_of(yard.clone(), []));
                (used.rules, new.rules) = (rules.clone(), rules.clone());
                assert_eq!(block_on(used.pick_up("A")).unwrap().ending, *ending);

                *used.crane.yard.lock().unwrap() = later.clone();
                assert_eq!(
                    block_on(used.pick_up("A")).unwrap(),
                    block_on(new.pick_up("A")).unwrap()
                );
            }
        }
    }
}

#[test]
fn a_refusal_that_follows_a_move_keeps_that_move_in_its_report() {
    let fault = CranePerform::Failed(Fault::SpreaderWontLock);
    let mut controller = controller_of(usual_yard(), [Behavior::Answer(fault)]);
    change_yard_after_survey(&controller, one_bay(3, &["B C", "", "D"]));

    let report = block_on(controller.pick_up("A")).unwrap();
    let not_in_yard = Reason::NoPlan(Refusal::NotInYard);
    assert_eq!(report.ending, Ending::Undelivered(not_in_yard));
    assert_eq!(report.moves.len(), 1);
}

#[test]
fn a_booking_ends_when_its_container_is_delivered_and_not_before() {
    let mut controller = controller_of(usual_yard(), [Behavior::Answer(CranePerform::CalledOff)]);
    let now = SystemTime::now();
    let soon = now + Duration::from_secs(600);
    controller.bookings = [("D".into(), now), ("E".into(), soon)].into();

    block_on(controller.pick_up("D")).unwrap();
    assert!(controller.bookings.contains_key("D"));
    block_on(controller.pick_up("D")).unwrap();

    // D comes back with no pickup booked, so B belongs on D and not on E.
    *controller.crane.yard.lock().unwrap() = one_bay(3, &["A B", "E", "D"]);
    let report = block_on(controller.pick_up("A")).unwrap();
    assert_eq!(report.yard, Some(one_bay(3, &["", "E", "D B"])));
}

#[test]
fn a_missing_box_ends_the_pickup_and_the_next_one_goes_on() {
    let fault = CranePerform::Failed(Fault::SpreaderWontLock);
    let mut controller = controller_of(usual_yard(), [Behavior::Obey, Behavior::Answer(fault)]);
    change_yard_after_survey(&controller, one_bay(3, &["A C", "", "D"]));

    let report = block_on(controller.pick_up("A")).unwrap();
    let missing = Reason::ContainerMissing("B".into());
    assert_eq!(
        missing.to_string(),
        "container B is missing since its move failed"
    );
    assert_eq!(report.ending, Ending::Undelivered(missing));
    assert_eq!((logged(&controller).len(), report.rehandles), (2, 1));
    assert_eq!(report.yard, Some(one_bay(3, &["A", "C", "D"])));

    let report = block_on(controller.pick_up("A")).unwrap();
    assert_eq!(report.ending, Ending::Delivered("A".into()));
    assert_eq!(report.moves.len(), 1);
}

#[test]
fn each_pickup_goes_by_the_controllers_stacking_rules_and_leaves_them_as_they_were() {
    let mut controller = controller_of(usual_yard(), []);
    let mut rules = plain_rules(&usual_yard());
    let plain = rules.boxes.remove("C").unwrap();
    rules.boxes.get_mut("B").unwrap().is_dangerous = true;
    controller.rules = Some(rules.clone());

    let report = block_on(controller.pick_up("A")).unwrap();
    let undescribed = Refusal::NotInRules("C".into());
    assert_eq!(
        report.ending,
        Ending::Undelivered(Reason::NoPlan(undescribed))
    );

    rules.boxes.insert("C".into(), plain);
    controller.rules = Some(rules.clone());
    let report = block_on(controller.pick_up("A")).unwrap();
    let no_place = Refusal::NoSuitableStack("B".into());
    assert_eq!(report.ending, Ending::Undelivered(Reason::NoPlan(no_place)));
    assert_eq!(logged(&controller), []);

    rules
        .slots
        .get_mut(&Slot { bay: 0, row: 2 })
        .unwrap()
        .is_approved = true;
    controller.rules = Some(rules.clone());
    let report = block_on(controller.pick_up("A")).unwrap();
    assert_eq!(report.yard, Some(one_bay(3, &["", "C", "D B"])));
    assert_eq!(controller.rules, Some(rules));
}

#[test]
fn the_report_lists_a_reefer_that_was_set_down_without_power() {
    let mut controller = controller_of(
        usual_yard(),
        [Behavior::Answer(CranePerform::Failed(Fault::SlotBlocked))],
    );
    let mut rules = plain_rules(&usual_yard());
    rules.boxes.get_mut("C").unwrap().is_reefer = true;
    rules
        .slots
        .get_mut(&Slot { bay: 0, row: 2 })
        .unwrap()
        .has_power = true;
    controller.rules = Some(rules);
    change_yard_after_survey(&controller, one_bay(3, &["A B", "C", "D"]));

    let report = block_on(controller.pick_up("A")).unwrap();
    assert_eq!(report.ending, Ending::Delivered("A".into()));
    let (container, slot) = ("C".into(), Slot { bay: 0, row: 1 });
    assert_eq!(report.misplaced, [Misplaced { container, slot }]);
}

#[test]
fn the_controller_keeps_a_carry_and_uses_it() {
    for (carry, bay) in [(Some(1), 1), (Some(4_000_000_000), 3), (None, 3)] {
        let mut controller = controller_of(yard_of(&["A B", "C D", "E", ""]), []);
        controller.carry = carry;
        let report = block_on(controller.pick_up("A")).unwrap();
        let to = Destination::Stack(Slot { bay, row: 0 });
        assert_eq!(report.moves[0].issued.to, to);
        assert_eq!(controller.carry, carry);
    }
}
