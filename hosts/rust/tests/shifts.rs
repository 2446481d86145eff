//! The controller over several pickups, while boxes fall, arrive and leave.
mod common;

use common::*;
use controller::simulated::{plain_rules, Behavior, SimulatedCrane, Survey};
use controller::Controller;
use std::task::Poll;
use std::time::SystemTime;
use stet_reshuffle::stet::{block_on, BoxError};
use stet_reshuffle::*;

fn set_scripts(
    controller: &Simulated,
    moves: impl IntoIterator<Item = Behavior>,
    surveys: impl IntoIterator<Item = Survey>,
) {
    *controller.crane.script.lock().unwrap() = moves.into_iter().collect();
    *controller.crane.surveys.lock().unwrap() = surveys.into_iter().collect();
}

fn fog() -> Survey {
    Survey::Answer(CraneSurvey::Unavailable("fog".into()))
}

fn lose_box_and_answer(answer: CranePerform) -> Behavior {
    Behavior::LoseBoxAnd(Box::new(Behavior::Answer(answer)))
}

fn missing(id: &str) -> Ending {
    Ending::Undelivered(Reason::ContainerMissing(id.into()))
}

/// Asks for A, and returns how that ended and how many moves it took.
fn ask_for_a(controller: &mut Simulated) -> (Ending, usize) {
    let report = block_on(controller.pick_up("A")).unwrap();
    (report.ending, report.moves.len())
}

/// B falls in the first pickup, and neither that nor the second gets a survey after it.
fn lose_b_in_the_fog() -> Simulated {
    let mut controller = controller_of(yard_of(&["A B", "", "D"]), []);
    let fall = lose_box_and_answer(CranePerform::Failed(Fault::Other("it fell".into())));
    set_scripts(&controller, [fall], [Survey::Obey, fog(), fog()]);

    let in_fog = Ending::Undelivered(Reason::SurveyUnavailable("fog".into()));
    assert_eq!(ask_for_a(&mut controller), (in_fog.clone(), 1));
    assert_eq!(ask_for_a(&mut controller), (in_fog, 0));
    controller
}

#[test]
fn a_fallen_box_is_named_at_the_next_accepted_survey_and_only_then() {
    let mut controller = lose_b_in_the_fog();
    let report = block_on(controller.pick_up("A")).unwrap();
    assert_eq!((report.ending, report.moves), (missing("B"), vec![]));
    assert_eq!(report.yard, Some(yard_of(&["A", "", "D"])));
    assert_eq!(
        ask_for_a(&mut controller),
        (Ending::Delivered("A".into()), 1)
    );
}

#[test]
fn a_box_that_the_next_survey_shows_is_not_missing() {
    let mut controller = lose_b_in_the_fog();
    *controller.crane.yard.lock().unwrap() = yard_of(&["A", "B", "D"]);
    assert_eq!(
        ask_for_a(&mut controller),
        (Ending::Delivered("A".into()), 1)
    );
}

#[test]
fn a_box_that_has_been_seen_again_is_free_to_leave() {
    let mut controller = lose_b_in_the_fog();
    *controller.crane.yard.lock().unwrap() = yard_of(&["A", "B", "D"]);
    assert_eq!(block_on(controller.pick_up("Z")).unwrap().moves, []);

    *controller.crane.yard.lock().unwrap() = yard_of(&["A", "", "D"]);
    assert_eq!(
        ask_for_a(&mut controller),
        (Ending::Delivered("A".into()), 1)
    );
}

#[test]
fn a_box_whose_move_was_called_off_is_looked_for() {
    let mut controller = controller_of(yard_of(&["A B", "", "D"]), []);
    let fall = lose_box_and_answer(CranePerform::CalledOff);
    set_scripts(&controller, [fall], []);
    assert_eq!(
        ask_for_a(&mut controller),
        (Ending::Undelivered(Reason::Canceled), 1)
    );
    assert_eq!(ask_for_a(&mut controller), (missing("B"), 0));
}

#[test]
fn a_box_is_looked_for_even_if_its_move_could_not_be_logged() {
    struct NoLog(SimulatedCrane);
    impl Crane for NoLog {
        async fn perform(&self, order: Move, by: SystemTime) -> Result<CranePerform, BoxError> {
            self.0.perform(order, by).await
        }
        async fn survey(&self) -> Result<CraneSurvey, BoxError> {
            self.0.survey().await
        }
        fn move_ended(&self, _: MoveRecord) -> Result<(), BoxError> {
            Err("the log is full".into())
        }
    }

    let usual = controller_of(yard_of(&["A B", "", "D"]), []);
    let fall = lose_box_and_answer(CranePerform::Failed(Fault::SlotBlocked));
    set_scripts(&usual, [fall], []);
    let mut controller = Controller::new(NoLog(usual.crane), usual.reach);
    assert!(block_on(controller.pick_up("A")).is_err());
    assert_eq!(
        block_on(controller.pick_up("A")).unwrap().ending,
        missing("B")
    );
}

#[test]
fn a_box_that_arrived_since_the_last_pickup_is_not_built_on() {
    for has_rules in [true, false] {
        let mut controller = controller_of(yard_of(&["A B", "", "D Z"]), []);
        controller.rules = has_rules.then(|| plain_rules(&yard_of(&["A B", "", "D Z"])));
        let report = block_on(controller.pick_up("Z")).unwrap();
        assert_eq!(report.ending, Ending::Delivered("Z".into()));

        *controller.crane.yard.lock().unwrap() = yard_of(&["A B", "T", "D"]);
        if let Some(rules) = &mut controller.rules {
            let short = BoxRule {
                length: Length::Feet20,
                ..rules.boxes["B"]
            };
            rules.boxes.insert("T".into(), short);
        } else {
            controller.bookings.insert("T".into(), SystemTime::now());
        }

        block_on(controller.pick_up("A")).unwrap();
        assert_eq!(
            *controller.crane.yard.lock().unwrap(),
            yard_of(&["", "T", "D B"])
        );
    }
}

/// Repeatable numbers, by SplitMix64.
struct Rng(u64);

impl Rng {
    fn below(&mut self, limit: usize) -> usize {
        self.0 = self.0.wrapping_add(0x9e37_79b9_7f4a_7c15);
        let n = (self.0 ^ (self.0 >> 30)).wrapping_mul(0xbf58_476d_1ce4_e5b9);
        let n = (n ^ (n >> 27)).wrapping_mul(0x94d0_49bb_1331_11eb);
        (n ^ (n >> 31)) as usize % limit
    }
}

fn random_move(rng: &mut Rng) -> Behavior {
    let failure = match rng.below(12) {
        0 => Behavior::Answer(CranePerform::Failed(Fault::SpreaderWontLock)),
        1 => Behavior::Answer(CranePerform::Failed(Fault::SlotBlocked)),
        2 => Behavior::Answer(CranePerform::CalledOff),
        3 => Behavior::Answer(CranePerform::TimedOut),
        4 => Behavior::Hang,
        5 => Behavior::BreakDown,
        6 => return Behavior::MoveAndHang,
        _ => return Behavior::Obey,
    };
    match rng.below(2) {
        0 => Behavior::LoseBoxAnd(Box::new(failure)),
        _ => failure,
    }
}

fn random_survey(rng: &mut Rng) -> Survey {
    match rng.below(12) {
        0 => fog(),
        1 => Survey::Answer(CraneSurvey::TimedOut),
        // It's rejected, so it neither finds a box nor misses one.
        2 => Survey::Answer(CraneSurvey::Seen(yard_of(&["B C E", "B"]))),
        3 => Survey::Hang,
        4 => Survey::BreakDown,
        _ => Survey::Obey,
    }
}

/// Returns no report if the pickup is aborted, or has to wait, in which case it's dropped.
fn pick_up_or_drop(controller: &mut Simulated, id: &str) -> Option<Report> {
    match poll_once(controller.pick_up(id)) {
        Poll::Ready(result) => result.ok(),
        Poll::Pending => None,
    }
}

fn ids_in(controller: &Simulated) -> Vec<String> {
    let yard = controller.crane.yard.lock().unwrap();
    let stacks = yard.stacks.iter();
    stacks.flat_map(|stack| stack.containers.clone()).collect()
}

#[test]
fn the_crane_never_moves_between_losing_a_box_and_naming_it_or_seeing_it_again() {
    let mut named = 0;
    for seed in 0..1000 {
        let mut rng = Rng(seed);
        let mut controller =
            controller_of(yard_of(&["A B C", "D E", "F G H", "I J", "K", "", ""]), []);
        let mut lost: Option<String> = None;
        for _ in 0..8 {
            let moves = [(); 4].map(|_| random_move(&mut rng));
            set_scripts(&controller, moves, [(); 4].map(|_| random_survey(&mut rng)));
            let before = ids_in(&controller);
            let Some(wanted) = before.get(rng.below(before.len().max(1))) else {
                break;
            };

            let report = pick_up_or_drop(&mut controller, wanted);
            let log = std::mem::take(&mut *controller.crane.log.lock().unwrap());
            assert!(lost.is_none() || log.is_empty(), "seed {seed}");

            let after = ids_in(&controller);
            for id in before.iter().filter(|id| *id != wanted) {
                if !after.contains(id) {
                    assert_eq!(log.last().unwrap().issued.container, *id, "seed {seed}");
                    lost = Some(id.clone());
                }
            }

            // A pickup with an accepted survey names the box that's lost, and no pickup names another.
            match report.map(|report| (report.ending, report.yard)) {
                Some((Ending::Undelivered(Reason::ContainerMissing(id)), _)) => {
                    assert_eq!(lost.take(), Some(id), "seed {seed}");
                    named += 1;
                }
                Some((_, Some(_))) => assert_eq!(lost, None, "seed {seed}"),
                _ => {}
            }

            // Someone may find it, and put it on a stack, before it's named.
            if let Some(id) = lost.take_if(|_| rng.below(4) == 0) {
                let mut yard = controller.crane.yard.lock().unwrap();
                let open = yard.stacks.iter_mut().find(|s| s.containers.len() < 3);
                open.unwrap().containers.push(id);
            }
        }
    }

    assert!(named > 100);
}

/// Puts a box on a stack or takes one off, as another crane might. A new one is 20 or 40 feet, and
/// may be booked.
fn change_the_yard(rng: &mut Rng, controller: &mut Simulated, new_id: String) {
    let mut yard = controller.crane.yard.lock().unwrap();
    let at = rng.below(yard.stacks.len());
    let containers = &mut yard.stacks[at].containers;
    if containers.len() == 3 || rng.below(3) == 0 {
        containers.pop();
        return;
    }

    containers.push(new_id.clone());
    if let Some(rules) = &mut controller.rules {
        let length = [Length::Feet20, Length::Feet40][rng.below(2)];
        let rule = BoxRule {
            length,
            ..rules.boxes["A"]
        };
        rules.boxes.insert(new_id.clone(), rule);
    }

    if rng.below(2) == 0 {
        controller.bookings.insert(new_id, SystemTime::now());
    }
}

#[test]
fn whatever_happened_before_it_a_pickup_goes_as_a_new_controllers_would() {
    for seed in 0..300 {
        let mut rng = Rng(seed);
        let stacks = ["A B C", "D E", "F G H", "I J", "K", "", ""];
        let mut controller = controller_of(yard_of(&stacks), []);
        controller.rules = (seed % 2 == 0).then(|| plain_rules(&yard_of(&stacks)));
        for turn in 0..8 {
            for n in 0..rng.below(3) {
                change_the_yard(&mut rng, &mut controller, format!("N{turn}-{n}"));
            }

            let mut new = controller_of(controller.crane.yard.lock().unwrap().clone(), []);
            new.rules = controller.rules.clone();
            new.bookings = controller.bookings.clone();
            if rng.below(4) == 0 {
                set_scripts(&controller, [], [fog()]);
                set_scripts(&new, [], [fog()]);
            }

            let ids = ids_in(&controller);
            let wanted = ids.get(rng.below(ids.len() + 1)).map_or("Z", |id| id);
            assert_eq!(
                block_on(controller.pick_up(wanted)).unwrap(),
                block_on(new.pick_up(wanted)).unwrap(),
                "seed {seed}"
            );
        }
    }
}
