//! The controller over several pickups, while boxes fall, arrive and leave.
use controller::simulated::{one_bay, Behavior, SimulatedCrane, Survey};
use controller::Controller;
use stet_reshuffle::stet::block_on;
use stet_reshuffle::*;

type Simulated = Controller<SimulatedCrane>;

/// Each text is a stack from the ground up. They stand in bays 0, 1, 2 and so on, with a limit of 3.
fn yard_of(stacks: &[&str]) -> Yard {
    let mut yard = one_bay(3, stacks);
    for (bay, stack) in (0..).zip(&mut yard.stacks) {
        stack.slot = Slot { bay, row: 0 };
    }

    yard
}

fn controller_of(stacks: &[&str]) -> Simulated {
    let reach = Reach {
        first_bay: 0,
        last_bay: 9,
        first_row: 0,
        last_row: 0,
    };
    Controller::new(SimulatedCrane::new(yard_of(stacks), []), reach)
}

fn set_scripts(
    controller: &Simulated,
    moves: impl IntoIterator<Item = Behavior>,
    surveys: impl IntoIterator<Item = Survey>,
) {
    *controller.crane.script.lock().unwrap() = moves.into_iter().collect();
    *controller.crane.surveys.lock().unwrap() = surveys.into_iter().collect();
}

fn fog() -> Survey {
    Survey::Answer(CraneSurvey::Unavailable("fog".into()))
}

fn lose_box_and_answer(answer: CranePerform) -> Behavior {
    Behavior::LoseBoxAnd(Box::new(Behavior::Answer(answer)))
}

fn missing(id: &str) -> Ending {
    Ending::Undelivered(Reason::ContainerMissing(id.into()))
}

/// Asks for A, and returns how that ended and how many moves it took.
fn ask_for_a(controller: &mut Simulated) -> (Ending, usize) {
    let report = block_on(controller.pick_up("A")).unwrap();
    (report.ending, report.moves.len())
}

/// B falls in the first pickup, and neither that nor the second gets a survey after it.
fn lose_b_in_the_fog() -> Simulated {
    let mut controller = controller_of(&["A B", "", "D"]);
    let fall = lose_box_and_answer(CranePerform::Failed(Fault::Other("it fell".into())));
    set_scripts(&controller, [fall], [Survey::Obey, fog(), fog()]);

    let in_fog = Ending::Undelivered(Reason::SurveyUnavailable("fog".into()));
    assert_eq!(ask_for_a(&mut controller), (in_fog.clone(), 1));
    assert_eq!(ask_for_a(&mut controller), (in_fog, 0));
    controller
}

#[test]
fn a_fallen_box_is_named_at_the_next_accepted_survey_and_only_then() {
    let mut controller = lose_b_in_the_fog();
    let report = block_on(controller.pick_up("A")).unwrap();
    assert_eq!((report.ending, report.moves), (missing("B"), vec![]));
    assert_eq!(report.yard, Some(yard_of(&["A", "", "D"])));
    assert_eq!(
        ask_for_a(&mut controller),
        (Ending::Delivered("A".into()), 1)
    );
}

#[test]
fn a_box_that_the_next_survey_shows_is_not_missing() {
    let mut controller = lose_b_in_the_fog();
    *controller.crane.yard.lock().unwrap() = yard_of(&["A", "B", "D"]);
    assert_eq!(
        ask_for_a(&mut controller),
        (Ending::Delivered("A".into()), 1)
    );
}

#[test]
fn a_box_whose_move_was_called_off_is_looked_for() {
    let mut controller = controller_of(&["A B", "", "D"]);
    let fall = lose_box_and_answer(CranePerform::CalledOff);
    set_scripts(&controller, [fall], []);
    assert_eq!(
        ask_for_a(&mut controller),
        (Ending::Undelivered(Reason::Canceled), 1)
    );
    assert_eq!(ask_for_a(&mut controller), (missing("B"), 0));
}
