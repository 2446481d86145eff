//! What the tests share. Each of them uses only some of it.
#![allow(dead_code)]
use controller::simulated::{one_bay, Behavior, SimulatedCrane, Survey};
use controller::Controller;
use std::future::{poll_fn, Future};
use std::pin::pin;
use std::task::Poll;
use std::time::Duration;
use stet_reshuffle::{stet::block_on, CraneSurvey, Outcome, Reach, Slot, Yard};

pub type Simulated = Controller<SimulatedCrane>;

pub const REACH: Reach = Reach {
    first_bay: 0,
    last_bay: 9,
    first_row: 0,
    last_row: 2,
};

/// Less than either default time limit, and far more than a busy machine adds to a short one.
pub const TOO_LONG: Duration = Duration::from_secs(45);

pub fn usual_yard() -> Yard {
    one_bay(3, &["A B C", "", "D"])
}

/// Each text is a stack from the ground up. They stand in bays 0, 1, 2 and so on, with a limit of 3.
pub fn yard_of(stacks: &[&str]) -> Yard {
    let mut yard = one_bay(3, stacks);
    for (bay, stack) in (0..).zip(&mut yard.stacks) {
        stack.slot = Slot { bay, row: 0 };
    }

    yard
}

/// Its crane follows the script, and then obeys.
pub fn controller_of(yard: Yard, script: impl IntoIterator<Item = Behavior>) -> Simulated {
    let script: Vec<_> = script.into_iter().collect();
    Controller::new(SimulatedCrane::new(yard, script), REACH)
}

/// The next survey shows the yard as it is, and the crane then turns out to have this one.
pub fn change_yard_after_survey(controller: &Simulated, yard: Yard) {
    let before = std::mem::replace(&mut *controller.crane.yard.lock().unwrap(), yard);
    let seen = Survey::Answer(CraneSurvey::Seen(before));
    controller.crane.surveys.lock().unwrap().push_back(seen);
}

pub fn logged(controller: &Simulated) -> Vec<Outcome> {
    let log = controller.crane.log.lock().unwrap();
    log.iter().map(|record| record.outcome.clone()).collect()
}

/// Runs a pickup until it ends or has to wait, and then drops it.
pub fn poll_once<F: Future>(pickup: F) -> Poll<F::Output> {
    let mut pickup = pin!(pickup);
    block_on(poll_fn(|context| {
        Poll::Ready(pickup.as_mut().poll(context))
    }))
}
