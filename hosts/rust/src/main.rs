//! Serves three trucks from a simulated bay. One slot turns out to be blocked, and one move hangs.
use controller::simulated::{one_bay, Behavior, SimulatedCrane};
use controller::Controller;
use std::time::{Duration, SystemTime};
use stet_reshuffle::{stet, CranePerform, Ending, Fault, Outcome, Reach};

fn main() -> Result<(), stet::CallError> {
    let yard = one_bay(4, &["A B C", "D E", "F", "G H"]);
    let script = [
        Behavior::Answer(CranePerform::Failed(Fault::SlotBlocked)),
        Behavior::Obey,
        Behavior::Hang,
    ];
    let reach = Reach {
        first_bay: 0,
        last_bay: 0,
        first_row: 0,
        last_row: 3,
    };
    let mut controller = Controller::new(SimulatedCrane::new(yard, script), reach);
    controller.options.move_time = stet::Micros::from_secs(1);
    controller
        .bookings
        .insert("E".into(), SystemTime::now() + Duration::from_secs(600));

    for container in ["A", "E", "Z"] {
        println!("A truck has come for {container}.");
        let report = stet::block_on(controller.pick_up(container))?;
        for record in &report.moves {
            match &record.outcome {
                Outcome::Confirmed => println!("  {}: confirmed", record.issued),
                Outcome::Failed(failure) => println!("  {}: failed, {failure:?}", record.issued),
            }
        }

        match report.ending {
            Ending::Delivered(id) => {
                println!("  Delivered {id}, with {} rehandles.", report.rehandles)
            }
            Ending::Undelivered(reason) => println!("  Not delivered: {reason}."),
        }
    }

    Ok(())
}
