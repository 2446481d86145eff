//! Serves four trucks from a simulated bay. One slot turns out to be blocked, one move hangs, and
//! one box in the way is a reefer.
use controller::simulated::{one_bay, plain_rules, Behavior, SimulatedCrane};
use controller::Controller;
use std::time::{Duration, SystemTime};
use stet_reshuffle::{stet, CranePerform, Ending, Fault, Misplaced, Outcome, Reach, Slot};

fn main() -> Result<(), stet::CallError> {
    let yard = one_bay(4, &["A B C", "D E", "F", "G H", "J R", "K"]);
    let mut rules = plain_rules(&yard);
    rules.boxes.get_mut("R").unwrap().is_reefer = true;
    for row in [4, 5] {
        rules
            .slots
            .get_mut(&Slot { bay: 0, row })
            .unwrap()
            .has_power = true;
    }

    let script = [
        Behavior::Answer(CranePerform::Failed(Fault::SlotBlocked)),
        Behavior::Obey,
        Behavior::Hang,
    ];
    let reach = Reach {
        first_bay: 0,
        last_bay: 0,
        first_row: 0,
        last_row: 5,
    };
    let mut controller = Controller::new(SimulatedCrane::new(yard, script), reach);
    controller.rules = Some(rules);
    controller.options.move_time = stet::Micros::from_secs(1);
    controller
        .bookings
        .insert("E".into(), SystemTime::now() + Duration::from_secs(600));

    println!("R is a reefer, and only rows 4 and 5 have power.");
    for container in ["A", "E", "J", "Z"] {
        println!("A truck has come for {container}.");
        let report = stet::block_on(controller.pick_up(container))?;
        for record in &report.moves {
            match &record.outcome {
                Outcome::Confirmed => println!("  {}: confirmed", record.issued),
                Outcome::Failed(failure) => println!("  {}: failed, {failure:?}", record.issued),
            }
        }

        for Misplaced { container, slot } in &report.misplaced {
            println!("  {container} was left at {slot}, which doesn't suit it.");
        }

        match report.ending {
            Ending::Delivered(id) => {
                println!("  Delivered {id}, with {} rehandles.", report.rehandles)
            }
            Ending::Undelivered(reason) => println!("  Not delivered: {reason}."),
        }
    }

    Ok(())
}
