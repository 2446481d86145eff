use controller::simulated::SimulatedCrane;
use stet_reshuffle::{fetch, stet, Ending, Options, Pickup, Reach, Slot, Stack, Yard};

fn stack(bay: u32, from_the_ground_up: &[&str]) -> Stack {
    Stack {
        slot: Slot { bay, row: 0 },
        height_limit: 3,
        containers: from_the_ground_up.iter().map(|id| id.to_string()).collect(),
    }
}

fn main() -> Result<(), stet::CallError> {
    let stacks = vec![stack(0, &["A", "B"]), stack(1, &["C"]), stack(2, &["D"])];
    let crane = SimulatedCrane::new(Yard { stacks }, []);

    // A truck has come for A, which is under B. C's truck is due too, so C shouldn't be buried.
    let reach = Reach {
        first_bay: 0,
        last_bay: 2,
        first_row: 0,
        last_row: 0,
    };
    let mut pickup = Pickup::with_defaults("A".into(), reach);
    pickup.due.insert("C".into(), std::time::SystemTime::now());

    // With `None` for the yard, the crane is asked for it first. Async code can await this call.
    let report = stet::block_on(fetch(&pickup, None, &Options::default(), &crane))?;
    for record in &report.moves {
        println!("{}: {:?}", record.issued, record.outcome);
    }

    match report.ending {
        Ending::Delivered(id) => println!("Delivered {id}. Rehandles: {}", report.rehandles),
        Ending::Undelivered(reason) => println!("Not delivered: {reason}"),
    }

    Ok(())
}
