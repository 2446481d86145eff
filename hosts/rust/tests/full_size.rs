//! The deepest digs, in the largest yards.
mod common;

use common::*;
use controller::simulated::Behavior;
use std::collections::BTreeMap;
use std::time::{Duration, Instant, SystemTime};
use stet_reshuffle::stet::block_on;
use stet_reshuffle::*;

const EVERYWHERE: Reach = Reach {
    first_bay: 0,
    last_bay: u32::MAX,
    first_row: 0,
    last_row: u32::MAX,
};

/// A yard with this many stacks in each bay. Stack 0 is full, and is `depth` high. The others are
/// `height` high, and `room` says how many more boxes each can take. Box "7-0" is the lowest of
/// stack 7.
fn terminal(stack_count: u32, rows: u32, depth: u8, height: u8, room: impl Fn(u32) -> u8) -> Yard {
    let stacks = (0..stack_count).map(|n| {
        let (height, room) = if n == 0 {
            (depth, 0)
        } else {
            (height, room(n))
        };
        Stack {
            slot: Slot {
                bay: n / rows,
                row: n % rows,
            },
            height_limit: height + room,
            containers: (0..height).map(|tier| format!("{n}-{tier}")).collect(),
        }
    });
    Yard {
        stacks: stacks.collect(),
    }
}

/// `book_all` spreads its bookings over this long.
const BOOKED_SECONDS: u64 = 100_003;

/// Books every box, in a jumbled order.
fn book_all(yard: &Yard) -> BTreeMap<String, SystemTime> {
    let ids = yard.stacks.iter().flat_map(|stack| &stack.containers);
    let times = (0..).map(|n| Duration::from_secs(n * 7919 % BOOKED_SECONDS));
    ids.cloned()
        .zip(times.map(|time| SystemTime::UNIX_EPOCH + time))
        .collect()
}

/// A block with every kind of box and slot, where all boxes are booked, and a pickup from the
/// bottom of a stack that's `depth` high. The other stacks have room for one box each.
fn mixed_block(stack_count: u32, height_limit: u8, depth: u8) -> (Yard, Pickup) {
    let yard = terminal(stack_count, 10, depth, height_limit - 1, |_| 1);
    let mut pickup = Pickup::with_defaults("0-0".into(), EVERYWHERE);

    // The boxes in the way are due last, so each has to bury another.
    pickup.due = book_all(&yard);
    for id in &yard.stacks[0].containers {
        *pickup.due.get_mut(id).unwrap() += Duration::from_secs(BOOKED_SECONDS);
    }

    let mut rules = StackingRules::default();
    for (n, stack) in yard.stacks.iter().enumerate() {
        let length = [Length::Feet40, Length::Feet20, Length::Feet45][n % 3];
        let rule = SlotRule {
            length,
            has_power: n % 5 == 0,
            is_approved: n % 7 == 0,
        };
        rules.slots.insert(stack.slot, rule);
        for (tier, id) in stack.containers.iter().enumerate() {
            let rule = BoxRule {
                length,
                is_reefer: tier % 2 == 1,
                is_dangerous: tier % 3 == 1,
            };
            rules.boxes.insert(id.clone(), rule);
        }
    }

    pickup.rules = Some(rules);
    (yard, pickup)
}

#[test]
fn the_tallest_stack_is_dug_out_of_a_whole_terminal() {
    let yard = terminal(25_000, 10, u8::MAX, 4, |_| 2);
    let mut controller = controller_of(yard.clone(), []);
    (controller.reach, controller.bookings) = (EVERYWHERE, book_all(&yard));

    // The search has to settle for what it has, since it couldn't finish a dig like this.
    let start = Instant::now();
    let report = block_on(controller.pick_up("0-0")).unwrap();
    assert!(start.elapsed() < TOO_LONG);
    assert_eq!(
        (report.ending, report.rehandles),
        (Ending::Delivered("0-0".into()), 254)
    );
    assert!(report.yard.unwrap() == *controller.crane.yard.lock().unwrap());
}

#[test]
fn a_terminal_with_no_room_to_spare_is_dug_out_past_blocked_slots() {
    // 254 boxes are in the way, and 254 stacks have room for one each.
    let yard = terminal(25_000, 1, u8::MAX, 4, |n| (n <= 254).into());

    // Every other move finds its slot blocked, until the replans are used up.
    let blocked = || Behavior::Answer(CranePerform::Failed(Fault::SlotBlocked));
    let mut controller = controller_of(yard, (0..20).flat_map(|_| [blocked(), Behavior::Obey]));
    (controller.reach, controller.options.max_replans) = (EVERYWHERE, 20);

    let start = Instant::now();
    let report = block_on(controller.pick_up("0-0")).unwrap();
    assert!(start.elapsed() < TOO_LONG);
    assert_eq!(
        (report.ending, report.rehandles, report.moves.len()),
        (Ending::Delivered("0-0".into()), 254, 275)
    );
}

#[test]
fn a_real_dig_with_stacking_rules_is_planned_within_a_second() {
    let (yard, pickup) = mixed_block(3_000, 8, 8);

    // The best of a few tries isn't thrown by a busy machine.
    let times = (0..5).map(|_| {
        let start = Instant::now();
        assert_eq!(plan(&yard, &pickup).unwrap().len(), 8);
        start.elapsed()
    });
    assert!(times.min().unwrap() < Duration::from_secs(1));
}

#[test]
fn the_tallest_stack_is_dug_out_of_a_whole_terminal_by_the_stacking_rules() {
    let (yard, pickup) = mixed_block(25_000, 5, u8::MAX);
    let start = Instant::now();
    let moves = plan(&yard, &pickup).unwrap();
    assert!(start.elapsed() < TOO_LONG);
    assert_eq!(moves.len(), 255);

    let rules = pickup.rules.unwrap();
    for order in &moves {
        let Destination::Stack(to) = order.to else {
            continue;
        };
        let (lifted, slot) = (rules.boxes[&order.container], rules.slots[&to]);
        assert_eq!(lifted.length, slot.length);
        assert!(slot.has_power || !lifted.is_reefer);
        assert!(slot.is_approved || !lifted.is_dangerous);
    }
}

#[test]
fn the_tallest_stack_is_dug_out_of_a_whole_terminal_with_a_carry() {
    // Each stack has room for one box, and a bay has ten stacks.
    let (yard, mut pickup) = mixed_block(25_000, 5, u8::MAX);
    pickup.rules = None;
    for (carry, beyond, bays) in [(0, 245, 3125), (2, 225, 2645), (25, 0, 0)] {
        pickup.carry = Some(carry);
        let start = Instant::now();
        let moves = plan(&yard, &pickup).unwrap();
        assert!(start.elapsed() < TOO_LONG);
        assert_eq!(moves.len(), 255);

        let gone_beyond = moves.iter().filter_map(|order| match order.to {
            Destination::Stack(slot) if slot.bay > carry => Some(slot.bay - carry),
            _ => None,
        });
        assert_eq!(gone_beyond.clone().count(), beyond);
        assert_eq!(gone_beyond.sum::<u32>(), bays);
    }
}

#[test]
fn the_tallest_stack_is_dug_out_of_a_whole_terminal_past_troubled_bays() {
    let (yard, pickup) = mixed_block(25_000, 5, u8::MAX);
    let wind = || Behavior::Answer(CranePerform::Failed(Fault::Other("wind".into())));
    let mut controller = controller_of(yard, (0..10).map(|_| wind()));
    controller.reach = pickup.reach;
    (controller.bookings, controller.rules) = (pickup.due, pickup.rules);
    (controller.carry, controller.options.max_replans) = (Some(0), 10);

    let start = Instant::now();
    let report = block_on(controller.pick_up("0-0")).unwrap();
    assert!(start.elapsed() < TOO_LONG);
    assert_eq!((report.rehandles, report.misplaced), (254, vec![]));

    // Each of five bays gets two tries, and no box after that.
    let bay_of = |record: &MoveRecord| match record.issued.to {
        Destination::Stack(slot) => Some(slot.bay),
        Destination::Truck => None,
    };
    let bays: Vec<_> = report.moves.iter().filter_map(bay_of).collect();
    for bay in &bays[..10] {
        assert_eq!(bays.iter().filter(|other| *other == bay).count(), 2);
    }
}
