//! A small crane controller, which calls the library for each pickup.
pub mod simulated;

use std::{collections::BTreeMap, time::SystemTime};
use stet_reshuffle::{
    fetch, stet, Crane, Ending, Options, Pickup, Reach, Reason, Report, StackingRules, Yard,
};

pub struct Controller<C> {
    pub crane: C,
    pub reach: Reach,
    pub options: Options,
    /// When each booked container's truck is due. A delivery ends its booking.
    pub bookings: BTreeMap<String, SystemTime>,
    /// Where each box may stand. While this is `None`, any box may go on any stack.
    pub rules: Option<StackingRules>,
    /// How many bays a box in the way may be carried. While this is `None`, it may go anywhere.
    pub carry: Option<u32>,
    /// The yard as the last pickup left it. While this is `None`, a pickup begins with a survey.
    pub yard: Option<Yard>,
}

impl<C: Crane> Controller<C> {
    pub fn new(crane: C, reach: Reach) -> Self {
        Controller {
            crane,
            reach,
            options: Options::default(),
            bookings: BTreeMap::new(),
            rules: None,
            carry: None,
            yard: None,
        }
    }

    /// Serves one truck. It takes `&mut self` so that two pickups can't share the crane.
    pub async fn pick_up(&mut self, container: &str) -> Result<Report, stet::CallError> {
        let pickup = Pickup {
            container: container.into(),
            reach: self.reach,
            due: self.bookings.clone(),
            rules: self.rules.clone(),
            carry: self.carry,
        };

        // The yard is taken, so that a pickup that's dropped or aborted leaves no stale one behind.
        let yard = self.yard.take();
        let mut report = fetch(&pickup, yard.as_ref(), &self.options, &self.crane).await?;

        // Boxes may have come and gone since, so a truck isn't turned away from memory.
        let is_refused = matches!(report.ending, Ending::Undelivered(Reason::NoPlan(_)));
        if is_refused && yard.is_some() && report.moves.is_empty() {
            report = fetch(&pickup, None, &self.options, &self.crane).await?;
        }

        if let Ending::Delivered(id) = &report.ending {
            self.bookings.remove(id);
        }

        self.yard = report.yard.clone();
        Ok(report)
    }
}
