//! A small crane controller, which calls the library for each pickup.
pub mod simulated;

use std::{collections::BTreeMap, future::Future, sync::Mutex, time::SystemTime};
use stet_reshuffle::{
    fetch, stet, stet::BoxError, Crane, CranePerform, CraneSurvey, Destination, Ending, Move,
    MoveRecord, Options, Outcome, Pickup, Reach, Report, StackingRules,
};

pub struct Controller<C> {
    pub crane: C,
    pub reach: Reach,
    pub options: Options,
    /// When each booked container's truck is due. A delivery ends its booking.
    pub bookings: BTreeMap<String, SystemTime>,
    /// Where each box may stand. While this is `None`, any box may go on any stack.
    pub rules: Option<StackingRules>,
    /// How many bays a box in the way may be carried. While this is `None`, it may go anywhere.
    pub carry: Option<u32>,
    /// The box whose move between stacks failed, if no survey has been accepted since.
    in_doubt: Option<String>,
}

impl<C: Crane> Controller<C> {
    pub fn new(crane: C, reach: Reach) -> Self {
        Controller {
            crane,
            reach,
            options: Options::default(),
            bookings: BTreeMap::new(),
            rules: None,
            carry: None,
            in_doubt: None,
        }
    }

    /// Serves one truck. It takes `&mut self` so that two pickups can't share the crane.
    pub async fn pick_up(&mut self, container: &str) -> Result<Report, stet::CallError> {
        let pickup = Pickup {
            container: container.into(),
            reach: self.reach,
            due: self.bookings.clone(),
            rules: self.rules.clone(),
            carry: self.carry,
            look_for: self.in_doubt.clone(),
        };
        let crane = Watched {
            crane: &self.crane,
            in_doubt: Mutex::new(&mut self.in_doubt),
        };

        // Boxes may have come and gone since the last pickup, so each begins with a survey.
        let report = fetch(&pickup, None, &self.options, &crane).await?;

        // A report only has a yard once any box in doubt has been seen, or is named as missing.
        if report.yard.is_some() {
            self.in_doubt = None;
        }

        if let Ending::Delivered(id) = &report.ending {
            self.bookings.remove(id);
        }

        Ok(report)
    }
}

/// Notes a box in doubt as soon as its move ends, since a pickup that's dropped or aborted has no
/// report to learn it from.
struct Watched<'a, C> {
    crane: &'a C,
    in_doubt: Mutex<&'a mut Option<String>>,
}

impl<C: Crane> Crane for Watched<'_, C> {
    fn perform(
        &self,
        order: Move,
        deadline: SystemTime,
    ) -> impl Future<Output = Result<CranePerform, BoxError>> {
        self.crane.perform(order, deadline)
    }

    fn survey(&self) -> impl Future<Output = Result<CraneSurvey, BoxError>> {
        self.crane.survey()
    }

    fn move_ended(&self, record: MoveRecord) -> Result<(), BoxError> {
        // This move wouldn't have been issued unless a survey had shown the last box in doubt.
        **self.in_doubt.lock().unwrap() = match (&record.outcome, &record.issued.to) {
            (Outcome::Failed(_), Destination::Stack(_)) => Some(record.issued.container.clone()),
            _ => None,
        };
        self.crane.move_ended(record)
    }
}
