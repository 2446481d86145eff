//! Stands in for the hardware. It panics at a move that a real crane couldn't safely make.
use std::{collections::VecDeque, future::pending, sync::Mutex, time::SystemTime};
use stet_reshuffle::{
    stet::BoxError, BoxRule, Crane, CranePerform, CraneSurvey, Destination, Fault, Length, Move,
    MoveRecord, Slot, SlotRule, Stack, StackingRules, Yard,
};

/// What the crane does with a move.
pub enum Behavior {
    Obey,
    /// It gives this answer, and moves nothing.
    Answer(CranePerform),
    Hang,
    MoveAndHang,
    /// The controller's own code returns an error.
    BreakDown,
    /// The box falls, and the crane then does this, which mustn't move it.
    LoseBoxAnd(Box<Behavior>),
}

/// What the crane does when it's asked for a survey.
pub enum Survey {
    Obey,
    Answer(CraneSurvey),
    Hang,
    BreakDown,
}

pub struct SimulatedCrane {
    pub yard: Mutex<Yard>,
    /// One for each of the next moves. It obeys the rest.
    pub script: Mutex<VecDeque<Behavior>>,
    /// One for each of the next surveys. It obeys the rest.
    pub surveys: Mutex<VecDeque<Survey>>,
    pub log: Mutex<Vec<MoveRecord>>,
}

impl SimulatedCrane {
    pub fn new(yard: Yard, script: impl Into<VecDeque<Behavior>>) -> Self {
        SimulatedCrane {
            yard: Mutex::new(yard),
            script: Mutex::new(script.into()),
            surveys: Mutex::default(),
            log: Mutex::default(),
        }
    }

    fn lift(&self, order: &Move) {
        let mut yard = self.yard.lock().unwrap();
        let lifted = stack_at(&mut yard, order.from).containers.pop();
        assert_eq!(
            lifted.as_ref(),
            Some(&order.container),
            "that box isn't on top"
        );
    }

    fn make(&self, order: Move) {
        self.lift(&order);
        if let Destination::Stack(slot) = order.to {
            let mut yard = self.yard.lock().unwrap();
            let stack = stack_at(&mut yard, slot);
            assert!(
                stack.containers.len() < stack.height_limit.into(),
                "that stack is full"
            );
            stack.containers.push(order.container);
        }
    }
}

impl Crane for SimulatedCrane {
    async fn perform(&self, order: Move, deadline: SystemTime) -> Result<CranePerform, BoxError> {
        if SystemTime::now() >= deadline {
            return Ok(CranePerform::Failed(Fault::Other(
                "the order came too late".into(),
            )));
        }

        let next = self.script.lock().unwrap().pop_front();
        let mut behavior = next.unwrap_or(Behavior::Obey);
        loop {
            match behavior {
                Behavior::Obey => {
                    self.make(order);
                    return Ok(CranePerform::Done);
                }
                Behavior::Answer(answer) => return Ok(answer),
                Behavior::Hang => return pending().await,
                Behavior::MoveAndHang => {
                    self.make(order);
                    return pending().await;
                }
                Behavior::BreakDown => return Err("the bus is down".into()),
                Behavior::LoseBoxAnd(then) => {
                    self.lift(&order);
                    behavior = *then;
                }
            }
        }
    }

    async fn survey(&self) -> Result<CraneSurvey, BoxError> {
        let next = self.surveys.lock().unwrap().pop_front();
        match next.unwrap_or(Survey::Obey) {
            Survey::Obey => Ok(CraneSurvey::Seen(self.yard.lock().unwrap().clone())),
            Survey::Answer(answer) => Ok(answer),
            Survey::Hang => pending().await,
            Survey::BreakDown => Err("the bus is down".into()),
        }
    }

    fn move_ended(&self, record: MoveRecord) -> Result<(), BoxError> {
        self.log.lock().unwrap().push(record);
        Ok(())
    }
}

fn stack_at(yard: &mut Yard, slot: Slot) -> &mut Stack {
    yard.stacks
        .iter_mut()
        .find(|stack| stack.slot == slot)
        .expect("there's no such slot")
}

/// Makes one bay. Each text is a row's stack from the ground up, as in "A B".
pub fn one_bay(height_limit: u8, rows: &[&str]) -> Yard {
    let stacks = (0..).zip(rows).map(|(row, ids)| Stack {
        slot: Slot { bay: 0, row },
        height_limit,
        containers: ids.split_whitespace().map(String::from).collect(),
    });
    Yard {
        stacks: stacks.collect(),
    }
}

/// Describes every box and slot of a yard as 40 feet, with no need and no facility.
pub fn plain_rules(yard: &Yard) -> StackingRules {
    let plain_box = BoxRule {
        length: Length::Feet40,
        is_reefer: false,
        is_dangerous: false,
    };
    let plain_slot = SlotRule {
        length: Length::Feet40,
        has_power: false,
        is_approved: false,
    };
    let ids = yard.stacks.iter().flat_map(|stack| &stack.containers);
    StackingRules {
        boxes: ids.map(|id| (id.clone(), plain_box)).collect(),
        slots: yard
            .stacks
            .iter()
            .map(|stack| (stack.slot, plain_slot))
            .collect(),
    }
}
