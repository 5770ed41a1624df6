//! The crate on a link with no network, where every message can be checked.

use console::wire;
use std::collections::{BTreeMap, VecDeque};
use std::future::{pending, poll_fn, Future};
use std::ops::Range;
use std::panic::{catch_unwind, AssertUnwindSafe};
use std::pin::pin;
use std::sync::Mutex;
use std::task::Poll;
use stet_dimmer::stet::{self, block_on, BoxError, Micros};
use stet_dimmer::{Decision, Link, Message, Outcome, Reply, Rig, Step, Timing};

/// So long that nothing is late or repeated, even on a busy machine.
const LONG: Micros = Micros::from_secs(100);
const TIMING: Timing = Timing { prepare: LONG, confirm: LONG, resend: LONG };
const LAST_BATCHES: [u64; 4] = [0, 41, 1 << 32, u64::MAX - 1];
const OLD: u8 = 3;
const NEW: u8 = 9;

/// Packs that answer at once, unless one of the options says otherwise.
#[derive(Default)]
struct Wires {
    sent: Mutex<Vec<Message>>,
    replies: Mutex<VecDeque<Reply>>,
    unanswered: Option<Step>,
    /// Sending to these packs breaks.
    unreachable: Range<u16>,
    /// Receiving a reply with this step breaks.
    unreadable: Option<Step>,
    /// A break is a panic, rather than an error.
    panics: bool,
}

impl Wires {
    fn break_now<T>(&self) -> Result<T, BoxError> {
        if self.panics {
            panic!("the link broke");
        }
        Err("the link broke".into())
    }

    fn last_messages(&self) -> BTreeMap<u16, Message> {
        self.sent.lock().unwrap().iter().map(|message| (message.pack, message.clone())).collect()
    }
}

impl Link for Wires {
    fn send(&self, message: Message) -> Result<(), BoxError> {
        if self.unreachable.contains(&message.pack) {
            return self.break_now();
        }
        if self.unanswered != Some(message.step) {
            self.replies.lock().unwrap().push_back(wire::reply_to(&message));
        }
        self.sent.lock().unwrap().push(message);
        Ok(())
    }

    async fn receive(&self, _: Vec<u16>, _: u64) -> Result<Reply, BoxError> {
        let next = self.replies.lock().unwrap().pop_front();
        match next {
            Some(reply) if self.unreadable == Some(reply.step) => self.break_now(),
            Some(reply) => Ok(reply),
            None => pending().await,
        }
    }
}

fn look(packs: &[u16], level: u8) -> BTreeMap<u16, Vec<u8>> {
    packs.iter().map(|&pack| (pack, vec![level, pack as u8])).collect()
}

fn cue(packs: &[u16]) -> BTreeMap<u16, BTreeMap<u16, u8>> {
    packs.iter().map(|&pack| (pack, BTreeMap::from([(0, NEW)]))).collect()
}

fn messages(packs: &[u16], batch: u64, step: Step, level: u8) -> BTreeMap<u16, Message> {
    let to_entry = |(pack, levels)| (pack, Message { pack, batch, step, levels });
    look(packs, level).into_iter().map(to_entry).collect()
}

/// Runs a cue on a link that breaks, which has to reach the caller and close the rig.
fn run_until_broken(packs: &[u16], last_batch: u64, wires: &Wires) {
    let mut rig = Rig::new(&look(packs, OLD), last_batch, &TIMING).unwrap();
    match catch_unwind(AssertUnwindSafe(|| block_on(rig.run(&cue(packs), wires)))) {
        Ok(result) => assert!(!wires.panics && matches!(result, Err(stet::Error::Call(_)))),
        Err(_) => assert!(wires.panics),
    }
    assert!(rig.look().is_err());
}

#[test]
fn a_break_in_receive_leaves_every_pack_with_the_same_ending() {
    let packs = [1, 2, 3];
    let cases = [(Step::Prepare, Step::RollBack, OLD), (Step::Commit, Step::Commit, NEW)];
    for last_batch in LAST_BATCHES {
        for (step, ending, level) in cases {
            for panics in [false, true] {
                let wires = Wires { unreadable: Some(step), panics, ..Wires::default() };
                run_until_broken(&packs, last_batch, &wires);
                assert_eq!(wires.last_messages(), messages(&packs, last_batch + 1, ending, level));
            }
        }
    }
}

#[test]
fn dozens_of_unreachable_packs_do_not_stop_the_rollback_of_the_rest() {
    let packs: Vec<u16> = (0..96).collect();
    let reachable: Vec<u16> = (0..24).chain(72..96).collect();
    for last_batch in LAST_BATCHES {
        for panics in [false, true] {
            let wires = Wires { unreachable: 24..72, panics, ..Wires::default() };
            run_until_broken(&packs, last_batch, &wires);
            let rollbacks = messages(&reachable, last_batch + 1, Step::RollBack, OLD);
            assert_eq!(wires.last_messages(), rollbacks);
        }
    }
}

#[test]
fn a_dropped_call_sends_one_ending_and_the_rig_remembers_that_one() {
    let packs = [1, 2, 3];
    let cases = [(Step::Prepare, Step::RollBack, OLD), (Step::Commit, Step::Commit, NEW)];
    for (step, ending, level) in cases {
        let mut rig = Rig::new(&look(&packs, OLD), 41, &TIMING).unwrap();
        let wires = Wires { unanswered: Some(step), ..Wires::default() };
        let has_begun = || wires.sent.lock().unwrap().iter().any(|message| message.step == step);
        {
            let cue = cue(&packs);
            let mut call = pin!(rig.run(&cue, &wires));
            block_on(poll_fn(|context| {
                assert!(call.as_mut().poll(context).is_pending());
                if has_begun() {
                    Poll::Ready(())
                } else {
                    Poll::Pending
                }
            }));
        }

        assert_eq!(wires.sent.lock().unwrap().len(), 2 * packs.len());
        assert_eq!(wires.last_messages(), messages(&packs, 42, ending, level));
        assert_eq!((rig.look().unwrap(), rig.last_batch().unwrap()), (look(&packs, level), 42));
    }
}

#[test]
fn the_largest_rig_commits_a_cue_for_all_of_its_packs() {
    let packs: Vec<u16> = (0..=u16::MAX).collect();
    let mut rig = Rig::new(&look(&packs, OLD), 0, &TIMING).unwrap();
    let wires = Wires::default();
    let report = block_on(rig.run(&cue(&packs), &wires)).unwrap();
    assert_eq!(report.decision, Decision::Committed);
    assert!(report.outcomes == packs.iter().map(|&pack| (pack, Outcome::Committed)).collect());
    assert!(wires.last_messages() == messages(&packs, 1, Step::Commit, NEW));
}

#[test]
fn a_quiet_link_gets_its_messages_repeated() {
    let wait = Micros::from_millis(500);
    let timing = Timing { prepare: wait, confirm: LONG, resend: Micros::from_millis(10) };
    let mut rig = Rig::new(&look(&[1], OLD), 0, &timing).unwrap();
    let wires = Wires { unanswered: Some(Step::Prepare), ..Wires::default() };
    block_on(rig.run(&cue(&[1]), &wires)).unwrap();
    let sent = wires.sent.lock().unwrap();
    let prepares = sent.iter().filter(|message| message.step == Step::Prepare).count();
    assert!((2..=50).contains(&prepares), "{prepares} prepares");
}

#[test]
fn the_shortest_resend_does_not_drown_the_answers_of_healthy_packs() {
    let packs: Vec<u16> = (0..1000).collect();
    let wait = Micros::from_secs(2);
    let timing = Timing { prepare: wait, confirm: wait, resend: Micros(1) };
    let mut rig = Rig::new(&look(&packs, OLD), 0, &timing).unwrap();
    let wires = Wires::default();
    for _ in 0..3 {
        let report = block_on(rig.run(&cue(&packs), &wires)).unwrap();
        let committed = report.outcomes.values().filter(|&outcome| *outcome == Outcome::Committed);
        assert_eq!(committed.count(), packs.len());
    }
}
