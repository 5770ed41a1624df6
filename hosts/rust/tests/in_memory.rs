//! The crate on a link with no network, where every message can be checked.

use console::wire;
use std::collections::{BTreeMap, BTreeSet, VecDeque};
use std::future::{pending, poll_fn, Future};
use std::ops::Range;
use std::panic::{catch_unwind, AssertUnwindSafe};
use std::pin::pin;
use std::sync::atomic::{AtomicUsize, Ordering};
use std::sync::Mutex;
use std::task::Poll;
use std::thread;
use std::time::Duration;
use stet_dimmer::stet::{self, block_on, BoxError, Micros};
use stet_dimmer::{
    CatchUpOutcome, Decision, Link, Message, Outcome, Refusal, Reply, Rig, Step, Timing,
};

/// So long that nothing is late or repeated, even on a busy machine.
const LONG: Micros = Micros::from_secs(100);
const TIMING: Timing = Timing { prepare: LONG, confirm: LONG, resend: LONG };
const LAST_BATCHES: [u64; 4] = [0, 41, 1 << 32, u64::MAX - 1];
const OLD: u8 = 3;
const NEW: u8 = 9;

/// Packs that answer at once, unless one of the options says otherwise.
#[derive(Default)]
struct Wires {
    sent: Mutex<Vec<Message>>,
    replies: Mutex<VecDeque<Reply>>,
    unanswered: Option<Step>,
    /// These packs never answer.
    dead: Range<u16>,
    /// Sending to these packs breaks.
    unreachable: Range<u16>,
    /// Receiving a reply with this step breaks.
    unreadable: Option<Step>,
    /// A break is a panic, rather than an error.
    panics: bool,
}

impl Wires {
    fn break_now<T>(&self) -> Result<T, BoxError> {
        if self.panics {
            panic!("the link broke");
        }
        Err("the link broke".into())
    }

    /// Runs a call until it has sent this step and read every reply, and then drops it.
    fn drop_in(&self, step: Step, call: impl Future) {
        let mut call = pin!(call);
        block_on(poll_fn(|context| {
            assert!(call.as_mut().poll(context).is_pending());
            let has_begun = self.sent.lock().unwrap().iter().any(|message| message.step == step);
            if has_begun && self.replies.lock().unwrap().is_empty() {
                Poll::Ready(())
            } else {
                Poll::Pending
            }
        }));
    }

    fn last_messages(&self) -> BTreeMap<u16, Message> {
        self.sent.lock().unwrap().iter().map(|message| (message.pack, message.clone())).collect()
    }
}

impl Link for Wires {
    fn send(&self, message: Message) -> Result<(), BoxError> {
        if self.unreachable.contains(&message.pack) {
            return self.break_now();
        }
        if self.unanswered != Some(message.step) && !self.dead.contains(&message.pack) {
            self.replies.lock().unwrap().push_back(wire::reply_to(&message));
        }
        self.sent.lock().unwrap().push(message);
        Ok(())
    }

    async fn receive(&self, _: Vec<u16>, _: u64) -> Result<Reply, BoxError> {
        let next = self.replies.lock().unwrap().pop_front();
        match next {
            Some(reply) if self.unreadable == Some(reply.step) => self.break_now(),
            Some(reply) => Ok(reply),
            None => pending().await,
        }
    }
}

fn look(packs: &[u16], level: u8) -> BTreeMap<u16, Vec<u8>> {
    packs.iter().map(|&pack| (pack, vec![level, pack as u8])).collect()
}

fn cue(packs: &[u16]) -> BTreeMap<u16, BTreeMap<u16, u8>> {
    packs.iter().map(|&pack| (pack, BTreeMap::from([(0, NEW)]))).collect()
}

fn messages(packs: &[u16], batch: u64, step: Step, level: u8) -> BTreeMap<u16, Message> {
    let to_entry = |(pack, levels)| (pack, Message { pack, batch, step, levels });
    look(packs, level).into_iter().map(to_entry).collect()
}

/// Runs a cue on a link that breaks, which has to reach the caller and close the rig.
fn run_until_broken(packs: &[u16], last_batch: u64, wires: &Wires) {
    let mut rig = Rig::new(&look(packs, OLD), last_batch, &TIMING).unwrap();
    match catch_unwind(AssertUnwindSafe(|| block_on(rig.run(&cue(packs), wires)))) {
        Ok(result) => assert!(!wires.panics && matches!(result, Err(stet::Error::Call(_)))),
        Err(_) => assert!(wires.panics),
    }
    assert!(rig.look().is_err());
}

#[test]
fn a_break_in_receive_leaves_every_pack_with_the_same_ending() {
    let packs = [1, 2, 3];
    let cases = [(Step::Prepare, Step::RollBack, OLD), (Step::Commit, Step::Commit, NEW)];
    for last_batch in LAST_BATCHES {
        for (step, ending, level) in cases {
            for panics in [false, true] {
                let wires = Wires { unreadable: Some(step), panics, ..Wires::default() };
                run_until_broken(&packs, last_batch, &wires);
                assert_eq!(wires.last_messages(), messages(&packs, last_batch + 1, ending, level));
            }
        }
    }
}

#[test]
fn dozens_of_unreachable_packs_do_not_stop_the_rollback_of_the_rest() {
    let packs: Vec<u16> = (0..96).collect();
    let reachable: Vec<u16> = (0..24).chain(72..96).collect();
    for last_batch in LAST_BATCHES {
        for panics in [false, true] {
            let wires = Wires { unreachable: 24..72, panics, ..Wires::default() };
            run_until_broken(&packs, last_batch, &wires);
            let rollbacks = messages(&reachable, last_batch + 1, Step::RollBack, OLD);
            assert_eq!(wires.last_messages(), rollbacks);
        }
    }
}

#[test]
fn a_dropped_call_sends_one_ending_and_the_rig_remembers_that_one() {
    let packs = [1, 2, 3];
    let cases = [(Step::Prepare, Step::RollBack, OLD), (Step::Commit, Step::Commit, NEW)];
    for (step, ending, level) in cases {
        let mut rig = Rig::new(&look(&packs, OLD), 41, &TIMING).unwrap();
        let wires = Wires { unanswered: Some(step), ..Wires::default() };
        wires.drop_in(step, rig.run(&cue(&packs), &wires));

        assert_eq!(wires.sent.lock().unwrap().len(), 2 * packs.len());
        assert_eq!(wires.last_messages(), messages(&packs, 42, ending, level));
        assert_eq!((rig.look().unwrap(), rig.last_batch().unwrap()), (look(&packs, level), 42));
        assert_eq!(rig.in_doubt().unwrap(), packs.into());
    }
}

#[test]
fn the_largest_rig_commits_a_cue_for_all_of_its_packs() {
    let packs: Vec<u16> = (0..=u16::MAX).collect();
    let mut rig = Rig::new(&look(&packs, OLD), 0, &TIMING).unwrap();
    let wires = Wires::default();
    let report = block_on(rig.run(&cue(&packs), &wires)).unwrap();
    assert_eq!(report.decision, Decision::Committed);
    assert!(report.outcomes == packs.iter().map(|&pack| (pack, Outcome::Committed)).collect());
    assert!(wires.last_messages() == messages(&packs, 1, Step::Commit, NEW));
}

#[test]
fn a_quiet_link_gets_its_messages_repeated() {
    let wait = Micros::from_millis(500);
    let timing = Timing { prepare: wait, confirm: LONG, resend: Micros::from_millis(10) };
    let mut rig = Rig::new(&look(&[1], OLD), 0, &timing).unwrap();
    let wires = Wires { unanswered: Some(Step::Prepare), ..Wires::default() };
    block_on(rig.run(&cue(&[1]), &wires)).unwrap();
    let sent = wires.sent.lock().unwrap();
    let prepares = sent.iter().filter(|message| message.step == Step::Prepare).count();
    assert!((2..=50).contains(&prepares), "{prepares} prepares");
}

#[test]
fn the_shortest_resend_does_not_drown_the_answers_of_healthy_packs() {
    let packs: Vec<u16> = (0..1000).collect();
    let wait = Micros::from_secs(2);
    let timing = Timing { prepare: wait, confirm: wait, resend: Micros(1) };
    let mut rig = Rig::new(&look(&packs, OLD), 0, &timing).unwrap();
    let wires = Wires::default();
    for _ in 0..3 {
        let report = block_on(rig.run(&cue(&packs), &wires)).unwrap();
        let committed = report.outcomes.values().filter(|&outcome| *outcome == Outcome::Committed);
        assert_eq!(committed.count(), packs.len());
    }
}

/// Has packs 1, 2 and 3, with pack 3 aside and a limit of one miss.
fn rig_with_one_aside(timing: &Timing) -> Rig {
    let mut rig = Rig::new(&look(&[1, 2, 3], OLD), 0, timing).unwrap();
    rig.set_miss_limit(Some(1)).unwrap();
    rig.set_aside(&[3].into()).unwrap();
    rig
}

/// The packs that are aside, and those that are in doubt.
fn standing(rig: &Rig) -> (BTreeSet<u16>, BTreeSet<u16>) {
    (rig.aside().unwrap(), rig.in_doubt().unwrap())
}

#[test]
fn a_dropped_cue_raises_doubt_and_sets_a_pack_aside_only_once_it_has_finished_preparing() {
    let soon = Timing { prepare: Micros::from_millis(500), ..TIMING };
    let cases = [
        (TIMING, Step::Prepare, vec![3], vec![1, 2, 3]),
        (soon, Step::RollBack, vec![2, 3], vec![2, 3]),
    ];
    for (timing, step, aside, in_doubt) in cases {
        let mut rig = rig_with_one_aside(&timing);
        let wires = Wires { dead: 2..3, ..Wires::default() };
        wires.drop_in(step, rig.run(&cue(&[1, 2, 3]), &wires));
        assert_eq!(wires.last_messages(), messages(&[1, 2], 1, Step::RollBack, OLD));
        assert_eq!(standing(&rig), (BTreeSet::from_iter(aside), BTreeSet::from_iter(in_doubt)));
        assert_eq!(rig.look().unwrap(), look(&[1, 2, 3], OLD));
    }
}

#[test]
fn a_cue_that_is_left_unpolled_past_its_deadline_and_then_dropped_sets_no_pack_aside() {
    let mut rig = rig_with_one_aside(&Timing { prepare: Micros::from_millis(500), ..TIMING });
    let (wires, cue) = (Wires { dead: 2..3, ..Wires::default() }, cue(&[1, 2]));
    {
        let mut call = pin!(rig.run(&cue, &wires));
        // This only drops a borrow, so the call lives on until the end of the block.
        wires.drop_in(Step::Prepare, call.as_mut());
        thread::sleep(Duration::from_millis(600));
    }
    assert_eq!(standing(&rig), ([3].into(), [1, 2].into()));
}

#[test]
fn a_dropped_catch_up_still_brings_back_the_pack_that_confirmed_it() {
    let mut rig = rig_with_one_aside(&TIMING);
    let wires = Wires { dead: 2..3, ..Wires::default() };
    wires.drop_in(Step::RollBack, rig.catch_up(&[2, 3].into(), &wires));
    assert_eq!(wires.last_messages(), messages(&[2, 3], 1, Step::RollBack, OLD));
    assert_eq!(standing(&rig), ([].into(), [2].into()));
}

#[test]
fn a_broken_cue_sends_nothing_to_a_pack_that_is_aside() {
    let cases = [(Step::Prepare, Step::RollBack, OLD), (Step::Commit, Step::Commit, NEW)];
    for (step, ending, level) in cases {
        let mut rig = rig_with_one_aside(&TIMING);
        let wires = Wires { unreadable: Some(step), ..Wires::default() };
        assert!(block_on(rig.run(&cue(&[1, 2, 3]), &wires)).is_err());
        assert_eq!(wires.last_messages(), messages(&[1, 2], 1, ending, level));
    }
}

#[test]
fn a_broken_catch_up_still_reaches_its_other_packs_and_closes_the_rig() {
    let mut rig = rig_with_one_aside(&TIMING);
    let wires = Wires { unreachable: 1..2, ..Wires::default() };
    assert!(block_on(rig.catch_up(&[1, 3].into(), &wires)).is_err());
    assert_eq!(wires.last_messages(), messages(&[3], 1, Step::RollBack, OLD));
    assert!(rig.aside().is_err());
}

/// Each send takes 150 ms, and just the third one breaks.
#[derive(Default)]
struct SlowWires {
    wires: Wires,
    sends: AtomicUsize,
}

impl Link for SlowWires {
    fn send(&self, message: Message) -> Result<(), BoxError> {
        if self.sends.fetch_add(1, Ordering::Relaxed) == 2 {
            return self.wires.break_now();
        }
        thread::sleep(Duration::from_millis(150));
        self.wires.send(message)
    }

    async fn receive(&self, known_packs: Vec<u16>, newest_batch: u64) -> Result<Reply, BoxError> {
        self.wires.receive(known_packs, newest_batch).await
    }
}

#[test]
fn a_break_after_the_deadline_still_sends_each_pack_its_last_message() {
    let [prepare, confirm, resend] = [50, 200, 10].map(Micros::from_millis);
    let dark = (0..3).map(|pack| (pack, vec![0; 12])).collect();
    let mut rig = Rig::new(&dark, 0, &Timing { prepare, confirm, resend }).unwrap();
    let link = SlowWires::default();
    let result = block_on(rig.catch_up(&[0, 1, 2].into(), &link));
    assert!(matches!(result, Err(stet::Error::Call(_))) && rig.look().is_err());

    let rollback = |pack| Message { pack, batch: 1, step: Step::RollBack, levels: vec![0; 12] };
    let mut sent = link.wires.sent.into_inner().unwrap();
    sent[2..].sort();
    assert_eq!(sent, [0, 1, 0, 1, 2].map(rollback));
}

#[test]
fn an_unknown_pack_or_a_limit_of_zero_is_refused_and_changes_nothing() {
    let mut rig = rig_with_one_aside(&TIMING);
    let wires = Wires::default();
    let is_refused = |error| matches!(error, stet::Error::Failed(Refusal::UnknownPack(9)));
    assert!(rig.set_aside(&[2, 9].into()).is_err_and(is_refused));
    assert!(block_on(rig.catch_up(&[3, 9].into(), &wires)).is_err_and(is_refused));
    assert!(rig.set_miss_limit(Some(0)).is_err());
    assert_eq!(standing(&rig), ([3].into(), [].into()));
    assert!(rig.last_batch().unwrap() == 0 && wires.last_messages().is_empty());
}

#[test]
fn the_largest_rig_is_set_aside_and_caught_up_whole() {
    let packs: Vec<u16> = (0..=u16::MAX).collect();
    let all = BTreeSet::from_iter(0..=u16::MAX);
    let mut rig = Rig::new(&look(&packs, OLD), 0, &TIMING).unwrap();
    let wires = Wires::default();
    rig.set_aside(&all).unwrap();
    let report = block_on(rig.run(&cue(&packs), &wires)).unwrap();
    assert!(report.decision == Decision::Committed && report.skipped == all);
    assert!(wires.last_messages().is_empty() && rig.in_doubt().unwrap() == all);

    let report = block_on(rig.catch_up(&all, &wires)).unwrap();
    assert!(report.outcomes == all.iter().map(|&pack| (pack, CatchUpOutcome::CaughtUp)).collect());
    assert!(wires.last_messages() == messages(&packs, 2, Step::RollBack, NEW));
    assert!(standing(&rig) == ([].into(), [].into()));
}

/// Every pack has confirmed `OLD` as batch 1, and "changes only" is on.
fn settled_rig(packs: &[u16]) -> Rig {
    let mut rig = Rig::new(&look(packs, OLD), 0, &TIMING).unwrap();
    block_on(rig.catch_up(&packs.iter().copied().collect(), &Wires::default())).unwrap();
    rig.set_changes_only(true).unwrap();
    rig
}

/// Names every channel of every pack, but only changes those in `moved`.
fn whole_look(packs: &[u16], moved: &[u16]) -> BTreeMap<u16, BTreeMap<u16, u8>> {
    let levels = look(packs, OLD).into_iter().chain(look(moved, NEW));
    levels.map(|(pack, levels)| (pack, (0..).zip(levels).collect())).collect()
}

#[test]
fn moving_one_channel_takes_two_messages_even_on_the_largest_rig() {
    for last_pack in [47, u16::MAX] {
        let packs: Vec<u16> = (0..=last_pack).collect();
        let mut rig = settled_rig(&packs);
        let wires = Wires { dead: 0..7, ..Wires::default() };
        let mut report = block_on(rig.run(&whole_look(&packs, &[7]), &wires)).unwrap();
        assert_eq!(report.decision, Decision::Committed);
        assert_eq!(report.outcomes.remove(&7), Some(Outcome::Committed));
        assert!(report.outcomes.into_values().eq(vec![Outcome::Unchanged; packs.len() - 1]));
        assert_eq!(wires.sent.lock().unwrap().len(), 2);
        assert_eq!(wires.last_messages(), messages(&[7], 2, Step::Commit, NEW));
    }
}

#[test]
fn neither_a_drop_nor_a_break_sends_anything_to_a_pack_that_is_left_alone() {
    let (packs, moved) = ([1, 2, 3], [1, 3]);
    let cases = [(Step::Prepare, Step::RollBack, OLD), (Step::Commit, Step::Commit, NEW)];
    for (step, ending, level) in cases {
        let mut rig = settled_rig(&packs);
        let wires = Wires { unanswered: Some(step), ..Wires::default() };
        wires.drop_in(step, rig.run(&whole_look(&packs, &moved), &wires));
        assert_eq!(wires.last_messages(), messages(&moved, 2, ending, level));
        assert_eq!(rig.in_doubt().unwrap(), moved.into());

        let mut rig = settled_rig(&packs);
        let wires = Wires { unreadable: Some(step), ..Wires::default() };
        assert!(block_on(rig.run(&whole_look(&packs, &moved), &wires)).is_err());
        assert_eq!(wires.last_messages(), messages(&moved, 2, ending, level));
    }
}

#[test]
fn the_first_cue_after_a_broken_link_reaches_every_pack_with_changes_only() {
    let packs = [1, 2, 3];
    run_until_broken(&packs, 0, &Wires { unreadable: Some(Step::Commit), ..Wires::default() });

    // The packs were left at `NEW`, which the new rig can't know.
    let mut rig = Rig::new(&look(&packs, OLD), 1, &TIMING).unwrap();
    rig.set_changes_only(true).unwrap();
    let wires = Wires::default();
    block_on(rig.run(&whole_look(&packs, &[]), &wires)).unwrap();
    assert_eq!(wires.last_messages(), messages(&packs, 2, Step::Commit, OLD));
}
