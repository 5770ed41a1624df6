//! What only shows across the boundary with Rust, in real time and on real sockets.

use console::{link::UdpLink, pack::Pack, wire};
use std::collections::{BTreeMap, BTreeSet};
use std::future::{poll_fn, Future};
use std::net::{SocketAddr, UdpSocket};
use std::pin::pin;
use std::sync::Mutex;
use std::task::Poll;
use std::thread;
use std::time::{Duration, Instant};
use stet_dimmer::stet::{self, block_on, BoxError, Micros};
use stet_dimmer::{Decision, Link, Message, Outcome, Refusal, Reply, Report, Rig, Step, Timing};

/// Long enough that a healthy pack is never late, even on a busy machine.
const TIMING: Timing = Timing {
    prepare: Micros::from_secs(2),
    confirm: Micros::from_secs(2),
    resend: Micros::from_millis(50),
};
const CHANNELS: u16 = 512;
const LAST_BATCH: u64 = 6;

struct Theater {
    packs: BTreeMap<u16, Pack>,
    console: SocketAddr,
    link: UdpLink,
}

/// Starts some dark packs, of which the even ones are eager.
fn start(count: u16) -> (Theater, Rig) {
    let packs: BTreeMap<_, _> =
        (0..count).map(|id| (id, Pack::start(id, all_at(0), id % 2 == 0).unwrap())).collect();
    let look = packs.keys().map(|&id| (id, all_at(0))).collect();
    let addresses = packs.iter().map(|(&id, pack)| (id, pack.address)).collect();
    let socket = UdpSocket::bind("127.0.0.1:0").unwrap();
    let console = socket.local_addr().unwrap();
    let link = UdpLink::new(socket, addresses).unwrap();
    (Theater { packs, console, link }, Rig::new(&look, LAST_BATCH, &TIMING).unwrap())
}

fn all_at(level: u8) -> Vec<u8> {
    vec![level; CHANNELS.into()]
}

impl Theater {
    fn cue(&self, level: u8) -> BTreeMap<u16, BTreeMap<u16, u8>> {
        let settings: BTreeMap<_, _> = (0..CHANNELS).map(|channel| (channel, level)).collect();
        self.packs.keys().map(|&id| (id, settings.clone())).collect()
    }
}

fn wait_until(condition: impl Fn() -> bool) {
    let start = Instant::now();
    while !condition() {
        assert!(start.elapsed() < Duration::from_secs(10), "it never happened");
        thread::sleep(Duration::from_millis(1));
    }
}

#[test]
fn eight_dozen_full_packs_follow_every_cue() {
    let (theater, mut rig) = start(96);
    for level in [255, 0, 1, 128] {
        let report = block_on(rig.run(&theater.cue(level), &theater.link)).unwrap();
        assert_eq!(report.outcomes, (0..96).map(|id| (id, Outcome::Committed)).collect());
        assert!(theater.packs.values().all(|pack| pack.levels() == all_at(level)));
    }
}

/// Hands the library these replies before any other, as a link that drops nothing might.
struct Strays<'a>(&'a UdpLink, Mutex<Vec<Reply>>);

impl Link for Strays<'_> {
    fn send(&self, message: Message) -> Result<(), BoxError> {
        self.0.send(message)
    }

    async fn receive(&self, known_packs: Vec<u16>, newest_batch: u64) -> Result<Reply, BoxError> {
        let stray = self.1.lock().unwrap().pop();
        match stray {
            Some(reply) => Ok(reply),
            None => self.0.receive(known_packs, newest_batch).await,
        }
    }
}

#[test]
fn stray_replies_neither_end_the_call_nor_speak_for_a_mute_pack() {
    let (theater, mut rig) = start(3);
    theater.packs[&2].set_mute(true);
    let strays = [(2, 0), (2, 6), (2, 8), (2, u64::MAX), (3, 7), (u16::MAX, 7)]
        .map(|(pack, batch)| Reply { pack, batch, step: Step::Prepare });

    // The sample link drops all of these datagrams, so they only show that it carries on. It's
    // `Strays` that gets the bad numbers as far as the library.
    let stranger = UdpSocket::bind("127.0.0.1:0").unwrap();
    stranger.send_to(b"noise", theater.console).unwrap();
    for reply in strays {
        stranger.send_to(&wire::encode_reply(reply), theater.console).unwrap();
    }
    let link = Strays(&theater.link, Mutex::new(strays.into()));

    let report = block_on(rig.run(&theater.cue(9), &link)).unwrap();
    assert!(link.1.lock().unwrap().is_empty());
    assert_eq!(report.batch, 7);
    assert_eq!(report.decision, Decision::Aborted { missed: BTreeSet::from([2]) });
    let outcomes: Vec<_> = report.outcomes.into_values().collect();
    assert_eq!(outcomes, [Outcome::RolledBack, Outcome::RolledBack, Outcome::Uncertain]);
    assert!(theater.packs.values().all(|pack| pack.levels() == all_at(0)));
}

#[test]
fn a_stranger_cannot_confirm_the_rollback_of_a_mute_pack() {
    let (theater, mut rig) = start(2);
    theater.packs[&1].set_mute(true);
    let stranger = UdpSocket::bind("127.0.0.1:0").unwrap();
    let report = thread::scope(|scope| {
        scope.spawn(|| {
            wait_until(|| theater.packs[&1].has_finished(LAST_BATCH + 1));
            let reply = Reply { pack: 1, batch: LAST_BATCH + 1, step: Step::RollBack };
            stranger.send_to(&wire::encode_reply(reply), theater.console).unwrap();
        });
        block_on(rig.run(&theater.cue(9), &theater.link)).unwrap()
    });
    assert_eq!(report.outcomes[&1], Outcome::Uncertain);
}

#[test]
fn a_pack_does_not_answer_for_one_that_was_given_its_address() {
    let (theater, mut rig) = start(2);
    let addresses = [0, 1].map(|id| (id, theater.packs[&0].address)).into();
    let link = UdpLink::new(UdpSocket::bind("127.0.0.1:0").unwrap(), addresses).unwrap();
    let report = block_on(rig.run(&theater.cue(9), &link)).unwrap();
    assert_eq!(report.outcomes, [(0, Outcome::RolledBack), (1, Outcome::Uncertain)].into());
    assert!(theater.packs.values().all(|pack| pack.levels() == all_at(0)));
}

/// Runs a cue with pack `id` listed at the address of pack `wiring[id]`. All the while, another
/// device confirms every step for every pack. It may be listed too, as a pack outside the cue.
fn run_miswired(wiring: [u16; 3], is_impostor_listed: bool) -> (Theater, Report) {
    let (theater, mut rig) = start(3);
    let impostor = UdpSocket::bind("127.0.0.1:0").unwrap();
    let mut addresses: BTreeMap<_, _> =
        (0..).zip(wiring).map(|(id, other)| (id, theater.packs[&other].address)).collect();
    if is_impostor_listed {
        addresses.insert(3, impostor.local_addr().unwrap());
    }
    let socket = UdpSocket::bind("127.0.0.1:0").unwrap();
    let console = socket.local_addr().unwrap();
    let link = UdpLink::new(socket, addresses).unwrap();

    let report = thread::scope(|scope| {
        let call = scope.spawn(|| block_on(rig.run(&theater.cue(9), &link)).unwrap());
        while !call.is_finished() {
            for step in [Step::Prepare, Step::Commit, Step::RollBack] {
                for pack in 0..3 {
                    let reply = Reply { pack, batch: LAST_BATCH + 1, step };
                    impostor.send_to(&wire::encode_reply(reply), console).unwrap();
                }
            }
            thread::sleep(Duration::from_millis(50));
        }
        call.join().unwrap()
    });
    (theater, report)
}

#[test]
fn however_packs_are_wired_an_outcome_is_the_word_of_that_very_pack() {
    let check = |wiring: [u16; 3], is_impostor_listed| {
        let (theater, report) = run_miswired(wiring, is_impostor_listed);
        let (confirmed, level) =
            if wiring == [0, 1, 2] { (Outcome::Committed, 9) } else { (Outcome::RolledBack, 0) };
        for (id, other) in (0..).zip(wiring) {
            let outcome = if id == other { confirmed } else { Outcome::Uncertain };
            assert_eq!(report.outcomes[&id], outcome, "pack {id} of {wiring:?}");
            assert_eq!(theater.packs[&id].levels(), all_at(level), "pack {id} of {wiring:?}");
        }
    };
    // Nearly every case waits out both deadlines, so they run side by side.
    thread::scope(|scope| {
        for case in 0..27 {
            for is_impostor_listed in [false, true] {
                scope.spawn(move || check([case / 9, case / 3 % 3, case % 3], is_impostor_listed));
            }
        }
    });
}

/// Always has this reply ready, so the library never gets to wait.
struct Flood(Reply);

impl Link for Flood {
    fn send(&self, _: Message) -> Result<(), BoxError> {
        Ok(())
    }

    async fn receive(&self, _: Vec<u16>, _: u64) -> Result<Reply, BoxError> {
        Ok(self.0)
    }
}

#[test]
fn an_endless_flood_of_stray_replies_still_meets_the_deadlines() {
    let wait = Micros::from_millis(100);
    let timing = Timing { prepare: wait, confirm: wait, ..TIMING };
    let mut rig = Rig::new(&BTreeMap::from([(1, vec![0])]), LAST_BATCH, &timing).unwrap();
    for (pack, batch) in [(1, LAST_BATCH), (2, LAST_BATCH)] {
        let flood = Flood(Reply { pack, batch, step: Step::RollBack });
        let start = Instant::now();
        let report = block_on(rig.run(&BTreeMap::from([(1, BTreeMap::new())]), &flood)).unwrap();
        assert_eq!(report.outcomes[&1], Outcome::Uncertain);
        assert!(start.elapsed() < Duration::from_secs(5));
    }
}

#[test]
fn dropping_the_call_rolls_back_and_leaves_the_rig_usable() {
    let (theater, mut rig) = start(2);
    theater.packs[&1].set_mute(true);
    let cue = theater.cue(9);
    {
        let mut call = pin!(rig.run(&cue, &theater.link));
        assert!(block_on(poll_fn(|context| Poll::Ready(call.as_mut().poll(context)))).is_pending());
        wait_until(|| theater.packs[&0].levels() == all_at(9));
    }
    wait_until(|| theater.packs[&0].levels() == all_at(0));

    theater.packs[&1].set_mute(false);
    let report = block_on(rig.run(&cue, &theater.link)).unwrap();
    assert_eq!((report.batch, report.decision), (8, Decision::Committed));
}

/// Passes messages on, but returns an error for pack 1 at one step.
struct Breaks<'a>(&'a UdpLink, Step);

impl Link for Breaks<'_> {
    fn send(&self, message: Message) -> Result<(), BoxError> {
        if (message.pack, message.step) == (1, self.1) {
            return Err("no route".into());
        }
        self.0.send(message)
    }

    async fn receive(&self, known_packs: Vec<u16>, newest_batch: u64) -> Result<Reply, BoxError> {
        self.0.receive(known_packs, newest_batch).await
    }
}

#[test]
fn an_error_from_the_link_does_not_leave_the_other_packs_split() {
    for (step, level) in [(Step::Prepare, 0), (Step::Commit, 9)] {
        let (theater, mut rig) = start(4);
        let result = block_on(rig.run(&theater.cue(9), &Breaks(&theater.link, step)));
        assert!(matches!(result, Err(stet::Error::Call(error)) if error.handles_closed));
        for pack in [0, 2, 3] {
            wait_until(|| theater.packs[&pack].has_finished(LAST_BATCH + 1));
            assert_eq!(theater.packs[&pack].levels(), all_at(level));
        }
    }
}

#[test]
fn a_bad_cue_or_timing_is_refused() {
    let (theater, mut rig) = start(1);
    let cue = BTreeMap::from([(0, BTreeMap::from([(CHANNELS, 1)]))]);
    let refusal = Refusal::UnknownChannel { pack: 0, channel: CHANNELS };
    let result = block_on(rig.run(&cue, &theater.link));
    assert!(matches!(result, Err(stet::Error::Failed(why)) if why == refusal));
    for bad in [-1, 0, (1 << 60) + 1, i64::MAX].map(Micros) {
        assert!(Rig::new(&BTreeMap::new(), 0, &Timing { prepare: bad, ..TIMING }).is_err());
        assert!(Rig::new(&BTreeMap::new(), 0, &Timing { confirm: bad, ..TIMING }).is_err());
        assert!(Rig::new(&BTreeMap::new(), 0, &Timing { resend: bad, ..TIMING }).is_err());
    }
}

#[test]
fn the_longest_timing_is_as_good_as_forever() {
    let (theater, rig) = start(2);
    let forever = Micros(1 << 60);
    let timing = Timing { prepare: forever, confirm: forever, resend: forever };
    let mut rig = Rig::new(&rig.look().unwrap(), 0, &timing).unwrap();
    let report = block_on(rig.run(&theater.cue(9), &theater.link)).unwrap();
    assert_eq!(report.decision, Decision::Committed);
}
