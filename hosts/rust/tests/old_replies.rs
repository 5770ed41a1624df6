//! Replies that nobody asked for, on the sample link. These have a file of their own, so that the
//! other tests don't compete with them for the machine.

use console::{link::UdpLink, pack::Pack, wire};
use std::collections::BTreeMap;
use std::future::{poll_fn, Future};
use std::net::UdpSocket;
use std::pin::pin;
use std::task::Poll;
use std::thread;
use std::time::{Duration, Instant};
use stet_dimmer::stet::{block_on, Micros};
use stet_dimmer::{Decision, Link, Message, Outcome, Reply, Rig, Step, Timing};

const STEPS: [Step; 3] = [Step::Prepare, Step::Commit, Step::RollBack];

fn new_socket() -> UdpSocket {
    UdpSocket::bind("127.0.0.1:0").unwrap()
}

#[test]
fn a_pack_that_repeats_an_old_reply_all_through_a_pause_does_not_abort_the_next_cue() {
    let healthy = [0, 1, 2].map(|id| (id, Pack::start(id, vec![0; 12], false).unwrap()));
    let (socket, faulty) = (new_socket(), new_socket());
    faulty.connect(socket.local_addr().unwrap()).unwrap();
    let mut addresses = BTreeMap::from([(3, faulty.local_addr().unwrap())]);
    addresses.extend(healthy.iter().map(|(id, pack)| (*id, pack.address)));
    let link = UdpLink::new(socket, addresses).unwrap();

    let [prepare, confirm, resend] = [50, 200, 10].map(Micros::from_millis);
    let look = (0..4).map(|id| (id, vec![0; 12])).collect();
    let mut rig = Rig::new(&look, 1, &Timing { prepare, confirm, resend }).unwrap();
    rig.set_miss_limit(Some(2)).unwrap();
    rig.set_aside(&[3].into()).unwrap();

    // That's 40,000 a second for six seconds.
    let old_reply = wire::encode_reply(Reply { pack: 3, batch: 1, step: Step::Commit });
    let start = Instant::now();
    for ms in 1..=6000 {
        for _ in 0..40 {
            faulty.send(&old_reply).unwrap();
        }
        thread::sleep(Duration::from_millis(ms).saturating_sub(start.elapsed()));
    }

    let cue = (0..3).map(|id| (id, BTreeMap::from([(0, 9)]))).collect();
    let report = block_on(rig.run(&cue, &link)).unwrap();
    assert_eq!((report.batch, report.decision), (2, Decision::Committed));
    assert_eq!(report.outcomes, (0..3).map(|id| (id, Outcome::Committed)).collect());
}

/// Returns a reply that the link has ready, without waiting for one.
fn take_reply(link: &UdpLink) -> Option<Reply> {
    let mut receive = pin!(link.receive(vec![], 0));
    match block_on(poll_fn(|context| Poll::Ready(receive.as_mut().poll(context)))) {
        Poll::Ready(reply) => Some(reply.unwrap()),
        Poll::Pending => None,
    }
}

/// Three packs answer some rounds that nobody reads, and then batch 7's `step`. Each says that
/// answer twice, at position `at` among every other thing that it could say.
fn check_backlog(unread_rounds: u64, step: Step, at: usize) {
    let (socket, packs) = (new_socket(), [0, 1, 2].map(|id| (id, new_socket())));
    let console = socket.local_addr().unwrap();
    let addresses = packs.iter().map(|(id, pack)| (*id, pack.local_addr().unwrap())).collect();
    let link = UdpLink::new(socket, addresses).unwrap();
    let ask = |pack, batch, step| {
        link.send(Message { pack, batch, step, levels: vec![] }).unwrap();
        Reply { pack, batch, step }
    };

    for batch in 1..=unread_rounds {
        for (id, pack) in &packs {
            pack.send_to(&wire::encode_reply(ask(*id, batch, Step::Commit)), console).unwrap();
        }
        thread::sleep(Duration::from_millis(1));
    }

    let mut unheard = Vec::new();
    for (id, pack) in &packs {
        let answer = ask(*id, 7, step);
        let mut replies: Vec<_> = [0, 1, 6, 7, 8, u64::MAX]
            .into_iter()
            .flat_map(|batch| STEPS.map(|step| Reply { pack: *id, batch, step }))
            .filter(|reply| *reply != answer)
            .collect();
        replies.splice(at..at, [answer; 2]);
        for reply in replies {
            pack.send_to(&wire::encode_reply(reply), console).unwrap();
        }
        unheard.push(answer);
    }

    let (start, mut others) = (Instant::now(), Vec::new());
    while !unheard.is_empty() {
        assert!(start.elapsed() < Duration::from_secs(10), "{unheard:?} never came");
        thread::sleep(Duration::from_millis(1));
        while let Some(reply) = take_reply(&link) {
            match unheard.iter().position(|answer| *answer == reply) {
                Some(found) => _ = unheard.remove(found),
                None => others.push(reply),
            }
        }
    }
    for (id, _) in &packs {
        let count = others.iter().filter(|reply| reply.pack == *id).count();
        assert!(count <= 1, "the link kept {count} other replies of pack {id}");
    }
}

#[test]
fn whatever_packs_say_the_link_keeps_each_answer_and_at_most_one_other_reply_of_each() {
    for unread_rounds in [0, 1, 6] {
        for step in STEPS {
            for at in [0, 9, 17] {
                check_backlog(unread_rounds, step, at);
            }
        }
    }
}
