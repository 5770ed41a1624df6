//! Replies that nobody asked for, on the sample link. These have a file of their own, so that the
//! other tests don't compete with them for the machine.

use console::{link::UdpLink, pack::Pack, wire};
use std::collections::BTreeMap;
use std::net::UdpSocket;
use std::thread;
use std::time::{Duration, Instant};
use stet_dimmer::stet::{block_on, Micros};
use stet_dimmer::{Decision, Outcome, Reply, Rig, Step, Timing};

fn new_socket() -> UdpSocket {
    UdpSocket::bind("127.0.0.1:0").unwrap()
}

#[test]
fn a_pack_that_repeats_an_old_reply_all_through_a_pause_does_not_abort_the_next_cue() {
    let healthy = [0, 1, 2].map(|id| (id, Pack::start(id, vec![0; 12], false).unwrap()));
    let (socket, faulty) = (new_socket(), new_socket());
    faulty.connect(socket.local_addr().unwrap()).unwrap();
    let mut addresses = BTreeMap::from([(3, faulty.local_addr().unwrap())]);
    addresses.extend(healthy.iter().map(|(id, pack)| (*id, pack.address)));
    let link = UdpLink::new(socket, addresses).unwrap();

    let [prepare, confirm, resend] = [50, 200, 10].map(Micros::from_millis);
    let look = (0..4).map(|id| (id, vec![0; 12])).collect();
    let mut rig = Rig::new(&look, 1, &Timing { prepare, confirm, resend }).unwrap();
    rig.set_miss_limit(Some(2)).unwrap();
    rig.set_aside(&[3].into()).unwrap();

    // That's 40,000 a second for six seconds.
    let old_reply = wire::encode_reply(Reply { pack: 3, batch: 1, step: Step::Commit });
    let start = Instant::now();
    for ms in 1..=6000 {
        for _ in 0..40 {
            faulty.send(&old_reply).unwrap();
        }
        thread::sleep(Duration::from_millis(ms).saturating_sub(start.elapsed()));
    }

    let cue = (0..3).map(|id| (id, BTreeMap::from([(0, 9)]))).collect();
    let report = block_on(rig.run(&cue, &link)).unwrap();
    assert_eq!((report.batch, report.decision), (2, Decision::Committed));
    assert_eq!(report.outcomes, (0..3).map(|id| (id, Outcome::Committed)).collect());
}
