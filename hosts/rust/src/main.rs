//! Runs three cues on three simulated packs. One pack stops answering during the second cue.

use console::{link::UdpLink, pack::Pack};
use std::{collections::BTreeMap, error::Error, net::UdpSocket};
use stet_dimmer::stet::{block_on, Micros};
use stet_dimmer::{Rig, Timing};

fn main() -> Result<(), Box<dyn Error>> {
    let mut packs = BTreeMap::new();
    for id in 1..=3 {
        packs.insert(id, Pack::start(id, vec![0, 0], id == 1)?);
    }
    let addresses = packs.iter().map(|(&id, pack)| (id, pack.address)).collect();
    let link = UdpLink::new(UdpSocket::bind("127.0.0.1:0")?, addresses)?;

    let look = packs.iter().map(|(&id, pack)| (id, pack.levels())).collect();
    let timing = Timing {
        prepare: Micros::from_millis(500),
        confirm: Micros::from_millis(500),
        resend: Micros::from_millis(20),
    };
    let mut rig = Rig::new(&look, 0, &timing)?;

    for (channel, level, is_mute) in [(0, 128, false), (1, 255, true), (1, 255, false)] {
        packs[&3].set_mute(is_mute);
        let cue = packs.keys().map(|&id| (id, BTreeMap::from([(channel, level)]))).collect();
        let report = block_on(rig.run(&cue, &link))?;

        println!("batch {}: {:?}", report.batch, report.decision);
        for (id, outcome) in report.outcomes {
            println!("  pack {id}: {outcome:?}, showing {:?}", packs[&id].levels());
        }
    }
    Ok(())
}
