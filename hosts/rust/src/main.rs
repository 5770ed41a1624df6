//! Runs a show on three simulated packs. One of them misses a cue, and later dies. The show goes on
//! without it, and it's brought back once it has been repaired.

use console::{link::UdpLink, pack::Pack};
use std::{collections::BTreeMap, error::Error, net::UdpSocket};
use stet_dimmer::stet::{block_on, Micros};
use stet_dimmer::{Rig, Timing};

fn main() -> Result<(), Box<dyn Error>> {
    let mut packs = BTreeMap::new();
    for id in 1..=3 {
        packs.insert(id, Pack::start(id, vec![0, 0], id == 1)?);
    }
    let addresses = packs.iter().map(|(&id, pack)| (id, pack.address)).collect();
    let link = UdpLink::new(UdpSocket::bind("127.0.0.1:0")?, addresses)?;

    let look = packs.iter().map(|(&id, pack)| (id, pack.levels())).collect();
    let timing = Timing {
        prepare: Micros::from_millis(500),
        confirm: Micros::from_millis(500),
        resend: Micros::from_millis(20),
    };
    let mut rig = Rig::new(&look, 0, &timing)?;

    let set_all = |rig: &mut Rig, channel, level| -> Result<(), Box<dyn Error>> {
        let cue = packs.keys().map(|&id| (id, BTreeMap::from([(channel, level)]))).collect();
        let report = block_on(rig.run(&cue, &link))?;

        println!("batch {}: {:?}", report.batch, report.decision);
        for (id, outcome) in report.outcomes {
            let skipped = if report.skipped.contains(&id) { " (skipped)" } else { "" };
            println!("  pack {id}: {outcome:?}{skipped}, showing {:?}", packs[&id].levels());
        }
        for id in report.newly_aside {
            println!("  pack {id} is now aside");
        }
        Ok(())
    };

    rig.set_miss_limit(Some(2))?;
    for (channel, level, is_mute) in [(0, 128, false), (1, 255, true), (1, 255, false)] {
        packs[&3].set_mute(is_mute);
        set_all(&mut rig, channel, level)?;
    }

    // The library never retries a cue. An operator who knew could call `set_aside` at once.
    println!("pack 3 dies");
    packs[&3].set_dead(true);
    for _ in 0..3 {
        set_all(&mut rig, 0, 0)?;
    }
    println!("aside: {:?}, in doubt: {:?}", rig.aside()?, rig.in_doubt()?);

    println!("pack 3 is repaired");
    packs[&3].set_dead(false);
    let report = block_on(rig.catch_up(&rig.aside()?, &link))?;
    println!("batch {}: catch-up", report.batch);
    for (id, outcome) in report.outcomes {
        println!("  pack {id}: {outcome:?}, showing {:?}", packs[&id].levels());
    }
    println!("aside: {:?}, in doubt: {:?}", rig.aside()?, rig.in_doubt()?);

    set_all(&mut rig, 1, 64)
}
