//! A simulated dimmer pack on the loopback address. `State::obey` is what a real one has to do.

use crate::wire;
use std::io;
use std::net::{SocketAddr, UdpSocket};
use std::sync::{Arc, Mutex};
use stet_dimmer::{Message, Step};

#[derive(Default)]
struct State {
    id: u16,
    levels: Vec<u8>,
    is_eager: bool,
    is_mute: bool,
    is_dead: bool,
    /// The newest batch that the pack has heard of, and whether it has been told how that ended.
    progress: (u64, bool),
}

impl State {
    /// Returns false for a message that's for another pack or has been overtaken. It gets no reply.
    fn obey(&mut self, message: &Message) -> bool {
        let is_final = message.step != Step::Prepare;
        if message.pack != self.id || (message.batch, is_final) < self.progress {
            return false;
        }
        self.progress = (message.batch, is_final);
        if is_final || self.is_eager {
            self.levels.clone_from(&message.levels);
        }
        true
    }
}

pub struct Pack {
    pub address: SocketAddr,
    state: Arc<Mutex<State>>,
}

impl Pack {
    /// An eager pack shows new levels as soon as it has prepared them.
    pub fn start(id: u16, levels: Vec<u8>, is_eager: bool) -> io::Result<Self> {
        let socket = UdpSocket::bind("127.0.0.1:0")?;
        let state = Arc::new(Mutex::new(State { id, levels, is_eager, ..State::default() }));
        wire::listen(&socket, &state, |state, socket, bytes, console| {
            let Some(message) = wire::decode_message(bytes) else { return };
            let mut state = state.lock().unwrap();
            if !state.is_dead && state.obey(&message) && !state.is_mute {
                let _ = socket.send_to(&wire::encode_reply(wire::reply_to(&message)), console);
            }
        })?;
        Ok(Self { address: socket.local_addr()?, state })
    }

    pub fn levels(&self) -> Vec<u8> {
        self.state.lock().unwrap().levels.clone()
    }

    pub fn has_finished(&self, batch: u64) -> bool {
        self.state.lock().unwrap().progress >= (batch, true)
    }

    /// A mute pack still obeys, but never replies.
    pub fn set_mute(&self, is_mute: bool) {
        self.state.lock().unwrap().is_mute = is_mute;
    }

    /// A dead pack hears and says nothing.
    pub fn set_dead(&self, is_dead: bool) {
        self.state.lock().unwrap().is_dead = is_dead;
    }
}

#[cfg(test)]
mod tests {
    use super::*;
    use Step::{Commit, Prepare, RollBack};

    /// The loopback address hardly ever reorders or loses a datagram, so no other test gets here.
    #[test]
    fn a_pack_follows_the_three_rules_whatever_order_messages_come_in() {
        // A message's batch, step and level, whether it's answered, and then what an eager pack
        // and a patient one show.
        let script = [
            (7, Prepare, 70, true, [70, 0]),
            (7, Prepare, 70, true, [70, 0]),
            (6, Commit, 60, false, [70, 0]),
            (7, RollBack, 1, true, [1, 1]),
            (7, Prepare, 70, false, [1, 1]),
            (7, RollBack, 1, true, [1, 1]),
            (9, Commit, 90, true, [90, 90]),
            (9, Prepare, 90, false, [90, 90]),
            (8, RollBack, 1, false, [90, 90]),
            (10, Prepare, 100, true, [100, 90]),
        ];
        let dark = |is_eager| State { id: 1, levels: vec![0], is_eager, ..State::default() };
        let mut packs = [true, false].map(dark);
        for (batch, step, level, is_answered, shown) in script {
            let message = Message { pack: 1, batch, step, levels: vec![level] };
            for (pack, shown) in packs.iter_mut().zip(shown) {
                assert_eq!(pack.obey(&message), is_answered, "{message:?}");
                assert_eq!(pack.levels, [shown], "{message:?}");
            }
        }
    }
}
