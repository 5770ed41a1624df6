//! A datagram is a pack (2 bytes), a batch number (8) and a step (1), in big-endian order. In a
//! message, the levels follow.

use std::{io, net::SocketAddr, net::UdpSocket, sync::Arc, thread, time::Duration};
use stet_dimmer::{Message, Reply, Step};

pub fn encode_reply(reply: Reply) -> Vec<u8> {
    let step = match reply.step {
        Step::Prepare => b'P',
        Step::Commit => b'C',
        Step::RollBack => b'R',
    };
    [&reply.pack.to_be_bytes()[..], &reply.batch.to_be_bytes(), &[step]].concat()
}

pub fn encode_message(message: &Message) -> Vec<u8> {
    [&encode_reply(reply_to(message))[..], &message.levels].concat()
}

pub fn decode_message(bytes: &[u8]) -> Option<Message> {
    let (pack, rest) = bytes.split_first_chunk()?;
    let (batch, rest) = rest.split_first_chunk()?;
    let (step, levels) = rest.split_first()?;
    let step = match step {
        b'P' => Step::Prepare,
        b'C' => Step::Commit,
        b'R' => Step::RollBack,
        _ => return None,
    };
    let (pack, batch) = (u16::from_be_bytes(*pack), u64::from_be_bytes(*batch));
    Some(Message { pack, batch, step, levels: levels.to_vec() })
}

pub fn decode_reply(bytes: &[u8]) -> Option<Reply> {
    decode_message(bytes).filter(|message| message.levels.is_empty()).as_ref().map(reply_to)
}

pub fn reply_to(message: &Message) -> Reply {
    Reply { pack: message.pack, batch: message.batch, step: message.step }
}

/// Passes each datagram to `handle` on a new thread, until the owner of `state` drops it. The
/// socket has to be a blocking one, or the thread spins.
pub fn listen<T: Send + Sync + 'static>(
    socket: &UdpSocket,
    state: &Arc<T>,
    handle: impl Fn(&T, &UdpSocket, &[u8], SocketAddr) + Send + 'static,
) -> io::Result<()> {
    // A strong pointer would keep the state alive, and so the thread and its port, for good. With a
    // weak one, the thread finds that the owner has gone when its next read ends or times out.
    let state = Arc::downgrade(state);
    let socket = socket.try_clone()?;
    socket.set_read_timeout(Some(Duration::from_millis(100)))?;
    thread::spawn(move || {
        let mut buffer = vec![0; 65_536];
        while state.strong_count() > 0 {
            let Ok((size, sender)) = socket.recv_from(&mut buffer) else { continue };
            if let Some(state) = state.upgrade() {
                handle(&state, &socket, &buffer[..size], sender);
            }
        }
    });
    Ok(())
}
