//! The library's `Link`, over UDP. With an async runtime, a task would read the socket.

use crate::wire;
use std::collections::BTreeMap;
use std::future::poll_fn;
use std::io;
use std::net::{SocketAddr, UdpSocket};
use std::sync::{Arc, Mutex};
use std::task::{Poll, Waker};
use stet_dimmer::{stet::BoxError, Link, Message, Reply};

/// Nothing reads the link between calls, so it keeps only answers, and at most one for each pack.
/// Otherwise a faulty pack could pile up more replies than the next cue has time to read.
#[derive(Default)]
struct Inbox {
    /// The answer to the last message that each pack was sent, until it comes.
    awaited: BTreeMap<u16, Reply>,
    answers: BTreeMap<u16, Reply>,
    waker: Option<Waker>,
}

pub struct UdpLink {
    socket: UdpSocket,
    addresses: BTreeMap<u16, SocketAddr>,
    inbox: Arc<Mutex<Inbox>>,
}

impl UdpLink {
    /// Each pack has to reply from the address that it's listed at.
    pub fn new(socket: UdpSocket, addresses: BTreeMap<u16, SocketAddr>) -> io::Result<Self> {
        let inbox = Arc::new(Mutex::new(Inbox::default()));
        let (owner, shared) = (Arc::downgrade(&inbox), Arc::downgrade(&inbox));
        let is_wanted = move || owner.strong_count() > 0;
        let senders = addresses.clone();
        wire::listen(&socket, is_wanted, move |_, bytes, sender| {
            let (Some(reply), Some(inbox)) = (wire::decode_reply(bytes), shared.upgrade()) else {
                return;
            };
            // The library takes a reply as the word of the pack that it names.
            if !senders.get(&reply.pack).is_some_and(|&address| is_same(address, sender)) {
                return;
            }
            let mut inbox = inbox.lock().unwrap();
            if inbox.awaited.get(&reply.pack) != Some(&reply) {
                return;
            }
            inbox.awaited.remove(&reply.pack);
            inbox.answers.insert(reply.pack, reply);
            if let Some(waker) = inbox.waker.take() {
                waker.wake();
            }
        })?;
        Ok(Self { socket, addresses, inbox })
    }
}

/// A socket that speaks both IPv4 and IPv6 gives an IPv4 sender's address in IPv6's form.
fn is_same(a: SocketAddr, b: SocketAddr) -> bool {
    a.ip().to_canonical() == b.ip().to_canonical() && a.port() == b.port()
}

impl Link for UdpLink {
    fn send(&self, message: Message) -> Result<(), BoxError> {
        // A message that can't be sent is a lost one, and the report shows what came of that.
        if let Some(address) = self.addresses.get(&message.pack) {
            self.inbox.lock().unwrap().awaited.insert(message.pack, wire::reply_to(&message));
            let _ = self.socket.send_to(&wire::encode_message(&message), address);
        }
        Ok(())
    }

    async fn receive(&self, _known_packs: Vec<u16>, _newest_batch: u64) -> Result<Reply, BoxError> {
        poll_fn(|context| {
            let mut inbox = self.inbox.lock().unwrap();
            inbox.waker = Some(context.waker().clone());
            inbox.answers.pop_first().map_or(Poll::Pending, |(_, reply)| Poll::Ready(Ok(reply)))
        })
        .await
    }
}
