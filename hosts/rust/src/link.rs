//! The library's `Link`, over UDP. With an async runtime, a task would read the socket.

use crate::wire;
use std::collections::BTreeMap;
use std::future::poll_fn;
use std::io;
use std::net::{SocketAddr, UdpSocket};
use std::sync::{Arc, Mutex};
use std::task::{Poll, Waker};
use stet_dimmer::{stet::BoxError, Link, Message, Reply};

/// Decides which replies the library gets to see. A link of your own needs the same three rules.
#[derive(Default)]
struct Inbox {
    /// The answer to the last message that each pack was sent, and where it has to come from.
    awaited: BTreeMap<u16, (Reply, SocketAddr)>,
    /// The answers that have come, and that the library hasn't read yet.
    answers: BTreeMap<u16, Reply>,
    waker: Option<Waker>,
}

impl Inbox {
    /// This has to come before the message is sent, or a quick answer could be dropped.
    fn await_answer(&mut self, message: &Message, address: SocketAddr) {
        self.awaited.insert(message.pack, (wire::reply_to(message), address));
    }

    fn offer(&mut self, reply: Reply, sender: SocketAddr) {
        let Some(&(answer, address)) = self.awaited.get(&reply.pack) else { return };

        // 1. It has to come from the pack that it names, since the library takes it as that pack's
        //    word.
        if !is_same(sender, address) {
            return;
        }

        // 2. It has to answer that pack's last message, or an old reply could replace the answer.
        if reply != answer {
            return;
        }

        // 3. Only one is kept for each pack. Nothing reads the link between calls, so a faulty pack
        //    could otherwise pile up more replies than the next cue has time to read.
        self.awaited.remove(&reply.pack);
        self.answers.insert(reply.pack, reply);
        if let Some(waker) = self.waker.take() {
            waker.wake();
        }
    }

    fn take(&mut self) -> Option<Reply> {
        self.answers.pop_first().map(|(_, reply)| reply)
    }
}

/// A socket that speaks both IPv4 and IPv6 gives an IPv4 sender's address in IPv6's form.
fn is_same(a: SocketAddr, b: SocketAddr) -> bool {
    a.ip().to_canonical() == b.ip().to_canonical() && a.port() == b.port()
}

/// It holds its port for up to 100 ms after it's dropped.
pub struct UdpLink {
    socket: UdpSocket,
    addresses: BTreeMap<u16, SocketAddr>,
    inbox: Arc<Mutex<Inbox>>,
}

impl UdpLink {
    /// Each pack has to reply from the address that it's listed at. The socket has to be a blocking
    /// one, or the link uses a whole core.
    pub fn new(socket: UdpSocket, addresses: BTreeMap<u16, SocketAddr>) -> io::Result<Self> {
        let inbox = Arc::new(Mutex::new(Inbox::default()));
        wire::listen(&socket, &inbox, |inbox, _, bytes, sender| {
            if let Some(reply) = wire::decode_reply(bytes) {
                inbox.lock().unwrap().offer(reply, sender);
            }
        })?;
        Ok(Self { socket, addresses, inbox })
    }
}

impl Link for UdpLink {
    fn send(&self, message: Message) -> Result<(), BoxError> {
        // A message that can't be sent is a lost one, and the report shows what came of that.
        if let Some(&address) = self.addresses.get(&message.pack) {
            self.inbox.lock().unwrap().await_answer(&message, address);
            let _ = self.socket.send_to(&wire::encode_message(&message), address);
        }
        Ok(())
    }

    async fn receive(&self, _known_packs: Vec<u16>, _newest_batch: u64) -> Result<Reply, BoxError> {
        poll_fn(|context| {
            let mut inbox = self.inbox.lock().unwrap();
            inbox.waker = Some(context.waker().clone());
            inbox.take().map_or(Poll::Pending, |reply| Poll::Ready(Ok(reply)))
        })
        .await
    }
}

#[cfg(test)]
mod tests {
    use super::*;
    use stet_dimmer::Step;

    const ANSWER: Reply = Reply { pack: 2, batch: 7, step: Step::Prepare };

    fn at(port: u16) -> SocketAddr {
        SocketAddr::from(([127, 0, 0, 1], port))
    }

    /// Pack 2 is at port 2, and has been sent batch 7's prepare.
    fn waiting_inbox() -> Inbox {
        let mut inbox = Inbox::default();
        let message = Message { pack: 2, batch: 7, step: Step::Prepare, levels: vec![] };
        inbox.await_answer(&message, at(2));
        inbox
    }

    #[test]
    fn an_answer_is_kept_once_and_only_from_the_pack_itself() {
        let mut inbox = waiting_inbox();
        inbox.offer(ANSWER, at(9));
        assert_eq!(inbox.take(), None);
        for kept in [Some(ANSWER), None] {
            inbox.offer(ANSWER, at(2));
            assert_eq!(inbox.take(), kept);
        }
    }

    #[test]
    fn anything_else_is_dropped_even_from_the_pack_itself() {
        let mut inbox = waiting_inbox();
        let batches = [0, 6, 8, u64::MAX].map(|batch| Reply { batch, ..ANSWER });
        let packs = [3, u16::MAX].map(|pack| Reply { pack, ..ANSWER });
        let steps = [Step::Commit, Step::RollBack].map(|step| Reply { step, ..ANSWER });
        for stray in [&batches[..], &packs, &steps].concat() {
            inbox.offer(stray, at(2));
            assert_eq!(inbox.take(), None, "{stray:?}");
        }
        inbox.offer(ANSWER, at(2));
        assert_eq!(inbox.take(), Some(ANSWER));
    }
}
