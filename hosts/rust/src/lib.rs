//! A small console that reaches its packs over UDP, and simulated packs for it to talk to.

pub mod link;
pub mod pack;
pub mod wire;
