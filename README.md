# dimmer
A library for a lighting console in Rust. It changes the levels of many dimmer packs at once, on all of them or on none.
