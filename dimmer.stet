// Changes the levels of many dimmer packs at once, on all of them or on none.
