// Plays electrical faults against the relays, fuses and reclosers of a branching network.

pub module
