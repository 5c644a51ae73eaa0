// Plays electrical faults against the relays, fuses and reclosers of a branching network.

// A panic would end the trainer, so every index and sum has to be proved.
must only panic explicitly

import ./src/network { Network, Section }
import ./src/problem { Problem }

// One lesson's network, and all that has happened to it.
pub type Simulation { network: Network }

export fn Simulation.new(sections: [Section]) -> Simulation fails Problem {
  Simulation { network: Network.new(sections) }
}
