# Which Breaker Trips First
A library for a C trainer that plays electrical faults against relays, fuses and reclosers. SPEC.md has the brief, and NOTES.md has the rules.
