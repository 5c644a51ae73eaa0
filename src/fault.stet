// A balanced three-phase fault, at the far end of a section.
pub data Fault { resistance_milliohms: u32 }
