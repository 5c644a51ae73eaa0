// Why a request was refused. Each number is a section's, except in `stray_customer`.
pub type Problem =
  | no_such_section(Int)
  // It's fed by itself, by a later section or by one that isn't there.
  | bad_feed(Int)
  // Its source has no voltage or no impedance.
  | bad_source(Int)
  // A curve of its device is empty, out of order or out of range.
  | bad_curve(Int)
  // A delay is negative, or a dead time or reclaim time is zero.
  | bad_delay(Int)
  | two_devices(Int)
  // The customer with this number is on a section that isn't there.
  | stray_customer(Int)
  | already_faulted(Int)
  | no_fault(Int)
  // The clock would go backward, or past its end.
  | bad_span

pub Problem is Shown {
  fn text(self) -> Text {
    match self {
      :no_such_section(section) => "there's no section {section}"
      :bad_feed(section) => "section {section} must be fed by a source or an earlier section"
      :bad_source(section) => "the source of section {section} needs a voltage and an impedance"
      :bad_curve(section) => "a curve on section {section} is empty, out of order or out of range"
      :bad_delay(section) => "a delay on section {section} is too short"
      :two_devices(section) => "section {section} has more than one device"
      :stray_customer(customer) => "customer {customer} is on a section that isn't there"
      :already_faulted(section) => "section {section} already has a fault"
      :no_fault(section) => "section {section} has no fault"
      :bad_span => "the clock can't go backward, or past its end"
    }
  }
}

// Says what's wrong, in English.
export fn Problem.message(self) -> Text { @text() }
