// Why a request was refused. Each number is a section's, except in `stray_customer`.
pub type Problem =
  | no_such_section(Int)
  // It's fed by itself, by a later section or by one that isn't there.
  | bad_feed(Int)
  // Its source has no voltage or no impedance.
  | bad_source(Int)
  // A curve of its device is empty, out of order or out of range.
  | bad_curve(Int)
  // A delay is negative, or a dead time or reclaim time is zero.
  | bad_delay(Int)
  | two_devices(Int)
  // The customer with this number is on a section that isn't there.
  | stray_customer(Int)
  | already_faulted(Int)
  | no_fault(Int)
  | no_device(Int)
  | already_open(Int)
  | already_closed(Int)
  // Its device has tripped, and can't be worked until it has opened.
  | still_clearing(Int)
  // Its fuse has to be replaced, and can't just be closed.
  | fuse_is_blown(Int)
  | no_blown_fuse(Int)
  // The clock would go backward, or past its end.
  | bad_span
  // It has a fuse, a relay or no device, so there's nothing to block or unblock.
  | no_recloser(Int)
  | already_blocked(Int)
  | not_blocked(Int)
  // The resistance or the reactance of its phases is negative.
  | negative_impedance(Int)
  // Its earth return is so negative that the resistance or the reactance of its Z0 is too.
  | negative_z0(Int)
  // It's fed by a source, and its earth return leaves it a Z0 of zero.
  | source_without_z0(Int)
  | negative_fault_resistance(Int)

pub Problem is Shown {
  fn text(self) -> Text {
    match self {
      :no_such_section(section) => "there's no section {section}"
      :bad_feed(section) => "section {section} must be fed by a source or an earlier section"
      :bad_source(section) => "the source of section {section} needs a voltage and an impedance"
      :bad_curve(section) => "a curve on section {section} is empty, out of order or out of range"
      :bad_delay(section) => "a delay on section {section} is too short"
      :two_devices(section) => "section {section} has more than one device"
      :stray_customer(customer) => "customer {customer} is on a section that isn't there"
      :already_faulted(section) => "section {section} already has a fault"
      :no_fault(section) => "section {section} has no fault"
      :no_device(section) => "section {section} has no device"
      :already_open(section) => "the device on section {section} is already open"
      :already_closed(section) => "the device on section {section} is already closed"
      :still_clearing(section) => "the device on section {section} is still clearing a fault"
      :fuse_is_blown(section) => "the fuse on section {section} has to be replaced"
      :no_blown_fuse(section) => "section {section} has no blown fuse"
      :bad_span => "the clock can't go backward, or past its end"
      :no_recloser(section) => "section {section} has no recloser"
      :already_blocked(section) => "the recloser on section {section} is already blocked"
      :not_blocked(section) => "the recloser on section {section} isn't blocked"
      :negative_impedance(section) => "section {section} has a negative phase impedance"
      :negative_z0(section) => "the earth return of section {section} makes its Z0 negative"
      :source_without_z0(section) => "the source of section {section} needs a Z0 that isn't zero"
      :negative_fault_resistance(section) =>
        "a fault on section {section} can't have a negative resistance"
    }
  }
}

// Says what's wrong, in English.
export fn Problem.message(self) -> Text { @text() }
