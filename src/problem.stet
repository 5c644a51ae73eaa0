// Why a request was refused. A number is a section's.
pub type Problem = bad_feed(Int) | bad_source(Int) | bad_curve(Int) | bad_delay(Int)

pub Problem is Shown {
  fn text(self) -> Text {
    match self {
      :bad_feed(section) => "section {section} must be fed by a source or an earlier section"
      :bad_source(section) => "the source of section {section} needs a voltage and an impedance"
      :bad_curve(section) => "a curve on section {section} is empty, out of order or out of range"
      :bad_delay(section) => "a delay on section {section} is too short"
    }
  }
}
