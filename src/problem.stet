// Why a request was refused. A number is a section's.
pub type Problem = bad_feed(Int) | bad_source(Int)

pub Problem is Shown {
  fn text(self) -> Text {
    match self {
      :bad_feed(section) => "section {section} must be fed by a source or an earlier section"
      :bad_source(section) => "the source of section {section} needs a voltage and an impedance"
    }
  }
}
