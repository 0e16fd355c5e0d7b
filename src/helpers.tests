// Builds the values that the tests of several modules need.
import ./chain { StageRun }
import ./forms { Forms, Span }
import ./spellings { Spelling }
import ./tap { Recording }

// The run of a stage that wrote these bytes and exited.
pub fn wrote(bytes: [u8], is_complete: Bool = true, code: Int = 0) -> StageRun {
  StageRun { output: Recording { bytes, is_complete }, errors: [], ending: :exited(code) }
}

// The run of one that had written just these bytes when the time ran out.
pub fn stalled_after(bytes: [u8]) -> StageRun {
  StageRun { ..wrote(bytes, is_complete: false), ending: :timed_out }
}

// The forms of a pipeline whose stages write in these spellings.
pub fn forms_of(all: [Spelling]) -> Forms {
  Forms {
    spans: List.filled_by(all.size, at => Span { first: at + 1, last: at + 1, form: all[at].form }),
  }
}
