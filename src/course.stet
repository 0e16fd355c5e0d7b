// The runs of the whole pipeline. Each after the first is only made if nothing has been found.
import ./bad_bytes { BadByte }
import ./chain { StageRun }
import ./given { Name }
import ./order { Order }
import ./samples { Sample }
import ./trace { Trace }
import ./words { LostWord }

pub table Course | order: Order | description: Str {
  first          | :tag_first   | "through the pipeline"
  start          | :name_first  | "that start their fields"
  long           | :tag_first   | "through a long run"
}

pub fn Course.names(self, given: [Name]) -> List<Sample> {
  if self is :long { samples.for_long_run() } else { samples.names(given) }
}

// One such run: what went in, what each stage did, and what became of the names.
pub data Traced {
  course: Course,
  given: List<Name>,
  input: List<u8>,
  runs: List<StageRun>,
  trace: Trace,
  // These two are empty until cards.stet has looked for them.
  bad_bytes: List<BadByte> = [],
  lost_words: List<LostWord> = [],
}
