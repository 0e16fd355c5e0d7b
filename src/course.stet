// The runs of the whole pipeline. Each after the first is only made if nothing has been found.
import ./chain { StageRun }
import ./samples { Sample }
import ./trace { Trace }

pub table Course | description: Str {
  first          | "through the pipeline"
  long           | "through a long run"
}

pub fn Course.names(self) -> List<Sample> {
  if self is :long { samples.for_long_run() } else { samples.names() }
}

// One such run: what went in, what each stage did, and what became of the names.
pub data Traced { course: Course, input: List<u8>, runs: List<StageRun>, trace: Trace }
