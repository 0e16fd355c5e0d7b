// A finding says that a stage damaged a sample, and has the bytes that show it. The limits in
// package.stet let only blame.stet and starts.stet make one.
import ./damage { Damage }
import ./forms { Form }
import ./pipes { Pipe, holds }
import ./reading { Source }
import ./samples { Sample }

// Some of a pipe's own bytes, and the offset where they start.
pub data Excerpt { at: Size, bytes: List<u8>, form: Form = :utf_8 }

// The excerpt is in the pipe's own bytes, at the offset that it gives.
pub spec fn Excerpt.is_in(self, pipe: Source) -> Bool {
  @form == pipe.form and holds(pipe.bytes, @at, @bytes)
}

// It's the bytes that read as the part of the pipe's text from `start` to `end`.
pub spec fn Excerpt.spells(self, pipe: Source, start: Int, end: Int) -> Bool {
  @is_in(pipe) and @at == pipe.offset(start) and @at + @bytes.size == pipe.offset(end)
}

pub fn Excerpt.of(pipe: Pipe, start: Size, end: Size) -> Excerpt {
  claim result.spells(pipe.source(), start, end)

  at = pipe.own_offset(start)
  Excerpt { at, bytes: pipe.own_bytes()[at..pipe.own_offset(end)], form: pipe.form }
}

pub type Finding {
  pub readonly sample: Sample,
  pub readonly before: Excerpt,
  pub readonly after: Excerpt,
  // The bytes that follow `after`, which show where a cut was made.
  pub readonly context: List<u8>,
  pub readonly damage: Damage,
}

pub fn Finding.new(
  take sample: Sample,
  take before: Excerpt,
  take after: Excerpt,
  take context: List<u8>,
  take damage: Damage,
) -> Finding {
  Finding { sample, before, after, context, damage }
}
