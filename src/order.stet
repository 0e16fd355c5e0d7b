// Whether a name comes after its tag or before it, and how a trace judges it in each case.
import ./blame
import ./findings { Finding }
import ./pipes { Condition, Pipe }
import ./reading { Source }
import ./samples { Sample }
import ./starts

pub type Order = tag_first | name_first

pub spec fn Order.is_intact_in(self, bytes: [u8], name: Sample) -> Bool {
  match self {
    :tag_first => pipes.is_intact_in(bytes, name)
    :name_first => starts.is_intact_in(bytes, name)
  }
}

pub spec fn Order.is_changed_between(self, input: [u8], output: [u8], name: Sample) -> Bool {
  match self {
    :tag_first => blame.is_changed_between(input, output, name)
    :name_first => starts.is_intact_in(input, name) and starts.is_changed_in(output, name)
  }
}

pub spec fn Order.is_shown_by(self, found: Finding, input: Source, output: Source) -> Bool {
  match self {
    :tag_first => blame.is_shown_by(found, input, output)
    :name_first => starts.is_shown_by(found, input, output)
  }
}

pub fn Order.condition(self, pipe: Pipe, name: Sample) -> Condition {
  claim (result is :intact) == @is_intact_in(pipe.text, name)

  match self {
    :tag_first => pipe.condition(name)
    :name_first => starts.condition(pipe, name)
  }
}

pub fn Order.find_change(self, input: Pipe, output: Pipe, name: Sample) -> Finding? {
  claim if result is some(found) {
    found.sample == name
      and @is_changed_between(input.text, output.text, name)
      and @is_shown_by(found, input.source(), output.source())
  }

  claim if output.is_complete and @is_changed_between(input.text, output.text, name) {
    result is not none
  }

  match self {
    :tag_first => blame.find(input, output, name)
    :name_first => starts.find(input, output, name)
  }
}

// Whether the name entered a stage changed, and left it intact.
pub fn Order.is_restored(self, input: Pipe, output: Pipe, name: Sample) -> Bool {
  match self {
    :tag_first => blame.is_restored(input, output, name)
    :name_first => starts.is_restored(input, output, name)
  }
}

// Whether a name that seems intact in this pipe may still have bytes that were added after it.
pub fn Order.may_hide_additions(self, pipe: Pipe, name: Sample) -> Bool {
  match self {
    :tag_first => not pipe.marks(name).are_in_place()
    :name_first => false  // They would come between it and its tag.
  }
}
