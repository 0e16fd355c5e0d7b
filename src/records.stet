// Builds the first stage's input from samples.
import system
import ./order { Order }
import ./samples { Sample }
import ./tags

// Text that the user chose. A tag in it would be taken for one of ours.
pub type Header = Text where not may_form_tag(it), "can't contain ZQ and four digits"
pub type Template = Header where it.contains(`{name}`), `has to contain {name}`

fn may_form_tag(text: Str, field: Str = tags.end_mark) -> Bool {
  tags.find_tag(text.replace(`{id}`, "0000").replace(`{name}`, field)) is not none
}

pub data Layout { header: Header?, record: Template }

// Whether the name has a tag in it, or makes one with what's next to it in a record. The hyphen
// stands for its own tag, which is on one side of it.
pub fn Layout.may_form_tag_with(self, name: Str) -> Bool {
  may_form_tag(@record, "-{name}") or may_form_tag(@record, "{name}-")
}

// The sample's exact bytes are there, right next to its tag.
pub spec fn is_sent_in(bytes: [u8], sample: Sample, order: Order) -> Bool {
  tag = tags.tag(sample.number).bytes
  bytes.contains(
    if order is :tag_first { tag + sample.text.bytes } else { sample.text.bytes + tag }
  )
}

// Each sample goes in two records. In the first an end mark follows it. In the second it ends its
// field as a real name does, since some stages harm only a field's last character.
// With the name first, the tag shows where it ends, and the two fields are the same.
pub fn Layout.render(self, all: [Sample], order: Order = :tag_first) -> List<u8> {
  claim every sample in all { is_sent_in(result, sample, order) }

  // These two are still in the command line's spelling, which a sample's text isn't.
  var bytes = system.raw_name_bytes(if @header is some(header) { "{header}\n" } else { "" })
  record = system.raw_name_bytes("{@record}\n")

  for index, sample in all {
    tag = tags.tag(sample.number)
    field = if order is :tag_first { tag + sample.text } else { sample.text + tag }
    ending = if order is :tag_first { tags.end_mark } else { "" }
    bytes.extend(filled(record, 2 * index + 1, field + ending))
    bytes.extend(filled(record, 2 * index + 2, field))
  }

  bytes
}

fn filled(record: [u8], id: Int, field: [u8]) -> List<u8> {
  claim result.contains(field)

  numbered = record.replace(`{id}`, "{id}")
  (start, some(rest)) = numbered.cut_bytes(`{name}`) else panic("a template has a name")
  start + field + rest.replace(`{name}`, field)
}

test "each sample fills two records, below the header" {
  layout = Layout { header: "id;name", record: `{id};{name};{name}` }
  expect layout.render([Sample { number: 7, text: "ᐊᒥ" }])
    == "id;name\n1;ZQ0007ᐊᒥQZ;ZQ0007ᐊᒥQZ\n2;ZQ0007ᐊᒥ;ZQ0007ᐊᒥ\n".bytes
  expect layout.render([Sample { number: 7, text: "ᐊᒥ" }], :name_first)
    == "id;name\n1;ᐊᒥZQ0007;ᐊᒥZQ0007\n2;ᐊᒥZQ0007;ᐊᒥZQ0007\n".bytes
}

test may_form_tag {
  `{id},{name},7,B` => false
  `zq0001,{name}`   => true
  `ZQ00{id},{name}` => true
  `{name}Q0001`     => true
}
