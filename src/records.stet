// Builds the first stage's input from samples.
import system
import ./order { Order }
import ./samples { Sample }
import ./tags

// Text that the user chose. A tag in it would be taken for one of ours.
pub type Header = Text where not may_form_tag(it), "can't contain ZQ and four digits"
pub type Template = Header where it.contains(`{name}`), `has to contain {name}`

fn may_form_tag(text: Str, field: Str = tags.end_mark) -> Bool {
  tags.find_tag(text.replace(`{id}`, "0000").replace(`{name}`, field)) is not none
}

pub data Layout { header: Header?, record: Template }

// Whether the name has a tag in it, or makes one with what's next to it in a record. The hyphen
// stands for its own tag, which is on one side of it.
pub fn Layout.may_form_tag_with(self, name: Str) -> Bool {
  may_form_tag(@record, "-{name}") or may_form_tag(@record, "{name}-")
}

// Each sample goes in two records. In the first an end mark follows it. In the second it ends its
// field as a real name does, since some stages harm only a field's last character.
// With the name first, the tag shows where it ends, and the two fields are the same.
pub fn Layout.render(self, all: [Sample], order: Order = :tag_first) -> List<u8> {
  // These two are still in the command line's spelling, which a sample's text isn't.
  var bytes = system.raw_name_bytes(if @header is some(header) { "{header}\n" } else { "" })
  record = system.raw_name_bytes("{@record}\n")

  var id = 0
  for sample in all {
    for ending in [tags.end_mark, ""] {
      id += 1
      field = match order {
        :tag_first => "{tags.tag(sample.number)}{sample.text}{ending}"
        :name_first => "{sample.text}{tags.tag(sample.number)}"
      }

      bytes.extend(record.replace(`{id}`, "{id}").replace(`{name}`, field))
    }
  }

  bytes
}

test "each sample fills two records, below the header" {
  layout = Layout { header: "id;name", record: `{id};{name};{name}` }
  expect layout.render([Sample { number: 7, text: "ᐊᒥ" }])
    == "id;name\n1;ZQ0007ᐊᒥQZ;ZQ0007ᐊᒥQZ\n2;ZQ0007ᐊᒥ;ZQ0007ᐊᒥ\n".bytes
  expect layout.render([Sample { number: 7, text: "ᐊᒥ" }], :name_first)
    == "id;name\n1;ᐊᒥZQ0007;ᐊᒥZQ0007\n2;ᐊᒥZQ0007;ᐊᒥZQ0007\n".bytes
}

test may_form_tag {
  `{id},{name},7,B` => false
  `zq0001,{name}`   => true
  `ZQ00{id},{name}` => true
  `{name}Q0001`     => true
}
