// A word is a whole run of syllabics in the header or the record. It has no tag, so it can only be
// looked for.
import ./pipes { copies_in, holds }
import ./records { Header, Layout, Template }
import ./samples { Sample }

// Lists each word once, in order, with the header's first.
pub fn of(layout: Layout) -> List<Text> {
  var found = Set<Text>(), word = ""
  for character in "{layout.header else ""}\n{layout.record}\n".chars {
    if samples.is_syllabic(character) {
      word.push_char(character)
    } else if not word.is_empty() {
      found.add(replace(edit word, ""))
    }
  }

  found.keys()
}

// Some copy of the word has none of the bytes where a name follows its tag.
pub spec fn is_in_sight(bytes: [u8], word: Str, names: [Sample]) -> Bool {
  any start in 0..bytes.size {
    holds(bytes, start, word) and every name in names {
      every at in copies_in(bytes, name.number) {
        start + word.size <= at or at + name.text.size <= start
      }
    }
  }
}

fn listed(header: Header?, record: Template) -> Text { of(Layout { header, record }).join(" ") }

test listed {
  none, `{id},{name},7,B`                            => ""
  "ᐊᑎᖅ,ᐅᑭᐅᖅ", `ᓯᓚ,{name},ᐊᑎᖅ,ᓯᓚ`                     => "ᐊᑎᖅ ᐅᑭᐅᖅ ᓯᓚ"
  "ᐊ", `ᒥ{name}ᓇ{id}ᖅ`                               => "ᐊ ᒥ ᓇ ᖅ"
  none, "\{name} ᐊᓂ-ᑕᖅéᑭ\nᐊᓂᖅ"                       => "ᐊᓂ ᑕᖅ ᑭ ᐊᓂᖅ"
  "\u{13ff}᐀ᙿᢰᣵ\u{11ab0}\u{11abf}\u{1680}", `{name}` => "᐀ᙿᢰᣵ\u{11ab0}\u{11abf}"
}
