import ./helpers { forms_of, wrote }
import ./records { Header, Template }
import ./spellings { Spelling }

fn listed(header: Header?, record: Template) -> Text { of(Layout { header, record }).join(" ") }

test listed {
  none, `{id},{name},7,B`                            => ""
  "ᐊᑎᖅ,ᐅᑭᐅᖅ", `ᓯᓚ,{name},ᐊᑎᖅ,ᓯᓚ`                     => "ᐊᑎᖅ ᐅᑭᐅᖅ ᓯᓚ"
  "ᐊ", `ᒥ{name}ᓇ{id}ᖅ`                               => "ᐊ ᒥ ᓇ ᖅ"
  none, "\{name} ᐊᓂ-ᑕᖅéᑭ\nᐊᓂᖅ"                       => "ᐊᓂ ᑕᖅ ᑭ ᐊᓂᖅ"
  "\u{13ff}᐀ᙿᢰᣵ\u{11ab0}\u{11abf}\u{1680}", `{name}` => "᐀ᙿᢰᣵ\u{11ab0}\u{11abf}"
}

// What one stage writes: the names, and the word if it's kept.
data Cards { spelling: Spelling, has_word: Bool }

test "a word is lost after the last pipe that has it, in any forms, though a name may have it too" (
  first: Cards,
  rest: [Cards],
) {
  word = each("ᐃᓄᒃᑎᑐᑦ", "ᐊᒥ", "ᖅ", "\u{11ab2}")
  all = [first] + rest
  runs = all.map(cards => {
    layout = Layout { header: none, record: `{name}` + if cards.has_word { word } else { "???" } }
    wrote(cards.spelling.write(layout.render(samples.names()).utf8_lossy()))
  })

  forms = forms_of(all.map(cards => cards.spelling))
  stage = (all.find_last_where(cards => cards.has_word) else -1) + 1
  expect find_lost([word], samples.names(), runs, forms)
    == if stage == all.size { [] } else { [LostWord { text: word, stage }] }
}
