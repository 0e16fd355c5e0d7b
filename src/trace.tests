import ./given { Name }
import ./helpers { forms_of, wrote }
import ./reading
import ./records { Layout }
import ./spellings { Spelling }

fn sent(names: [Sample], order: Order) -> Text {
  Layout { header: none, record: `{id},{name},R&D\7` }.render(names, order).utf8_lossy()
}

// The made-up names, and some with each kind of character that a given one may have.
fn all_names() -> List<Sample> {
  texts = ["ᓯᓚ ᐊᕐᓇᖅ", "Renée O'Neil", "ᖅ", `"ᖅ" <&amp;> \n`, "TagaqᖅZoe Vazquez"]
  samples.names(texts.map(text => Name.read(text) else panic("it can be used")))
}

test "stages that only respell the records aren't blamed, and every name arrives" (
  all: [Spelling],
  order: Order,
) {
  names = all_names()
  text = sent(names, order)
  found =
    follow(names, order, text, all.map(spelling => wrote(spelling.write(text))), forms_of(all))
  expect found.passages.all(passed => passed.entered_intact == 20 and passed.findings.is_empty())
  expect found.arrivals.all(arrival => arrival is :intact)
}

test "wherever the reading of a sound stage's output stops, in any form, nothing is blamed" {
  // The first byte of ᐊ in UTF-16LE is a line feed.
  names = [Sample { number: 1, text: "ᒥᐊ-\u{11ab2}ᐊ" }, Sample { number: 2, text: "ᐊ" }]
  (order, spelling) = (each(Order.all), each(Spelling.all))
  text = sent(names, order)
  bytes = spelling.write(text)
  for size in 0..=bytes.size {
    found = follow(names, order, text, [wrote(bytes[..size], false)], forms_of([spelling]))
    expect found.passages[0].findings.is_empty() and not found.arrivals.has(:changed)
  }
}

// What a stage may turn a character into.
table Harm | text: Str {
  dropped  | ""
  replaced | "?"
  misread  | "á\u{96}\u{85}"
  other    | "ᙿ"
  doubled  | "ᖅᖅ"
  added    | "ᖅ&"
  wrapped  | "\nᖅ"
}

test "a change is found in any forms just as in UTF-8, and shown as the pipes' own bytes" (
  entering: Spelling,
  leaving: Spelling,
  harm: Harm,
  order: Order,
  has_marks: Bool,
) {
  names = all_names()
  original = sent(names, order)
  text = if has_marks { copy original } else { original.replace("QZ,", ",") }
  harmed = text.replace("ᖅ", harm.text)
  plain = follow(names, order, original, [wrote(text), wrote(harmed)])

  (input, output) = (entering.write(text), leaving.write(harmed))
  found =
    follow(names, order, original, [wrote(input), wrote(output)], forms_of([entering, leaving]))
  expect found.arrivals == plain.arrivals
  expect found.passages[1].findings.size == plain.passages[1].findings.size
  for index, finding in found.passages[1].findings {
    Finding { before, after, damage, .. } = plain.passages[1].findings[index]
    expect finding.damage == damage
    expect finding.before.at == entering.write(text[..before.at]).size
    expect finding.before.bytes == entering.write(finding.sample.text)
    expect finding.after.at == leaving.write(harmed[..after.at]).size
    expect reading.read(leaving.form, finding.after.bytes) == after.bytes
    expect output[finding.after.at..].starts_with(finding.after.bytes + finding.context)
  }
}
