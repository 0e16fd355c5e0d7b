import ./blame
import ./helpers { forms_of, wrote }
import ./order { Order }
import ./records { Layout }
import ./spellings { Spelling }
import ./trace

// Says what a stage is blamed for, if it writes ᐊᒥ like this in a UTF-8 pipe.
fn blamed_for(output: [u8]) -> Text? {
  input = Pipe.of("ZQ0001ᐊᒥQZ,7\nZQ0001ᐊᒥ,7\n")
  found = try blame.find(input, Pipe.of(output), Sample { number: 1, text: "ᐊᒥ" })
  "{found.damage.kinds[0].name} {found.after.bytes.utf8_lossy()}"
}

test blamed_for {
  "ZQ0001ᐊ&#5285;QZ ZQ0001ᐊᒥ"                   => "html_escapes ᐊ&#5285;"
  `ZQ0001\u140aᒥQZ ZQ0001ᐊ\u14A5`               => `json_escapes \u140aᒥ`
  // The marks are cut off, or pushed past something that follows every tag.
  "ZQ0001ᐊ&#5285;Q\nZQ0001ᐊ&#5285;,\n"          => "html_escapes ᐊ&#5285;"
  "ZQ0001ᐊ&#5285;|QZ ZQ0001ᐊ&#5285;| ZQ0002ᒥ |" => "html_escapes ᐊ&#5285;"
  // Reading once more isn't enough.
  "ZQ0001ᐊ&#5285;|QZ ZQ0001ᐊ&#5285;| ZQ0002ᒥ ," => "unrecognized ᐊ&#5285;|"
  "ZQ0001ᐊ&#5285;QZ,7\nZQ0001ᐊ&#5285,7\n"       => "unrecognized ᐊ&#5285;"
  "ZQ0001ᐊ&amp;#5285;QZ"                        => "unrecognized ᐊ&amp;#5285;"
  `ZQ0001\u140a&#5285;QZ`                       => `unrecognized \u140a&#5285;`
  "ZQ0001&#5130;&#63;QZ"                        => "unrecognized &#5130;&#63;"
}

test "a name is turned into escapes by named references too" (order: Order) {
  names = [Sample { number: 1, text: "Élise O'Neil", is_given: true }]
  sent = Layout { header: none, record: `{id};{name},7` }.render(names, order)
  output = Spelling.named.write(sent.utf8_lossy())
  found = trace.follow(names, order, sent, [wrote(output)]).passages[0].findings[0]
  expect found.damage.kinds == [:html_escapes]
  expect found.after.bytes == "&Eacute;lise O&apos;Neil".bytes
}

test "names that are escaped once more than their pipe's form are turned into escapes" (
  outer: Spelling,
  order: Order,
) {
  inner = each(Spelling.decimal, :upper_hex, :lower_json, :upper_json)
  names = samples.names()
  sent = Layout { header: none, record: each(`{id},{name},7`, `{id};{name}`) }.render(names, order)
  output = outer.write(inner.write(sent.utf8_lossy()).utf8_lossy())
  forms = forms_of([outer])
  findings = trace.follow(names, order, sent, [wrote(output)], forms).passages[0].findings

  expect findings.size == names.size
  for found in findings {
    expect damage.describe([found.damage]) == "turned into escapes ({inner.form.title})"
    expect found.after.bytes == outer.write(inner.write(found.sample.text).utf8_lossy())
    expect output[found.after.at..].starts_with(found.after.bytes + found.context)
  }
}
