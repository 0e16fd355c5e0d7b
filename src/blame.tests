import ./forms { Form }
import ./records { Layout }
import ./tap { Recording }

const ami = Sample { number: 1, text: "ᐊᒥ" }

fn left_as(input: [u8], output: [u8]) -> Excerpt? {
  found = try find(Pipe.of(input), Pipe.of(output), ami)
  found.after
}

fn excerpt(at: Size, bytes: [u8]) -> Excerpt { Excerpt { at, bytes } }

test "text that entered intact and left changed is blamed, with what it became" {
  expect left_as("ZQ0001ᐊᒥQZ", "7,ZQ0001??QZ,B") == excerpt(8, "??")
  expect left_as("ZQ0001ᐊᒥQZ", "ZQ0001ᐊ\nnext line") == excerpt(6, "ᐊ")
  expect left_as("ZQ0001ᐊᒥQZ", "ZQ0001??,B\nZQ0001??QZ,B\n") == excerpt(17, "??")
}

test "other text is not" {
  expect left_as("ZQ0001ᐊᒥQZ", "<b>zq0001ᐊᒥ</b>") is none
  expect left_as("ZQ0001ᐊ?QZ", "ZQ0001??QZ") is none
  expect left_as("ZQ0001ᐊᒥQZ ZQ0001ᐊ", "ZQ0001ᐊ") is none
  expect left_as("", "ZQ0001??QZ") is none
  expect left_as("ZQ0001ᐊᒥQZ", "") is none
}

test "wherever the reading of a sound stage's output stops, nothing is blamed" {
  names = samples.names()
  bytes = Layout { header: none, record: `{id},{name}` }.render(names)
  input = Pipe.of(bytes)
  for size in 0..=bytes.size {
    output = Pipe.new(Recording { bytes: bytes[..size], is_complete: false })
    expect names.all(name => find(input, output, name) is none)
  }
}

// What a stage may turn characters into, though it's no known fault.
table Spelling | bytes: Str {
  letter       | "k"
  json         | `\u140a`
  html         | "&#5130;"
  percent      | "%E1"
  syllabic     | "ᙿ"
}

test "text that's respelled is shown in full, and not taken for lost, with or without its marks" (
  first: Spelling,
  others: [Spelling],
  name_index: u8,
  kept_count: u8,
) {
  names = samples.names()
  name = names[Int(name_index) % names.size]
  characters = name.text.char_list()
  kept = characters[..Int(kept_count) % characters.size].map(character => "{character}").join("")
  respelled = kept + first.bytes + others.map(spelling => spelling.bytes).join("")

  sent = Layout { header: none, record: each(`{id},{name},7`, `{name}`) }.render([name])
  input = sent.replace("QZ", each("QZ", "Q", ""))

  // The stage changes every copy, or only those that end their field.
  output = if each(true, false) {
    input.replace(name.text, respelled)
  } else {
    input.replace("{name.text},", "{respelled},").replace("{name.text}\n", "{respelled}\n")
  }

  found = find(Pipe.of(input), Pipe.of(output), name) else panic("the name has changed")
  expect found.after.bytes == respelled.bytes and found.damage.kinds == [:unrecognized]
}

test "a tag that ends in half of a stray surrogate is shown with it" {
  own = concat([Form.utf_16le.write("ZQ000"), ['1', 0xd8], Form.utf_16le.write("ᐊᒥ")])
  found = find(Pipe.of("ZQ0001ᐊᒥ"), Pipe.of(own, :utf_16le), ami) else panic("the name has changed")
  expect found.after == Excerpt { at: 10, bytes: own[10..], form: :utf_16le }
}
