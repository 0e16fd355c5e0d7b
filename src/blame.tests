import ./records { Layout }
import ./tap { Recording }

const ami = Sample { number: 1, text: "ᐊᒥ" }

fn left_as(input: [u8], output: [u8]) -> Excerpt? {
  found = try find(Pipe.of(input), Pipe.of(output), ami)
  found.after
}

fn excerpt(at: Size, bytes: [u8]) -> Excerpt { Excerpt { at, bytes } }

test "text that entered intact and left changed is blamed, with what it became" {
  expect left_as("ZQ0001ᐊᒥQZ", "7,ZQ0001??QZ,B") == excerpt(8, "??")
  expect left_as("ZQ0001ᐊᒥQZ", "ZQ0001ᐊ\nnext line") == excerpt(6, "ᐊ")
  expect left_as("ZQ0001ᐊᒥQZ", "ZQ0001??,B\nZQ0001??QZ,B\n") == excerpt(17, "??")
}

test "other text is not" {
  expect left_as("ZQ0001ᐊᒥQZ", "<b>zq0001ᐊᒥ</b>") is none
  expect left_as("ZQ0001ᐊ?QZ", "ZQ0001??QZ") is none
  expect left_as("ZQ0001ᐊᒥQZ ZQ0001ᐊ", "ZQ0001ᐊ") is none
  expect left_as("", "ZQ0001??QZ") is none
  expect left_as("ZQ0001ᐊᒥQZ", "") is none
}

test "wherever the reading of a sound stage's output stops, nothing is blamed" {
  names = samples.names()
  bytes = Layout { header: none, record: `{id},{name}` }.render(names)
  input = Pipe.of(bytes)
  for size in 0..=bytes.size {
    output = Pipe.new(Recording { bytes: bytes[..size], is_complete: false })
    expect names.all(name => find(input, output, name) is none)
  }
}
