import ./samples

const cut_off = Clues { had_end_mark: true, has_lost_mark: true, separators: [','] }
const unmarked = Clues { had_end_mark: false, has_lost_mark: false, separators: [','] }

// ᐊ is e1 90 8a, and ᒥ is e1 92 a5.
fn of_ami(field: [u8]) -> Text {
  (found, size) = diagnose("ᐊᒥ", field, cut_off)
  "{found.kinds.map(kind => kind.name).join("+")} {size}"
}

test of_ami {
  "QZ,7"                             => "dropped 0"
  "ᒥQZ,7"                            => "dropped 3"
  "ᐊQZ,7"                            => "dropped 3"
  "??QZ"                             => "replaced 2"
  "??????qz"                         => "replaced 6"
  "ᐊ\u{fffd}QZ"                      => "replaced 6"
  "??,7"                             => "replaced 2"
  "?,7"                              => "replaced+cut_short 1"
  "ᐊ,7"                              => "cut_short 3"
  "ᐊᓯᕿ"                              => "cut_short 3"
  ""                                 => "cut_short 0"
  "ᐊ\r\nᒥQZ"                         => "cut_short 3"
  [0xe1, 0x90, 0x8a, 0xe1, ',', '7'] => "cut_inside 4"
  [0xe1, 0x90]                       => "cut_inside 2"
  [0xe1, '\n', 0x90, 0x8a, 0xe1, 0x92, 0xa5, 'Q', 'Z'] => "cut_inside 1"
  [0xe1, 0xe1, 0xa5, 'Q', 'Z']       => "bytes_lost 3"
  "ᐊᒥ?QZ,7"                          => "lengthened 7"
  "amiQZ"                            => "unrecognized 3"
  "ᒥᐊQZ"                             => "unrecognized 6"
  `\u140a\u14a5QZ`                   => "unrecognized 12"
}

test "a character of four bytes may become two question marks" {
  expect diagnose("\u{11ab2}ᓇ", "???QZ", cut_off) == (Damage { kinds: [:replaced] }, 3)
}

test "any character of any name may become two marks, whether or not the end mark follows" {
  mark = each("?", "\u{fffd}")
  ending = each("QZ,7", ",7")
  for name in samples.names() {
    characters = name.text.char_list().map(character => "{character}")
    for index in 0..characters.size {
      left = characters[..index].join("") + mark.repeat(2) + characters[index + 1..].join("")
      expect diagnose(name.text, left + ending, unmarked)
        == (Damage { kinds: [:replaced] }, left.size)
    }
  }
}

test "a missing end isn't called a cut unless the end mark was lost with it" {
  expect diagnose("ᐊᒥ", ",7", unmarked) == (Damage { kinds: [:dropped] }, 0)
}

test "a cut at any byte of any name is told apart from a cut between characters" {
  for name in samples.names() {
    for size in 0..name.text.size {
      kept = name.text.bytes[..size]
      kind: Kind = if kept.utf8() is none { :cut_inside } else { :cut_short }
      expect diagnose(name.text, concat([kept, ",7,B\n"]), cut_off)
        == (Damage { kinds: [kind] }, size)
    }
  }
}

test "whatever comes out, it's given a kind" (kept: u8, rest: List<u8>, clues: Clues) {
  text = "ᐊ-\u{11ab2}ᒥ"
  field = concat([text.bytes[..Int(kept) % text.size], rest])
  if field.starts_with(text) { return }
  (found, size) = diagnose(text, field, clues)
  expect not found.kinds.is_empty() and size <= field.size
}

fn described(text: Str, field: [u8]) -> Text { describe([diagnose(text, field, cut_off).0]) }

const wrong = "bytes read in the wrong encoding"

test described {
  "ᐊᒥ", "á\u{90}\u{8a}á\u{92}¥QZ" => "{wrong} (Latin-1)"
  "ᐊᒥ", "á\u{90}Šá’¥QZ"           => "{wrong} (Windows-1252)"
  "ᐊᒥ", "á?Šá’¥QZ"                => "{wrong} (Windows-1252)"
  "ᐊᒥ", "á\u{fffd}Šá’¥QZ"         => "{wrong} (Windows-1252)"
  "ᐊᒥ", "áŠá’¥QZ"                 => "{wrong} (Windows-1252)"
  "ᐊᒥ", "·êä·í•QZ"                => "{wrong} (Mac Roman)"
  "ᐊᒥ", "ßÉèßÆÑQZ"                => "{wrong} (DOS code page 437 or DOS code page 850)"
  "ᐊᒥ", "a\u{10}\na\u{12}%QZ"     => "{wrong} (7-bit ASCII)"
  "ᐊᒥ", "·êä,7"                   => "{wrong} (Mac Roman), and cut short"
  "ᐱ", "á\u{90}±QZ"               => "{wrong} (Latin-1 or Windows-1252)"
}

test "a second text can settle which encoding it was" {
  either = diagnose("ᐱ", "á\u{90}±QZ", cut_off).0
  latin = diagnose("ᒥ", "á\u{92}¥QZ", cut_off).0
  mac = diagnose("ᒥ", "·í•QZ", cut_off).0
  expect describe([either, latin]) == "{wrong} (Latin-1)"
  expect describe([latin, mac]) == wrong
}
