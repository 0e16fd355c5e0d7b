import ./samples
import ./spellings { Spelling }

const cut_off = Clues { had_end_mark: true, has_lost_mark: true, separators: [','] }
const unmarked = Clues { had_end_mark: false, has_lost_mark: false, separators: [','] }

// ᐊ is e1 90 8a, and ᒥ is e1 92 a5.
fn of_ami(field: [u8]) -> Text { of_name("ᐊᒥ", field) }

fn of_name(name: Str, field: [u8]) -> Text {
  (found, size) = diagnose(name, field, cut_off)
  "{found.kinds.map(kind => kind.name).join("+")} {size}"
}

test of_ami {
  "QZ,7"                             => "dropped 0"
  "ᒥQZ,7"                            => "dropped 3"
  "ᐊQZ,7"                            => "dropped 3"
  "??QZ"                             => "replaced 2"
  "??????qz"                         => "replaced 6"
  "ᐊ\u{fffd}QZ"                      => "replaced 6"
  "??,7"                             => "replaced 2"
  "?,7"                              => "replaced+cut_short 1"
  "ᐊ,7"                              => "cut_short 3"
  "ᐊᓯᕿ"                              => "cut_short 3"
  ""                                 => "cut_short 0"
  "ᐊ\r\nᒥQZ"                         => "cut_short 3"
  [0xe1, 0x90, 0x8a, 0xe1, ',', '7'] => "cut_inside 4"
  [0xe1, 0x90]                       => "cut_inside 2"
  [0xe1, '\n', 0x90, 0x8a, 0xe1, 0x92, 0xa5, 'Q', 'Z'] => "cut_inside 1"
  [0xe1, 0xe1, 0xa5, 'Q', 'Z']       => "bytes_lost 3"
  "ᐊᒥ?QZ,7"                          => "lengthened 7"
  "amiQZ"                            => "unrecognized 3"
  "ᒥᐊQZ"                             => "unrecognized 6"
  `\u140a\u14a5QZ`                   => "unrecognized 12"
}

test of_name {
  "Renée", "Ren?eQZ,7"        => "replaced 5"
  "Renée", "RenÃ©eQZ,7"       => "misread 8"
  "Renée", "ReneeQZ,7"        => "unrecognized 5"
  "Smith, Jo", "Smith\n"      => "cut_short 5"
  "Tagaq Zoe", "TagaqZoeQZ,7" => "dropped 8"
  "Tagaq Zoe", "TagaqZoe,7"   => "dropped 8"
  "Tagaq Zoe", "Tagaq\nZoe"   => "cut_short 5"
  "Tagaq", "TagaqzQZ,7"       => "lengthened 6"
  "ÉTAQ", "TAQQZ,7"           => "dropped 3"
  "ÉTAQ", "TAQZ,7"            => "dropped 2"
}

test "a character of four bytes may become two question marks" {
  expect diagnose("\u{11ab2}ᓇ", "???QZ", cut_off) == (Damage { kinds: [:replaced] }, 3)
}

test "any character of any name may become two marks, whether or not the end mark follows" {
  mark = each("?", "\u{fffd}")
  ending = each("QZ,7", ",7")
  for name in samples.names() {
    characters = name.text.char_list().map(character => "{character}")
    for index in 0..characters.size {
      left = characters[..index].join("") + mark.repeat(2) + characters[index + 1..].join("")
      expect diagnose(name.text, left + ending, unmarked)
        == (Damage { kinds: [:replaced] }, left.size)
    }
  }
}

test "a missing end isn't called a cut unless the end mark was lost with it" {
  expect diagnose("ᐊᒥ", ",7", unmarked) == (Damage { kinds: [:dropped] }, 0)
}

test "a cut at any byte of any name is told apart from a cut between characters" {
  for name in samples.names() {
    for size in 0..name.text.size {
      kept = name.text.bytes[..size]
      kind: Kind = if kept.utf8() is none { :cut_inside } else { :cut_short }
      expect diagnose(name.text, concat([kept, ",7,B\n"]), cut_off)
        == (Damage { kinds: [kind] }, size)
    }
  }
}

test "so is a cut at any byte of its escapes, pairs or units" {
  spelling = each(Spelling.all)
  clues = each(cut_off, Clues { ..cut_off, has_lost_mark: false })
  next = spelling.write(each(",7,B\n", "\r\n2,", ""))
  for name in samples.names() {
    var done = List<u8>()
    for character in name.text.chars {
      spelled = spelling.write("{character}")
      for size in 0..spelled.size {
        kind: Kind = if size == 0 { :cut_short } else { :cut_inside }
        expect diagnose(name.text, concat([done, spelled[..size], next]), clues, spelling.form)
          == (Damage { kinds: [kind] }, done.size + size)
      }

      done.extend(spelled)
    }
  }
}

test "so is a cut inside a named reference" {
  clues = each(cut_off, Clues { ..cut_off, has_lost_mark: false })
  for character, name in spellings.named_references {
    // What's left of an &amp; reads as the & itself.
    if character == '&' { continue }
    spelled = "&{name};"
    for size in 1..spelled.size {
      expect diagnose("R{character}e", "R{spelled[..size]},7\n", clues, :html)
        == (Damage { kinds: [:cut_inside] }, 1 + size)
    }
  }
}

// ᐊᒥ is &#5130;&#5285; in HTML, and has the units 140a and 14a5.
fn of_spelled_ami(form: Form, has_lost_mark: Bool, own: [u8]) -> Text {
  clues = Clues { had_end_mark: true, has_lost_mark, separators: [';', '"'] }
  (found, size) = diagnose("ᐊᒥ", own, clues, form)
  "{found.kinds.map(kind => kind.name).join("+")} {size}"
}

test of_spelled_ami {
  :html, true, "&#63;?&#81;Z"                        => "replaced 6"
  :html, true, "&#63;&#52"                           => "replaced+cut_inside 9"
  :html, true, "&#5130&#5285QZ"                      => "unrecognized 12"
  // What follows a cut needn't be a known separator, and may finish the escape.
  :html, true, "&#5130;&#52</td>"                    => "cut_inside 11"
  :html, true, "&#5130;&#52;7"                       => "cut_inside 11"
  :json, true, `\u140a\u14"}`                        => "cut_inside 10"
  :utf_16be, true, [0x14, 0x0a, 0x14, '\n', 0, '2']  => "cut_inside 3"
  :utf_16le, true, [0x0a, 0x14, 0xa5, '|', 0, '7']   => "cut_inside 3"
  // These only start as the next character would.
  :html, true, "&#5130;&#8230;"                      => "cut_short 7"
  :html, true, "&#5130;&hellip;"                     => "cut_short 7"
  :html, false, "&#5130;&#5286;;7"                   => "unrecognized 14"
  :json, true, `\u140a\n`                            => "cut_short 6"
  :json, true, `\u140a\"`                            => "cut_short 6"
  :json, false, `\u140a\x14a5"`                      => "unrecognized 12"
  :utf_16le, true, [0x0a, 0]                         => "cut_short 0"
  :utf_16be, false, [0x14, 0x0a, 0x14, 0xa6, 0, ';'] => "unrecognized 4"
  // The rest is on the next line.
  :html, false, "&#5130;&#52\r\n85;QZ"               => "cut_inside 11"
  :json, false, "\\u140a\\\nu14a5QZ"                 => "cut_inside 7"
  :json, false, `\u140a\n\u14a5QZ`                   => "cut_short 6"
}

test "whatever comes out in any form, it's given a kind" (
  kept: u8,
  rest: List<u8>,
  clues: Clues,
  spelling: Spelling,
) {
  text = "ᐊ-\u{11ab2}ᒥ"
  whole = spelling.write(text)
  own = concat([whole[..Int(kept) % whole.size], rest])
  if reading.read(spelling.form, own).starts_with(text) { return }
  (found, size) = diagnose(text, own, clues, spelling.form)
  expect not found.kinds.is_empty() and size <= own.size
}

test "whatever comes out, it's given a kind" (kept: u8, rest: List<u8>, clues: Clues) {
  text = "ᐊ-\u{11ab2}ᒥ"
  field = concat([text.bytes[..Int(kept) % text.size], rest])
  if field.starts_with(text) { return }
  (found, size) = diagnose(text, field, clues)
  expect not found.kinds.is_empty() and size <= field.size
}

fn described(text: Str, field: [u8]) -> Text { describe([diagnose(text, field, cut_off).0]) }

const wrong = "bytes read in the wrong encoding"

test described {
  "ᐊᒥ", "á\u{90}\u{8a}á\u{92}¥QZ" => "{wrong} (Latin-1)"
  "ᐊᒥ", "á\u{90}Šá’¥QZ"           => "{wrong} (Windows-1252)"
  "ᐊᒥ", "á?Šá’¥QZ"                => "{wrong} (Windows-1252)"
  "ᐊᒥ", "á\u{fffd}Šá’¥QZ"         => "{wrong} (Windows-1252)"
  "ᐊᒥ", "áŠá’¥QZ"                 => "{wrong} (Windows-1252)"
  "ᐊᒥ", "·êä·í•QZ"                => "{wrong} (Mac Roman)"
  "ᐊᒥ", "ßÉèßÆÑQZ"                => "{wrong} (DOS code page 437 or DOS code page 850)"
  "ᐊᒥ", "a\u{10}\na\u{12}%QZ"     => "{wrong} (7-bit ASCII)"
  "ᐊᒥ", "·êä,7"                   => "{wrong} (Mac Roman), and cut short"
  "ᐱ", "á\u{90}±QZ"               => "{wrong} (Latin-1 or Windows-1252)"
}

test "a second text can settle which encoding it was" {
  either = diagnose("ᐱ", "á\u{90}±QZ", cut_off).0
  latin = diagnose("ᒥ", "á\u{92}¥QZ", cut_off).0
  mac = diagnose("ᒥ", "·í•QZ", cut_off).0
  expect describe([either, latin]) == "{wrong} (Latin-1)"
  expect describe([latin, mac]) == wrong
}
