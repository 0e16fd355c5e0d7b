import ./blame
import ./helpers { wrote }
import ./pipes { Pipe }
import ./probe
import ./records { Layout }
import ./trace

fn found_in(bytes: [u8], text: Str) -> Size? {
  find(bytes, Pipe.of(bytes).copies(1), Sample { number: 1, text })
}

test found_in {
  "ZQ0001ᐊQZ,7\nZQ0001ᐊ,7\n", "ᐊ"                  => none
  "ZQ0001ᐊ?QZ,7\nZQ0001ᐊ?,7\n", "ᐊ"                => 6
  "zq0001ᐊ,7\nzq0001ᐊ qz,7\n", "ᐊ"                 => 18
  "ZQ0001ᐊ\nQZ,7\nZQ0001ᐊ\n,7\n", "ᐊ"              => 6
  // Just one of a record's two names has grown.
  "ZQ0001ᐊ?QZ,ZQ0001ᐊQZ\nZQ0001ᐊ?,ZQ0001ᐊ\n", "ᐊ"  => 6
  // The records have a QZ of their own.
  "ZQ0001ᐊQZ,7\nZQ0001ᐊ,aqz\n", "ᐊ"                => none
  "ZQ0001ᐊ,qz\n", "ᐊ"                              => none
  "ZQ0001ᐊ?QZ,qz\nZQ0001ᐊ?,qz\n", "ᐊ"              => 6
  // The mark that follows is another sample's.
  "ZQ0001ᐊ,ZQ0002ᒥQZ\nZQ0001ᐊ\n", "ᐊ"              => none
  // A name fills its line or its column, or else has really grown.
  "ZQ0001ᐊᒥ\n QZ\nZQ0001ᐊᒥ\n", "ᐊᒥ"                => none
  "ZQ0001ᐊᒥ|QZ\nZQ0001ᐊᒥ|7\nZQ0002ᒥ |7\n", "ᐊᒥ"    => none
  "ZQ0001ᐊᒥ-QZ|7\nZQ0001ᐊᒥ-|7\nZQ0002ᒥ |7\n", "ᐊᒥ" => 6
}

const both = [Sample { number: 1, text: "ᐊ" }, Sample { number: 2, text: "ᒥᓕ" }]

// Enough to make marks, parts of marks, line breaks and other text, but no tag.
table Piece | bytes: Str {
  q         | "q"
  z         | "Z"
  mark      | "QZ"
  comma     | ","
  newline   | "\n"
  syllabic  | "ᖅ"
}

fn joined(pieces: [Piece]) -> Text { pieces.map(piece => piece.bytes).join("") }

fn layout_of(rest: [Piece], has_two_names: Bool) -> Layout {
  field = `{name},` + joined(rest)
  Layout { header: none, record: field.repeat(if has_two_names { 2 } else { 1 }) }
}

fn rendered(rest: [Piece], has_two_names: Bool) -> List<u8> {
  layout_of(rest, has_two_names).render(both)
}

test "whatever is added after a character is seen, whatever else the records have" (
  added: [Piece],
  rest: [Piece],
  has_two_names: Bool,
) {
  bytes = rendered(rest, has_two_names).replace("ᐊ", "ᐊ{joined(added)}")

  // A stage that adds a mark of its own right after the text can't be told from one that adds none.
  is_seen = not added.is_empty() and not tags.has_end_mark_at(joined(added), 0)
  expect Pipe.of(bytes).condition(both[0]) == if is_seen { :changed } else { :intact }
  expect Pipe.of(bytes).condition(both[1]) == :intact
}

test "nothing that follows a field is taken for an addition, even if marks are cut off" (
  rest: [Piece],
  has_two_names: Bool,
) {
  kept = each("QZ", "Q", "")
  bytes = rendered(rest, has_two_names).replace("ᐊQZ", "ᐊ{kept}").replace("ᓕQZ", "ᓕ{kept}")
  expect both.all(sample => Pipe.of(bytes).condition(sample) is :intact)
}

// What a stage may do to its lines without touching any text.
type Rewrite = keep_lines | reverse_lines | join_lines | change_commas | first_column | sign_lines

// `picks` says which lines are kept, or get a QZ of the stage's own.
fn Rewrite.apply(self, input: [u8], picks: u16) -> List<u8> {
  lines = input.split('\n').map(line => copy line)
  picked = List.filled_by(lines.size, index => (picks >> (index % 16)) & 1 == 1)
  var output = List<u8>()
  for index, line in lines {
    output.extend(match self {
      :keep_lines => if picked[index] { concat([line, "\n"]) } else { [] }
      :reverse_lines => concat([lines[lines.size - 1 - index], "\n"])
      :join_lines => concat([line, if picked[index] { "\n" } else { ";" }])
      :change_commas => concat([line.replace(",", " | "), "\n"])
      :first_column => concat([line.cut(',').0, "\n"])
      :sign_lines => concat([line, if picked[index] { " qz\n" } else { "\n" }])
    })
  }

  output
}

test "a stage that touches no text isn't blamed, whatever earlier ones did to the marks" (
  added: [Piece],
  between: [Piece],
  has_two_names: Bool,
  picks: u16,
) {
  record = `{name},` + joined(between) + if has_two_names { `,{name},7` } else { "" }
  sent = Layout { header: none, record }.render(both)
  ending = each("QZ", "Q", "")
  input = sent.replace("ᓕQZ", "ᓕ{ending}").replace("ᓕ", "ᓕ{joined(added)}")
  output = each(Rewrite.all).apply(input, picks)
  expect both.all(sample => blame.find(Pipe.of(input), Pipe.of(output), sample) is none)
}

test "a probe never clears a text that gains bytes, and the next stage gets it without them" (
  added: [Piece],
  rest: [Piece],
  has_two_names: Bool,
) {
  // As above, a mark that's added right after the text can't be seen.
  if added.is_empty() or tags.has_end_mark_at(joined(added), 0) { return }

  grown = each(0..both.size)
  text = both[grown].text
  layout = layout_of(rest, has_two_names)
  var last_input = List<u8>()
  probes = probe.probe_stages(
    both,
    layout,
    2,
    (stage, input) => {
      last_input = input
      if stage == 0 { wrote(input.replace(text, "{text}{joined(added)}")) } else { wrote(input) }
    },
    (_, _) => {},
  )

  for index, trial in probes[0].trials { expect (trial.outcome is :unharmed) == (index != grown) }
  expect last_input == layout.render(both)
}

test "a text that keeps its added bytes is never said to be restored, or to arrive intact" (
  added: [Piece],
  rest: [Piece],
  has_two_names: Bool,
  picks: u16,
) {
  if added.is_empty() or tags.has_end_mark_at(joined(added), 0) { return }

  sent = rendered(rest, has_two_names)
  grown = "ᐊ{joined(added)}"
  first = sent.replace("ᐊ", grown)
  cut = first.replace("{grown}QZ", grown + each("QZ", "Q", ""))
  second = each(Rewrite.all).apply(cut, picks)
  if not second.contains(grown) { return }

  found = trace.follow(both, :tag_first, sent, [wrote(first), wrote(second)])
  expect found.passages[1].restored == 0 and found.arrivals[0] is not :intact
}
