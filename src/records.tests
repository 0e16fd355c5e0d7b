import ./course { Course }
import ./given { Name }
import ./pipes { Pipe }

// Parts of tags, marks and placeholders, and the character that stands for byte 85 in an argument.
table Scrap | text: Str {
  z         | "Z"
  q         | "q"
  letters   | "zQ"
  digit     | "0"
  digits    | "001"
  id        | `{id}`
  name      | `{name}`
  syllabic  | "ᐊ"
  space     | " "
  escape    | "\u{10fe85}"
}

fn joined(scraps: [Scrap]) -> Text { scraps.map(scrap => scrap.text).join("") }

test "a name that's accepted is intact in the records, and adds no tag but its own" (
  before: [Scrap],
  scraps: [Scrap],
  after: [Scrap],
  order: Order,
) {
  record = Template.of(joined(before) + `{name}` + joined(after)) else return
  name = Name.read(system.decode_file_name(joined(scraps))) else return
  layout = Layout { header: none, record }
  if layout.may_form_tag_with(name.text) { return }

  // Its records' ids have four digits, as in a probe.
  all = samples.for_probes([name])
  pipe = Pipe.of(layout.render(all, order))
  expect order.condition(pipe, Sample { number: 742, text: joined(scraps) }) is :intact
  expect pipe.tag_count() == 2 * all.size * record.count(`{name}`)
}

// A sound stage may look for these anywhere in a record, and rewrite them or leave the record out.
fn years_and_terms() -> List<Text> {
  List.filled_by(200, index => "{1900 + index}") + ["Q1", "Q2", "Q3", "Q4"]
}

test "no field that's sent in any run spells a year or a term" {
  given = List.filled(100, Name.read("ᓯᓚ") else panic("it can be used"))
  layout = Layout { header: none, record: `{name}` }
  inputs = Course.all.map(course => layout.render(course.names(given), course.order))
    + [layout.render(samples.for_probes(given))]
  for text in years_and_terms() { expect not inputs.any(input => input.contains(text)) }
}
