import ./helpers { wrote }
import ./records { Layout }
import ./trace

// Says what a stage is blamed for, if the name is ᐊ-ᒥ.
fn blamed_for(input: [u8], output: [u8]) -> Text? {
  name = Sample { number: 1, text: "ᐊ-ᒥ" }
  found = try find(Pipe.of(input), Pipe.of(output), name)
  "{found.damage.kinds[0].name} {found.after.bytes.utf8_lossy()} at {found.after.at}"
}

test blamed_for {
  "1,ᐊ-ᒥZQ0001", "ᐊ. ᐊ-ᒥzq0001"              => none
  "1,?-ᒥZQ0001", "1,?-?ZQ0001"               => none
  "1,ᐊ-ᒥZQ0001", "1,?-ᒥ"                     => none
  "1,ᐊ-ᒥZQ0001", "1,ᐊ-ᒥZQ0001\n2,??-ᒥZQ0001" => "replaced ??-ᒥ at 18"
  "1,ᐊ-ᒥZQ0001", "1,7,-ᒥZQ0001"              => "dropped -ᒥ at 4"
  "1,ᐊ-ᒥZQ0001", "1,ᐊ-ᒥ?ZQ0001"              => "lengthened ᐊ-ᒥ? at 2"
  "1,ᐊ-ᒥZQ0001", "ZQ0001"                    => "dropped  at 0"
  // The name's own hyphen isn't taken for the one before it.
  "1-ᐊ-ᒥZQ0001", "1-?-ᒥZQ0001"               => "replaced ?-ᒥ at 2"
  // With no separator, the field goes back to a line break or a tag.
  "1,ᐊ-ᒥZQ0001", "7,B\nName: ?-ᒥZQ0001"      => "unrecognized Name: ?-ᒥ at 4"
  "ᐊ-ᒥZQ0001ᐊ-ᒥZQ0001", "ᐊ-ᒥZQ0001?-ᒥZQ0001" => "replaced ?-ᒥ at 13"
}

fn sent() -> List<u8> {
  Layout { header: none, record: `{id},{name}` }.render(samples.names(), :name_first)
}

test "wherever the reading of a sound stage's output stops, nothing is blamed" {
  input = sent()
  for size in 0..=input.size {
    found = trace.follow(samples.names(), :name_first, input, [wrote(input[..size], false)])
    expect found.passages[0].findings.is_empty() and not found.arrivals.has(:changed)
  }
}

test "a name that a later stage restores arrives intact, though it has no marks" {
  input = sent()
  changed = input.replace("ᐊᒥZ", each("?ᒥZ", "ᐊᒥ?Z"))
  found = trace.follow(samples.names(), :name_first, input, [wrote(changed), wrote(input)])
  expect found.passages.map(passage => (passage.findings.size, passage.restored))
    == [(1, 0), (0, 1)]
  expect found.arrivals.all(arrival => arrival is :intact)
}
