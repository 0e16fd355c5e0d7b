// Follows the names across every pipe of one run.
import ./chain { StageRun }
import ./findings { Finding }
import ./forms { Forms }
import ./order { Order }
import ./pipes { Pipe }
import ./reading { Source }
import ./samples { Sample }

// What became of the names in one stage.
pub data Passage {
  entered_intact: Size,
  findings: List<Finding>,
  // These aren't damage by this stage. It may filter records, compress them or undo an escape.
  vanished: Size,
  reappeared_changed: Size,
  restored: Size,
  // These seem to have bytes added, but nothing shows that this stage added them.
  unclear: Size,
}

// A name's state in the last pipe. It's `unclear` if it's whole, but bytes may have been added.
pub type Arrival = intact | changed | unclear | unseen

pub data Trace { passages: List<Passage>, arrivals: List<Arrival> }

// Pipe 0 is the first stage's input, and pipe n is the output of stage n.
pub spec fn pipe(number: Int, input: [u8], runs: [StageRun], forms: Forms) -> Source {
  if 1 <= number <= runs.size {
    pipes.source_of(runs[number - 1].output, forms.of(number))
  } else {
    Source { form: :utf_8, bytes: input }
  }
}

// The passage blames a stage only for names that it changed between these two recordings, and for
// all of those if its whole output was read.
pub spec fn is_judged_from(
  found: Passage,
  names: [Sample],
  order: Order,
  input: Source,
  output: Source,
) -> Bool {
  opaque

  found.entered_intact == names.count(name => order.is_intact_in(input.text(), name))
    and (every finding in found.findings {
      names.has(finding.sample) and order.is_shown_by(finding, input, output)
    })
    and every name in names {
      if output.is_complete and order.is_changed_between(input.text(), output.text(), name) {
        any finding in found.findings { finding.sample == name }
      }
    }
}

// Each stage has a passage, which is judged from that stage's own two pipes.
pub spec fn is_trace_of(
  found: Trace,
  names: [Sample],
  order: Order,
  input: [u8],
  runs: [StageRun],
  forms: Forms,
) -> Bool {
  found.passages.size == runs.size
    and (every stage, passed in found.passages {
      is_judged_from(
        passed,
        names,
        order,
        pipe(stage, input, runs, forms),
        pipe(stage + 1, input, runs, forms),
      )
    })
    and found.arrivals.size == names.size
    and every index, arrival in found.arrivals {
      is_arrival_of(
        arrival,
        names[index],
        order,
        input,
        pipe(runs.size, input, runs, forms).text(),
        found.passages,
      )
    }
}

// A name is said to arrive intact only if it's intact in the last pipe, and always if no stage was
// blamed for it either. It's said to arrive changed only if it has changed since the first pipe.
spec fn is_arrival_of(
  arrival: Arrival,
  name: Sample,
  order: Order,
  first: [u8],
  last: [u8],
  passages: [Passage],
) -> Bool {
  is_blamed = any passed in passages {
    any finding in passed.findings { finding.sample == name }
  }

  (if arrival is :intact { order.is_intact_in(last, name) })
    and (if order.is_intact_in(last, name) and not is_blamed { arrival is :intact })
    and if arrival is :changed { order.is_changed_between(first, last, name) }
}

pub fn follow(
  names: [Sample],
  order: Order,
  input: [u8],
  runs: [StageRun],
  forms: Forms = Forms {},
) -> Trace {
  claim is_trace_of(result, names, order, input, runs, forms)

  var entering = Pipe.of(input), passages = List<Passage>()
  for index, stage in runs {
    invariant entering.source() == pipe(index, input, runs, forms) and passages.size == index

    var leaving = Pipe.new(stage.output, forms.of(index + 1))
    leaving.learn_gaps(names)
    passages.push(passage(names, order, entering, leaving))
    entering = leaving
  }

  first = Pipe.of(input)
  arrivals = names.map(name => arrival_of(name, order, first, entering, passages))
  Trace { passages, arrivals }
}

// Judges the whole pipeline as if it were one stage.
fn arrival_of(name: Sample, order: Order, first: Pipe, last: Pipe, passages: [Passage]) -> Arrival {
  claim is_arrival_of(result, name, order, first.text, last.text, passages)

  was_lengthened = passages.any(passed => {
    passed.findings.any(found => found.sample == name and found.damage.kinds.has(:lengthened))
  })

  match order.condition(last, name) {
    :intact if was_lengthened and order.may_hide_additions(last, name) => :unclear
    :intact => :intact
    :changed => if order.find_change(first, last, name) is none { :unclear } else { :changed }
    :absent | :unread => :unseen
  }
}

fn passage(names: [Sample], order: Order, input: Pipe, output: Pipe) -> Passage {
  claim is_judged_from(result, names, order, input.source(), output.source())

  moves = names.map(name => (order.condition(input, name), order.condition(output, name)))
  findings = names.filter_map(name => order.find_change(input, output, name))
  unclear = moves.count(move => move is (:intact, :changed)) - findings.size
  Passage {
    entered_intact: moves.count(move => move is (:intact, _)),
    findings,
    vanished: moves.count(move => move is (:intact | :changed, :absent)),
    reappeared_changed: moves.count(move => move is (:absent, :changed)),
    restored: names.count(name => order.is_restored(input, output, name)),
    unclear,
  }
}
