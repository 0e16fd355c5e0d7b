// Follows the names across every pipe of one run.
import ./blame { Finding }
import ./chain { StageRun }
import ./pipes { Condition, Pipe }
import ./samples { Sample }

// What became of the names in one stage.
pub data Passage {
  entered_intact: Size,
  findings: List<Finding>,
  // These aren't damage by this stage. It may filter records, compress them or undo an escape.
  vanished: Size,
  reappeared_changed: Size,
  restored: Size,
}

// `arrivals` has each name's condition in the last pipe.
pub data Trace { passages: List<Passage>, arrivals: List<Condition> }

pub fn follow(names: [Sample], input: [u8], runs: [StageRun]) -> Trace {
  var entering = Pipe.of(input), passages = List<Passage>()
  for stage in runs {
    leaving = Pipe.new(stage.output)
    passages.push(passage(names, entering, leaving))
    entering = leaving
  }

  Trace { passages, arrivals: names.map(name => entering.condition(name)) }
}

fn passage(names: [Sample], input: Pipe, output: Pipe) -> Passage {
  moves = names.map(name => (input.condition(name), output.condition(name)))
  Passage {
    entered_intact: moves.count(move => move is (:intact, _)),
    findings: names.filter_map(name => blame.find(input, output, name)),
    vanished: moves.count(move => move is (:intact | :changed, :absent)),
    reappeared_changed: moves.count(move => move is (:absent, :changed)),
    restored: moves.count(move => move is (:changed, :intact)),
  }
}
