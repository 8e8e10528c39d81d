// Works out everything that's wrong with a design, and says so in words.
import ./design { Design }
import ./net { are_connected, is_chain }
import ./power
import ./wiring { Pin }

// These are in order of harm. A fault is sure to be wrong, while the rest may be unfinished work.
pub table Kind | title: Str    | is_fault: Bool {
  short        | "Short"       | true
  wrong_power  | "Wrong power" | true
}

// `path` leads from where the trouble starts to where it shows.
pub data Problem { kind: Kind, path: List<Pin> }

spec fn is_flagged(problems: [Problem], design: Design, kind: Kind, from: Pin, to: Pin) -> Bool {
  any problem in problems {
    problem.kind == kind and is_chain(design.wiring, problem.path, from, to)
  }
}

// Returns the problems, the worst first.
pub fn find(design: Design) -> List<Problem> {
  // Any connection between differently named supplies is flagged with its full path.
  claim every a, first in design.labels {
    every b, second in design.labels {
      are_supplies = first.role is :supply and second.role is :supply
      if are_supplies and first.name != second.name and are_connected(design.wiring, a, b) {
        is_flagged(result, design, :short, a, b) or is_flagged(result, design, :short, b, a)
      }
    }
  }

  // Power never reaches a signal, a spare or a load of another name without a flag.
  claim every a, source in design.labels {
    every b, target in design.labels {
      is_wrong =
        target.role is :signal | :spare or (target.role is :load and target.name != source.name)
      if source.role is :supply and is_wrong and are_connected(design.wiring, a, b) {
        is_flagged(result, design, :wrong_power, a, b)
      }
    }
  }

  prove every a: Pin {
    every b: Pin {
      if are_connected(design.wiring, a, b) { are_connected(design.wiring, b, a) }
    }
  } by {
    net.connection_is_mutual(design.wiring, a, b)
  }

  var problems = power.faults(design.wiring, design.labels).map(fault => Problem {
    kind: if design.labels[fault.reached].role is :supply { :short } else { :wrong_power },
    path: fault.path,
  })

  problems.sort_by(problem => Int(problem.kind))
  problems
}

pub fn Problem.start(self) -> Pin { @path[0] }
pub fn Problem.end(self) -> Pin { @path[@path.size - 1] }

// As in "Top.J1:1 (supply 24V)".
fn labeled(design: Design, pin: Pin) -> Text {
  label = design.labels.get(pin) else return design.pin_name(pin)
  "{design.pin_name(pin)} ({label.describe()})"
}

pub fn Problem.describe(self, design: Design) -> Text {
  (start, end) = (labeled(design, @start()), labeled(design, @end()))
  match @kind {
    :short | :wrong_power => "{start} reaches {end}"
  }
}
