// Says each problem in words, for the screen and the checklist.
import ./design { Design }
import ./problems { Problem }
import ./wiring { Pin }

// What follows the problem's title.
pub fn describe(design: Design, problem: Problem) -> Text {
  (from, to) = (problem.start(), problem.end())
  (start, end) = (labeled(design, from), labeled(design, to))
  match problem.kind {
    :short | :wrong_power | :outputs_clash | :crossed_pair | :wrong_signal =>
      "{start} reaches {end}"
    :split_pair => "{start} parts from pin {design.partners[from].number} at {end}"
    :pin_counts => "{with_count(design, from)} mates with {with_count(design, to)}"
    :no_supply => "{start} reaches no supply"
    :no_output => "{start} reaches no output"
    :dead_end => if problem.path.size == 1 {
      "{start} goes nowhere"
    } else {
      "{start} stops at {end}"
    }
  }
}

// As in "Top.J1:1 (supply 24V)".
fn labeled(design: Design, pin: Pin) -> Text {
  label = design.labels.get(pin) else return design.pin_name(pin)
  "{design.pin_name(pin)} ({label.describe()})"
}

// As in "Top.J1 (8 pins)".
fn with_count(design: Design, pin: Pin) -> Text {
  count = design.wiring.pin_counts[pin.connector]
  "{design.connector_name(pin.connector)} ({count.with_noun("pin", "pins")})"
}
