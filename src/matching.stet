// Which labels belong on one chain, where it has no supply.
import ./design { Label }
import ./rules
import ./volts

// The names that a line may have, if this output, signal or input is on it.
pub fn line_names(label: Label) -> List<Text> {
  claim every name: Text { result.has(name) == rules.suits_line(label, name) }

  if not label.role.is_signal { return [] }
  if label.role is not :input { return [label.name] }
  if label.name.cut_text(" from ").1 is some(source) { return [source] }
  [label.name, label.name.replace("RX", "TX")]
}

pub fn matches(first: Label, second: Label) -> Bool {
  claim result == rules.are_matched(first, second)

  match (first.role, second.role) {
    (:input, :output | :signal) => line_names(first).has(second.name)
    (:output | :signal, :input) => line_names(second).has(first.name)
    (:signal, :output | :signal) | (:output, :signal) => first.name == second.name
    else => false
  }
}

pub fn disagree(first: Label, second: Label) -> Bool {
  claim result == rules.are_at_odds(first, second)

  match (first.role, second.role) {
    (:input, :input) | (:output, :output) => false
    (:load, :load) => not volts.can_share_a_supply(first.name, second.name)
    else => first != second and not matches(first, second)
  }
}
