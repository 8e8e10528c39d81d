// Which labels belong on one chain, where it has no supply.
import ./design { Label }
import ./rules
import ./volts

pub fn disagree(first: Label, second: Label) -> Bool {
  claim result == rules.are_at_odds(first, second)

  if first.role is :load and second.role is :load {
    not volts.can_share_a_supply(first.name, second.name)
  } else {
    first != second
  }
}
