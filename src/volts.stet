// Reads the volts in a name, and says which supplies may feed which loads.

// The lowest and the highest of some volts, in thousandths. Plain volts have both the same.
pub data Span { low: Int, high: Int } where low <= high

const max_whole_digits = 4
const max_decimals = 3

// Reads a number such as "24" or "3.3".
fn millivolts(number: Str) -> Int? {
  (whole, fraction) = number.cut('.')
  if whole.size > max_whole_digits { return none }
  units = try whole.parse_digits(10)
  decimals = fraction else return units * 1000
  if decimals.size > max_decimals { return none }
  units * 1000 + (try decimals.parse_digits(10)) * Int(10).pow(max_decimals - decimals.size)
}

// Reads a whole name such as "9-36V".
pub fn range_of(name: Str) -> Span? {
  (first, second) = (try name.strip_suffix("V")).cut('-')
  high = try millivolts(try second)
  low = try millivolts(first)
  if low <= high { Span { low, high } } else { none }
}

// Reads the first word of a supply's name, as in "24V MAIN" or "22-29.4V".
pub fn of_supply(name: Str) -> Span? {
  word = name.cut(' ').0
  if range_of(word) is some(range) { return range }
  level = try millivolts(try word.strip_suffix("V"))
  Span { low: level, high: level }
}

// Whether a supply of the first name may feed a load of the second.
pub fn feeds(supply: Str, load: Str) -> Bool {
  if supply == load { return true }
  taken = range_of(load) else return false
  given = of_supply(supply) else return false
  taken.low <= given.low and given.high <= taken.high
}

// Whether some one supply could feed loads of both these names. A load that isn't a range takes
// only a supply of its own name.
pub fn can_share_a_supply(first: Str, second: Str) -> Bool {
  claim every supply: Text {
    if feeds(supply, first) and feeds(supply, second) { result }
  }

  do_ranges_meet = range_of(first) is some(one)
    and range_of(second) is some(other)
    and one.low <= other.high
    and other.low <= one.high
  do_ranges_meet or feeds(first, second) or feeds(second, first)
}
