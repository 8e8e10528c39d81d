expect range_of("9-36V") == Span { low: 9000, high: 36_000 }
expect range_of("0.05-9999.999V") == Span { low: 50, high: 9_999_999 }
expect range_of("24-24V") == Span { low: 24_000, high: 24_000 }
expect range_of(each("24V", "9-36V MAIN", "9 - 36V", "9V-36V", "9–36V")) is none

expect of_supply(each("3.3V", "3.30V", "0003.300V", "3.3V AUX 5V"))
  == Span { low: 3300, high: 3300 }

expect of_supply("22-29.4V PACK") == Span { low: 22_000, high: 29_400 }

test "a name that isn't written like 24V or 9-36V has no volts" {
  name = each(
    "GND",
    "-12V",
    "+12V",
    "3V3",
    "36-9V",
    "24v",
    "24",
    "V",
    "24 V",
    "24VDC",
    "MAIN 24V",
    "10000V",
    "1.2345V",
    ".5V",
    "5.V",
    "1.2.3V",
    "1,5V",
    "1e3V",
    "1_0V",
    "9-V",
    "1-2-3V",
    "9-10000V",
    "２４V",
  )
  expect of_supply(name) is none and range_of(name) is none
}

// Numbers are compared by their value, and not as text.
expect feeds("10V", "9-10V") and feeds("3.25V", "3.2-3.3V") and not feeds("3.4V", "3.25-3.35V")
