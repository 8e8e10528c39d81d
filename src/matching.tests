fn hears(input: Str, sent: Str) -> Bool {
  (listener, sender) =
    (Label { role: :input, name: input }, Label { role: each(:output, :signal), name: sent })
  expect matches(listener, sender) == matches(sender, listener)
  matches(listener, sender)
}

test "an input matches its own name, or that with every RX changed to TX" {
  expect hears("RX1/RX2", each("RX1/RX2", "TX1/TX2"))
  expect not hears("RX1/RX2", each("TX1/RX2", "tx1/tx2"))
}

test "an input's RX matches TX, but not the other way round or in small letters" {
  expect not hears("TXD", "RXD") and not hears("RxD", "TxD")
}

test "an input that says what it's from matches only what follows the first from" {
  expect hears("A from RX from B", "RX from B")
  expect not hears("A from RX from B", each("A", "B", "RX", "TX from B", "A from RX from B"))
}
