fn after_sending(count: Int, faults: Faults, seed: Int = 1) -> Network<Int> {
  var network = Network.new<Int>(3, faults, seed)
  for message in 0..count { network.send(Envelope { from: 0, to: 1, message }) }
  network
}

fn next_round(edit network: Network<Int>) -> List<Int> {
  network.deliver().map(envelope => envelope.message)
}

test "with no faults, each message arrives once in the next round, but out of order" {
  var network = after_sending(100, Faults {})
  arrived = next_round(edit network)
  expect not arrived.is_sorted() and arrived.sorted() == List.filled_by(100, i => i)
  expect next_round(edit network).is_empty()
}

test "each fault happens about as often as asked" {
  var lossy = after_sending(1000, Faults { loss: 30 })
  expect 650 < next_round(edit lossy).size < 750
  var repeating = after_sending(1000, Faults { duplication: 30 })
  expect 1250 < next_round(edit repeating).size < 1350
  var slow = after_sending(1000, Faults { delay: 30 })
  expect 650 < next_round(edit slow).size < 750
}

test "every message is accounted for, and a seed repeats the run" (faults: Faults, seed: Int) {
  var network = after_sending(20, faults, seed), twin = after_sending(20, faults, seed)
  var arrivals = 0
  while not network.in_flight.is_empty() {
    arrived = next_round(edit network)
    expect arrived == next_round(edit twin)
    arrivals += arrived.size
  }

  expect arrivals == 20 - network.counts.lost + network.counts.duplicated
}

test "nothing crosses a cut until it's healed, not even what was on its way" {
  var network = after_sending(1, Faults {})
  network.cut([1, 2])
  network.send(Envelope { from: 1, to: 0, message: 10 })
  network.send(Envelope { from: 1, to: 2, message: 12 })
  expect next_round(edit network) == [12] and network.counts.cut_off == 2
  network.cut([2])
  expect not network.connects(1, 2) and not network.connects(0, 2)
  network.heal()
  network.send(Envelope { from: 2, to: 0, message: 20 })
  expect next_round(edit network) == [20]
}
