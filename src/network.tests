// Sends 1,000 numbered messages at tick 0, and returns the numbers of those that arrive in time.
fn Network.arriving_numbers(edit self) -> List<Int> {
  for number in 0..1000 {
    @send(0, Envelope {
      to: 1,
      message: Frozen.of(Message { from: 0, reached: number, entries: [] }),
    })
  }

  expect @take_arrivals(0).is_empty()
  var numbers = List<Int>()
  for now in 1..=@max_delay {
    for envelope in @take_arrivals(now) { numbers.push(envelope.message.reached) }
  }

  numbers
}

test "about as many messages are lost as was asked, and the rest are reordered" {
  var network = Network.new(random.new(1), 30, each(1, 8))
  numbers = network.arriving_numbers()
  expect 650 < numbers.size < 750 and not numbers.is_sorted()
  expect network.sent_count == 1000 and network.lost_count == 1000 - numbers.size
}

test "a network that loses everything loses nothing once it's healed" {
  var network = Network.new(random.new(1), 100, 8)
  expect network.arriving_numbers().is_empty()
  network.heal()
  expect network.arriving_numbers().sorted() == List.filled_by(1000, number => number)
}
