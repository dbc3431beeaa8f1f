// Sends a numbered message at each tick, and returns the numbers as they arrive.
fn carried(loss: Percent, repeats: Percent) -> List<Size> {
  var network = Network(loss, repeats, random.new(1)), numbers = List<Size>()
  for now in 0..1000 + max_delay_ticks {
    numbers.append(network.arrivals(now).map(packet => packet.to))
    if now < 1000 {
      _ = network.send(now, Message { from: "ann", progress: Map(), runs: [] }, now)
    }
  }

  numbers
}

test "with no other faults, every message arrives once, but out of order" {
  numbers = carried(0, 0)
  expect not numbers.is_sorted()
  expect numbers.sorted() == List.filled_by(1000, at => Size(at))
}

test "messages are lost and repeated about as often as asked" {
  expect 650 < carried(30, 0).size < 750
  expect 1250 < carried(0, 30).size < 1350
}
