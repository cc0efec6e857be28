fn trips_of_many(edit network: Network) -> List<Duration> {
  var trips = List<Duration>()
  for _ in 0..10_000 { trips.append(network.send()) }
  trips
}

test "messages are lost, repeated and delayed about as often as the weather says" {
  weather = Weather { loss: 20, repeat: 25, delay: 10, max_delay: 3s }
  var network = Network(Dice(1, :network), weather)
  trips = trips_of_many(edit network)
  traffic = network.traffic

  expect trips.size == traffic.sent - traffic.lost + traffic.repeated
  expect 1800 < traffic.lost < 2200 and 1800 < traffic.repeated < 2200
  expect 850 < trips.count(trip => trip > max_latency) <= traffic.delayed < 1150
  expect trips.all(trip => 0s < trip <= weather.longest_trip())
}

test "once the weather clears, each message arrives once and promptly" {
  var network = Network(Dice(1, :network), Weather { loss: 100, repeat: 100, delay: 100 })
  expect trips_of_many(edit network).is_empty()

  network.clear_up()
  trips = trips_of_many(edit network)
  expect trips.size == 10_000 and trips.all(trip => trip <= max_latency)
}
