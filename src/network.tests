fn trips_of_many(edit network: Network) -> List<Duration> {
  var trips = List<Duration>()
  for _ in 0..10_000 { trips.append(network.send()) }
  trips
}

test "messages are lost, repeated and delayed about as often as the weather says" {
  weather = Weather { loss: 20, repeat: 25, delay: 10, max_delay: 3s }
  var network = Network(Dice(1, :network), weather)
  trips = trips_of_many(edit network)
  traffic = network.traffic

  expect trips.size == traffic.sent - traffic.lost + traffic.repeated
  expect 1800 < traffic.lost < 2200 and 1800 < traffic.repeated < 2200
  expect 850 < trips.count(trip => trip > max_latency) <= traffic.delayed < 1150
  expect trips.all(trip => 0s < trip <= weather.longest_trip())
}

test "delays are spread over all of the longest delay" {
  max_delay = each(1s, 1m, 24h)
  var network = Network(Dice(1, :network), Weather { delay: 100, max_delay })
  trips = trips_of_many(edit network)
  expect 4500 < trips.count(trip => trip > max_delay / 2 + max_latency / 2) < 5500
  expect trips.max() is some(longest) and max_delay * 99 / 100 < longest <= max_delay + max_latency
}

test "once the weather clears, each message arrives once and promptly" {
  var network = Network(Dice(1, :network), Weather { loss: 100, repeat: 100, delay: 100 })
  expect trips_of_many(edit network).is_empty()

  network.clear_up()
  trips = trips_of_many(edit network)
  expect trips.size == 10_000 and trips.all(trip => trip <= max_latency)
}
