// The simulated network, which decides the fate of each message.
import ./dice { Dice, Percent }

pub const default_max_delay = 5s

pub data Weather {
  loss: Percent = 0,                        // of messages never arrive
  repeat: Percent = 0,                      // of the rest arrive twice
  delay: Percent = 0,                       // of arrivals are held up
  max_delay: Duration = default_max_delay,  // for this long at most
}

// Even in fine weather a message takes a while, so that two may overtake each other.
const min_latency = 1ms
const max_latency = 20ms

pub fn Weather.longest_trip(self) -> Duration {
  if @delay == 0 { max_latency } else { max_latency + @max_delay }
}

pub data Traffic { sent: Int = 0, lost: Int = 0, repeated: Int = 0, delayed: Int = 0 }

pub type Network { dice: Dice, weather: Weather, pub readonly traffic: Traffic = Traffic {} }

pub fn Network.new(take dice: Dice, weather: Weather) -> Network { Network { dice, weather } }

// Ends the faults, for messages that are sent from now on.
pub fn Network.clear_up(edit self) { @weather = Weather {} }

// Sends one message, and returns how long each copy of it takes to arrive.
pub fn Network.send(edit self) -> List<Duration> {
  @traffic.sent += 1
  if @dice.happens(@weather.loss) {
    @traffic.lost += 1
    return []
  }

  var trips: List<Duration> = [@trip()]
  if @dice.happens(@weather.repeat) {
    @traffic.repeated += 1
    trips.push(@trip())
  }

  trips
}

fn Network.trip(edit self) -> Duration {
  latency = @dice.time_between(min_latency, max_latency)
  if not @dice.happens(@weather.delay) { return latency }
  @traffic.delayed += 1
  latency + @dice.time_between(0s, @weather.max_delay)
}
