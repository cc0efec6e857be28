// Simulated times as a user sees them. A run counts microseconds, but `trace` and `invoices` round
// down to the millisecond, and `nodes --at` goes by what they print.

pub fn shown_ms(time: Duration) -> Int { time.ms() }

// Writes a time with a fixed number of places, so that a column of them lines up.
pub fn seconds(time: Duration) -> Text {
  ms = shown_ms(time)
  "{ms / 1000}.{(ms % 1000).zero_pad(3)}s"
}

expect seconds(5.0009s) == "5.000s" and seconds(61.02s) == "61.020s"
