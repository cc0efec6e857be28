// The simulator's only source of chance.
import random

pub type Percent = Int where 0 <= it <= 100

// Each of these has its own stream of numbers, so a seed gives the same usage whatever the faults.
pub type Purpose = usage | network | disks | crashes

pub type Dice { rng: random.Rng }

pub fn Dice.new(seed: Int, purpose: Purpose) -> Dice {
  Dice { rng: random.stream(seed, Int(purpose)) }
}

pub fn Dice.below(edit self, limit: Int) -> Int { @rng.below(limit) }

pub fn Dice.happens(edit self, chance: Percent) -> Bool { @below(100) < chance }

// Returns `low` plus a whole number of milliseconds, and no more than `high`.
pub fn Dice.time_between(edit self, low: Duration, high: Duration) -> Duration {
  low + Duration.from_ms(@rng.between(0, (high - low).ms()))
}
