// All that decides how a simulation goes.
import ./layout { Count, Layout }
import ./network { Weather }
import ./plans { PlannedCrash, PlannedMaintenance, PlannedMove }
import ./workload { Demand }

pub const default_max_downtime = 10s

pub data Scenario {
  seed: Int,
  layout: Layout,
  cycles: Count,  // how many cycles have usage
  demand: Demand,
  weather: Weather = Weather {},
  crash_every: Duration? = none,  // the average time between random crashes
  max_downtime: Duration = default_max_downtime,
  straddles: Bool = false,  // whether a move and a crash are aimed at each cycle's close
  moves: List<PlannedMove> = [],
  crashes: List<PlannedCrash> = [],
  maintenance: List<PlannedMaintenance> = [],

  // A lying disk says that a save is done before it is, so messages don't wait for it. No protocol
  // can survive that, so it's a way to see the audit fail.
  has_lying_disks: Bool = false,
}

pub fn Scenario.usage_end(self) -> Duration { @layout.cycle_length * @cycles }

// No fault begins after this, though one that has begun may go on. It's past the end of the usage,
// so that the last close has faults too.
pub fn Scenario.fault_cutoff(self) -> Duration {
  var end = @usage_end() + 1s
  for move in @moves { end = max(end, move.time) }
  for crash in @crashes { end = max(end, crash.time) }
  for planned in @maintenance { end = max(end, planned.time) }
  end
}

// How long it takes for the usage and every plan to be over, if nothing but another stop holds one
// up. Unlike `fault_cutoff`, this counts downtimes. It's only for the limit on invoices.
pub fn Scenario.planned_length(self) -> Duration {
  var end = 0s
  for planned in @maintenance.sorted_by(planned => planned.time) {
    end = max(end, planned.time) + planned.downtime
  }

  for move in @moves { end = max(end, move.time) }
  for crash in @crashes { end = max(end, crash.time + crash.downtime) }
  max(end, @usage_end())
}
