// The bench's gauges, and the time that it takes to use them.
import json { Json }
import ./drawing { Feature }
import ./rulebook

// A reading is off by at most `uncertainty` micrometers. A gauge is set up once for each run of the
// queue, so one long run is cheaper than several short ones.
pub table Gauge | uncertainty: u8 | minutes: Int | setup_minutes: Int {
  caliper       | 12              | 2            | 5
  micrometer    | 4               | 6            | 10
  comparator    | 1               | 15           | 20
}

pub Gauge is Json

pub data Measurement { part: Int, feature: Feature, gauge: Gauge }
pub Measurement is Json

pub data Reading { part: Int, feature: Feature, gauge: Gauge, value: Int }
pub Reading is Json

pub fn minutes_to_run(queue: [Measurement]) -> Int {
  claim result == rulebook.minutes_for(queue)

  used = Gauge.all.filter(gauge => queue.any(it => it.gauge == gauge))
  used.sum(gauge => gauge.setup_minutes) + queue.sum(it => it.gauge.minutes)
}
