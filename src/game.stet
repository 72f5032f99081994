// One trainee's course at the bench. `Game.play` is the only way to change it.
import server/store
import ./dimension { Depth }
import ./drawing { Feature }
import ./gauges { Measurement, Reading }
import ./parts { Part }
import ./refusals { Refusal }

pub const last_day = 5
pub const shift_minutes = 300
pub const rework_minutes = 10

pub type Day = Int where 1 <= it <= last_day
pub type Minutes = Int where 0 <= it <= shift_minutes

pub type Game {
  pub readonly day: Day = 1,
  pub readonly minutes_left: Minutes = shift_minutes,
  pub readonly parts: List<Part>,  // All that were ever delivered. Part 1 is the first.
  pub readonly queue: List<Measurement> = [],
  pub readonly readings: List<Reading> = [],  // From the queue's latest run.
}

pub Game is store.Row

pub fn Game.new() -> Game { Game { parts: parts.new_lot() } }

pub data Cut { part: Int, feature: Feature, depth: Depth }

pub type Move = enqueue(List<Measurement>) | clear_queue | run_queue | rework(Cut)

// Makes the move, or fails with a Refusal and changes nothing.
pub fn Game.play(edit self, move: Move) {
  claim if fails { identical(self, old self) }

  // True sizes change only through rework, which only removes material.
  claim if succeeds and move is :rework(cut) {
    makes_only(cut, old @parts, @parts)
  } else {
    keeps_sizes(old @parts, @parts)
  }

  match move {
    :enqueue(measurements) => @enqueue(measurements)
    :clear_queue => @queue.clear()
    :run_queue => @run_queue()
    :rework(cut) => @rework(cut)
  }
}

spec fn keeps_sizes(before: [Part], after: [Part]) -> Bool {
  before.size <= after.size and every at in 0..before.size { after[at].has_sizes_of(before[at]) }
}

spec fn makes_only(cut: Cut, before: [Part], after: [Part]) -> Bool {
  before.size == after.size and 1 <= cut.part <= before.size and every at in 0..before.size {
    if at + 1 == cut.part {
      after[at].is_cut_from(before[at], cut.feature, cut.depth)
    } else {
      after[at].has_sizes_of(before[at])
    }
  }
}

// Time that the queue will need is set aside, so that the queue can always run.
pub fn Game.minutes_free(self) -> Int { @minutes_left - gauges.minutes_to_run(@queue) }

fn Game.part_on_bench(self, number: Int) -> read Part {
  if not (1 <= number <= @parts.size) { fail Refusal.no_such_part }
  @parts[number - 1]
}

fn Game.enqueue(edit self, measurements: [Measurement]) {
  for wanted in measurements {
    if @part_on_bench(wanted.part).find(wanted.feature) is none { fail Refusal.no_such_feature }
  }

  var queue = copy @queue
  queue.extend(measurements)
  if gauges.minutes_to_run(queue) > @minutes_left { fail Refusal.out_of_time }
  @queue = queue
}

// An empty queue leaves the last readings in place, so a repeated request doesn't lose them.
fn Game.run_queue(edit self) {
  claim keeps_sizes(old @parts, @parts)

  if @queue.is_empty() { return }
  @minutes_left = @minutes_free()
  @readings.clear()
  for Measurement { part, feature, gauge } in replace(edit @queue, []) {
    invariant keeps_sizes(old @parts, @parts)

    value = @parts[part - 1].measure(feature, gauge)
    @readings.push(Reading { part, feature, gauge, value })
  }
}

fn Game.rework(edit self, cut: Cut) {
  _ = @part_on_bench(cut.part)
  if @minutes_free() < rework_minutes { fail Refusal.out_of_time }
  @parts[cut.part - 1].cut(cut.feature, cut.depth)
  @minutes_left -= rework_minutes
}
