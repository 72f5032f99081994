// One trainee's course at the bench.
import server/store
import ./parts { Part }

pub const last_day = 5

pub type Day = Int where 1 <= it <= last_day

pub type Game {
  pub readonly day: Day,
  pub readonly parts: List<Part>,  // All that were ever delivered. Part 1 is the first.
}

pub Game is store.Row

pub fn Game.new() -> Game { Game { day: 1, parts: parts.new_lot() } }
