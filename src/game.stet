// One trainee's course at the bench.
import server/store

pub const last_day = 5

pub type Day = Int where 1 <= it <= last_day

pub type Game { pub readonly day: Day }
pub Game is store.Row

pub fn Game.new() -> Game { Game { day: 1 } }
