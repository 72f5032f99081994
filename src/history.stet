// What a saved game may turn into. `State.rules` holds every route to this, so that none can put
// another game in a saved one's place, or an earlier copy of it.
import ./dimension { Dimension }
import ./game { Game, last_day, rework_minutes, shift_minutes }
import ./parts { Part }

pub fn is_unplayed(game: Game) -> Bool {
  game.day == 1
    and game.minutes_left == shift_minutes
    and game.reports.is_empty()
    and game.assemblies.is_empty()
    and game.scrapped_on.is_empty()
}

pub fn can_follow(before: Game, after: Game) -> Bool {
  keeps_time(before, after)
    and keeps_reports(before, after)
    and keeps_assemblies(before, after)
    and keeps_scrap(before, after)
    and keeps_parts(before, after)
}

// Only a new day brings more minutes or more parts.
fn keeps_time(before: Game, after: Game) -> Bool {
  if after.reports.size == before.reports.size {
    after.day == before.day
      and after.minutes_left <= before.minutes_left
      and after.parts.size == before.parts.size
  } else {
    after.day == min(before.day + 1, last_day)
  }
}

fn keeps_reports(before: Game, after: Game) -> Bool {
  before.reports.size <= after.reports.size <= before.reports.size + 1
    and after.reports[..before.reports.size] == before.reports
}

// An assembly keeps its parts and its design. It can only ship today, and that's final.
fn keeps_assemblies(before: Game, after: Game) -> Bool {
  before.last_assembly <= after.last_assembly
    and every number, was in before.assemblies {
      not was.is_shipped() or after.assemblies.get(number) == some(was)
    }
    and every number, now in after.assemblies {
      if before.assemblies.get(number) is some(was) {
        now == was
          or (now.design == was.design
            and now.pairing == was.pairing
            and now.shipped_on == some(before.day)
            and not before.is_over())
      } else {
        number > before.last_assembly and not now.is_shipped()
      }
    }
}

// A part can only be scrapped today, and that's final.
fn keeps_scrap(before: Game, after: Game) -> Bool {
  every part, day in before.scrapped_on { after.scrapped_on.get(part) == some(day) }
    and every part, day in after.scrapped_on {
      before.scrapped_on.has(part) or (day == before.day and not before.is_over())
    }
}

// Every part is as it was, unless it was loose and the time for a rework was spent.
fn keeps_parts(before: Game, after: Game) -> Bool {
  was_reworked = after.minutes_left == before.minutes_left - rework_minutes
  before.parts.size <= after.parts.size and every at, was in before.parts {
    has_same_sizes(was, after.parts[at])
      or (was_reworked and is_loose(before, at + 1) and only_lost_material(was, after.parts[at]))
  }
}

fn is_loose(game: Game, part: Int) -> Bool {
  not game.scrapped_on.has(part) and every _, it in game.assemblies { not it.pairing.has(part) }
}

fn has_same_sizes(was: Part, now: Part) -> Bool {
  has_same_features(was, now)
    and every at, it in was.dimensions { is_same_size(it, now.dimensions[at]) }
}

fn only_lost_material(was: Part, now: Part) -> Bool {
  has_same_features(was, now) and every at, it in was.dimensions {
    is_same_size(it, now.dimensions[at]) or is_cut_size(it, now.dimensions[at])
  }
}

fn is_same_size(was: Dimension, now: Dimension) -> Bool {
  now.true_size() == was.true_size() and now.size_before_cuts() == was.size_before_cuts()
}

// It has lost material, and remembers its size as delivered.
fn is_cut_size(was: Dimension, now: Dimension) -> Bool {
  delivered = was.size_before_cuts() else was.true_size()
  now.size_before_cuts() == some(delivered) and match was.feature.side {
    :inside => now.true_size() > was.true_size()
    :outside => now.true_size() < was.true_size()
  }
}

fn has_same_features(was: Part, now: Part) -> Bool {
  now.kind == was.kind
    and now.dimensions.size == was.dimensions.size
    and every at, it in was.dimensions { now.dimensions[at].feature == it.feature }
}
