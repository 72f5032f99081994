// What it means for hints, advice and scrap costs not to mislead. This is only for claims, and it's
// written in terms of the rulebook and the outcome of a move, and not of the code that gives the
// advice.
import ./assembly { Pairing }
import ./combinations
import ./dimension
import ./drawing { Feature }
import ./game { Cut, Day, Game, last_day, rework_minutes }
import ./hints { CutHint }
import ./history
import ./odds { Place }
import ./outcome
import ./overnight
import ./parts
import ./rulebook
import ./truth
import ./views { AdvisedHinge }

pub spec fn has_time_to_cut(game: Game) -> Bool {
  game.reports.size < last_day
    and game.minutes_left - rulebook.minutes_for(game.queue) >= rework_minutes
}

// There's time for the cut, and it's a cut of one of the pairing's sizes that pays as it says.
pub spec fn is_true_cut(hint: CutHint, game: Game, pairing: Pairing) -> Bool {
  has_time_to_cut(game)
    and parts.dimension_of(game.parts, hint.part, hint.feature) is not none
    and hint.is_true_of(pairing, pairing.limits(game.parts))
}

spec fn cut_in(hint: CutHint) -> Cut {
  Cut { part: hint.part, feature: hint.feature, depth: hint.depth }
}

// Rework accepts a hinted cut if its part is loose.
pub proof fn hinted_cut_is_accepted(hint: CutHint, game: Game, pairing: Pairing) {
  require is_true_cut(hint, game, pairing)
  require rulebook.refusal_of_loose_part(game, hint.part) is none
    or rulebook.refusal_of_pair(game, pairing) is none
  claim rulebook.refusal_of(game, :rework(cut_in(hint))) is none
}

// However much the cut really removes, it leaves the odds that the hint showed.
pub proof fn hinted_cut_gives_its_odds(hint: CutHint, game: Game, pairing: Pairing, after: Game) {
  require is_true_cut(hint, game, pairing) and rulebook.refusal_of_trial(game, pairing) is none
  require outcome.is_outcome(game, :rework(cut_in(hint)), after)
  claim pairing.odds(after.parts, hint.design) == hint.odds

  prove every number: Int, feature: Feature {
    (was, now) =
      (parts.limits_of(game.parts, number, feature), parts.limits_of(after.parts, number, feature))
    if number == hint.part and feature == hint.feature {
      outcome.is_moved(was, now, feature, hint.depth)
    } else {
      now == was
    }
  } by {
    cut_moves_one_size(game, cut_in(hint), after, number, feature)
  }

  moved = parts.limits_of(after.parts, hint.part, hint.feature)
  prove every place: Place {
    if pairing.part_at(place) == hint.part and place.feature == hint.feature {
      pairing.limits(after.parts) == pairing.limits(game.parts).replacing(place, moved)
    }
  } by {
    cases place
  }
}

proof fn cut_moves_one_size(game: Game, cut: Cut, after: Game, number: Int, feature: Feature) {
  require outcome.is_outcome(game, :rework(cut), after)
  require parts.dimension_of(game.parts, cut.part, cut.feature) is not none

  spec (was, now) =
    (parts.limits_of(game.parts, number, feature), parts.limits_of(after.parts, number, feature))
  claim if number == cut.part and feature == cut.feature {
    outcome.is_moved(was, now, feature, cut.depth)
  } else {
    now == was
  }

  if 1 <= number <= game.parts.size {
    prove after.parts[number - 1].find(feature) == game.parts[number - 1].find(feature)
  }
}

// Each hinge can be paired now, is shown as it then would be, and shares no part with another.
pub spec fn is_true_advice(hinges: [AdvisedHinge], game: Game) -> Bool {
  every at, it in hinges {
    rulebook.refusal_of(game, :pair(it.design, it.parts)) is none
      and it.is_true_of(game)
      and every earlier in 0..at { not hinges[earlier].parts.shares_a_part_with(it.parts) }
  }
}

// Pairing the first hinge leaves the same true of the rest, so the whole list can be paired.
pub proof fn rest_can_be_followed(hinges: [AdvisedHinge], game: Game, after: Game) {
  require is_true_advice(hinges, game) and hinges.size > 0
  require outcome.is_outcome(game, :pair(hinges[0].design, hinges[0].parts), after)
    and after.reports == game.reports
  claim hinges[0].is_true_of(after) and is_true_advice(hinges[1..], after)

  prove after.parts == game.parts
}

// The part can be scrapped now, and that's its price.
pub spec fn is_true_cost(cost: Int, game: Game, part: Int) -> Bool {
  rulebook.refusal_of(game, :scrap(part)) is none and cost == price(game, part)
}

spec fn price(game: Game, part: Int) -> Int {
  if truth.is_truly_needless(game, part) { overnight.needless_scrap_penalty } else { 0 }
}

spec fn was_scrapped_at(cost: Int, day: Day, game: Game, part: Int) -> Bool {
  1 <= part <= game.parts.size
    and game.scrapped_on.get(part) == some(day)
    and cost == price(game, part)
}

// These three follow a cost from the bench to the report. Scrapping the part next fixes its price.
pub proof fn scrapping_fixes_cost(cost: Int, game: Game, part: Int, after: Game) {
  require is_true_cost(cost, game, part) and outcome.is_outcome(game, :scrap(part), after)
  claim was_scrapped_at(cost, game.day, after, part)
}

// No later move changes it.
pub proof fn cost_stays_fixed(cost: Int, day: Day, game: Game, part: Int, after: Game) {
  require was_scrapped_at(cost, day, game, part) and history.can_follow(game, after)
  claim was_scrapped_at(cost, day, after, part)
}

// That day's report then charges just that much for it.
pub proof fn cost_is_charged(cost: Int, day: Day, game: Game, part: Int) {
  require was_scrapped_at(cost, day, game, part)
  require truth.has_true_reports(game) and day <= game.reports.size
  claim cost
    == game.reports[day - 1].needlessly_scrapped.count(it => it.part == part)
      * overnight.needless_scrap_penalty
}
