// Proves that true sizes stay hidden, by comparing two games that differ only in them. Nothing
// calls this code. Add a proof here for each new view.
part proofs/secrecy

import ./advice { Pick }
import ./advice_input { loose_parts }
import ./assembly { Pairing }
import ./designs { Design }
import ./drawing { Feature, Kind }
import ./game { Game, Move }
import ./odds { Odds }
import ./outcome
import ./overnight { Report, TestedHinge, TestedPart }
import ./parts { Part }
import ./refusals { Refusal }
import ./rulebook
import ./scrap
import ./truth
import ./views

// The games are the same in all but their true sizes, now and as delivered.
spec fn look_alike(one: Game, other: Game) -> Bool {
  // A new field won't compile until it's listed here.
  Game {
    day,
    minutes_left,
    parts: all,
    queue,
    readings,
    assemblies,
    last_assembly,
    scrapped_on,
    reports,
  } = one

  day == other.day
    and minutes_left == other.minutes_left
    and parts_look_alike(all, other.parts)
    and queue == other.queue
    and readings == other.readings
    and identical(assemblies, other.assemblies)
    and last_assembly == other.last_assembly
    and identical(scrapped_on, other.scrapped_on)
    and reports == other.reports
}

spec fn parts_look_alike(ones: [Part], others: [Part]) -> Bool {
  ones.size == others.size and every at in 0..ones.size { part_looks_alike(ones[at], others[at]) }
}

spec fn part_looks_alike(one: Part, other: Part) -> Bool {
  one.kind == other.kind
    and one.dimensions.size == other.dimensions.size
    and every at in 0..one.dimensions.size {
      one.dimensions[at].feature == other.dimensions[at].feature
        and one.dimensions[at].limits == other.dimensions[at].limits
        and one.dimensions[at].was_ever_cut() == other.dimensions[at].was_ever_cut()
        and one.dimensions[at].saved_past == other.dimensions[at].saved_past
    }
}

pub proof fn part_hides_sizes(one: Game, other: Game, number: Int) {
  require look_alike(one, other)
  claim if views.of_part(one, number) returns first {
    if views.of_part(other, number) returns second { identical(first, second) }
  }

  if 1 <= number <= one.parts.size {
    same_scrap_cost(one.parts[number - 1], other.parts[number - 1])
  }
}

pub fn assembly_hides_sizes(one: Game, other: Game, number: Int) -> ProofOnly<Bool> {
  proved require look_alike(one, other)
  claim result

  proof same_limits(one.parts, other.parts)
  (first, second) = (views.of_assembly(one, number), views.of_assembly(other, number))
  proof_only(identical(first, second))
}

pub fn trial_hides_sizes(one: Game, other: Game, pairing: Pairing) -> ProofOnly<Bool> {
  proved require look_alike(one, other)
  claim result

  proof same_limits(one.parts, other.parts)
  (first, second) = (views.of_trial(one, pairing), views.of_trial(other, pairing))
  prove first.end_play == second.end_play and first.clearance == second.clearance
  prove every design: Design {
    first.labels.get(design.name) == second.labels.get(design.name)
  }

  prove first.labels.keys() == second.labels.keys()
  prove first.labels.entry_list() == second.labels.entry_list()
  proof maps_go_by_entries()
  proof_only(identical(first, second))
}

pub proof fn pick_hides_sizes(one: Game, other: Game, pick: Pick, min_odds: Odds) {
  require look_alike(one, other)
  claim if views.of_pick(one, pick, min_odds) returns first {
    if views.of_pick(other, pick, min_odds) returns second { first == second }
  }

  same_limits(one.parts, other.parts)
}

pub fn advice_hides_sizes(one: Game, other: Game, min_odds: Odds) -> ProofOnly<Bool> {
  proved require look_alike(one, other)
  claim result

  (first, second) = (views.of_advice(one, min_odds), views.of_advice(other, min_odds))
  if not one.is_over() {
    proof same_limits(one.parts, other.parts)
    proof same_loose_parts(one, other)
    (ones, others) = (loose_parts(one), loose_parts(other))
    prove ones.housings == others.housings
    prove ones.shafts == others.shafts
    prove ones.spacers == others.spacers
    picks = advice.pick_all(ones, min_odds)
    prove every at, it in first.hinges { it == second.hinges[at] } by {
      pick_hides_sizes(one, other, picks[at], min_odds)
    }
  }

  proof_only(identical(first, second))
}

pub fn bench_hides_sizes(one: Game, other: Game, id: Str) -> ProofOnly<Bool> {
  proved require look_alike(one, other)
  claim result

  proof same_limits(one.parts, other.parts)
  (first, second) = (views.of_game(id, one), views.of_game(id, other))
  prove first.score == second.score and first.minutes_free == second.minutes_free
  proof rulebook.same_bench(one, other)
  prove first.parts.map(it => it.number) == second.parts.map(it => it.number)
  prove every at, it in first.parts { identical(it, second.parts[at]) } by {
    part_hides_sizes(one, other, it.number)
  }

  prove identical(first.parts, second.parts)
  prove first.assemblies == second.assemblies
  proof_only(identical(first, second))
}

pub fn summary_hides_sizes(one: Game, other: Game, id: Str) -> ProofOnly<Bool> {
  proved require look_alike(one, other)
  claim result

  (first, second) = (views.summary(id, one), views.summary(id, other))
  proof_only(identical(first, second))
}

pub fn move_reply_hides_sizes(one: Game, other: Game, move: Move) -> ProofOnly<Bool> {
  proved require look_alike(one, other)
  claim result

  proof same_limits(one.parts, other.parts)
  proof if move is :rework(cut) { part_hides_sizes(one, other, cut.part) }
  (first, second) = (views.of_move(one, move), views.of_move(other, move))
  proof_only(identical(first, second))
}

// `Game.check_pairing` claims to refuse a trial just as this says.
pub proof fn trial_refusal_hides_sizes(one: Game, other: Game, pairing: Pairing) {
  require look_alike(one, other)
  claim rulebook.refusal_of_trial(one, pairing) == rulebook.refusal_of_trial(other, pairing)
}

// A move is refused in both games or in neither. They then still look alike, unless a gauge gave
// different readings, or the night tested something whose true sizes differ.
pub fn move_hides_sizes(edit one: Game, edit other: Game, move: Move) -> ProofOnly<Bool>
    fails nothing {
  proved require look_alike(one, other)
  claim result

  proof same_refusal(one, other, move)
  (first, second) = (try_move(edit one, move), try_move(edit other, move))
  spec was_told_apart =
    one.readings != other.readings or (move is :end_day(day) and not tested_alike(one, other, day))
  proof if first is none and not was_told_apart {
    same_outcome(old one, old other, move, one, other)
  }

  proof_only(first == second and (was_told_apart or look_alike(one, other)))
}

inline fn try_move(edit game: Game, move: Move) -> Refusal? {
  game.play(move) catch refusal { return refusal }
  none
}

// All that was shipped or scrapped on that day has the same true sizes in both games, now and as
// delivered.
spec fn tested_alike(one: Game, other: Game, day: Int) -> Bool {
  every _, it in one.assemblies {
    if it.shipped_on == some(day) {
      it.pairing.true_sizes(one.parts) == it.pairing.true_sizes(other.parts)
    }
  }
    and every part, scrapped in one.scrapped_on {
      if scrapped == day { one.parts.get(part - 1) == other.parts.get(part - 1) }
    }
}
