// What a player is shown. Replies have types of their own, so that nothing stored is sent by
// accident. Only this module can make or alter one that has limits or a label.
import json { Json }
import ./advice { Pick }
import ./advice_input { loose_parts }
import ./assembly { Pairing }
import ./combinations
import ./designs { Design }
import ./drawing { Kind, Limits }
import ./game { Game, Move }
import ./gauges { Measurement, Reading }
import ./hinge { Label }
import ./hints { CutHint, MeasureHint }
import ./odds { Choice, HingeLimits, Odds }
import ./overnight { Report }
import ./promises
import ./rulebook
import ./scrap

pub type PartView {
  pub readonly number: Int,
  kind: Kind,
  limits: Map<Text, Limits>,
  assembly: Int?,
  scrap_cost: Int?,
}

pub PartView is Json

// Each of the part's features is shown with its own limits, and nothing else is. A scrap cost is
// the true one.
pub spec fn PartView.is_true_of(self, game: Game) -> Bool {
  1 <= @number <= game.parts.size
    and every it in game.parts[@number - 1].dimensions { @limits.has(it.feature.name) }
    and every name, limits in @limits {
      any it in game.parts[@number - 1].dimensions {
        name == it.feature.name and limits == it.limits
      }
    }
    and if @scrap_cost is some(cost) { promises.is_true_cost(cost, game, @number) }
}

pub fn of_part(game: Game, number: Int) -> PartView {
  claim result.number == number and result.is_true_of(game)

  part = game.parts[number - 1]
  limits = Map.of_pairs(part.dimensions.map(it => (Text(it.feature.name), it.limits)))
  scrap_cost = if not game.is_over() and game.is_loose(number) { scrap.cost(part) } else { none }
  PartView { number, kind: part.kind, limits, assembly: game.assembly_with(number), scrap_cost }
}

pub type AssemblyView {
  number: Int,
  design: Design,
  parts: Pairing,
  end_play: Limits,
  clearance: Limits,
  label: Label,
  odds: Odds,
  worth: Int,
  shipped_on: Int?,
}

pub AssemblyView is Json

pub spec fn AssemblyView.is_true_of(self, game: Game) -> Bool {
  game.assemblies.get(@number) is some(own)
    and (@design, @parts, @shipped_on) == (own.design, own.pairing, own.shipped_on)
    and own.pairing.has_gaps(@end_play, @clearance, game.parts)
    and own.pairing.deserves(@label, game.parts, own.design)
    and @odds == own.pairing.odds(game.parts, own.design)
    and @worth == combinations.worth(own.design, @odds)
}

pub fn of_assembly(game: Game, number: Int) -> AssemblyView {
  claim result.number == number and result.is_true_of(game)

  // A player who trusts what they're shown is never let down.
  spec truth = game.assemblies[number].pairing.true_sizes(game.parts)
  claim if result.label is :certain_to_fit { truth.fit(result.design) }
  claim result.end_play.low
    <= truth.span - truth.left - truth.length - truth.right
    <= result.end_play.high
  claim result.clearance.low <= truth.bore - truth.diameter <= result.clearance.high

  found = game.assemblies.get(number) else panic("only an assembly that exists is shown")
  stacked = found.pairing.hinge(game.parts)
  (end_play, clearance) = (stacked.chain(:end_play).limits(), stacked.chain(:clearance).limits())
  prove end_play.low <= truth.span - truth.left - truth.length - truth.right <= end_play.high
  prove clearance.low <= truth.bore - truth.diameter <= clearance.high
  prove found.pairing.has_gaps(end_play, clearance, game.parts)
  choice = stacked.limits().choice(found.design)
  AssemblyView {
    number,
    design: found.design,
    parts: found.pairing,
    end_play,
    clearance,
    label: stacked.label(found.design),
    odds: choice.odds,
    worth: choice.worth(),
    shipped_on: found.shipped_on,
  }
}

pub type TrialView {
  pub readonly end_play: Limits,
  pub readonly clearance: Limits,
  pub readonly labels: Map<Text, Label>,
  pub readonly odds: Map<Text, Odds>,
  pub readonly worth: Map<Text, Int>,
  pub readonly measure: MeasureHint?,
  pub readonly cut: CutHint?,
}

pub TrialView is Json

pub spec fn TrialView.is_true_of(self, game: Game, pairing: Pairing) -> Bool {
  pairing.has_gaps(@end_play, @clearance, game.parts) and every design: Design {
    @labels.get(design.name) is some(label)
      and pairing.deserves(label, game.parts, design)
      and @odds.get(design.name) is some(odds)
      and odds == pairing.odds(game.parts, design)
      and @worth.get(design.name) is some(worth)
      and worth == combinations.worth(design, odds)
  }
}

pub fn of_trial(game: Game, pairing: Pairing) -> TrialView {
  claim result.is_true_of(game, pairing)
  claim if result.cut is some(it) { promises.is_true_cut(it, game, pairing) }

  stacked = pairing.hinge(game.parts)
  (end_play, clearance) = (stacked.chain(:end_play).limits(), stacked.chain(:clearance).limits())
  prove pairing.has_gaps(end_play, clearance, game.parts)
  labels = Map.of(Design.all, design => (Text(design.name), stacked.label(design)))
  prove every design: Design {
    labels.get(design.name) is some(label) and pairing.deserves(label, game.parts, design)
  }

  limits = stacked.limits()
  prove limits == pairing.limits(game.parts)
  best = limits.best_choice()
  TrialView {
    end_play,
    clearance,
    labels,
    odds: odds_by_design(limits),
    worth: worth_by_design(limits),
    measure: hints.what_to_measure(pairing, limits, best),
    cut: cut_hint(game, pairing, limits, best, min_odds: 0),
  }
}

fn odds_by_design(limits: HingeLimits) -> Map<Text, Odds> {
  claim every design: Design {
    result.get(design.name) is some(it) and it == combinations.odds(limits, design)
  }

  Map.of(Design.all, design => (Text(design.name), limits.odds(design)))
}

fn worth_by_design(limits: HingeLimits) -> Map<Text, Int> {
  claim every design: Design {
    result.get(design.name) is some(it)
      and it == combinations.worth(design, combinations.odds(limits, design))
  }

  Map.of(Design.all, design => (Text(design.name), limits.choice(design).worth()))
}

fn cut_hint(
  game: Game,
  pairing: Pairing,
  limits: HingeLimits,
  uncut: Choice,
  min_odds: Odds,
) -> CutHint? {
  claim if result is some(it) {
    promises.has_time_to_cut(game) and it.is_true_of(pairing, limits)
  }

  if game.has_time_to_rework() { hints.what_to_cut(pairing, limits, uncut, min_odds) } else { none }
}

pub type AdvisedHinge {
  pub readonly design: Design,
  pub readonly parts: Pairing,
  label: Label,
  odds: Odds,
  worth: Int,
  measure: MeasureHint?,
  cut: CutHint?,
}

pub AdvisedHinge is Json

pub spec fn AdvisedHinge.is_true_of(self, game: Game) -> Bool {
  opaque
  @parts.deserves(@label, game.parts, @design)
    and @odds == @parts.odds(game.parts, @design)
    and @worth == combinations.worth(@design, @odds)
    and if @cut is some(it) { promises.is_true_cut(it, game, @parts) }
}

// The search only picks the parts and the design. The rest is worked out as it is for a trial.
pub fn of_pick(game: Game, pick: Pick, min_odds: Odds) -> AdvisedHinge {
  claim result.parts == pick.pairing and result.is_true_of(game)

  stacked = pick.pairing.hinge(game.parts)
  limits = stacked.limits()
  choice = limits.choice(pick.choice.design)
  AdvisedHinge {
    design: choice.design,
    parts: pick.pairing,
    label: stacked.label(choice.design),
    odds: choice.odds,
    worth: choice.worth(),
    measure: hints.what_to_measure(pick.pairing, limits, choice),
    cut: cut_hint(game, pick.pairing, limits, choice, min_odds),
  }
}

pub type AdviceView { pub readonly hinges: List<AdvisedHinge> }
pub AdviceView is Json

pub fn of_advice(game: Game, min_odds: Odds) -> AdviceView {
  claim promises.is_true_advice(result.hinges, game)
  claim if game.is_over() {
    result.hinges.is_empty()
  } else {
    picks = advice.pick_all(loose_parts(game), min_odds)
    result.hinges.size == picks.size and every at, pick in picks {
      of_pick(game, pick, min_odds) returns _ and result.hinges[at] == of_pick(game, pick, min_odds)
    }
  }

  if game.is_over() { return AdviceView { hinges: [] } }
  picks = advice.pick_all(loose_parts(game), min_odds)
  AdviceView { hinges: picks.map(pick => of_pick(game, pick, min_odds)) }
}

pub data GaugesView is Json { minutes_free: Int, queue: List<Measurement>, readings: List<Reading> }

pub fn of_gauges(game: Game) -> GaugesView {
  GaugesView { minutes_free: game.minutes_free(), queue: game.queue, readings: game.readings }
}

pub data GameView is Json {
  id: Text,
  day: Int,
  is_over: Bool,
  score: Int,
  minutes_free: Int,
  queue: List<Measurement>,
  readings: List<Reading>,
  parts: List<PartView>,  // Only those on the bench.
  assemblies: List<AssemblyView>,
}

pub spec fn GameView.is_true_of(self, game: Game) -> Bool {
  @assemblies.map(it => it.number) == game.assemblies.keys()
    and @parts.map(it => it.number) == rulebook.bench(game)
    and every it in @assemblies { it.is_true_of(game) }
    and every it in @parts { it.is_true_of(game) }
}

pub fn of_game(id: Str, game: Game) -> GameView {
  claim result.is_true_of(game)
  claim every it in result.parts {
    of_part(game, it.number) returns _ and identical(it, of_part(game, it.number))
  }

  GameView {
    id,
    day: game.day,
    is_over: game.is_over(),
    score: game.score(),
    minutes_free: game.minutes_free(),
    queue: game.queue,
    readings: game.readings,
    parts: game.parts_on_bench().map(number => of_part(game, number)),
    assemblies: game.assemblies.keys().map(number => of_assembly(game, number)),
  }
}

pub type MoveView =
  | gauges(GaugesView)
  | part(PartView)
  | paired(AssemblyView)
  | shipped(AssemblyView)
  | report(Report)
  | empty

pub spec fn MoveView.is_true_of(self, game: Game, move: Move) -> Bool {
  match move {
    :enqueue(_) | :clear_queue | :run_queue =>
      self is :gauges(it) and it.queue == game.queue and it.readings == game.readings
    :rework(cut) => self is :part(it) and it.number == cut.part and it.is_true_of(game)
    :pair(design, pairing) =>
      self is :paired(it) and it.design == design and it.parts == pairing and it.is_true_of(game)
    :ship(number) => self is :shipped(it) and it.number == number and it.is_true_of(game)
    :end_day(day) => self is :report(it) and game.reports.get(day - 1) == some(it)
    :take_apart(_) | :scrap(_) => self is :empty
  }
}

// `game` is as the move left it.
pub fn of_move(game: Game, move: Move) -> MoveView {
  match move {
    :enqueue(_) | :clear_queue | :run_queue => :gauges(of_gauges(game))
    :rework(cut) => :part(of_part(game, cut.part))
    :pair(_, _) => :paired(of_assembly(game, game.last_assembly))
    :ship(number) => :shipped(of_assembly(game, number))
    :end_day(day) => :report(game.reports[day - 1])
    :take_apart(_) | :scrap(_) => :empty
  }
}

pub data GameSummary { id: Text, day: Int, is_over: Bool, score: Int }
pub data GameList is Json { games: List<GameSummary> }

pub fn summary(id: Str, game: Game) -> GameSummary {
  GameSummary { id, day: game.day, is_over: game.is_over(), score: game.score() }
}
