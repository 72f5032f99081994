// Plays random courses against a plain model, which is written from README.md's rules and calls
// none of the game's helpers.
import random { Rng }
import ./assembly { Pairing }
import ./designs { Design }
import ./drawing { Feature }
import ./game { Cut, Game, Move }
import ./gauges { Gauge, Measurement }
import ./overnight

type Place = loose | paired(Int) | gone

data ModelPart { delivered: Map<Feature, Int>, sizes: Map<Feature, Int>, place: Place = :loose }
data ModelHinge { design: Design, parts: List<Int> }

data Model {
  day: Int = 1,
  minutes: Int = 300,
  parts: Map<Int, ModelPart> = Map(),
  queue: List<Measurement> = [],
  hinges: Map<Int, ModelHinge> = Map(),  // Those that haven't shipped.
  hinges_made: Int = 0,
  today: Tally = Tally {},
  past: List<Tally> = [],
}

data Tally {
  good: List<Int> = [],
  escaped: List<Int> = [],
  needless: List<Int> = [],
  points: Int = 0,
}

fn true_sizes(game: Game, number: Int) -> Map<Feature, Int> {
  Map.of(game.parts[number - 1].dimensions, it => (it.feature, it.true_size()))
}

fn cost(queue: [Measurement]) -> Int {
  var total = 0
  for (gauge, setup, each) in [(Gauge.caliper, 5, 2), (:micrometer, 10, 6), (:comparator, 20, 15)] {
    uses = queue.count(it => it.gauge == gauge)
    if uses > 0 { total += setup + uses * each }
  }

  total
}

// The ends of the windows for end play and clearance, the reward and the penalty.
table terms(design: Design) -> (Int, Int, Int, Int, Int, Int) {
  :gatewing  => (20, 100, 12, 52, 20, 60)
  :larkspur  => (38, 82, 20, 44, 40, 80)
  :stargazer => (50, 70, 26, 38, 80, 120)
}

table is_sound(feature: Feature, size: Int) -> Bool {
  :span      | 39_976..=40_024 => true
  :bore      | 8_020..=8_044   => true
  :length    | 35_916..=35_964 => true
  :diameter  | 7_988..=8_012   => true
  :thickness | 1_985..=2_015   => true
  _          | _               => false
}

fn Model.place(self, part: Int) -> Place { @parts.get(part)?.place else :gone }

fn Model.size(self, part: Int, feature: Feature) -> Int? {
  (try @parts.get(part)).sizes.get(feature)
}

fn Model.put(edit self, numbers: [Int], place: Place) {
  for number in numbers {
    if edit @parts.get(number) is some(part) { part.place = place }
  }

  if place is :gone { @queue.retain(it => not numbers.has(it.part)) }
}

// Returns a hinge's end play and clearance, or none if those parts don't make one.
fn Model.gaps(self, parts: [Int]) -> (Int, Int)? {
  if parts[2] == parts[3] { return none }
  spacers = (try @size(parts[2], :thickness)) + (try @size(parts[3], :thickness))
  play = (try @size(parts[0], :span)) - (try @size(parts[1], :length)) - spacers
  (play, (try @size(parts[0], :bore)) - (try @size(parts[1], :diameter)))
}

fn Model.ship(edit self, number: Int, hinge: ModelHinge) {
  (play, clearance) = @gaps(hinge.parts) else panic("it was paired")
  (least_play, most_play, least, most, reward, penalty) = terms(hinge.design)
  if least_play <= play <= most_play and least <= clearance <= most {
    @today.good.push(number)
    @today.points += reward
  } else {
    @today.escaped.push(number)
    @today.points -= penalty
  }

  @put(hinge.parts, :gone)
}

// Returns whether the move is allowed. The caller copies in the sizes that chance decides.
fn Model.play(edit self, move: Move) -> Bool {
  match move {
    :enqueue(wanted) => {
      is_valid =
        wanted.all(it => @place(it.part) != :gone and @size(it.part, it.feature) is not none)
      if not is_valid or cost(@queue + wanted) > @minutes { return false }
      @queue += wanted
    }
    :clear_queue => @queue.clear()
    :run_queue => {
      @minutes -= cost(@queue)
      @queue.clear()
    }
    :rework(cut) => {
      if @place(cut.part) != :loose or @size(cut.part, cut.feature) is none { return false }
      if @minutes - cost(@queue) < 10 { return false }
      @minutes -= 10
    }
    :pair(design, Pairing { housing, shaft, left_spacer, right_spacer }) => {
      parts: List<Int> = [housing, shaft, left_spacer, right_spacer]
      if parts.any(it => @place(it) != :loose) or @gaps(parts) is none { return false }
      @hinges_made += 1
      @put(parts, :paired(@hinges_made))
      @hinges[@hinges_made] = ModelHinge { design, parts }
    }
    :take_apart(number) => @put((@hinges.swap_remove(number) else return false).parts, :loose)
    :ship(number) => @ship(number, @hinges.swap_remove(number) else return false)
    :scrap(number) => {
      if @place(number) != :loose { return false }
      if @parts.get(number) is some(part)
          and (part.delivered.all(is_sound) or part.sizes.all(is_sound)) {
        @today.needless.push(number)
        @today.points -= 10
      }

      @put([number], :gone)
    }
    :end_day(day) => {
      if day != @day { return false }
      @today.points -= 2 * @parts.count((_, part) => part.place != :gone)
      @today.good.sort()
      @today.escaped.sort()
      @past.push(replace(edit @today, Tally {}))
      @queue.clear()
      @minutes = if day == 5 { 0 } else { 300 }
      @day += 1
    }
  }

  true
}

// Most of these moves make sense, and the rest name the wrong part, feature, assembly or day. Cuts
// are too shallow to reach the rework allowance, which game.tests covers.
fn random_move(edit rng: Rng, model: Model) -> Move {
  lots = List.filled_by(4, _ => 24 * rng.below(model.day))
  housing = lots[0] + rng.between(1, 7)
  shaft = lots[1] + rng.between(7, 12)
  (left_spacer, right_spacer) = (lots[2] + rng.between(13, 24), lots[3] + rng.between(13, 25))
  part = [housing, shaft, left_spacer][rng.below(3)]
  feature = Feature.all[rng.below(5)]
  measurement = Measurement { part, feature, gauge: Gauge.all[rng.below(3)] }
  number = model.hinges_made - rng.below(3)
  match rng.below(100) {
    0..=34 => :enqueue(List.filled(rng.between(0, 8), measurement))
    35..=36 => :clear_queue
    37..=42 => :run_queue
    43..=57 => :rework(Cut { part, feature, depth: rng.between(1, 10) })
    58..=79 =>
      :pair(Design.all[rng.below(3)], Pairing { housing, shaft, left_spacer, right_spacer })
    80..=84 => :take_apart(number)
    85..=92 => :ship(number)
    93..=95 => :scrap(part)
    else => :end_day(model.day + rng.between(-1, 1))
  }
}

fn tally_of(report: overnight.Report) -> Tally {
  Tally {
    good: report.good_fits.map(it => it.assembly),
    escaped: report.escaped_faults.map(it => it.assembly),
    needless: report.needlessly_scrapped.map(it => it.part),
    points: report.points,
  }
}

test "a whole course agrees with the model" (seed: u64) {
  set_time_limit(120s)
  var rng = random.new(seed), game = Game.new(), model = Model {}
  while model.day <= 5 {
    for number in model.parts.size + 1..=24 * model.day {
      sizes = true_sizes(game, number)
      model.parts[number] = ModelPart { delivered: sizes, sizes }
    }

    move = random_move(edit rng, model)
    was_allowed = {
      game.play(move)
      true
    } catch _ {
      false
    }

    expect was_allowed == model.play(move)
    if was_allowed and move is :rework(cut) and edit model.parts.get(cut.part) is some(part) {
      part.sizes = true_sizes(game, cut.part)
    }

    expect game.queue == model.queue and game.minutes_free() == model.minutes - cost(model.queue)
  }

  expect game.is_over() and game.reports.map(tally_of) == model.past
  expect game.score() == model.past.sum(it => it.points)
  expect game.parts_on_bench() == model.parts.keys().filter(it => model.place(it) != :gone)
}
