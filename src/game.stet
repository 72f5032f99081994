// One trainee's course at the bench. `Game.play` is the only way to change it.
import server/store
import ./assembly { Assembly, Pairing }
import ./designs { Design }
import ./dimension { Depth }
import ./drawing { Feature }
import ./gauges { Measurement, Reading }
import ./history
import ./outcome
import ./overnight { Report, TestedHinge, TestedPart }
import ./parts { Part }
import ./refusals { Refusal }
import ./rulebook
import ./truth

pub const last_day = 5
pub const shift_minutes = 300
pub const rework_minutes = 10

pub type Day = Int where 1 <= it <= last_day
pub type Minutes = Int where 0 <= it <= shift_minutes

pub type Game {
  pub readonly day: Day = 1,
  pub readonly minutes_left: Minutes = shift_minutes,
  pub readonly parts: List<Part>,  // All that were ever delivered. Part 1 is the first.
  pub readonly queue: List<Measurement> = [],
  pub readonly readings: List<Reading> = [],  // From the queue's latest run.
  pub readonly assemblies: Map<Int, Assembly> = Map(),
  pub readonly last_assembly: Int = 0,              // An assembly's number is never used again.
  pub readonly scrapped_on: Map<Int, Day> = Map(),  // By the part's number.
  pub readonly reports: List<Report> = [],          // One for each day that has ended.
}
  claim every number, _ in @assemblies { number <= @last_assembly }

  // No part goes into two assemblies, or into one twice.
  // allow(slow-guard): A course has parts for only 30 assemblies.
  claim every number, one in @assemblies {
    one.pairing.is_four_parts() and every other_number, other in @assemblies {
      number == other_number or not one.pairing.shares_a_part_with(other.pairing)
    }
  }

  // A scrapped part goes into none.
  // allow(slow-guard): A course has only 120 parts.
  claim every part, _ in @scrapped_on {
    every _, one in @assemblies { not one.pairing.has(part) }
  }

pub Game is store.Row

pub fn Game.new() -> Game {
  claim truth.has_true_reports(result)
  claim result.parts.size == parts.lot_size
    and every at, part in result.parts { parts.is_as_delivered(part, at) }

  Game { parts: parts.new_lot() }
}

pub data Cut { part: Int, feature: Feature, depth: Depth }

pub type Move =
  | enqueue(List<Measurement>)
  | clear_queue
  | run_queue
  | rework(Cut)
  | pair(Design, Pairing)
  | take_apart(Int)
  | ship(Int)
  | scrap(Int)
  | end_day(Int)

// Makes the move, or fails with a Refusal and changes nothing.
pub fn Game.play(edit self, move: Move) {
  // A move is refused just when the rulebook says so, and for its reason.
  claim if fails why {
    rulebook.refusal_of(old self, move) == some(why)
  } else {
    rulebook.refusal_of(old self, move) is none
  }

  // This settles all that a player can see, apart from the reports.
  claim if succeeds { outcome.is_outcome(old self, move, self) } else { identical(self, old self) }

  // `is_outcome` covers this. It stays because `State.make_move` needs it for the reply, and that
  // proof takes a minute if it has to work this out.
  claim if succeeds and move is :pair(design, pairing) {
    @assemblies.get(@last_assembly) == some(Assembly { design, pairing })
  }

  // The store accepts the game that any move leaves, so no shipment, scrap or report is undone.
  claim history.can_follow(old self, self)

  // True sizes change only by the cut that was asked for, and delivered sizes never do. The claims
  // above don't say how much a cut really removes.
  claim if succeeds and move is :rework(cut) {
    makes_only(cut, old @parts, @parts)
  } else {
    keeps_sizes(old @parts, @parts)
  }

  // Only ending a day adds a report, and that report is the truth about the night.
  claim @reports.size == old @reports.size + Int(succeeds and move is :end_day(_))
  claim if succeeds and move is :end_day(day) {
    @reports.last() is some(report)
      and report.day == day == old @day
      and truth.is_tonights_report(report, self, rulebook.bench(old self).size)
  }

  // This follows from the claims above, but only by a lemma, so it's proved here for `State.rules`.
  claim if truth.has_true_reports(old self) { truth.has_true_reports(self) } by {
    truth.reports_stay_true(old self, self)
  }

  if @is_over() { fail Refusal.game_over }
  match move {
    :enqueue(measurements) => @enqueue(measurements)
    :clear_queue => @queue.clear()
    :run_queue => @run_queue()
    :rework(cut) => @rework(cut)
    :pair(design, pairing) => @pair(design, pairing)
    :take_apart(number) => @take_apart(number)
    :ship(number) => @ship(number)
    :scrap(part) => @scrap(part)
    :end_day(day) => @end_day(day)
  }
}

spec fn keeps_sizes(before: [Part], after: [Part]) -> Bool {
  before.size <= after.size and every at in 0..before.size { after[at].has_sizes_of(before[at]) }
}

spec fn makes_only(cut: Cut, before: [Part], after: [Part]) -> Bool {
  before.size == after.size and 1 <= cut.part <= before.size and every at in 0..before.size {
    if at + 1 == cut.part {
      after[at].is_cut_from(before[at], cut.feature, cut.depth)
    } else {
      after[at].has_sizes_of(before[at])
    }
  }
}

pub fn Game.is_over(self) -> Bool { @reports.size >= last_day }

pub fn Game.score(self) -> Int { @reports.sum(it => it.points) }

// Time that the queue will need is set aside, so that the queue can always run.
pub fn Game.minutes_free(self) -> Int { @minutes_left - gauges.minutes_to_run(@queue) }

pub fn Game.has_time_to_rework(self) -> Bool {
  not @is_over() and @minutes_free() >= rework_minutes
}

// A part is on the bench from its delivery until it ships or is scrapped.
pub fn Game.is_on_bench(self, part: Int) -> Bool {
  claim result == rulebook.is_on_bench(self, part)

  1 <= part <= @parts.size
    and not @scrapped_on.has(part)
    and not @assemblies.any((_, it) => it.is_shipped() and it.pairing.has(part))
}

// A loose part is on the bench and in no assembly. One that has shipped is still in its assembly.
pub fn Game.is_loose(self, part: Int) -> Bool {
  claim result == (rulebook.refusal_of_loose_part(self, part) is none)

  1 <= part <= @parts.size and not @scrapped_on.has(part) and @assembly_with(part) is none
}

pub fn Game.part_numbers(self) -> List<Int> {
  claim result == range_list(1, @parts.size + 1)

  List.filled_by(@parts.size, at => at + 1)
}

pub fn Game.parts_on_bench(self) -> List<Int> {
  claim result == rulebook.bench(self)

  @part_numbers().filter(number => @is_on_bench(number))
}

fn Game.part_on_bench(self, number: Int) -> read Part {
  if not @is_on_bench(number) { fail Refusal.no_such_part }
  @parts[number - 1]
}

pub fn Game.assembly_with(self, part: Int) -> Int? {
  claim (result is none) == every _, each in @assemblies { not each.pairing.has(part) }
  claim if result is some(number) { @assemblies.get(number) is some(it) and it.pairing.has(part) }

  for number, each in @assemblies {
    if each.pairing.has(part) { return number }
  }

  none
}

fn Game.check_loose(self, part: Int) {
  claim if fails why {
    rulebook.refusal_of_loose_part(self, part) == some(why)
  } else {
    rulebook.refusal_of_loose_part(self, part) is none
  }

  if @is_loose(part) { return }
  fail if @is_on_bench(part) { Refusal.part_in_use } else { Refusal.no_such_part }
}

fn Game.enqueue(edit self, measurements: [Measurement]) {
  claim if fails why {
    rulebook.refusal_of_enqueue(old self, measurements) == some(why)
  } else {
    rulebook.refusal_of_enqueue(old self, measurements) is none
  }

  claim if succeeds { @queue == old @queue + measurements } else { identical(self, old self) }

  for wanted in measurements {
    if @part_on_bench(wanted.part).find(wanted.feature) is none { fail Refusal.no_such_feature }
  }

  var queue = copy @queue
  queue.extend(measurements)
  if gauges.minutes_to_run(queue) > @minutes_left { fail Refusal.out_of_time }
  @queue = queue
}

// An empty queue leaves the last readings in place, so a repeated request doesn't lose them.
fn Game.run_queue(edit self) {
  claim keeps_sizes(old @parts, @parts) and @queue.is_empty()
  claim @minutes_left == old @minutes_left - rulebook.minutes_for(old @queue) <= old @minutes_left
  claim if (old @queue).is_empty() {
    @readings == old @readings and @parts == old @parts
  } else {
    outcome.answers(@readings, old @queue) and outcome.are_narrowed(old @parts, @parts, @readings)
  }

  if @queue.is_empty() { return }
  @minutes_left = @minutes_free()
  @readings.clear()
  for Measurement { part, feature, gauge } in replace(edit @queue, []) {
    // The readings so far account for every change to the limits.
    invariant outcome.are_narrowed(old @parts, @parts, @readings)

    spec unmeasured = @parts
    reading = Reading { part, feature, gauge, value: @parts[part - 1].measure(feature, gauge) }
    proof outcome.one_more_reading(old @parts, unmeasured, @parts, @readings, reading)
    @readings.push(reading)
  }
}

fn Game.rework(edit self, cut: Cut) {
  claim if fails why {
    rulebook.refusal_of_rework(old self, cut) == some(why)
  } else {
    rulebook.refusal_of_rework(old self, cut) is none
  }

  @check_loose(cut.part)
  if @minutes_free() < rework_minutes { fail Refusal.out_of_time }
  @parts[cut.part - 1].cut(cut.feature, cut.depth)
  @minutes_left -= rework_minutes
}

// Fails unless the parts are on the bench and would make a hinge.
pub fn Game.check_pairing(self, pairing: Pairing) {
  claim if fails why {
    rulebook.refusal_of_trial(self, pairing) == some(why)
  } else {
    rulebook.refusal_of_trial(self, pairing) is none
  }

  kinds = pairing.numbers().map(number => @part_on_bench(number).kind)
  if kinds != [:housing, :shaft, :spacer, :spacer] or not pairing.is_four_parts() {
    fail Refusal.wrong_parts
  }
}

fn Game.pair(edit self, design: Design, pairing: Pairing) {
  claim if fails why {
    rulebook.refusal_of_pair(old self, pairing) == some(why)
  } else {
    rulebook.refusal_of_pair(old self, pairing) is none
  }

  @check_pairing(pairing)
  for part in pairing.numbers() { @check_loose(part) }
  @last_assembly += 1
  @assemblies[@last_assembly] = Assembly { design, pairing }
}

fn Game.assembly_on_bench(self, number: Int) -> Assembly {
  found = @assemblies.get(number) else fail Refusal.no_such_assembly
  if found.is_shipped() { fail Refusal.already_shipped }
  found
}

fn Game.take_apart(edit self, number: Int) {
  _ = @assembly_on_bench(number)
  @assemblies.retain((each, _) => each != number)
}

fn Game.ship(edit self, number: Int) {
  found = @assembly_on_bench(number)
  @assemblies[number] = Assembly { ..found, shipped_on: @day }
  @queue.retain(it => not found.pairing.has(it.part))
}

fn Game.scrap(edit self, part: Int) {
  @check_loose(part)
  @scrapped_on[part] = @day
  @queue.retain(it => it.part != part)
}

// The player names the day, so that a request that's sent twice can't end two.
fn Game.end_day(edit self, day: Int) {
  proved require not @is_over()
  claim if succeeds {
    outcome.is_outcome(old self, :end_day(day), self)
  } else {
    identical(self, old self)
  }

  claim history.can_follow(old self, self) and keeps_sizes(old @parts, @parts)
  claim identical((@assemblies, @scrapped_on), old (@assemblies, @scrapped_on))
  claim if succeeds { @reports.size == old @reports.size + 1 }
  claim if succeeds {
    @reports.last() is some(report)
      and report.day == day == old @day
      and truth.is_tonights_report(report, self, rulebook.bench(old self).size)
  }

  if day != @day { fail Refusal.not_today }
  @run_queue()
  proof rulebook.same_bench(old self, self)
  spec night = self
  @reports.push(@tonights_report())
  if day == last_day {
    @minutes_left = 0
  } else {
    @day += 1
    @minutes_left = shift_minutes
    @parts.append(parts.new_lot())
  }

  proof truth.outlasts_delivery(
    @reports[@reports.size - 1],
    night,
    self,
    rulebook.bench(night).size,
  )
}

fn Game.tonights_report(self) -> Report {
  claim result.day == @day and truth.is_tonights_report(result, self, rulebook.bench(self).size)

  (shipped, scrapped) = (@test_shipments(), @test_scrap())
  proof truth.split_in_order(self, shipped, scrapped)
  overnight.report(@day, shipped, scrapped, @parts_on_bench().size)
}

fn Game.test_shipments(self) -> List<TestedHinge> {
  claim every it in result { truth.is_true_hinge(it, self, it.is_good()) }
  claim every it in result { truth.has_own_rating(it, self) }
  claim result.map(it => it.assembly) == truth.shipments(self, @day)
  claim every number: Int {
    result.count(it => it.assembly == number)
      == Int(@assemblies.get(number)?.shipped_on == some(@day))
  }

  @assemblies.filter_map((number, each) => {
    if each.shipped_on != some(@day) { return none }
    overnight.test_hinge(number, each.pairing.hinge(@parts), each.design)
  })
}

fn Game.test_scrap(self) -> List<TestedPart> {
  claim every it in result { truth.is_true_part(it, @parts, it.is_needless()) }
  claim result.map(it => it.part) == truth.scrap(self, @day)
  claim every number: Int {
    result.count(it => it.part == number) == Int(@scrapped_on.get(number) == some(@day))
  }

  @scrapped_on.filter_map((number, day) => {
    if day != @day { return none }
    overnight.test_part(number, @parts[number - 1])
  })
}
