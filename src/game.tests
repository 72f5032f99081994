import ./drawing { Kind }
import ./gauges { Gauge }

fn part_with(kind: Kind, deviations: [Int]) -> Part {
  features = drawing.features_of(kind)
  dimensions =
    List.filled_by(features.size, at => dimension.Dimension(features[at], deviations[at]))
  Part { kind, dimensions }
}

// Parts 1 to 4 are a housing, a shaft and two spacers, all exactly nominal.
fn perfect_game() -> Game {
  spacer = part_with(:spacer, [0])
  Game { parts: [part_with(:housing, [0, 0]), part_with(:shaft, [0, 0]), spacer, spacer] }
}

fn measuring(part: Int, feature: Feature, gauge: Gauge, times: Size = 1) -> Move {
  :enqueue(List.filled(times, Measurement { part, feature, gauge }))
}

test "a reading is as close as its gauge promises, and narrows only that dimension" {
  gauge = each(Gauge.all)
  var game = perfect_game()
  game.play(measuring(1, :span, gauge))
  expect game.parts == perfect_game().parts

  game.play(:run_queue)
  expect game.readings is [reading] and (reading.value - 40_000).abs() <= gauge.uncertainty
  (value, limits) = (game.readings[0].value, game.parts[0].dimensions[0].limits)
  expect (limits.low, limits.high) == (value - gauge.uncertainty, value + gauge.uncertainty)
  expect game.parts[0].dimensions[1] == perfect_game().parts[0].dimensions[1]
}

test "repeated readings close in on the true size" {
  var game = perfect_game()
  game.play(measuring(3, :thickness, :caliper, times: 100))
  game.play(:run_queue)
  limits = game.parts[2].dimensions[0].limits
  expect limits.has(2_000) and limits.high - limits.low <= 6
}

test "each gauge is set up once for each run" {
  var game = perfect_game()
  game.play(measuring(1, :span, :caliper, times: 2))
  game.play(measuring(1, :bore, :comparator))
  expect (game.minutes_left, game.minutes_free()) == (300, 300 - 9 - 35)

  game.play(:run_queue)
  game.play(measuring(1, :span, :caliper))
  game.play(:run_queue)
  game.play(:run_queue)
  expect game.minutes_left == 300 - 9 - 35 - 7 and game.readings.size == 1
}

test "the queue may fill the shift but not overrun it, and clearing it gives the time back" {
  var game = perfect_game()
  game.play(measuring(1, :span, :caliper, times: 130))
  game.play(measuring(1, :span, :comparator))
  expect game.minutes_free() == 0
  expect game.play(measuring(1, :span, :caliper)) fails :out_of_time

  game.play(:clear_queue)
  expect game.minutes_free() == 300
}

test "only a feature that a part has can be measured" {
  var game = perfect_game()
  expect game.play(measuring(3, :bore, :caliper)) fails :no_such_feature
  expect game.play(measuring(each(Int.min_value(), 0, 5), :span, :caliper)) fails :no_such_part
}

fn cutting(part: Int, feature: Feature, depth: Depth) -> Move {
  :rework(Cut { part, feature, depth })
}

fn Game.limits_of(self, part: Int) -> List<(Int, Int)> {
  @parts[part - 1].dimensions.map(it => (it.limits.low, it.limits.high))
}

test "rework opens a bore and shortens a shaft, and leaves each less certain" {
  var game = perfect_game()
  game.play(cutting(1, :bore, 5))
  game.play(cutting(2, :length, 50))
  expect game.limits_of(1) == [(39_960, 40_040), (8_017, 8_059)]
  expect game.limits_of(2) == [(35_848, 35_930), (7_980, 8_020)]
  expect game.minutes_left == 280
}

test "rework stops at the allowance" {
  var game = perfect_game()
  for _ in 0..3 { game.play(cutting(3, :thickness, 50)) }
  expect game.play(cutting(3, :thickness, 18)) fails :too_deep
  game.play(cutting(3, :thickness, 17))
  expect game.limits_of(3)[0].0 == 1_800
}

test "rework can't take the time that's set aside for the queue" {
  var game = perfect_game()
  game.play(measuring(1, :span, :micrometer, times: 45))
  for _ in 0..2 { game.play(cutting(1, :span, 1)) }
  expect game.play(cutting(1, :span, 1)) fails :out_of_time
}

fn pairing_of(housing: Int, shaft: Int, left_spacer: Int, right_spacer: Int) -> Move {
  :pair(:gatewing, Pairing { housing, shaft, left_spacer, right_spacer })
}

test "a hinge takes a housing, a shaft and two different spacers" {
  var game = perfect_game()
  expect game.play(pairing_of(2, 1, 3, 4)) fails :wrong_parts
  expect game.play(pairing_of(1, 2, 3, 3)) fails :wrong_parts
  expect game.play(pairing_of(1, 2, 3, 5)) fails :no_such_part
}

test "a paired part can be measured, but not paired or reworked until it's taken apart" {
  var game = Game.new()
  game.play(pairing_of(1, 7, 13, 14))
  game.play(measuring(1, :span, :caliper))
  expect game.play(cutting(1, :span, 1)) fails :part_in_use
  overlapping = each([1, 8, 15, 16], [2, 7, 15, 16], [2, 8, 14, 16], [2, 8, 15, 13])
  again = pairing_of(overlapping[0], overlapping[1], overlapping[2], overlapping[3])
  expect game.play(again) fails :part_in_use

  game.play(:take_apart(1))
  game.play(again)
  expect game.assemblies.keys() == [2]
  expect game.play(:ship(1)) fails :no_such_assembly
}

test "shipping is final, and cancels the parts' queued measurements" {
  var game = Game.new()
  game.play(pairing_of(1, 7, 13, 14))
  for part in [1, 2] { game.play(measuring(part, :span, :caliper)) }
  game.play(:ship(1))
  expect game.queue.map(it => it.part) == [2]
  expect game.play(each(Move.ship(1), :take_apart(1))) fails :already_shipped
  expect game.play(
    each(measuring(1, :span, :caliper), pairing_of(1, 8, 15, 16))
  ) fails :no_such_part
}

test "the night tests what was shipped, pays for good fits and charges for the rest" {
  var game = perfect_game()
  game.parts.append([part_with(:housing, [11, -7]), part_with(:shaft, [0, 0])])
  for _ in 0..3 { game.parts.push(part_with(:spacer, [0])) }
  game.play(pairing_of(1, 2, 3, 4))
  game.play(:pair(:stargazer, Pairing { housing: 5, shaft: 6, left_spacer: 7, right_spacer: 8 }))
  for number in [1, 2] { game.play(:ship(number)) }
  game.play(:end_day(1))

  report = game.reports[0]
  expect report.good_fits.map(it => it.assembly) == [1]
  expect report.escaped_faults.map(it => it.assembly) == [2]
  gaps = report.escaped_faults[0].gaps
  expect gaps.map(it => (it.size, it.verdict)) == [(71, :rattles), (25, :binds)]
  expect gaps[0].stack.map(it => (it.part, it.size)) == [(7, 2_000), (6, 35_940), (8, 2_000)]
  expect (report.parts_stored, report.points) == (1, 20 - 120 - 2)
}

test "expected points count each hinge's worth, and charge for scrap and storage as points do" {
  var game = perfect_game()
  game.parts.append([part_with(:housing, [11, -7]), part_with(:shaft, [0, 0])])
  for _ in 0..4 { game.parts.push(part_with(:spacer, [0])) }
  game.play(pairing_of(1, 2, 3, 4))
  game.play(:pair(:stargazer, Pairing { housing: 5, shaft: 6, left_spacer: 7, right_spacer: 8 }))
  for move in [Move.ship(1), :ship(2), :scrap(9), :end_day(1)] { game.play(move) }

  report = game.reports[0]
  expect report.good_fits[0].odds == 51 and report.escaped_faults[0].odds == 5
  expect report.expected_points == -20 - 110 - 10 - 2
}

test "an assembly that's held back is tested only on the night that it ships" {
  var game = perfect_game()
  game.play(pairing_of(1, 2, 3, 4))
  game.play(:end_day(1))
  game.play(:ship(1))
  for day in 2..=3 { game.play(:end_day(day)) }
  expect game.reports.map(it => (it.good_fits.size, it.parts_stored)) == [(0, 4), (1, 24), (0, 48)]
}

test "what's still queued is measured before the next shift starts" {
  var game = perfect_game()
  game.play(measuring(1, :span, :comparator))
  game.play(:end_day(1))
  expect game.queue.is_empty() and game.readings.size == 1 and game.minutes_free() == 300
}

test "each day ends once, and the course ends after the fifth" {
  var game = Game.new()
  for day in 1..=5 {
    for other in [day - 1, day + 1] { expect game.play(:end_day(other)) fails :not_today }
    game.play(:end_day(day))
  }

  expect game.is_over() and game.parts.size == 120 and game.score() == -720
  expect game.play(each(Move.end_day(5), pairing_of(1, 7, 13, 14))) fails :game_over
}

test "scrapping an uncut part is needless only if every size is within tolerance" {
  var game = Game {
    parts: [
      part_with(:housing, [24, -12]),
      part_with(:housing, [25, 0]),
      part_with(:shaft, [0, -13]),
      part_with(:spacer, [-15]),
      part_with(:spacer, [16]),
    ],
  }

  for part in 1..=5 { game.play(:scrap(part)) }
  for day in 1..=2 { game.play(:end_day(day)) }
  expect game.reports[0].needlessly_scrapped.map(it => it.part) == [1, 4]
  expect game.reports[0].rightly_scrapped.map(it => it.part) == [2, 3, 5]
  expect game.reports.map(it => it.points) == [-20, -48]
}

// A first day's lot, with another part in the place of one of its own.
fn game_with(number: Int, part: Part) -> Game {
  var game = Game.new()
  game.parts[number - 1] = part
  game
}

// Makes the cuts, scraps the part and ends the first day.
fn Game.cut_and_scrap(edit self, part: Int, cuts: [(Feature, Depth)]) -> Report {
  for (feature, depth) in cuts { @play(cutting(part, feature, depth)) }
  @play(:scrap(part))
  @play(:end_day(1))
  @reports[0]
}

test "a sound part that's spoiled and then scrapped is needlessly scrapped" {
  var game = game_with(13, part_with(:spacer, [0]))
  report = game.cut_and_scrap(13, [(:thickness, 50), (:thickness, 5)])
  expect report.needlessly_scrapped.map(it => it.part) == [13]
  expect report.rightly_scrapped.is_empty() and report.points == -56
  spacer = report.needlessly_scrapped[0].sizes[0]
  expect spacer.delivered == 2_000 and 1_941 <= spacer.size <= 1_945
}

test "a faulty part that's cut into tolerance is needlessly scrapped" {
  var game = game_with(13, part_with(:spacer, [20]))
  report = game.cut_and_scrap(13, [(:thickness, 10)])
  spacer = report.needlessly_scrapped[0].sizes[0]
  expect spacer.delivered == 2_020 and 2_008 <= spacer.size <= 2_010 and report.points == -56
}

test "a faulty part that's cut too far, or not at all, is rightly scrapped" {
  var game = game_with(13, part_with(:spacer, [20])), uncut = copy game
  report = game.cut_and_scrap(13, [(:thickness, 50)])
  expect report.rightly_scrapped[0].sizes[0].delivered == 2_020 and report.points == -46
  expect uncut.cut_and_scrap(13, []).rightly_scrapped[0].sizes[0].delivered is none
}

test "a part whose sizes were never all sound at once is rightly scrapped" {
  var game = game_with(1, part_with(:housing, [-30, 0]))
  report = game.cut_and_scrap(1, [(:span, 10), (:bore, 30)])
  expect report.rightly_scrapped[0].sizes.map(it => it.delivered) == [some(39_970), some(8_032)]
  expect report.points == -46
}

test "a part that came just within tolerance is sound, and only a cut size shows how it came" {
  var game = game_with(1, part_with(:housing, [-24, 12]))
  report = game.cut_and_scrap(1, [(:bore, 1)])
  expect report.needlessly_scrapped[0].sizes.map(it => it.delivered) == [none, some(8_044)]
}

test "a part that was delivered sound is never rightly scrapped, whatever is cut from it" (
  kind: Kind,
  offsets: [u8; 2],
  cuts_by_day: [List<(u8, Depth)>; 3],
) {
  features = drawing.features_of(kind)
  deviations = List.filled_by(features.size, at => {
    Int(offsets[at]) % (2 * features[at].tolerance + 1) - features[at].tolerance
  })

  var game = game_with(1, part_with(kind, deviations))
  for at, cuts in cuts_by_day {
    for (which, depth) in cuts {
      game.play(cutting(1, features[Int(which) % features.size], depth)) catch refusal {
        expect refusal is :too_deep | :out_of_time
      }
    }

    game.play(:end_day(at + 1))
  }

  game.play(:scrap(1))
  game.play(:end_day(4))
  expect game.reports[3].rightly_scrapped.is_empty()
  expect game.reports[3].needlessly_scrapped.map(it => it.part) == [1]
}

test "a scrapped part is gone, along with its queued measurements" {
  var game = perfect_game()
  game.play(measuring(1, :span, :caliper))
  game.play(:scrap(1))
  expect game.queue.is_empty()
  move = each(Move.scrap(1), pairing_of(1, 2, 3, 4), cutting(1, :span, 1))
  expect game.play(move) fails :no_such_part
}

test "a paired part can't be scrapped" {
  var game = perfect_game()
  game.play(pairing_of(1, 2, 3, 4))
  expect game.play(:scrap(each(1..=4))) fails :part_in_use
}

// The rest are changes that no move makes. They're here, and not beside history.stet, since only
// this module can forge a Game.

// Assembly 1 (parts 1 to 4) has shipped, assembly 2 (parts 5 to 8) hasn't, part 9 is scrapped, and
// part 10 is a loose shaft. Some of the shift has been spent.
fn game_on_second_day() -> Game {
  var game = perfect_game()
  game.parts += perfect_game().parts + perfect_game().parts
  for move in [pairing_of(1, 2, 3, 4), pairing_of(5, 6, 7, 8), :ship(1), :scrap(9), :end_day(1)] {
    game.play(move)
  }

  game.play(cutting(12, :thickness, 10))
  game
}

fn can_become(forge: fn(edit Game)) -> Bool {
  before = game_on_second_day()
  var after = copy before
  forge(edit after)
  history.can_follow(before, after)
}

fn Game.forge_rework(edit self, number: Int, deviations: [Int]) {
  @parts[number - 1] = part_with(@parts[number - 1].kind, deviations)
  @minutes_left -= rework_minutes
}

fn Game.forge_cut(edit self, number: Int) {
  @parts[number - 1].dimensions[0].cut(1)
  @minutes_left -= rework_minutes
}

test "a saved part changes only if it's loose, loses material and costs a rework" {
  expect can_become(game => game.forge_cut(10))
  expect not can_become(game => game.parts[9].cut(:length, 1))
  expect not can_become(game => game.forge_rework(10, [-1, 1]))
  expect not can_become(game => {
    // Spacer 12 has lost at least 10, so this puts material back.
    game.parts[11] = part_with(:spacer, [0])
    game.forge_cut(12)
  })

  expect not can_become(game => game.forge_cut(each(1, 5, 9)))
  expect not can_become(game => game.parts[9].kind = :housing)
  expect not can_become(game => game.parts.push(part_with(:spacer, [0])))
}

test "a saved part keeps its sizes as delivered" {
  expect not can_become(game => game.forge_rework(10, [-1, 0]))
  expect not can_become(game => {
    game.parts[9] = part_with(:shaft, [-1, 0])
    game.forge_cut(10)
  })

  // Spacer 12 has been cut once. It can be cut again, but can't pass for uncut.
  expect can_become(game => game.forge_cut(12))
  expect not can_become(game => {
    game.parts[11] = part_with(:spacer, [game.parts[11].dimensions[0].true_size() - 2_000])
  })
}

test "a saved assembly keeps its design and its parts, and can only ship today" {
  expect can_become(game => game.assemblies[2].shipped_on = 2)
  expect not can_become(game => game.assemblies[2].shipped_on = each(1, 3))
  expect not can_become(game => game.assemblies[1].shipped_on = each(none, some(2)))
  expect not can_become(game => game.assemblies.retain((number, _) => number != 1))
  expect not can_become(game => game.assemblies[2].design = :stargazer)
  expect not can_become(game => game.assemblies[2].pairing.shaft = 10)
  expect not can_become(game => game.last_assembly -= 1)
}

test "a saved part can only be scrapped today" {
  expect can_become(game => game.scrapped_on[10] = 2)
  expect not can_become(game => game.scrapped_on[10] = each(1, 3))
  expect not can_become(game => game.scrapped_on[9] = 2)
}

test "a saved report isn't rewritten, and a day doesn't pass without one" {
  expect not can_become(game => game.reports[0].points += 1)
  expect not can_become(game => game.reports.clear())
  expect not can_become(game => game.reports.push(game.reports[0]))
  expect not can_become(game => game.day += 1)
  expect not can_become(game => game.minutes_left += 1)
}
