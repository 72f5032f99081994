// What it means for the overnight reports to tell the truth. This is only for claims, and it's kept
// apart from the code that writes a report, so that a slip in one can't change both.
part proofs/truth

import ./assembly { Assembly }
import ./combinations
import ./designs { Design, Gap }
import ./drawing { Feature }
import ./game { Day, Game, last_day }
import ./hinge { Sizes }
import ./history
import ./overnight { Contact, Report, TestedGap, TestedHinge, TestedPart }
import ./parts { Part }

// Each day that has ended has one report, which is still true, and nothing has left the bench on a
// day that's yet to come. So all that left before today is in just one report, that of its day.
pub spec fn has_true_reports(game: Game) -> Bool {
  opaque
  (game.reports.size == game.day - 1 or game.reports.size == game.day == last_day)
    and every at, report in game.reports { report.day == at + 1 and is_true_report(report, game) }
    and every _, it in game.assemblies {
      if it.shipped_on is some(day) { 1 <= day <= game.day }
    }
    and every _, day in game.scrapped_on { day <= game.day }
}

// On its night, this settles every field of a report, so there's no room in it for another secret.
pub spec fn is_tonights_report(report: Report, game: Game, parts_stored: Int) -> Bool {
  opaque
  is_true_report(report, game)
    and is_in_order(report, game)
    and every it in report.good_fits { has_own_rating(it, game) }
    and every it in report.escaped_faults { has_own_rating(it, game) }
    and report.parts_stored == parts_stored
    and report.points
      == report.good_fits.sum(it => it.design.reward)
        - report.escaped_faults.sum(it => it.design.penalty)
        - report.needlessly_scrapped.size * overnight.needless_scrap_penalty
        - parts_stored * overnight.storage_cost
    and report.expected_points is some(expected)
    and expected
      == report.good_fits.sum(it => worth(it))
        + report.escaped_faults.sum(it => worth(it))
        - report.needlessly_scrapped.size * overnight.needless_scrap_penalty
        - parts_stored * overnight.storage_cost
}

// Hinges are listed as they were paired, and parts as they were scrapped.
pub spec fn is_in_order(report: Report, game: Game) -> Bool {
  (shipped, scrapped) = (shipments(game, report.day), scrap(game, report.day))
  report.good_fits.map(it => it.assembly) == shipped.filter(it => truly_fits(game, it))
    and report.escaped_faults.map(it => it.assembly)
      == shipped.filter(it => not truly_fits(game, it))
    and report.needlessly_scrapped.map(it => it.part)
      == scrapped.filter(it => is_truly_needless(game, it))
    and report.rightly_scrapped.map(it => it.part)
      == scrapped.filter(it => not is_truly_needless(game, it))
}

pub spec fn shipments(game: Game, day: Int) -> [Int] {
  game.assemblies.entry_list().filter(it => it.value.shipped_on == some(day)).map(it => it.key)
}

pub spec fn scrap(game: Game, day: Int) -> [Int] {
  game.scrapped_on.entry_list().filter(it => it.value == day).map(it => it.key)
}

pub spec fn truly_fits(game: Game, number: Int) -> Bool {
  game.assemblies.get(number) is some(it) and it.pairing.true_sizes(game.parts).fit(it.design)
}

pub spec fn is_truly_needless(game: Game, number: Int) -> Bool {
  game.parts.get(number - 1) is some(part) and (was_delivered_sound(part) or is_sound_now(part))
}

pub spec fn was_delivered_sound(part: Part) -> Bool {
  every it in part.dimensions {
    (it.delivered() - it.feature.nominal).abs() <= it.feature.tolerance
  }
}

pub spec fn is_sound_now(part: Part) -> Bool {
  every it in part.dimensions {
    (it.size() - it.feature.nominal).abs() <= it.feature.tolerance
  }
}

pub spec fn has_own_rating(tested: TestedHinge, game: Game) -> Bool {
  game.assemblies.get(tested.assembly) is some(it)
    and it.pairing.deserves(tested.label, game.parts, it.design)
    and tested.odds is some(odds)
    and odds == it.pairing.odds(game.parts, it.design)
}

pub spec fn worth(tested: TestedHinge) -> Int {
  combinations.worth(tested.design, tested.odds else 0)
}

// The report lists all that was shipped or scrapped on its day, once, and nothing else. Each is in
// the right list, with its true sizes.
pub spec fn is_true_report(report: Report, game: Game) -> Bool {
  opaque
  every number: Int {
    times_shipped(report, number)
      == Int(game.assemblies.get(number)?.shipped_on == some(report.day))
  }
    and every number: Int {
      times_scrapped(report, number)
        == Int(game.scrapped_on.get(number) is some(day) and day == report.day)
    }
    and every it in report.good_fits { is_true_hinge(it, game, fits: true) }
    and every it in report.escaped_faults { is_true_hinge(it, game, fits: false) }
    and every it in report.needlessly_scrapped { is_true_part(it, game.parts, is_needless: true) }
    and every it in report.rightly_scrapped { is_true_part(it, game.parts, is_needless: false) }
}

pub spec fn times_shipped(report: Report, number: Int) -> Int {
  report.good_fits.count(it => it.assembly == number)
    + report.escaped_faults.count(it => it.assembly == number)
}

pub spec fn times_scrapped(report: Report, number: Int) -> Int {
  report.needlessly_scrapped.count(it => it.part == number)
    + report.rightly_scrapped.count(it => it.part == number)
}

pub spec fn is_true_hinge(tested: TestedHinge, game: Game, fits: Bool) -> Bool {
  opaque
  game.assemblies.get(tested.assembly) is some(shipped)
    and shipped.is_shipped()
    and every number in shipped.pairing.numbers() { 1 <= number <= game.parts.size }
    and shows_sizes(tested, shipped, shipped.pairing.true_sizes(game.parts))
    and shipped.pairing.true_sizes(game.parts).fit(shipped.design) == fits
    and (fits or tested.label is not :certain_to_fit)
}

spec fn shows_sizes(tested: TestedHinge, shipped: Assembly, sizes: Sizes) -> Bool {
  own = shipped.pairing
  tested.design == shipped.design
    and tested.gaps is [play, clearance]
    and is_true_gap(
      play,
      shipped.design,
      :end_play,
      sizes.span - sizes.left - sizes.length - sizes.right,
    )
    and is_contact(play.opening, own.housing, :span, sizes.span)
    and play.stack is [left, shaft, right]
    and is_contact(left, own.left_spacer, :thickness, sizes.left)
    and is_contact(shaft, own.shaft, :length, sizes.length)
    and is_contact(right, own.right_spacer, :thickness, sizes.right)
    and is_true_gap(clearance, shipped.design, :clearance, sizes.bore - sizes.diameter)
    and is_contact(clearance.opening, own.housing, :bore, sizes.bore)
    and clearance.stack is [inside]
    and is_contact(inside, own.shaft, :diameter, sizes.diameter)
}

spec fn is_contact(contact: Contact, part: Int, feature: Feature, size: Int) -> Bool {
  contact.part == part and contact.feature == feature and contact.size == size
}

spec fn is_true_gap(tested: TestedGap, design: Design, gap: Gap, size: Int) -> Bool {
  window = designs.window(design, gap)
  tested.gap == gap
    and tested.size == size
    and tested.window == window
    and (tested.verdict is :binds) == (size < window.low)
    and (tested.verdict is :rattles) == (size > window.high)
}

pub spec fn is_true_part(tested: TestedPart, all: [Part], is_needless: Bool) -> Bool {
  all.get(tested.part - 1) is some(part)
    and tested.kind == part.kind
    and tested.sizes.size == part.dimensions.size
    and every at, it in part.dimensions {
      tested.sizes[at].feature == it.feature
        and tested.sizes[at].size == it.size()
        and tested.sizes[at].delivered
          == (if it.was_ever_cut() { some(it.delivered()) } else { none })
        and tested.sizes[at].sound.low == it.feature.nominal - it.feature.tolerance
        and tested.sizes[at].sound.high == it.feature.nominal + it.feature.tolerance
    }
    and is_needless == (was_delivered_sound(part) or is_sound_now(part))
}

// Once its day has ended, an assembly that shipped is in that day's report, once, and in no other.
pub proof fn shipment_is_reported_once(game: Game, number: Int, day: Int) {
  require has_true_reports(game) and game.assemblies.get(number)?.shipped_on == some(day)
  require day < game.day or game.is_over()
  claim 1 <= day <= game.reports.size
  claim every at, report in game.reports { times_shipped(report, number) == Int(at + 1 == day) }
}

// The same goes for a part that was scrapped.
pub proof fn scrap_is_reported_once(game: Game, number: Int, day: Day) {
  require has_true_reports(game) and game.scrapped_on.get(number) == some(day)
  require day < game.day or game.is_over()
  claim day <= game.reports.size
  claim every at, report in game.reports { times_scrapped(report, number) == Int(at + 1 == day) }
}

// No cut lets a player off for wasting a part that came sound.
pub proof fn spoiling_hides_nothing(game: Game, number: Int) {
  require has_true_reports(game)
  require game.parts.get(number - 1) is some(part) and was_delivered_sound(part)
  claim every report in game.reports {
    every it in report.rightly_scrapped { it.part != number }
  }
}
