// What it means for the overnight reports to tell the truth. This is only for claims, and it's kept
// apart from the code that writes a report, so that a slip in one can't change both.
import ./assembly { Assembly }
import ./designs { Design, Gap }
import ./drawing { Feature }
import ./game { Game }
import ./hinge { Sizes }
import ./overnight { Contact, Report, TestedGap, TestedHinge, TestedPart }
import ./parts { Part }

// The report lists all that was shipped or scrapped on its day, once, and nothing else. Each is in
// the right list, with its true sizes.
pub spec fn is_true_report(report: Report, game: Game) -> Bool {
  lists_each_shipment_once(report, game)
    and lists_each_scrap_once(report, game)
    and every it in report.good_fits { is_true_hinge(it, game, fits: true) }
    and every it in report.escaped_faults { is_true_hinge(it, game, fits: false) }
    and every it in report.needlessly_scrapped { is_true_part(it, game.parts, is_sound: true) }
    and every it in report.rightly_scrapped { is_true_part(it, game.parts, is_sound: false) }
}

spec fn lists_each_shipment_once(report: Report, game: Game) -> Bool {
  every number: Int {
    report.good_fits.count(it => it.assembly == number)
        + report.escaped_faults.count(it => it.assembly == number)
      == Int(game.assemblies.get(number)?.shipped_on == some(report.day))
  }
}

spec fn lists_each_scrap_once(report: Report, game: Game) -> Bool {
  every number: Int {
    report.needlessly_scrapped.count(it => it.part == number)
        + report.rightly_scrapped.count(it => it.part == number)
      == Int(game.scrapped_on.get(number) is some(day) and day == report.day)
  }
}

pub spec fn is_true_hinge(tested: TestedHinge, game: Game, fits: Bool) -> Bool {
  game.assemblies.get(tested.assembly) is some(shipped)
    and shipped.is_shipped()
    and shows_sizes(tested, shipped, shipped.pairing.true_sizes(game.parts))
    and shipped.pairing.true_sizes(game.parts).fit(shipped.design) == fits
}

pub spec fn shows_sizes(tested: TestedHinge, shipped: Assembly, sizes: Sizes) -> Bool {
  own = shipped.pairing
  tested.design == shipped.design
    and tested.gaps is [play, clearance]
    and is_true_gap(
      play,
      shipped.design,
      :end_play,
      sizes.span - sizes.left - sizes.length - sizes.right,
    )
    and is_contact(play.opening, own.housing, :span, sizes.span)
    and play.stack is [left, shaft, right]
    and is_contact(left, own.left_spacer, :thickness, sizes.left)
    and is_contact(shaft, own.shaft, :length, sizes.length)
    and is_contact(right, own.right_spacer, :thickness, sizes.right)
    and is_true_gap(clearance, shipped.design, :clearance, sizes.bore - sizes.diameter)
    and is_contact(clearance.opening, own.housing, :bore, sizes.bore)
    and clearance.stack is [inside]
    and is_contact(inside, own.shaft, :diameter, sizes.diameter)
}

spec fn is_contact(contact: Contact, part: Int, feature: Feature, size: Int) -> Bool {
  contact.part == part and contact.feature == feature and contact.size == size
}

spec fn is_true_gap(tested: TestedGap, design: Design, gap: Gap, size: Int) -> Bool {
  window = designs.window(design, gap)
  tested.gap == gap
    and tested.size == size
    and tested.window == window
    and (tested.verdict is :binds) == (size < window.low)
    and (tested.verdict is :rattles) == (size > window.high)
}

pub spec fn is_true_part(tested: TestedPart, all: [Part], is_sound: Bool) -> Bool {
  all.get(tested.part - 1) is some(part)
    and tested.kind == part.kind
    and tested.sizes.size == part.dimensions.size
    and every at, it in part.dimensions {
      tested.sizes[at].feature == it.feature
        and tested.sizes[at].size == it.size()
        and tested.sizes[at].sound.low == it.feature.nominal - it.feature.tolerance
        and tested.sizes[at].sound.high == it.feature.nominal + it.feature.tolerance
    }
    and is_sound == every it in part.dimensions {
      (it.size() - it.feature.nominal).abs() <= it.feature.tolerance
    }
}
