// The lemmas that the proofs about reports need.
part of truth

// Nothing that a saved game may turn into makes its old reports false.
pub proof fn reports_stay_true(before: Game, after: Game) {
  require history.can_follow(before, after) and has_true_reports(before)
  require if after.reports.size > before.reports.size {
    not before.is_over()
      and after.reports[before.reports.size].day == before.day
      and is_true_report(after.reports[before.reports.size], after)
  }

  claim has_true_reports(after)

  prove every report in before.reports { is_true_report(report, after) } by {
    report_stays_true(report, before, after)
  }
}

proof fn report_stays_true(report: Report, before: Game, after: Game) {
  require history.can_follow(before, after) and is_true_report(report, before)
  require report.day < before.day or before.is_over()
  claim is_true_report(report, after)

  prove every it in report.good_fits { is_true_hinge(it, after, fits: true) } by {
    hinge_stays_true(it, before, after, true)
  }

  prove every it in report.escaped_faults { is_true_hinge(it, after, fits: false) } by {
    hinge_stays_true(it, before, after, false)
  }
}

proof fn hinge_stays_true(tested: TestedHinge, before: Game, after: Game, fits: Bool) {
  require history.can_follow(before, after) and is_true_hinge(tested, before, fits)
  claim is_true_hinge(tested, after, fits)

  shipped = before.assemblies[tested.assembly].pairing
  size_stays(before, after, tested.assembly, shipped.housing, :span)
  size_stays(before, after, tested.assembly, shipped.housing, :bore)
  size_stays(before, after, tested.assembly, shipped.shaft, :length)
  size_stays(before, after, tested.assembly, shipped.shaft, :diameter)
  size_stays(before, after, tested.assembly, shipped.left_spacer, :thickness)
  size_stays(before, after, tested.assembly, shipped.right_spacer, :thickness)
}

proof fn size_stays(before: Game, after: Game, assembly: Int, part: Int, feature: Feature) {
  require history.can_follow(before, after) and 1 <= part <= before.parts.size
  require before.assemblies.get(assembly) is some(it) and it.pairing.has(part)
  claim parts.size_of(after.parts, part, feature) == parts.size_of(before.parts, part, feature)
}

// Splitting what was tested by its verdict puts it in the order that a report needs.
pub proof fn split_in_order(game: Game, shipped: [TestedHinge], scrapped: [TestedPart]) {
  require every it in shipped { is_true_hinge(it, game, it.is_good()) }
  require every it in scrapped { is_true_part(it, game.parts, it.is_needless()) }
  claim shipped.filter(it => it.is_good()).map(it => it.assembly)
    == shipped.map(it => it.assembly).filter(it => truly_fits(game, it))
  claim shipped.filter(it => not it.is_good()).map(it => it.assembly)
    == shipped.map(it => it.assembly).filter(it => not truly_fits(game, it))
  claim scrapped.filter(it => it.is_needless()).map(it => it.part)
    == scrapped.map(it => it.part).filter(it => is_truly_needless(game, it))
  claim scrapped.filter(it => not it.is_needless()).map(it => it.part)
    == scrapped.map(it => it.part).filter(it => not is_truly_needless(game, it))

  // Filtering the hinges by their verdicts is like filtering their numbers by the truth.
  filter_by_number(shipped, it => it.assembly, it => it.is_good(), it => truly_fits(game, it))
  filter_by_number(
    shipped,
    it => it.assembly,
    it => not it.is_good(),
    it => not truly_fits(game, it),
  )

  // The same goes for the two lists of scrap.
  filter_by_number(
    scrapped,
    it => it.part,
    it => it.is_needless(),
    it => is_truly_needless(game, it),
  )
  filter_by_number(
    scrapped,
    it => it.part,
    it => not it.is_needless(),
    it => not is_truly_needless(game, it),
  )
}

proof fn filter_by_number<T: Exact>(
  all: [T],
  number: fn(T) -> Int,
  keeps: fn(T) -> Bool,
  keeps_number: fn(Int) -> Bool,
) {
  require every it in all { keeps(it) == keeps_number(number(it)) }
  claim all.filter(keeps).map(number) == all.map(number).filter(keeps_number)

  if all.size > 0 {
    filter_by_number(all[..all.size - 1], number, keeps, keeps_number)
  }
}

// The next morning's parts make no difference to the night's report.
pub proof fn outlasts_delivery(report: Report, night: Game, morning: Game, parts_stored: Int) {
  require is_tonights_report(report, night, parts_stored)
    and night.parts.is_prefix_of(morning.parts)
  require identical(
    (night.assemblies, night.scrapped_on),
    (morning.assemblies, morning.scrapped_on),
  )
  claim is_tonights_report(report, morning, parts_stored)

  (shipped, scrapped) = (shipments(night, report.day), scrap(night, report.day))
  prove is_true_report(report, night)
  prove every it in report.good_fits {
    is_true_hinge(it, morning, true)
      and has_own_rating(it, morning)
      and truly_fits(morning, it.assembly)
  } by {
    hinge_outlasts_delivery(it, night, morning, true)
  }

  prove every it in report.escaped_faults {
    is_true_hinge(it, morning, false)
      and has_own_rating(it, morning)
      and not truly_fits(morning, it.assembly)
  } by {
    hinge_outlasts_delivery(it, night, morning, false)
  }

  prove is_true_report(report, morning)
  prove every it in shipped { truly_fits(night, it) == truly_fits(morning, it) } by {
    // Each shipment is in one of the two lists above.
    prove times_shipped(report, it) == 1
  }

  prove every it in scrapped {
    is_truly_needless(night, it) == is_truly_needless(morning, it)
  }

  filter_same(shipped, it => truly_fits(night, it), it => truly_fits(morning, it))
  filter_same(shipped, it => not truly_fits(night, it), it => not truly_fits(morning, it))
  filter_same(scrapped, it => is_truly_needless(night, it), it => is_truly_needless(morning, it))
  filter_same(
    scrapped,
    it => not is_truly_needless(night, it),
    it => not is_truly_needless(morning, it),
  )
  prove is_in_order(report, morning)
}

proof fn hinge_outlasts_delivery(tested: TestedHinge, night: Game, morning: Game, fits: Bool) {
  require is_true_hinge(tested, night, fits) and has_own_rating(tested, night)
  require night.parts.is_prefix_of(morning.parts)
    and identical(night.assemblies, morning.assemblies)
  claim is_true_hinge(tested, morning, fits)
    and has_own_rating(tested, morning)
    and truly_fits(morning, tested.assembly) == fits

  prove every number in 1..=night.parts.size {
    every feature: Feature {
      parts.dimension_of(night.parts, number, feature)
        == parts.dimension_of(morning.parts, number, feature)
    }
  }
}
