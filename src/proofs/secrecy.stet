// The lemmas that the proofs about hidden sizes need.
part of secrecy

proof fn same_limits(ones: [Part], others: [Part]) {
  require parts_look_alike(ones, others)
  claim every number: Int, feature: Feature {
    parts.dimension_of(ones, number, feature)?.limits
      == parts.dimension_of(others, number, feature)?.limits
  }
}

proof fn same_scrap_cost(one: Part, other: Part) {
  require part_looks_alike(one, other)
  claim if scrap.cost(one) returns first {
    if scrap.cost(other) returns second { first == second }
  }
}

proof fn same_loose_parts(one: Game, other: Game) {
  require look_alike(one, other)
  claim every kind: Kind { rulebook.loose(one, kind) == rulebook.loose(other, kind) }

  numbers = range_list(1, one.parts.size + 1)
  prove every kind: Kind { rulebook.loose(one, kind) == rulebook.loose(other, kind) } by {
    filter_same(
      numbers,
      it => rulebook.is_loose(one, it, kind),
      it => rulebook.is_loose(other, it, kind),
    )
  }
}

proof fn same_refusal(one: Game, other: Game, move: Move) {
  require look_alike(one, other)
  claim rulebook.refusal_of(one, move) == rulebook.refusal_of(other, move)

  same_limits(one.parts, other.parts)
}

proof fn same_outcome(one_was: Game, other_was: Game, move: Move, one: Game, other: Game) {
  require look_alike(one_was, other_was) and one.readings == other.readings
  require outcome.is_outcome(one_was, move, one) and outcome.is_outcome(other_was, move, other)
  require if move is :end_day(day) {
    tested_alike(one, other, day)
      and adds_report(one_was, one, day)
      and adds_report(other_was, other, day)
  } else {
    one.reports == one_was.reports and other.reports == other_was.reports
  }

  claim look_alike(one, other)

  maps_go_by_entries()
  prove identical(one.assemblies, other.assemblies)
    and identical(one.scrapped_on, other.scrapped_on)
  prove parts_look_alike(one.parts, other.parts) by {
    same_parts(one_was, other_was, move, one, other)
  }

  if move is :end_day(day) {
    rulebook.same_bench(one_was, other_was)
    at = one_was.reports.size
    same_report(one.reports[at], other.reports[at], one, other, rulebook.bench(one_was).size)
  }
}

spec fn adds_report(before: Game, after: Game, day: Int) -> Bool {
  after.reports.last() is some(report)
    and after.reports == before.reports + [report]
    and report.day == day
    and truth.is_tonights_report(report, after, rulebook.bench(before).size)
}

proof fn same_parts(one_was: Game, other_was: Game, move: Move, one: Game, other: Game) {
  require look_alike(one_was, other_was) and one.readings == other.readings
  require outcome.is_outcome(one_was, move, one) and outcome.is_outcome(other_was, move, other)
  claim parts_look_alike(one.parts, other.parts)

  prove every at, part in one_was.parts {
    every feature: Feature { part.find(feature) == other_was.parts[at].find(feature) }
  }

  prove every at in 0..one_was.parts.size { part_looks_alike(one.parts[at], other.parts[at]) }
  prove every at in one_was.parts.size..one.parts.size {
    part_looks_alike(one.parts[at], other.parts[at])
  }
}

proof fn same_report(first: Report, second: Report, one: Game, other: Game, parts_stored: Int) {
  require truth.is_tonights_report(first, one, parts_stored)
    and truth.is_tonights_report(second, other, parts_stored)
  require first.day == second.day and tested_alike(one, other, first.day)
  require parts_look_alike(one.parts, other.parts)
  require identical((one.assemblies, one.scrapped_on), (other.assemblies, other.scrapped_on))
  claim first == second

  (shipped, scrapped) = (truth.shipments(one, first.day), truth.scrap(one, first.day))
  prove every it in shipped { truth.truly_fits(one, it) == truth.truly_fits(other, it) }
  prove every it in scrapped {
    truth.is_truly_needless(one, it) == truth.is_truly_needless(other, it)
  }

  filter_same(shipped, it => truth.truly_fits(one, it), it => truth.truly_fits(other, it))
  filter_same(shipped, it => not truth.truly_fits(one, it), it => not truth.truly_fits(other, it))
  filter_same(
    scrapped,
    it => truth.is_truly_needless(one, it),
    it => truth.is_truly_needless(other, it),
  )
  filter_same(
    scrapped,
    it => not truth.is_truly_needless(one, it),
    it => not truth.is_truly_needless(other, it),
  )
  same_hinges(first.good_fits, second.good_fits, one, other, first.day, true)
  same_hinges(first.escaped_faults, second.escaped_faults, one, other, first.day, false)
  same_scrap(first.needlessly_scrapped, second.needlessly_scrapped, one, other, first.day, true)
  same_scrap(first.rightly_scrapped, second.rightly_scrapped, one, other, first.day, false)
}

proof fn same_hinges(
  firsts: [TestedHinge],
  seconds: [TestedHinge],
  one: Game,
  other: Game,
  day: Int,
  fits: Bool,
) {
  require firsts.map(it => it.assembly) == seconds.map(it => it.assembly)
  require every it in firsts {
    truth.is_true_hinge(it, one, fits)
      and truth.has_own_rating(it, one)
      and truth.shipments(one, day).has(it.assembly)
  }

  require every it in seconds {
    truth.is_true_hinge(it, other, fits) and truth.has_own_rating(it, other)
  }

  require tested_alike(one, other, day) and parts_look_alike(one.parts, other.parts)
  require identical(one.assemblies, other.assemblies)
  claim firsts == seconds

  same_limits(one.parts, other.parts)
  prove every at, it in firsts {
    it.assembly == seconds[at].assembly and one.assemblies.get(it.assembly)?.shipped_on == some(day)
  }

  prove every at, it in firsts { it.label == seconds[at].label }
  prove every at, it in firsts { it == seconds[at] }
}

proof fn same_scrap(
  firsts: [TestedPart],
  seconds: [TestedPart],
  one: Game,
  other: Game,
  day: Int,
  is_needless: Bool,
) {
  require firsts.map(it => it.part) == seconds.map(it => it.part)
  require every it in firsts {
    truth.is_true_part(it, one.parts, is_needless) and truth.scrap(one, day).has(it.part)
  }

  require every it in seconds { truth.is_true_part(it, other.parts, is_needless) }
  require tested_alike(one, other, day)
  claim firsts == seconds
}
