// The overnight test. This is the only module that may show a true size.
import json { Json }
import ./designs { Design, Gap }
import ./drawing { Feature, Kind, Limits }
import ./hinge { Hinge, Label, Link }
import ./odds { Choice, Odds }
import ./parts { Part }
import ./truth

// Each part that's still on the bench costs this for the night.
pub const storage_cost = 2

pub const needless_scrap_penalty = 10

pub data Contact { part: Int, feature: Feature, size: Int }

pub type Verdict = binds | fits | rattles

// `size` is the opening's, less those of the stack.
pub data TestedGap {
  gap: Gap,
  opening: Contact,
  stack: List<Contact>,
  size: Int,
  window: Limits,
  verdict: Verdict,
}

pub data TestedHinge {
  assembly: Int,
  design: Design,
  label: Label,
  odds: Odds? = none,  // Only a report that an earlier version saved has none.
  gaps: List<TestedGap>,
}

fn contact(link: Link) -> Contact {
  Contact { part: link.part, feature: link.dimension.feature, size: link.dimension.true_size() }
}

fn test_gap(stacked: Hinge, design: Design, gap: Gap) -> TestedGap {
  chain = stacked.chain(gap)
  (opening, stack) = (contact(chain.opening), chain.stack.map(contact))
  size = opening.size - stack.sum(it => it.size)
  window = designs.window(design, gap)
  verdict: Verdict = if size < window.low {
    :binds
  } else if size > window.high {
    :rattles
  } else {
    :fits
  }

  TestedGap { gap, opening, stack, size, window, verdict }
}

pub fn test_hinge(number: Int, stacked: Hinge, design: Design) -> TestedHinge {
  claim result.is_good() == stacked.true_sizes().fit(design)
  claim if result.label is :certain_to_fit { result.is_good() }

  gaps = [test_gap(stacked, design, :end_play), test_gap(stacked, design, :clearance)]
  TestedHinge {
    assembly: number,
    design,
    label: stacked.label(design),
    // A part that has shipped can't be measured or cut, so these are the odds that it shipped with.
    odds: stacked.limits().odds(design),
    gaps: copy gaps[..],
  }
}

fn TestedHinge.worth(self) -> Int {
  Choice { design: @design, odds: @odds else panic("tonight's hinges have odds") }.worth()
}

pub fn TestedHinge.is_good(self) -> Bool { @gaps.all(it => it.verdict is :fits) }

// Only a size that has been cut has `delivered`.
pub data TestedSize { feature: Feature, size: Int, delivered: Int? = none, sound: Limits }
pub data TestedPart { part: Int, kind: Kind, sizes: List<TestedSize> }

pub fn test_part(number: Int, part: Part) -> TestedPart {
  claim result.is_needless() == (truth.was_delivered_sound(part) or truth.is_sound_now(part))

  sizes = part.dimensions.map(it => {
    TestedSize {
      feature: it.feature,
      size: it.true_size(),
      delivered: it.size_before_cuts(),
      sound: it.feature.sound(),
    }
  })

  TestedPart { part: number, kind: part.kind, sizes }
}

// Scrap is needless if the whole part was sound as delivered, or the whole part is sound now.
pub fn TestedPart.is_needless(self) -> Bool {
  @sizes.all(it => it.sound.has(it.delivered else it.size))
    or @sizes.all(it => it.sound.has(it.size))
}

// A report is saved as it was written, so a later change to the prices doesn't alter old scores.
pub data Report {
  day: Int,
  points: Int,
  expected_points: Int? = none,  // Only a report that an earlier version saved has none.
  good_fits: List<TestedHinge>,
  escaped_faults: List<TestedHinge>,
  needlessly_scrapped: List<TestedPart>,
  rightly_scrapped: List<TestedPart>,
  parts_stored: Int,
}

pub Report is Json

pub fn report(
  day: Int,
  shipped: [TestedHinge],
  scrapped: [TestedPart],
  parts_stored: Int,
) -> Report {
  proved require every it in shipped { it.odds is not none }
  claim every number: Int {
    truth.times_shipped(result, number) == shipped.count(it => it.assembly == number)
  }

  claim every number: Int {
    truth.times_scrapped(result, number) == scrapped.count(it => it.part == number)
  }

  claim result.expected_points is some(expected)
    and expected
      == result.good_fits.sum(it => truth.worth(it))
        + result.escaped_faults.sum(it => truth.worth(it))
        - result.needlessly_scrapped.size * needless_scrap_penalty
        - parts_stored * storage_cost

  good_fits = shipped.filter(it => it.is_good())
  escaped_faults = shipped.filter(it => not it.is_good())
  needlessly_scrapped = scrapped.filter(it => it.is_needless())
  rightly_scrapped = scrapped.filter(it => not it.is_needless())
  charges = needlessly_scrapped.size * needless_scrap_penalty + parts_stored * storage_cost
  points =
    good_fits.sum(it => it.design.reward) - escaped_faults.sum(it => it.design.penalty) - charges
  expected_points = good_fits.sum(it => it.worth()) + escaped_faults.sum(it => it.worth()) - charges

  Report {
    day,
    points,
    expected_points,
    good_fits,
    escaped_faults,
    needlessly_scrapped,
    rightly_scrapped,
    parts_stored,
  }
}
